#!/bin/sh
# Builds the package as a C library, and runs each of the C programs that call it.
set -e

stet build --lib c scrub.stet -o dist/c
for host in structs budget; do
  cc -Wall -iquote dist/c hosts/$host.c dist/c/scrub_rt.c dist/c/libscrub.a -pthread -lm -o dist/$host
  dist/$host
done
