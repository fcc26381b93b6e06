#!/bin/sh
# Builds the package as a C library, and scrubs a record that C laid out.
set -e

stet build --lib c scrub.stet -o dist/c
cc -Wall -iquote dist/c hosts/structs.c dist/c/scrub_rt.c dist/c/libscrub.a -pthread -lm -o dist/structs
dist/structs
