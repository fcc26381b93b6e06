// What a sound record needs follows its offsets, counts, tags and replaceable values.

import scrub { Schema }

const key: [u8; 16] = [0, 1, 2, 3, 4, 5, 6, 7, 8, 9, 10, 11, 12, 13, 14, 15]

// Scrubs a copy of the message, and expects it to have no fault.
fn scrubbed(declarations: Str, message: [u8], budget: u64) -> List<u8> {
  schema = Schema.parse("little_endian; root A; {declarations}")
  var bytes = copy message
  expect schema.scrub_within(edit bytes, key, budget).faults == []
  bytes
}

fn words(numbers: [Int]) -> List<u8> {
  var out = List<u8>()
  for number in numbers { out.put_le32(u32.wrap(number)) }
  out
}

fn filler(size: Size) -> List<u8> { List.filled(size, u8('x')) }

test "a link back to a parent doesn't make a log cost anything" {
  schema = `
    struct A { first: offset u32 -> Node; public n: u32; public log: bytes[n]; }
    struct Node { prev: offset u32 -> Node; next: offset u32 -> Node; public code: u32; }
    `
  nodes = words([0, 2_097_172, 1, 2_097_160, 0, 2])
  message = concat([words([2_097_160, 2_097_152]), filler(2_097_152), nodes])
  expect scrubbed(schema, message, 1 << 20) == message
}

test "nor leftovers" {
  schema = `
    struct A { top: offset u32 -> V; }
    struct V {
      parent: offset u32 -> V; child: offset u32 -> V;
      replaceable title: offset u32 -> text; public id: u32;
    }
    `
  (views, rest) = (words([4, 0, 20, 36, 1, 4, 0, 36, 2]), List.filled(1_048_576 - 38, u8(0)))
  expect scrubbed(schema, concat([views, "Al", rest]), 1 << 20) == concat([views, "jr", rest])
}

test "small nested structs cost nothing" {
  schema = `
    struct F { public bits: u8; }
    struct E { a: F; b: F; }
    struct A { public n: u32; e: E[n]; }
    `
  message = concat([words([500_000]), filler(1_000_000)])
  expect scrubbed(schema, message, 1 << 20) == message
}

test "nor do they when their entries share a text" {
  schema = `
    struct P { public x: u16; public y: u16; }
    struct E { public file: offset u32 -> text; a: P; b: P; c: P; d: P; }
    struct A { public n: u32; e: E[n]; }
    `
  entries = concat([words([1_600_004]), filler(16)]).repeat(80_000)
  message = concat([words([80_000]), entries, "f".repeat(200), [0]])
  expect scrubbed(schema, message, 64 << 20) == message
}
