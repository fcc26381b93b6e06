// Messages that were cut short, and whose full size is known.

import scrub { Tally }
import ./helpers { run, run_cut }

const entries = `
  struct E { public code: u16; secret pin: digits[2]; }
  struct A { public n: u16; e: offset u16 -> E[n]; }
  `

// This lacks the last of its 16 bytes.
const three_entries: List<u8> = [3, 0, 4, 0, 0x91, 1, '1', '2', 0x92, 1, '3', '4', 0x93, 1, '5']

test "a full size that's no more than the message's length changes nothing" {
  out = run_cut(entries, three_entries, each(0, 15))
  expect out == run(entries, three_entries)
  expect out.bytes == [0; 15] and out.report.tally == Tally { broken: 4, unreachable: 11 }
  expect out.problems() == ["A.e 2 out_of_bounds"]
}

test "a count that runs past the full size too is damage" {
  message = concat([[9], three_entries[1..]])
  expect run_cut(entries, message, 16) == run(entries, three_entries)
}

test "a run with no whole item is zeroed, and reported as cut short" {
  out = run_cut(entries, three_entries[..7], 16)
  expect out.bytes == [0; 7] and out.map == "!!!!..."
  expect out.faults == ["A.e at byte 2 didn't all arrive, since the message was cut short"]
}

test "a root is cut short if it fits the full size" {
  out = run_cut(entries, three_entries[..3], each(4, 16))
  expect out.bytes == [0; 3] and out.problems() == ["A 0 cut_short", "A.e 2 cut_short"]
  expect run_cut(entries, three_entries[..2], 3).problems()
    == ["A 0 out_of_bounds", "A.e 2 out_of_bounds"]
}

test "what has no count is zeroed, and is cut short just if it fits the full size" {
  (field, start, end) = each(
    ("a: offset u8 -> B", 1, 5),
    ("a: offset u8 -> B", 9, 13),
    ("public a: offset u8 -> u16[2]", 1, 5),
    ("public a: offset u8 -> text[4]", 1, 5),
    ("public a: offset u8 -> text", 1, 4),
    ("public a: offset u8 -> text", 9, 10),
  )

  schema = "struct B \{ public b: u32; } struct A \{ {field}; }"
  message = concat([[u8(start)], "ab"])
  out = run_cut(schema, message, u64(end))
  expect out.map == "!.." and out.problems() == ["A.a 0 cut_short"]
  expect run_cut(schema, message, u64(end - 1)).problems() == ["A.a 0 out_of_bounds"]
}

test "a negative count or place fits no full size" {
  schema = `struct A { public n: i8; public a: relative i8 -> u8[n]; }`
  message = each([u8(255), 9], [u8(1), 250])
  expect run_cut(schema, message, u64.max_value()).problems() == ["A.a 1 out_of_bounds"]
}

test "the largest offsets and counts are compared with the full size exactly" {
  schema = `struct A { public n: u64; public a: offset u64 -> u8[n]; }`
  most = u64.max_value()
  (count, offset, problem) = each(
    (u64(1), most - 1, "cut_short"),
    (u64(1), most, "out_of_bounds"),
    (most, most, "out_of_bounds"),
  )

  message = concat([count.le_bytes(), offset.le_bytes()])
  expect run_cut(schema, message, most).problems() == ["A.a 8 {problem}"]
}

test "a count that's a tag too is zeroed" {
  schema = `union U { 3 => public x: u8; } struct A { public n: u8; u: U by n; public d: u8[n]; }`
  out = run_cut(schema, [3, 7, 0x0a, 0x0b], 5)
  expect out.bytes == [0; 4] and out.report.tally == Tally { broken: 2, unreachable: 2 }
  expect out.problems() == ["A.u 1 overlapped", "A.d 2 cut_short"]
}
