// Messages that were cut short, and whose full size is known.

import scrub { Tally }
import ./helpers { run, run_schema, stand_in }

const entries = `
  struct E { public code: u16; secret pin: digits[2]; }
  struct A { public n: u16; e: offset u16 -> E[n]; }
  `

// This lacks the last of its 16 bytes.
const three_entries: List<u8> = [3, 0, 4, 0, 0x91, 1, '1', '2', 0x92, 1, '3', '4', 0x93, 1, '5']

test "a full size that's no more than the message's length changes nothing" {
  out = run(entries, three_entries, each(0, 15))
  expect out == run(entries, three_entries)
  expect out.bytes == [0; 15] and out.report.tally == Tally { broken: 4, unreachable: 11 }
  expect out.problems() == ["A.e 2 out_of_bounds"]
}

test "a count that runs past the full size too is damage" {
  message = concat([[9], three_entries[1..]])
  expect run(entries, message, 16) == run(entries, three_entries)
}

test "a run with no whole item is zeroed, and reported as cut short" {
  out = run(entries, three_entries[..7], 16)
  expect out.bytes == [0; 7] and out.map == "!!!!..."
  expect out.faults == ["A.e at byte 2 didn't all arrive, since the message was cut short"]
}

test "a root is cut short if it fits the full size" {
  out = run(entries, three_entries[..3], each(4, 16))
  expect out.bytes == [0; 3] and out.problems() == ["A 0 cut_short", "A.e 2 cut_short"]
  expect run(entries, three_entries[..2], 3).problems()
    == ["A 0 out_of_bounds", "A.e 2 out_of_bounds"]
}

test "what has no count is zeroed, and is cut short just if it fits the full size" {
  (field, start, end) = each(
    ("a: offset u8 -> B", 1, 5),
    ("a: offset u8 -> B", 9, 13),
    ("public a: offset u8 -> u16[2]", 1, 5),
    ("public a: offset u8 -> text[4]", 1, 5),
    ("public a: offset u8 -> text", 1, 4),
    ("public a: offset u8 -> text", 9, 10),
  )

  schema = "struct B \{ public b: u32; } struct A \{ {field}; }"
  message = concat([[u8(start)], "ab"])
  out = run(schema, message, u64(end))
  expect out.map == "!.." and out.problems() == ["A.a 0 cut_short"]
  expect run(schema, message, u64(end - 1)).problems() == ["A.a 0 out_of_bounds"]
}

test "a negative count or place fits no full size" {
  schema = `struct A { public n: i8; public a: relative i8 -> u8[n]; }`
  message = each([u8(255), 9], [u8(1), 250])
  expect run(schema, message, u64.max_value()).problems() == ["A.a 1 out_of_bounds"]
}

test "the largest offsets and counts are compared with the full size exactly" {
  schema = `struct A { public n: u64; public a: offset u64 -> u8[n]; }`
  most = u64.max_value()
  (count, offset, problem) = each(
    (u64(1), most - 1, "cut_short"),
    (u64(1), most, "out_of_bounds"),
    (most, most, "out_of_bounds"),
  )

  message = concat([count.le_bytes(), offset.le_bytes()])
  expect run(schema, message, most).problems() == ["A.a 8 {problem}"]
}

test "a count that's a tag too is zeroed" {
  schema = `union U { 3 => public x: u8; } struct A { public n: u8; u: U by n; public d: u8[n]; }`
  out = run(schema, [3, 7, 0x0a, 0x0b], 5)
  expect out.bytes == [0; 4] and out.report.tally == Tally { broken: 2, unreachable: 2 }
  expect out.problems() == ["A.u 1 overlapped", "A.d 2 cut_short"]
}

test "the whole items of a cut run are kept, and the result parses" {
  out = run(entries, three_entries, each(16, u64.max_value()))
  expect out.bytes == [2, 0, 4, 0, 0x91, 1, 0, 0, 0x92, 1, 0, 0, 0, 0, 0]
  expect out.map == "LL##PPSSPPSS..."
  expect out.faults == ["A.e at byte 2 lost some of its items, since the message was cut short"]
  expect out.problems() == ["A.e 2 shortened"]
  expect "{out.report.tally}"
    == "6 bytes kept, 2 lowered, 0 replaced, and erased: 4 secret, 0 padding, 0 unused, 3 unreachable, 0 broken"

  expect run(entries, out.bytes).faults == []
}

test "a count is lowered in its own width and byte order" {
  (integer, width) = each(("u16", 2), ("i32", 4), ("u64", 8))
  declarations = "root A; struct A \{ public n: {integer}; public a: u8[n]; }"
  (zeros, items) = (List.filled(width - 2, u8(0)), List.filled(0x102, u8(7)))
  big = run_schema("big_endian; {declarations}", concat([zeros, [3, 4], items]), 1000)
  expect big.bytes == concat([zeros, [1, 2], items]) and big.report.tally.lowered == width
  little = run_schema("little_endian; {declarations}", concat([[4, 3], zeros, items]), 1000)
  expect little.bytes == concat([[2, 1], zeros, items]) and little.report.tally.lowered == width
}

const two_runs = `
  struct A { public n: u8; public a: offset u8 -> u8[n]; public b: offset u8 -> u16[n]; }
  `

const three_of_each: List<u8> = [3, 3, 6, 0x0a, 0x0b, 0x0c, 1, 0, 2, 0, 3, 0]

test "runs that share a count are lowered together" {
  out = run(two_runs, three_of_each[..11], 12)
  expect out.bytes == [2, 3, 6, 0x0a, 0x0b, 0, 1, 0, 2, 0, 0]
  expect out.problems() == ["A.a 1 shortened", "A.b 2 shortened"]
}

test "an offset of 0 neither limits its count nor loses anything" {
  out = run(two_runs, [3, 3, 0, 0x0a, 0x0b], 6)
  expect out.bytes == [2, 3, 0, 0x0a, 0x0b] and out.problems() == ["A.a 1 shortened"]
}

test "a count is zeroed if one of its runs is otherwise damaged" {
  message: List<u8> = [3, 3, 99, 0x0a, 0x0b]
  out = run(two_runs, message, 12)
  expect out.bytes == [0; 5] and out.problems() == ["A.a 1 cut_short", "A.b 2 out_of_bounds"]
}

test "a count is zeroed if one of its bytes is private, erased, an offset or another count" {
  other = each(
    "secret s at 1: u8;",
    "replaceable r at 1: u8;",
    "public t at 0: text[3];",
    "public o at 1: offset u8 -> u8;",
    "public m at 1: u8; public e at 0: u8[m of 0];",
  )

  schema = "packed struct A size 4 \{ public n: u16; public a: offset u8 -> u8[n]; {other} }"
  message = concat([[0, 1, 4, 0], "abc"])
  out = run(schema, message, 260)
  expect out.report.classes == run(schema, message).report.classes
  expect out.bytes == [0; 7] and out.problems().has("A.a 2 cut_short")
}

test "a count isn't lowered over the zero that ends a text" {
  schema = `struct A { public t: relative i8 -> text; public n: u16; public a: u8[n]; }`

  // The text is empty, and ends at the count's low byte.
  out = run(schema, concat([[2, 0, 0, 2], List.filled(0x1ff, u8(7))]), 0x204)
  expect out.problems() == ["A.a 4 cut_short"] and run(schema, out.bytes).faults == []

  spared = run(schema, concat([[2, 0, 0, 2], List.filled(0x100, u8(7))]), 0x204)
  expect spared.problems() == ["A.a 4 shortened"] and spared.bytes[..4] == [2, 0, 0, 1]
}

test "a shortened text gets the stand-in of what's left of it" {
  schema = `struct A { public n: u8; public why: offset u8 -> text; replaceable name: text[n]; }`
  whole = concat([[12, 14], "Ada Lovelace", "late", [0]])
  out = run(schema, whole[..9], 19)
  expect out.bytes == concat([[7, 0], stand_in("Ada Lov")])
  expect out.problems() == ["A.why 1 cut_short", "A.name 2 shortened"]

  later = run(schema, whole[..17], 19)
  expect later.bytes == run(schema, whole[..17]).bytes and later.bytes[14..] == [0; 3]
  expect later.problems() == ["A.why 1 cut_short"]
}

test "what a dropped item makes private still hides a public field" {
  schema = `
    struct E { secret s: offset u8 -> u8; public p: u8; }
    struct A { public n: u8; public x: bytes[2]; e: E[n]; }
    `
  out = run(schema, [2, 0xaa, 0xbb, 0, 7, 1], 7)
  expect out.bytes == [1, 0, 0xbb, 0, 7, 0] and out.problems() == ["A.e 3 shortened"]
  expect out.report.tally == Tally { lowered: 1, kept: 3, broken: 1, unreachable: 1 }
}

test "a run whose count never arrived hides nothing of the items that are kept" {
  schema = `
    struct E { public code: u8; replaceable name: offset u8 -> text[len]; public len: u8; }
    struct A { public n: u8; e: offset u8 -> E[n]; }
    `
  whole = concat([[3, 8], "AlBoCy", [0x65, 2, 2, 0x66, 4, 2, 0x67, 6, 2]])
  (size, expected) = each(
    (16, concat([[2, 8], "jrnj", [0, 0, 0x65, 2, 2, 0x66, 4, 2, 0, 0]])),
    (13, concat([[1, 8], "jr", [0, 0, 0, 0, 0x65, 2, 2, 0, 0]])),
  )

  out = run(schema, whole[..size], 17)
  expect out.bytes == expected and out.problems() == ["A.e 1 shortened"]
}

test "what's left in the room of a run whose count never arrived hides nothing" {
  schema = `
    struct N { secret s: offset u8 -> bytes[2]; }
    struct E { public code: u8; r: N[k of 2]; public k: u8; }
    struct A { public n: u8; e: E[n]; }
    `
  out = run(schema, [2, 0x65, 0, 0, 0, 0x66, 0, 1], 9)
  expect out.bytes == [1, 0x65, 0, 0, 0, 0, 0, 0] and out.problems() == ["A.e 1 shortened"]
}

test "the room of a run whose count never arrived is erased, even under a public field" {
  schema = `struct A { public r: u8[k of 2]; public k: u8; public raw at 0: bytes[2]; }`
  out = run(schema, [7, 8], 3)
  expect out.map == "!!" and out.problems() == ["A 0 cut_short", "A.r 0 cut_short"]
}

test "a run has no items just if its missing count lies within the full size" {
  (integer, message, enough) =
    each(("u8", concat([[6, 4], "Alok", [2]]), 8), ("u16", concat([[6, 4], "Alok", [2, 4]]), 9))

  schema = """
    packed struct E \{ replaceable name: offset u8 -> text[len]; public len: {integer}; }
    struct A \{ e: offset u8 -> E; public p: offset u8 -> bytes[2]; }
    """
  rest = List.filled(message.size - 6, u8(0))
  out = run(schema, message, u64(enough))
  expect out.bytes == concat([[0, 4, 0, 0], "ok", rest]) and out.problems() == ["A.e 0 cut_short"]
  expect run(schema, message, u64(each(0, enough - 1))).bytes == concat([[0, 4, 0, 0, 0, 0], rest])
}

test "a dropped item is unused, in room that's set aside for its run" {
  out = run(`struct A { public n: u8; public a: u16[n of 4]; }`, [3, 9, 1, 1, 2, 2, 3], 10)
  expect out.map == "L_PPPPu" and out.bytes == [2, 0, 1, 1, 2, 2, 0]
  expect out.problems() == ["A 0 cut_short", "A.a 2 shortened"]
}

test "an offset that lies in a dropped item's room is zeroed whole" {
  schema = `
    packed struct A {
      public n: u8; public o: offset u16 -> u8; public a at 1: u8[n of 2]; public b: u8[n];
    }
    `
  out = run(schema, [2, 3, 0, 7], 5)
  expect out.map == "L!!P" and out.bytes == [1, 0, 0, 7]
  expect out.problems() == ["A.a 1 shortened", "A.o 1 overlapped", "A.b 3 shortened"]
}

test "a run with no whole item loses its offset, and leaves its count to those that share it" {
  out = run(two_runs, three_of_each[..7], 12)
  expect out.bytes == [3, 3, 0, 0x0a, 0x0b, 0x0c, 0] and out.report.tally.lowered == 0
  expect out.problems() == ["A.b 2 cut_short"]

  shorter = run(two_runs, three_of_each[..5], 12)
  expect shorter.bytes == [2, 3, 0, 0x0a, 0x0b]
  expect shorter.problems() == ["A.a 1 shortened", "A.b 2 cut_short"]
}

test "a run whose offset never arrived leaves its count to the runs that share it" {
  schema = `struct A { public n: u8; public a: u8[n of 3]; public b: offset u8 -> u8[n]; }`
  out = run(schema, [3, 7, 8], 8)
  expect out.bytes == [2, 7, 8]
  expect out.problems() == ["A 0 cut_short", "A.a 1 shortened", "A.b 4 cut_short"]
}

test "a run with no whole item and no offset takes those that share its count with it" {
  schema = `packed struct A { public n: u8; public a: u8[n of 2]; public b: u16[n]; }`
  out = run(schema, [2, 7, 8, 9], 7)
  expect out.bytes == [0; 4] and out.problems() == ["A.a 1 overlapped", "A.b 3 cut_short"]
}

test "a run with no whole item takes its count with it, if its offset is damaged" {
  other = each("secret s at 2: u8;", "public bad at 2: offset u8 -> u8[99];")
  out = run(two_runs.replace("}", "{other} }"), three_of_each[..7], 12)
  expect out.bytes == [0; 7]
}

test "a struct that's reached twice is mended just as it would be once" {
  schema = """
    struct B \{ public n: u8; public a: offset u8 -> u8[n]; public b: offset u8 -> u8[n]; }
    struct A \{ first: offset u8 -> B; second: offset u8 -> B; }
    """
  out = run(schema, [2, 2, 3, 5, 8, 7, 7], 11)
  expect out.bytes == [2, 2, 2, 5, 0, 7, 7]
  expect out.problems() == ["B.a 3 shortened", "B.b 4 cut_short"]
}

test "a list with a link back, that's cut in its last name, loses just the end of that name" {
  schema = `
    struct N { prev: offset u8 -> N; next: offset u8 -> N; public n: u8; replaceable name: text[n]; }
    struct A { first: offset u8 -> N; }
    `
  out = run(schema, concat([[1, 0, 6, 2], "Al", [1, 0, 5], "Al"]), 14)
  expect out.bytes == concat([[1, 0, 6, 2], "jr", [1, 0, 2], "jr"])
  expect out.problems() == ["N.name 9 shortened"]
}
