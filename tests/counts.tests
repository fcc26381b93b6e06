import ./helpers { run, run_schema, stand_in }

test "the spare items of an array are erased" {
  out = run(`struct A { public a: u16[n of 3]; public n: u8; }`, [1, 1, 2, 2, 3, 3, 2, 9])
  expect out.map == "PPPPuu#_" and out.faults.is_empty()
  expect out.bytes == [1, 1, 2, 2, 0, 0, 2, 0]
}

test "an array with no capacity starts where its struct's padding would" {
  schema = `struct A { public id: u32; public n: u8; replaceable name: text[n]; }`
  out = run(schema, concat(["abcd", [5], "Alice", "old"]))
  expect out.bytes == concat(["abcd", [5], stand_in("Alice"), [0; 3]])
}

test "a count is read in the schema's byte order" {
  (integer, width) = each(("u16", 2), ("i32", 4), ("u64", 8))
  declarations = "root A; struct A \{ public n: {integer}; public a: u8[n]; }"
  zeros = List.filled(width - 1, u8(0))
  expected = "#".repeat(width) + "PP."
  expect run_schema("big_endian; {declarations}", concat([zeros, [2], "abc"])).map == expected
  expect run_schema("little_endian; {declarations}", concat([[2], zeros, "abc"])).map == expected
}

test "an impossible count is zeroed, with its array" {
  out = run(`struct A { public n: i8; public a: u8[n of 2]; public b: u8; }`, [
    each(3, 255),
    1,
    2,
    3,
  ])
  expect out.map == "!!!P" and out.bytes == [0, 0, 0, 3]
  expect out.faults == ["A.a at byte 1 has a count that's negative or more than it holds"]
}

test "a count that runs past the end doesn't make the leftovers public" {
  out = run(`struct A { public n: u64; public a: u64[n]; }`, concat([[255; 8], "leftover"]))
  expect out.map == "!!!!!!!!........"
  expect out.faults == ["A.a at byte 8 isn't all inside the message"]
}

test "a count that shares a byte with a secret is zeroed whole" {
  out = run(`struct A { public n: u16; public a: u8[n of 2]; secret s at 1: u8; }`, [2, 0, 5, 6])
  expect out.bytes == [0, 0, 0, 0]
  expect out.faults
    == ["A.a at byte 2 has an offset, a count or a tag among bytes that were erased"]
}

test "zeroing one count takes any count that it overlaps" {
  schema = `
    packed struct A {
      public x: u16; public y at 1: u16; public z at 2: u16; public other: u8;
      public a: u8[x of 1]; public b: u8[y of 1]; public c: u8[z of 1]; public d: u8[other of 1];
    }
    `
  out = run(schema, [9, 0, 0, 0, 1, 5, 6, 7, 8])
  expect out.map == "!!!!#!!!P" and out.faults.size == 3
}
