import ./helpers { run, stand_in }

const names = `struct A { public title: offset u8 -> text; replaceable name: offset u8 -> text; }`

test "a text with no length ends at a zero, which is kept" {
  out = run(names, concat([[2, 5], "Dr", [0], "Alice", [0], "old"]))
  expect out.map == "##PP#RRRRR#..." and out.faults.is_empty()
  expect out.bytes[5..10] == stand_in("Alice")
}

test "a public text that ends in a private one keeps only its own part" {
  out = run(names, concat([[2, 5], "Dr Alice", [0]]))
  expect out.bytes == concat([[2, 5], "Dr ", stand_in("Alice"), [0]]) and out.faults.is_empty()
}

test "a text that never ends is dropped" {
  out = run(names, concat([[2, 0], "Dr Alice"]))
  expect out.map == "!#........"
  expect out.faults == ["A.title at byte 0 isn't all inside the message"]
}

test "a stand-in can't take away the end of another text" {
  schema = `struct A { public a: offset u8 -> text; replaceable b: offset u8 -> bytes[2]; }`
  out = run(schema, concat([[2, 3], "ab", [0]]))
  expect out.map == "!#.RR" and out.faults.size == 1
}

test "an offset may lead into a text's buffer" {
  out = run(`struct A { public a: text[4]; public b: offset u8 -> text; }`, concat([
    "ab",
    [0, 9, 1],
  ]))
  expect out.map == "PP#u#" and out.faults.is_empty()
}

test "an offset stays if its text ends in a byte that's zeroed" {
  schema = `struct A { public shown: offset u8 -> text; secret card: digits[6]; }`
  out = run(schema, concat([[1], "4111", [0, 9]]))
  expect out.faults == [] and out.map == "#SSSSSS"
  expect out.bytes == [1, 0, 0, 0, 0, 0, 0]

  empty = run(`struct A { public note: offset u8 -> text; public code: u16; }`, [1, 0, 5, 5])
  expect empty.faults == [] and empty.bytes == [1, 0, 5, 5]
}

test "zeroing one offset to a text leaves the others" {
  schema = `
    struct A { public a: offset u8 -> text; public b: offset u8 -> text; secret s at 0: u8; }
    `
  out = run(schema, concat([[2, 2], "E42", [0]]))
  expect out.bytes == concat([[0, 2], "E42", [0]])
  expect out.faults
    == ["A.a at byte 0 has an offset, a count or a tag among bytes that were erased"]
}
