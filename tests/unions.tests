import ./helpers { run, stand_in }

const payment = `
  union Method {
    1 => replaceable card: digits[6];
    2 => public wallet: u16;
    3;
  }
  packed struct A { public kind: u8; method: Method by kind; }
  `

test "the tag chooses the case, and the rest of the union is erased" {
  expect run(payment, concat([[1], "411111"])).bytes == concat([[1], stand_in("411111", "digits")])
  expect run(payment, concat([[2], "411111"])).bytes == concat([[2], "41", [0; 4]])
}

test "a case with no field is empty, and so is a tag of 0 that isn't a case" {
  out = run(payment, concat([[each(0, 3)], "411111"]))
  expect out.map == "#uuuuuu" and out.faults.is_empty()
}

test "an unknown tag is zeroed, with its union" {
  out = run(payment, "9411111")
  expect out.bytes == [0; 7]
  expect out.faults == ["A.method at byte 1 has a tag that isn't one of its cases"]
}

test "zeroing a tag doesn't show the union as its case 0" {
  schema = `
    union U { 0 => public a: u16; 1 => replaceable b: text[2]; }
    packed struct A { public tag: u8; u: U by tag; secret s at 0: u8; }
    `
  expect run(schema, concat([[each(0, 1, 2)], "Al"])).bytes == [0, 0, 0]
}

test "a public field can't show a union's unused space" {
  schema = `
    union U { 1 => public a: u8; 2 => secret b: bytes[3]; }
    struct A { public tag: u8; u: U by tag; public raw at 1: bytes[3]; }
    `
  expect run(schema, concat([[1], "a23"])).bytes == concat([[1], "a", [0, 0]])
}

test "a case that its tag can't hold is accepted, and never chosen" {
  schema = `union U { 200 => public x: u8; } struct A { public k: u8; u: U by k; }`
  unsigned = run(schema, [0xc8, 7])
  expect unsigned.bytes == [0xc8, 7] and unsigned.faults == []
  signed = run(schema.replace("k: u8", "k: i8"), [0xc8, 7])
  expect signed.bytes == [0, 0] and signed.problems() == ["A.u 1 unknown_tag"]
}
