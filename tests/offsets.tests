import scrub { Tally }
import ./helpers { run, stand_in }

const two_texts = `
  struct A {
    public code: offset u8 -> text[code_size];
    public code_size: u8;
    replaceable name: offset u8 -> text[name_size];
    public name_size: u8;
  }
  `

test "offsets stay, and what none of them leads to is erased" {
  out = run(two_texts, concat([[12, 3, 4, 5], "AliceBobE42"]))
  expect out.map == "####RRRRR...PPP" and out.faults.is_empty()
  expect out.bytes == concat([[12, 3, 4, 5], stand_in("Alice"), [0; 3], "E42"])
}

test "a text that's shared by a public field and a private one is private" {
  out = run(two_texts, concat([[4, 8, 7, 5], "Hi Alice"]))
  expect out.bytes[4..] == concat(["Hi ", stand_in("Alice")])
}

test "an offset of 0 leads nowhere" {
  out = run(two_texts, concat([[0, 3, 0, 0], "old"]))
  expect out.map == "####..." and out.faults.is_empty()
}

test "an offset of 0 is sound with any count that isn't negative" {
  schema = `struct A { public n: i8; public d: offset u8 -> u8[n]; }`
  sound = run(schema, [5, 0])
  expect sound.bytes == [5, 0] and sound.faults == []
  negative = run(schema, [0xff, 0])
  expect negative.bytes == [0, 0] and negative.problems() == ["A.d 1 bad_count"]
}

test "a relative offset counts from itself, in either direction" {
  schema = `
    struct A { b: relative i8 -> B; }
    struct B { public back: relative i8 -> u8; secret on: relative u8 -> u8; }
    `
  expect run(schema, [3, 9, 9, 255, 2, 9, 9]).map == "#.P##.S"
}

test "a text that has overrun an offset isn't left there" {
  schema = `struct A { replaceable name: text[4]; public next: offset u32 -> u8; }`
  out = run(schema, "Margaret")
  expect out.map == "RRRR!!!!" and out.bytes[4..] == [0; 4]
  expect out.faults == ["A.next at byte 4 isn't all inside the message"]
}

test "a private text that's cut short is still private" {
  expect run(two_texts, concat([[4, 3, 4, 9], "Alice"])).map == "##!!!!!.."
}

test "a public text that's too long shows nothing" {
  expect run(two_texts, concat([[4, 99, 0, 0], "E42Alice"])).map == "!!##........"
}

test "an offset under a private text is zeroed, and what it led to is erased" {
  out = run(two_texts, concat([[4, 3, 1, 1], "E42"]))
  expect out.bytes == [0, 0, 1, 1, 0, 0, 0] and out.faults.size == 1
}

test "a cycle is walked to its end" {
  schema = `struct A { next: offset u8 -> A; replaceable name: text[2]; }`
  out = run(schema, concat([[3], "Al", [6], "Bo", [3], "Cy", "old"]))
  expect out.map == "#RR#RR#RR..." and out.faults.is_empty()
}

test "a fault in a shared struct is reported once" {
  schema = `struct A { a: offset u8 -> B; b: offset u8 -> B; } struct B { c: offset u8 -> A; }`
  expect run(schema, [2, 2, 99]).faults == ["B.c at byte 2 isn't all inside the message"]
}

test "faults are in the order of their places, and then of their fields' names" {
  schema = `
    struct B { public z: offset u8 -> u8; public y at 0: offset u8 -> u8; }
    struct W { b: B; }
    struct A { w: W[2]; }
    `
  out = run(schema, [0x63, 0x64])
  expect out.bytes == [0, 0]
  expect out.problems()
    == ["B.y 0 out_of_bounds", "B.z 0 out_of_bounds", "B.y 1 out_of_bounds", "B.z 1 out_of_bounds"]
}

test "a list may be far longer than a stack is deep" {
  var message = List<u8>()
  for i in 1..=100_000 { message.put_le32(u32(i % 100_000 * 4)) }
  expect run(`struct A { next: offset u32 -> A; }`, message).bytes == message
}

test "arrays that all overlap don't take quadratic time" {
  var message = List<u8>()
  for i in 0..50_000 {
    message.put_le32(u32(8 * (i + 1)))
    message.put_le32(u32(50_000 - i - 1))
  }

  expect run(`struct A { rest: offset u32 -> A[n]; public n: u32; }`, message).bytes == message
}

test "a secret that's misread as an offset can't be read from where a stand-in is" {
  schema = `
    struct B { replaceable name: offset u8 -> text[2]; }
    struct A { stale: offset u8 -> B; secret pin: u8; }
    `
  out = run(schema, concat([[1, u8(each(2..=8))], "leftover"]))
  expect out.bytes == concat([[1], [0; 9]]) and out.map == "#!........"
}

test "a secret that's misread as a count can't be read from the tally" {
  schema = `struct A { public n: u8; secret token: offset u8 -> bytes[n]; secret pin at 0: u8; }`
  out = run(schema, concat([[u8(each(1..=8)), 2], "leftover"]))
  expect out.report.tally == Tally { broken: 2, unreachable: 8 }
}

test "a bad count doesn't change the stand-in of the next text" {
  schema = `
    struct A { public n: u8; replaceable a: offset u8 -> text[n]; replaceable b: offset u8 -> text[3]; }
    `
  expect run(schema, concat([[99, 3, 6], "AnnBob"])).bytes[6..] == stand_in("Bob")
}
