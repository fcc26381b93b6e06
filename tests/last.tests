// Fields of digits that show their last few.

import scrub { Schema, Tally }
import ./fixtures { schema_text }
import ./helpers { run }

// The field is the schema's second line.
fn error_in(field: Str) -> Text {
  types = `struct B { public b: u8; } union U { 1 => public b: u8; }`
  _ = Schema.parse(schema_text("{types} struct A \{ public n: u8;\n{field} }")) catch e {
    return "{e.line}:{e.column}: {e.message}"
  }

  "no error"
}

test "only replaceable digits can have `last`" {
  field = each(
    "secret x: digits[8] last 4;",
    "public x: digits[8] last 4;",
    "x: digits[8] last 4;",
    "replaceable x: text[8] last 4;",
    "replaceable x: offset u8 -> text last 4;",
    "replaceable x: bytes[8] last 4;",
    "replaceable x: u64 last 4;",
    "x: B last 4;",
    "x: offset u8 -> B last 4;",
    "x: U by n last 4;",
  )

  column = field.cut_text("x:").0.size + 1
  expect error_in(field) == "2:{column}: x isn't replaceable digits, so it can't have `last`"
}

test error_in {
  "replaceable x: digits[8] last 0;"                  => "2:31: 0 isn't from 1 to 4"
  "replaceable x: digits[16] last 5;"                 => "2:32: 5 isn't from 1 to 4"
  "replaceable x: digits[8] last 0xffffffffffffffff;" => "2:31: 18446744073709551615 isn't from 1 to 4"
  "replaceable x: digits[8] last -1;"                 => "2:31: expected a number from 1 to 4"
  "replaceable x: digits[8] last n;"                  => "2:31: expected a number from 1 to 4"
  "replaceable x: digits[8] last;"                    => "2:30: expected a number from 1 to 4"
  "replaceable x: digits last 4;"                     => "2:16: digits needs a length in brackets"
  "replaceable x: digits[8] last 1;"                  => "no error"
  "replaceable x: digits[0] last 4;"                  => "no error"
}

test "a field, a count, a tag or a type can be named last" {
  _ = Schema.parse(`
    little_endian; root last;
    union U { 1 => replaceable last: digits[8] last 4; }
    struct last {
      public last: u8; u: U by last; next: offset u8 -> B;
      replaceable a: offset u8 -> digits[last] last 4;
    }
    struct B { last: last; more: offset u8 -> last; }
    `)
}

const card = `struct A { replaceable card: digits[19] last 4; }`

fn in_buffer(digits: Str) -> List<u8> { concat([digits, List.filled(19 - digits.size, u8(0))]) }

test "a card keeps its last four digits, and the rest get their own stand-in" {
  out = run(card, "4111111111111234\0xy")
  expect out.bytes == "9135959544231234\0\0\0".bytes and out.faults == []
  expect out.map == "RRRRRRRRRRRRPPPP#uu"
  expect "{out.report.tally}"
    == "5 bytes kept, 12 replaced, and erased: 0 secret, 0 padding, 2 unused, 0 unreachable, 0 broken"
  expect run(`struct A { replaceable a: digits[12]; }`, "411111111111").bytes
    == "913595954423".bytes
}

test "a value shows its last digits just if it has twice that many" {
  (before, after) = each(
    ("4111111111111234567", "3464324222057064567"),
    ("12345678", "81155678"),
    ("1234567", "2427258"),
    ("", ""),
  )

  expect run(card, in_buffer(before)).bytes == in_buffer(after)
  expect run(`struct A { replaceable last: digits[4] last 4; }`, "1234").bytes == "8115".bytes
}

test "`last` shows whatever ends a value, even if that isn't digits" {
  out = run(`struct A { replaceable c: digits[12] last 4; }`, "Ada Lovelace")
  expect out.bytes == "95812821lace".bytes and out.faults == []
}

const forms = `
  struct A {
    public n: u8;
    replaceable a: offset u8 -> digits last 4;
    replaceable b: offset u8 -> digits[n] last 4;
    replaceable c: digits[n of 10] last 2;
  }
  `

const in_forms = concat([[8, 13, 22], "1234567899", "12345678\0", "12345678"])

test "digits with a count, a capacity or an offset show their last" {
  out = run(forms, in_forms)
  expect out.bytes == concat([[8, 13, 22], "86394778\0\0", "81155678\0", "81155678"])
  expect out.report.tally == Tally { kept: 14, replaced: 14, unused: 2 }

  others = `
    struct A {
      public n: u8; replaceable a: relative u8 -> digits[9] last 4; replaceable b: digits[n] last 4;
    }
    `
  expect run(others, concat([[8, 9], "12345678", "12345678\0"])).bytes
    == concat([[8, 9], "81155678", "81155678\0"])
}

test "a union's case shows its last digits only if it's chosen" {
  schema = `
    union M { 1 => replaceable card: digits[8] last 4; 2 => secret pin: digits[4]; }
    struct A { public k: u8; m: M by k; }
    `
  expect run(schema, concat([[1], "12345678"])).bytes == concat([[1], "81155678"])
  expect run(schema, concat([[2], "12345678"])).bytes == [2, 0, 0, 0, 0, 0, 0, 0, 0]
  unknown = run(schema, concat([[3], "12345678"]))
  expect unknown.bytes == [0; 9] and unknown.problems() == ["A.m 1 unknown_tag"]
}

test "digits that another field has as private aren't shown" {
  schema =
    `struct A { replaceable a: offset u8 -> digits last 4; replaceable b: offset u8 -> digits; }`
  expect run(schema, concat([[2, 2], "12345678\0"])).bytes == concat([[2, 2], "31077376\0"])

  secret = `struct A { replaceable a: digits[8] last 4; secret b at 6: u8; }`
  expect run(secret, "12345678").bytes == "811556\08".bytes
}

// The message stops with these digits, and a public field would keep any that weren't hidden.
test "a value whose end isn't known is all private, as it is with no `last`" {
  (field, numbers) = each(
    ("digits[19]", [u8(0), '9']),
    ("digits[n]", [u8(11), '9']),
    ("digits[n of 9]", [u8(10), '9']),
    ("digits[n of 19]", [u8(11), '9']),
    ("offset u8 -> digits", [u8(0), 3]),
    ("offset u8 -> digits[19]", [u8(0), 3]),
    ("offset u8 -> digits[n]", [u8(11), 3]),
    ("offset u8 -> digits[n]", [u8(255), 3]),
    ("relative i8 -> digits[19]", [u8(1), 254]),
    ("relative i8 -> digits[n]", [u8(19), 254]),
  )

  start = "struct A \{ public p: offset u8 -> u8[4]; public n: i8; replaceable a: {field}"
  message = concat([[7], numbers, "12345678"])
  full_size = each(u64(0), 30)
  out = run("{start} last 4; }", message, full_size)
  expect out == run("{start}; }", message, full_size)
  expect not out.map[3..].contains("P")
}

test "a value that's whole shows its last digits, though its spare room was cut" {
  expect run(card, "12345678\0", each(0, 19)).bytes == "81155678\0".bytes
  bounded = `struct A { public n: u8; replaceable a: digits[n of 19] last 4; }`
  expect run(bounded, concat([[8], "12345678"]), 20).bytes == concat([[8], "81155678"])
}

test "a value shows nothing if its count is lowered, even for another run's sake" {
  out = run(forms, in_forms[..29], 30)
  expect out.bytes == concat([[7, 13, 22], "2427258\0\0\0", "81155678\0", "2427258"])
  expect out.problems() == ["A.b 2 shortened", "A.c 3 shortened"]
}

// The fifth digit is also the offset `p`. It's public in the whole message, but not once `n` is 7.
test "an offset among the last digits of a shortened value is zeroed, and not given a stand-in" {
  schema = `
    struct A {
      public n: u8; replaceable a: digits[n of 8] last 4; public p at 5: offset u8 -> u8;
      public rest at 9: u8[n];
    }
    `
  message = concat([[8], "1234", [9], "678", "abcdefgh"])
  whole = run(schema, message)
  expect whole.map == "#RRRR#PPPPPPPPPPP" and whole.faults == []

  cut = run(schema, message[..16], 17)
  expect cut == run(schema.replace(" last 4", ""), message[..16], 17)
  expect cut.bytes[5] == 0 and cut.problems().has("A.p 5 overlapped")
}
