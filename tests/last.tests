// Fields of digits that show their last few.

import scrub { Schema }

// The field is the schema's second line.
fn error_in(field: Str) -> Text {
  types = `struct B { public b: u8; } union U { 1 => public b: u8; }`
  _ = Schema.parse("little_endian; root A; {types} struct A \{ public n: u8;\n{field} }") catch e {
    return "{e.line}:{e.column}: {e.message}"
  }

  "no error"
}

test "only replaceable digits can have `last`" {
  field = each(
    "secret x: digits[8] last 4;",
    "public x: digits[8] last 4;",
    "x: digits[8] last 4;",
    "replaceable x: text[8] last 4;",
    "replaceable x: offset u8 -> text last 4;",
    "replaceable x: bytes[8] last 4;",
    "replaceable x: u64 last 4;",
    "x: B last 4;",
    "x: offset u8 -> B last 4;",
    "x: U by n last 4;",
  )

  column = field.cut_text("x:").0.size + 1
  expect error_in(field) == "2:{column}: x isn't replaceable digits, so it can't have `last`"
}

test error_in {
  "replaceable x: digits[8] last 0;"                  => "2:31: 0 isn't from 1 to 4"
  "replaceable x: digits[16] last 5;"                 => "2:32: 5 isn't from 1 to 4"
  "replaceable x: digits[8] last 0xffffffffffffffff;" => "2:31: 18446744073709551615 isn't from 1 to 4"
  "replaceable x: digits[8] last -1;"                 => "2:31: expected a number from 1 to 4"
  "replaceable x: digits[8] last n;"                  => "2:31: expected a number from 1 to 4"
  "replaceable x: digits[8] last;"                    => "2:30: expected a number from 1 to 4"
  "replaceable x: digits last 4;"                     => "2:16: digits needs a length in brackets"
  "replaceable x: digits[8] last 1;"                  => "no error"
  "replaceable x: digits[0] last 4;"                  => "no error"
}

test "a field, a count, a tag or a type can be named last" {
  _ = Schema.parse(`
    little_endian; root last;
    union U { 1 => replaceable last: digits[8] last 4; }
    struct last {
      public last: u8; u: U by last; next: offset u8 -> B;
      replaceable a: offset u8 -> digits[last] last 4;
    }
    struct B { last: last; more: offset u8 -> last; }
    `)
}
