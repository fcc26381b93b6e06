import scrub { Schema, SchemaError }
import ./fixtures { schema_text }
import ./helpers { run, stand_in }

test "public fields stay, and secrets, padding and leftovers are erased" {
  out = run(`struct A { public kind: u8; secret pin: u16; public code: u8; }`, "k?12c?left")
  expect out.map == "P_SSP_...."
  expect out.bytes == concat(["k", [0, 0, 0], "c", [0, 0, 0, 0, 0]])
  expect "{out.report.tally}"
    == "2 bytes kept, 0 replaced, and erased: 2 secret, 2 padding, 0 unused, 4 unreachable, 0 broken"
}

test "what an earlier text left in a buffer is erased" {
  schema = `struct A { public a: text[6]; replaceable b: text[6]; secret c: text[4]; }`
  out = run(schema, concat(["ok", [0], "old", "Ann", [0], "ie", "x", [0], "yz"]))
  expect out.map == "PP#uuuRRR#uuSSSS"
  expect out.bytes == concat(["ok", [0; 4], stand_in("Ann"), [0; 7]])
}

test "a text may fill its buffer, or be empty" {
  schema = `struct A { replaceable a: digits[4]; replaceable b: text[2]; }`
  out = run(schema, concat(["4111", [0], "x"]))
  expect out.map == "RRRR#u"
  expect out.bytes[..4] == stand_in("4111", "digits") and out.bytes[..4] != "4111".bytes
}

test "a byte that's both public and private is private" {
  schema = `struct A { public all: bytes[6]; secret a at 1: u8; replaceable b at 3: bytes[2]; }`
  expect run(schema, "abcdef").bytes == concat(["a", [0], "c", stand_in("de", "bytes"), "f"])
}

test "a field with no `at` is refused if it would start before the end of an earlier one" {
  fields = each(
    "public id: u64; public low at 0: u32; secret pin: digits[4]; public note: text[4];",
    "public a at 8: u8; public b at 0: u8; secret pin: digits[4];",
    "public id: u64; public n at 0: u8; secret pin: digits[n];",
  )

  text = schema_text("struct A \{ {fields} }")
  _ = Schema.parse(text) catch e {
    expect e.message == "pin needs an `at`, since it would start before the end of an earlier field"
    expect (e.line, e.column) == (1, text.cut_text("pin").0.size + 1)
    return
  }

  panic("it was accepted")
}

test "a field can follow one that's placed by hand, if it has an `at` or is clear of the rest" {
  fields = each(
    "public low at 0: u32; secret pin at 8: digits[4];",
    "public high at 4: u32; secret pin: digits[4];",
  )

  out = run("struct A \{ public id: u64; {fields} public note: text[4]; }", "IDIDIDID4321note")
  expect out.bytes == concat(["IDIDIDID", [0; 4], "note"]) and out.faults == []
}

test "a field needs no `at` if its alignment puts it clear of the earlier ones" {
  declarations = `struct A { public a: u8[3]; public b at 0: u8; secret c: u32; }`
  out = run(declarations, "abc?1234")
  expect out.bytes == concat(["abc", [0; 5]]) and out.faults == []
  expect Schema.parse(schema_text("packed {declarations}")) fails SchemaError {
    message: "c needs an `at`, since it would start before the end of an earlier field",
    line: 1,
    column: 85,
    ..,
  }
}

test "each struct of an array is scrubbed" {
  schema = `struct B { secret s: u16; public p: u8; } struct A { public a: u8; b: B[2]; }`
  expect run(schema, "a?ssp?ssp?").map == "P_SSP_SSP_"
}

test "an id has the same stand-in alone as in an array" {
  out = run(`struct A { replaceable id: u32; replaceable seen: u32[2]; }`, "AAAABBBBAAAA").bytes
  expect out[..4] == out[8..] and out[..4] != out[4..8] and out[..4] != "AAAA".bytes
}

test "a message that's cut short is scrubbed as far as it goes" {
  schema = `struct A { public a: u16; secret b: u16; replaceable c: text[4]; }`
  size = each(0..8)
  out = run(schema, "ppssrrrr".bytes[..size])
  expect out.map == "PPSSRRRR"[..size]
  expect out.faults == ["A at byte 0 isn't all inside the message"]
}
