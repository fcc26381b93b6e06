// Reports from two releases of an app can only be compared if these bytes never change. They were
// worked out by a separate program, whose SipHash was checked against the paper's example.

import codec
import ./fixtures { known_key }
import ./helpers { run, run_schema }

fn alone(type_name: Str, value: [u8]) -> List<u8> {
  run("struct A \{ replaceable a: {type_name}; }", value).bytes
}

test "a known key gives known stand-ins" {
  expect alone("text[17]", "Margaret Hamilton") == "mfqggobjqruupbttc".bytes
  expect alone("digits[16]", "4111111111111111") == "3988796745405529".bytes
  expect codec.hex(alone("bytes[15]", known_key[..15])) == "0e6034992cb13861c3f8cdea8785a7"
  expect codec.hex(alone("u32", [0x78, 0x56, 0x34, 0x12])) == "0e16c147"
}

test "a text has one stand-in, however its field is declared" {
  schema = `
    union U { 1 => replaceable name: text[2]; }
    struct A {
      public n: u8; public tag: u8;
      replaceable a: offset u8 -> text; replaceable b: relative u8 -> text[n];
      replaceable buffer: text[4]; replaceable counted: text[n of 3]; u: U by tag;
      replaceable tail: text[n];
    }
    `
  out = run(schema, concat([[2, 1, 15, 15], "Al\0?", "Al?", "Al", "Al", "Al\0", "Al"]))
  expect out.bytes == concat([[2, 1, 15, 15], "jr\0\0", "jr\0", "jr", "jr", "jr\0", "jr"])
}

test "an integer's stand-in depends on the schema's byte order" {
  declarations = `struct A { replaceable id: u32; }`
  little = run(declarations, [0x78, 0x56, 0x34, 0x12])
  expect codec.hex(little.bytes) == "0e16c147" and little.faults == []
  big = run_schema("big_endian; root A; {declarations}", [0x12, 0x34, 0x56, 0x78])
  expect codec.hex(big.bytes) == "9540efd9" and big.faults == []
}

test "a text with a count is all of its bytes, but one in a buffer ends at a zero" {
  counted = run(`struct A { public n: u8; replaceable t: text[n]; }`, concat([[5], "Jo\0Bo"]))
  expect counted.bytes == concat([[5], "jqyxv"]) and counted.faults == []
  buffer = run(`struct A { replaceable t: text[5]; }`, "Jo\0Bo")
  expect buffer.bytes == "fq\0\0\0".bytes and buffer.faults == []
}
