import ./layout { Record }
import ./tests/fixtures { schema_text }

fn root_of(declarations: Str) -> Record {
  layout = compile(schema_text(declarations))
  layout.records[layout.root]
}

fn spans_of(declarations: Str) -> Text {
  record = root_of(declarations)
  spans = record.spans.sorted_by(span => span.start)
  spans.map(span => "{span.start}..{span.end} {span.class.name}").join(", ")
}

fn error_in(declarations: Str) -> Text {
  _ = root_of(declarations) catch e { return e.message }
  "no error"
}

test "fields are aligned as in C, and neighbors of one class are joined" {
  expect spans_of(`struct A { public a: u8; secret b: u32; public c: u8; public d: u8; }`)
    == "0..1 public, 1..4 padding, 4..8 secret, 8..10 public, 10..12 padding"
}

test "a packed struct has no padding" {
  expect spans_of(`packed struct A { public a: u8; secret b: f64; }`) == "0..1 public, 1..9 secret"
}

test "fields that are placed by hand may overlap, or leave gaps" {
  schema = `struct A size 12 { secret a at 4: bytes[4]; public b at 5: u8; public c at 0: u16; }`
  expect spans_of(schema) == "0..2 public, 2..4 padding, 4..8 secret, 5..6 public, 8..12 padding"
}

test "fields of one class that lie over each other are joined" {
  schema = `struct A { public a: u32; secret b at 1: u8; public c at 2: u8; public d at 3: u16; }`
  expect spans_of(schema) == "0..5 public, 1..2 secret, 5..8 padding"
}

test "a struct is aligned by its widest field" {
  a = root_of(`struct B { public x: i64; public y: u8; } struct A { public a: u8; b: B[2]; }`)
  expect a.size == 40 and a.fields[0].at == 8 and a.fields[0].stride == 16
}

test error_in {
  ""                                         => "A isn't a declared type"
  `struct A { b: B; }`                       => "B isn't a declared type"
  `struct A { a: A; }`                       => "A has to be declared above the type that holds it"
  `struct A { }`                             => "A has no bytes"
  `struct u8 { }`                            => "u8 is already the name of a type"
  `struct A { } struct A { }`                => "A is already the name of a type"
  `struct A { public a: u8; secret a: u8; }` => "a is already the name of a field"
  `struct A { a: u8; }`                      => "a needs a mark: public, replaceable or secret"
  `struct B { public a: u8; } struct A { secret b: B; }` => "b takes its marks from its type's fields"
  `struct A { public a: text; }`             => "text needs a length in brackets"
  `struct A { replaceable a: f32; }`         => "a is a float, which has no stand-in"
  `struct A size 3 { public a: u32; }`       => "A needs 4 bytes for its fields"
  `struct A { public a: u64[0x1000000000000]; }` => "a is larger than any message can be"
}

test "a count has to be a public integer of the same struct" {
  error_with = each(
    ("", "n isn't a field of this struct"),
    ("public n: f32;", "n isn't an integer"),
    ("public n: u8[1];", "n isn't an integer"),
    ("public n: offset u8 -> u32;", "n isn't an integer"),
    ("secret n: u8;", "n has to be public, since a field depends on it"),
  )
  expect error_in("struct A \{ {error_with.0} public a: u8[n of 4]; }") == error_with.1
}

test "an array with no capacity can only end a struct, which nothing can hold" {
  expect error_in(`struct A { public n: u8; public a: u8[n]; public b: u8; }`)
    == "b follows an array that has no fixed size"
  expect error_in(`struct A { public n: u16; public a at 1: u8[n]; }`)
    == "a has no fixed size, so its struct has to end where it starts"
  expect error_in(`struct B { public n: u8; public a: u8[n]; } struct A { b: B; }`)
    == "B has no fixed size"
}

test "a union is as large and as aligned as its cases need" {
  union = `union U { 1 => public a: u32; 2 => public b: u8[5]; 3; }`
  a = root_of(union + `struct A { public tag: u8; u: U by tag; }`)
  expect a.size == 12 and a.fields[0].at == 4
}

test "a union comes with a tag, and nothing else does" {
  union = `union U { 1 => public a: u8; }`
  expect error_in(union + `struct A { u: U[2]; }`) == "U is a union, so it needs `by` and its tag"
  expect error_in(`struct A { public t: u8; public a: u8 by t; }`) == "u8 isn't a union"
  expect error_in(`union A { 1 => public a: u8; }`) == "A isn't a struct"
}

test "an offset is an integer, and leads to something whose size can be known" {
  expect error_in(`struct A { a: offset f32 -> A; }`) == "f32 isn't an integer"
  expect error_in(`struct A { public n: u8; a: offset u8 -> A[n of 2]; }`)
    == "a is an offset, so it can't have `by` or `of`"
  expect error_in(`struct A { a: offset u8 -> U; } union U size 1 { }`)
    == "U has to be in a struct with its tag"
  expect error_in(`struct A { a: offset u8 -> A[2]; public n: u8; public b: u8[n]; }`)
    == "A has no fixed size"
}

fn shown_error_in(text: Str) -> Text {
  _ = compile(text) catch e { return "{e}" }
  "no error"
}

test "an error about a long name still says what's wrong" {
  unmarked = shown_error_in(schema_text("struct A \{ {"x".repeat(600)}: u8; }"))
  expect unmarked.starts_with("xxx")
    and unmarked.ends_with(" needs a mark: public, replaceable or secret, on line 1, column 35")

  name = "x".repeat(1001)
  too_long = shown_error_in("little_endian; root {name}; struct {name} \{ public a: u8; }")
  expect too_long.starts_with("xxx")
    and too_long.ends_with(
      " is longer than the 1,000 bytes that a root's name can have, on line 1, column 21"
    )
}
