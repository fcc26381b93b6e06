import ./builder
import ./tests/fixtures { schema_text }

fn record_named(name: Str, declarations: Str) -> Record {
  records = builder.compile(schema_text(declarations)).records
  records.first_where(record => record.name == name) else panic("it's declared")
}

test "a long field takes more steps, up to 1 KB" {
  (field, steps) = each(
    ("public a: bytes[63];", 1),
    ("public a: bytes[64];", 2),
    ("public a: text[640];", 11),
    ("secret a: bytes[0x100000];", 17),
    ("public a: offset u8 -> text[640];", 2),
  )
  expect record_named("A", "struct A \{ {field} }").steps == steps
}

test "a struct that's nothing but one other is read as that one" {
  wrappers = `
    struct B { public x: u16; } struct C { b: B; public empty: text[0]; } struct D { c: C[1]; }
    struct Larger size 4 { d: D; }
    `
  a = record_named(
    "A",
    wrappers + `struct A { d: D[2]; p: offset u8 -> D; q: offset u8 -> Larger; }`,
  )
  expect a.fields.sorted_by(field => field.at).map(field => field.item)
    == [Item.record(0), :record(0), :record(3)]
}

test "a struct is plain unless it holds an offset, a count, a tag or a value, at any depth" {
  (fields, expected) = each(
    ("public a: text[4]; secret b: u8;", true),
    ("replaceable a: text[4];", false),
    ("replaceable a: u16;", false),
    ("public a: offset u8 -> u8;", false),
    ("public n: u8; public a: u8[n of 2];", false),
    ("public k: u8; u: U by k;", false),
  )

  declarations = "union U \{ 1 => public a: u8; } struct B \{ {fields} } struct A \{ b: B[2]; }"
  expect record_named("A", declarations).is_plain == expected
}

test "an offset to a wrapper makes a target of the struct inside it" {
  declarations = `struct B { public x: u8; } struct W { b: B; } struct A { w: offset u8 -> W; }`
  expect record_named("B", declarations).is_target and not record_named("A", declarations).is_target
}
