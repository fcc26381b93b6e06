import ./tests/fixtures { schema_text }

fn error_in(text: Str) -> Text {
  _ = parse(text) catch e { return "{e.line}:{e.column}: {e.message}" }
  "no error"
}

test "a struct is read with all of its options" {
  source = parse(`
    big_endian; root A;
    // A comment.
    packed struct A size 0x20 { secret pin at 4: digits[6]; inner: B; }
    `)

  expect source.is_big_endian and source.root.text == "A"
  [a] = source.declarations else panic("there's one declaration")
  :struct(is_packed, [pin, inner]) = a.body else panic("it's a struct of two fields")
  expect is_packed and a.size == 32
  expect pin.mark == :secret
    and pin.at == 4
    and pin.item.text == "digits"
    and pin.length == :fixed(6)
  expect inner.mark is none and inner.at is none and inner.length == :single
}

test "a field's name can start with a keyword" {
  source = parse(schema_text(`struct A { secret_answer: B; }`))
  :struct(_, [field]) = source.declarations[0].body else panic("it's a struct of one field")
  expect field.mark is none and field.name.text == "secret_answer"
}

test error_in {
  "big_endian; root A; union U \{ 1; 1; }" => "1:34: 1 is already a case"
  ""                                       => "1:1: expected little_endian or big_endian"
  "big_endian;\nstruct"                    => "2:1: expected root, and a struct's name"
  "big_endian; // a\r\n\r\nstruct"         => "3:1: expected root, and a struct's name"
  "big_endian; // a\rstruct"               => "2:1: expected root, and a struct's name"
  "big_endian; root 9;"                    => "1:18: expected a name"
  "big_endian; root A; class"              => "1:21: expected struct or union"
  "big_endian; root A; struct A \{"        => "1:31: expected a name"
  "big_endian; root A; struct A size 1k"   => "1:35: expected a number from 0 to 2^64 - 1"
  "big_endian; root A; struct A size 0x1000000000001" => "1:35: no message is that large"
}
