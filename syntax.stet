// Reads a schema's text into declarations. README.md describes the language.

import scan { ParseError, Scanner }

pub data Source { is_big_endian: Bool, root: Name, declarations: List<Declaration> }

// The position is where the name starts in the schema, for error messages.
pub data Name { text: Text, position: Size }

pub data Declaration { name: Name, size: Extent?, body: Body }
pub type Body = struct(is_packed: Bool, fields: List<Field>) | union(List<Case>)
pub data Case { tag: u64, field: Field? }

pub data Field {
  mark: Mark?,
  name: Name,
  at: Extent?,
  offset: Offset?,
  item: Name,
  length: Length,
  last: Last?,
}

pub data Offset { is_relative: Bool, integer: Name }

pub type Mark = public | replaceable | secret
pub type Length = single | fixed(Extent) | counted(count: Name, capacity: Extent?) | tagged(Name)

// No list of bytes is longer than this, so no message is.
pub const max_extent = 1 << 48
pub type Extent = Int where 0 <= it <= max_extent

// How many of a value's last digits a field shows.
pub const max_last = 4
pub type Last = Int where 1 <= it <= max_last

const word_bytes = ascii_set_where(c => c is 'a'..='z' | 'A'..='Z' | '0'..='9' | '_')

// The scanner only ends a line or a comment at a line feed. This makes every line end with just
// one, and leaves each word at the position that it had.
pub fn with_line_feeds(text: Str) -> Text { text.replace("\r\n", " \n").replace("\r", "\n") }

pub fn parse(given: Str) -> Source fails ParseError {
  text = with_line_feeds(given)
  var input = scan.new(text, scan.Comments { line: "//" })
  is_big_endian = eat(edit input, "big_endian")
  if not is_big_endian and not eat(edit input, "little_endian") {
    fail input.error("expected little_endian or big_endian")
  }

  input.expect_token(";")
  if not eat(edit input, "root") { fail input.error("expected root, and a struct's name") }
  root = parse_name(edit input)
  input.expect_token(";")

  var declarations = List<Declaration>()
  while input.skip_to_token() is not none { declarations.push(parse_declaration(edit input)) }
  Source { is_big_endian, root, declarations }
}

fn parse_declaration(edit input: Scanner) -> Declaration {
  is_packed = eat(edit input, "packed")
  is_union = not is_packed and eat(edit input, "union")
  if not is_union and not eat(edit input, "struct") { fail input.error("expected struct or union") }
  name = parse_name(edit input)
  size = if eat(edit input, "size") { some(parse_extent(edit input)) } else { none }
  input.expect_token("\{")
  if is_union {
    return Declaration { name, size, body: :union(parse_cases(edit input)) }
  }

  var fields = List<Field>()
  while not input.eat_token("}") { fields.push(parse_field(edit input)) }
  Declaration { name, size, body: :struct(is_packed, fields) }
}

fn parse_cases(edit input: Scanner) -> List<Case> {
  var cases = List<Case>(), tags = Set<u64>()
  while not input.eat_token("}") {
    position = input.offset()
    tag = parse_number(edit input)
    if tags.has(tag) { fail input.error_at(position, "{tag} is already a case") }
    tags.add(tag)
    if input.eat_token(";") {
      cases.push(Case { tag, field: none })
    } else {
      input.expect_token("=>")
      cases.push(Case { tag, field: parse_field(edit input) })
    }
  }

  cases
}

fn parse_field(edit input: Scanner) -> Field {
  mark = parse_mark(edit input)
  name = parse_name(edit input)
  at = if eat(edit input, "at") { some(parse_extent(edit input)) } else { none }
  input.expect_token(":")
  offset = parse_offset(edit input)
  item = parse_name(edit input)
  length = parse_length(edit input)
  last = if eat(edit input, "last") { some(parse_last(edit input)) } else { none }
  input.expect_token(";")
  Field { mark, name, at, offset, item, length, last }
}

fn parse_mark(edit input: Scanner) -> Mark? {
  for mark in Mark.all {
    if eat(edit input, mark.name) { return mark }
  }

  none
}

fn parse_offset(edit input: Scanner) -> Offset? {
  is_relative = eat(edit input, "relative")
  if not is_relative and not eat(edit input, "offset") { return none }
  integer = parse_name(edit input)
  input.expect_token("->")
  Offset { is_relative, integer }
}

fn parse_length(edit input: Scanner) -> Length {
  if eat(edit input, "by") { return :tagged(parse_name(edit input)) }
  if not input.eat_token("[") { return :single }
  length: Length = if is_at_digit(edit input) {
    :fixed(parse_extent(edit input))
  } else {
    count = parse_name(edit input)
    :counted(count, if eat(edit input, "of") { some(parse_extent(edit input)) } else { none })
  }

  input.expect_token("]")
  length
}

fn parse_last(edit input: Scanner) -> Last {
  _ = input.skip_to_token()
  position = input.offset()
  number = parse_number(edit input) catch _ {
    fail input.error_at(position, "expected a number from 1 to {max_last}")
  }

  Last.of(number) else fail input.error_at(position, "{number} isn't from 1 to {max_last}")
}

fn parse_name(edit input: Scanner) -> Name {
  if is_at_digit(edit input) { fail input.error("expected a name") }
  position = input.offset()
  text = input.eat_word(word_bytes)
  if text.is_empty() { fail input.error("expected a name") }
  Name { text, position }
}

fn parse_extent(edit input: Scanner) -> Extent {
  _ = input.skip_to_token()
  position = input.offset()
  Extent.of(parse_number(edit input)) else fail input.error_at(position, "no message is that large")
}

fn parse_number(edit input: Scanner) -> u64 {
  _ = input.skip_to_token()
  position = input.offset()
  word = input.eat_word(word_bytes)
  number = if word.strip_prefix("0x") is some(hex) {
    hex.parse_digits_u64(16)
  } else {
    word.to_u64()
  }

  number else fail input.error_at(position, "expected a number from 0 to 2^64 - 1")
}

fn is_at_digit(edit input: Scanner) -> Bool { input.skip_to_token() is some(c) and c.is_digit() }

fn eat(edit input: Scanner, keyword: Str) -> Bool { input.eat_keyword(keyword, word_bytes) }
