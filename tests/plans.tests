// Random schemas, as data that the model can read without the package's parser.

import random { Rng }

// The root is the last type.
pub data Plan { is_big_endian: Bool, types: List<Type> }

// A union's field i has the tag first_tag + i.
pub data Type {
  is_union: Bool,
  is_packed: Bool,
  has_tail: Bool,
  first_tag: Int,
  fields: List<Field>,
}

pub data Field {
  mark: Mark = :public,
  at: Int? = none,
  offset: Offset? = none,
  item: Item,
  length: Length = :single,
}

pub data Offset { integer: Integer, is_relative: Bool }
pub data Integer { width: Int, is_signed: Bool }
pub type Mark = public | replaceable | secret
pub type Item = integer(Integer) | bytes | text | declared(Int)

// A count or a tag is always its struct's first field.
pub type Length = single | fixed(Int) | counted | bounded(Int) | tagged

pub fn Plan.random(edit rng: Rng) -> Plan {
  count = 1 + rng.below(4)
  var types = List<Type>()
  for i in 0..count {
    is_union = i < count - 1 and rng.chance(0.4)
    types.push(Type {
      is_union,
      is_packed: not is_union and rng.chance(0.5),
      has_tail: not is_union and rng.chance(0.2),
      first_tag: rng.below(2),
      fields: [],
    })
  }

  for i in 0..count {
    var fields: List<Field> = [Field { item: :integer(random_integer(edit rng)) }]
    for _ in 0..1 + rng.below(3) { fields.push(random_field(edit rng, types, i)) }
    if types[i].has_tail {
      fields = fields.map(field => Field { ..field, at: none })
      fields.push(Field { mark: Mark.all[rng.below(3)], item: :text, length: :counted })
    }

    types[i].fields = fields
  }

  Plan { is_big_endian: rng.chance(0.3), types }
}

fn random_integer(edit rng: Rng) -> Integer {
  Integer { width: [1, 1, 1, 1, 2, 2, 4, 8][rng.below(8)], is_signed: rng.chance(0.3) }
}

fn random_field(edit rng: Rng, types: [Type], owner: Int) -> Field {
  loop {
    offset = Offset { integer: random_integer(edit rng), is_relative: rng.chance(0.3) }
    other = Item.declared(rng.below(types.size))
    size = 1 + rng.below(4)
    field = Field {
      mark: Mark.all[rng.below(3)],
      at: if rng.chance(0.08) { some(rng.below(8)) } else { none },
      offset: if rng.chance(0.5) { some(offset) } else { none },
      item: [Item.integer(random_integer(edit rng)), :bytes, :text, other, other][rng.below(5)],
      length: [Length.single, :fixed(size), :counted, :bounded(size), :tagged][rng.below(5)],
    }

    if is_allowed(field, types, owner) { return field }
  }
}

fn is_allowed(field: Field, types: [Type], owner: Int) -> Bool {
  is_inline = field.offset is none
  is_union = field.item is :declared(id) and types[id].is_union
  if field.length is :counted | :bounded(_) | :tagged and types[owner].is_union { return false }
  if field.length is :counted and is_inline { return false }
  if field.length is :bounded(_) | :tagged and not is_inline { return false }
  if is_union != (field.length is :tagged) { return false }
  match field.item {
    :integer(_) => true
    :bytes => field.length is not :single
    :text => field.length is not :single or not is_inline
    :declared(id) if is_inline => id < owner and not types[id].has_tail
    :declared(id) => field.length is :single or not types[id].has_tail
  }
}

pub fn Plan.text(self) -> Text {
  var out = "{if @is_big_endian { "big" } else { "little" }}_endian; root T{@types.size - 1};\n"
  for id, declared in @types {
    if declared.is_packed { out.add("packed ") }
    out.add("{if declared.is_union { "union" } else { "struct" }} T{id} \{\n")
    for i, field in declared.fields {
      if declared.is_union { out.add("{declared.first_tag + i} => ") }
      out.add("{field.text("f{i}")};\n")
    }

    out.add("}\n")
  }

  out
}

fn Field.text(self, name: Str) -> Text {
  var out = if @item is :declared(_) { "{name}" } else { "{@mark.name} {name}" }
  if @at is some(at) { out.add(" at {at}") }
  out.add(": ")
  if @offset is some(offset) {
    out.add("{if offset.is_relative { "relative" } else { "offset" }} {offset.integer.text()} -> ")
  }

  out.add(match @item {
    :integer(integer) => integer.text()
    :bytes => "bytes"
    :text => "text"
    :declared(id) => "T{id}"
  })

  out + match @length {
    :single => ""
    :fixed(size) => "[{size}]"
    :counted => "[f0]"
    :bounded(size) => "[f0 of {size}]"
    :tagged => " by f0"
  }
}

fn Integer.text(self) -> Text { "{if @is_signed { "i" } else { "u" }}{8 * @width}" }

// Most bytes are zero or small, so that many offsets, counts and tags are in range.
pub fn random_message(edit rng: Rng) -> List<u8> {
  size = rng.below(96)
  zeros = rng.float()
  List.filled_by(size, _ => {
    if rng.chance(zeros) { u8(0) } else { u8(rng.below([4, 4, size, size, 256][rng.below(5)])) }
  })
}

// The rest is C's rule for laying out a struct.

pub fn Plan.size_of(self, id: Int) -> Int {
  var end = 0
  for i, field in @types[id].fields { end = max(end, @start_of(id, i) + @room_for(field)) }
  if @types[id].has_tail { end } else { end.round_up(@alignment_of(id)) }
}

pub fn Plan.start_of(self, id: Int, i: Int) -> Int {
  fields = @types[id].fields
  if fields[i].at is some(at) { return at }
  if i == 0 or @types[id].is_union { return 0 }
  end = @start_of(id, i - 1) + @room_for(fields[i - 1])
  if @types[id].is_packed { end } else { end.round_up(@field_alignment(fields[i])) }
}

pub fn Plan.room_for(self, field: Field) -> Int {
  if field.offset is some(offset) { return offset.integer.width }
  match field.length {
    :single | :tagged => @item_size(field.item)
    :fixed(count) | :bounded(count) => count * @item_size(field.item)
    :counted => 0
  }
}

pub fn Plan.item_size(self, item: Item) -> Int {
  match item {
    :integer(integer) => integer.width
    :bytes | :text => 1
    :declared(id) => @size_of(id)
  }
}

fn Plan.alignment_of(self, id: Int) -> Int {
  if @types[id].is_packed { return 1 }
  @types[id].fields.map(field => @field_alignment(field)).max() else panic("every type has a field")
}

fn Plan.field_alignment(self, field: Field) -> Int {
  if field.offset is some(offset) { return offset.integer.width }
  if field.item is :declared(id) { @alignment_of(id) } else { @item_size(field.item) }
}
