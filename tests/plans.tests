// Schemas as data, which the model can read without the package's parser.

// Type i is named Ti.
pub data Plan { is_big_endian: Bool, root: Int, types: List<Type> }

// A union's field i has the tag `tags[i]`, and any further tags are its empty cases.
pub data Type {
  is_union: Bool,
  is_packed: Bool,
  size: Int? = none,
  tags: List<Int> = [],
  fields: List<Field>,
}

pub data Field {
  name: Text,
  mark: Mark? = :public,
  at: Int? = none,
  offset: Offset? = none,
  item: Item,
  length: Length = :single,
  last: Int? = none,
}

pub data Offset { number: Number, is_relative: Bool }
pub data Number { width: Int, kind: Kind }
pub type Kind = unsigned | signed | float
pub type Mark = public | replaceable | secret
pub type Item = number(Number) | bytes | text | digits | declared(Int)

// A count or a tag is the name of another field.
pub type Length =
  | single
  | fixed(Int)
  | counted(Text)
  | bounded(count: Text, capacity: Int)
  | tagged(Text)

// Returns the name of the field's count or tag.
pub fn Field.selector(self) -> Text? {
  if @length is :counted(name) | :bounded(name, _) | :tagged(name) { name } else { none }
}

pub fn Field.is_tail(self) -> Bool { @offset is none and @length is :counted(_) }

pub fn Type.has_tail(self) -> Bool { @fields.any(field => field.is_tail()) }

pub fn Plan.text(self) -> Text {
  var out = "{if @is_big_endian { "big" } else { "little" }}_endian; root T{@root};\n"
  for id, declared in @types {
    if declared.is_packed { out.add("packed ") }
    out.add("{if declared.is_union { "union" } else { "struct" }} T{id}")
    if declared.size is some(size) { out.add(" size {size}") }
    out.add(" \{\n")
    for i, field in declared.fields {
      if declared.is_union { out.add("{declared.tags[i]} => ") }
      out.add("{field.text()};\n")
    }

    for i in declared.fields.size..declared.tags.size { out.add("{declared.tags[i]};\n") }
    out.add("}\n")
  }

  out
}

fn Field.text(self) -> Text {
  var out = if @mark is some(mark) { "{mark.name} {@name}" } else { "{@name}" }
  if @at is some(at) { out.add(" at {at}") }
  out.add(": ")
  if @offset is some(offset) {
    out.add("{if offset.is_relative { "relative" } else { "offset" }} {offset.number.text()} -> ")
  }

  out += @item.type_name() + match @length {
    :single => ""
    :fixed(size) => "[{size}]"
    :counted(count) => "[{count}]"
    :bounded(count, capacity) => "[{count} of {capacity}]"
    :tagged(tag) => " by {tag}"
  }

  if @last is some(last) { out.add(" last {last}") }
  out
}

pub fn Item.type_name(self) -> Text {
  match self {
    :number(number) => number.text()
    :bytes => "bytes"
    :text => "text"
    :digits => "digits"
    :declared(id) => "T{id}"
  }
}

pub fn Number.text(self) -> Text { "{letter(@kind)}{8 * @width}" }

table letter(kind: Kind) -> Str {
  :unsigned => "u"
  :signed   => "i"
  :float    => "f"
}

// The rest is C's rule for laying out a struct.

pub fn Plan.size_of(self, id: Int) -> Int {
  if @types[id].size is some(size) { return size }
  end = @end_of(id, @types[id].fields.size)
  if @types[id].has_tail() { end } else { end.round_up(@alignment_of(id)) }
}

// Returns how far the first `count` of a type's fields reach.
pub fn Plan.end_of(self, id: Int, count: Int) -> Int {
  var end = 0
  for i in 0..count {
    end = max(end, @start_of(id, i) + @room_for(@types[id].fields[i]))
  }

  end
}

pub fn Plan.start_of(self, id: Int, i: Int) -> Int {
  fields = @types[id].fields
  if fields[i].at is some(at) { return at }
  if i == 0 or @types[id].is_union { return 0 }
  end = @start_of(id, i - 1) + @room_for(fields[i - 1])
  if @types[id].is_packed { end } else { end.round_up(@field_alignment(fields[i])) }
}

pub fn Plan.needs_at(self, id: Int, i: Int) -> Bool {
  not @types[id].is_union and @types[id].fields[i].at is none and @start_of(id, i) < @end_of(id, i)
}

pub fn Plan.room_for(self, field: Field) -> Int {
  if field.offset is some(offset) { return offset.number.width }
  match field.length {
    :single | :tagged(_) => @item_size(field.item)
    :fixed(count) | :bounded(_, count) => count * @item_size(field.item)
    :counted(_) => 0
  }
}

pub fn Plan.item_size(self, item: Item) -> Int {
  match item {
    :number(number) => number.width
    :bytes | :text | :digits => 1
    :declared(id) => @size_of(id)
  }
}

fn Plan.alignment_of(self, id: Int) -> Int {
  if @types[id].is_packed { return 1 }
  @types[id].fields.map(field => @field_alignment(field)).max() else 1
}

fn Plan.field_alignment(self, field: Field) -> Int {
  if field.offset is some(offset) { return offset.number.width }
  if field.item is :declared(id) { @alignment_of(id) } else { @item_size(field.item) }
}
