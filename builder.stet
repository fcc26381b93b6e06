// Checks a schema, and works out where each of its fields lies, as a C compiler would.

import scan { ParseError }
import ./classes { Class }
import ./layout { Case, Field, Item, Layout, Length, Number, Offset, Record }
import ./syntax { Declaration, Extent, Name }

table Primitive | width: Extent | kind: Kind {
  u8            | 1             | :unsigned
  u16           | 2             | :unsigned
  u32           | 4             | :unsigned
  u64           | 8             | :unsigned
  i8            | 1             | :signed
  i16           | 2             | :signed
  i32           | 4             | :signed
  i64           | 8             | :signed
  f32           | 4             | :float
  f64           | 8             | :float
  bytes         | 1             | :bytes
  text          | 1             | :text
  digits        | 1             | :digits
}

type Kind = unsigned | signed | float | bytes | text | digits

// The first records are the declared types, in order, and `done` of them have been laid out.
type Builder {
  text: Str,
  ids: Map<Text, Size> = Map(),
  records: List<Record> = [],
  names: List<Text> = [],
  done: Size = 0,
  targets: List<syntax.Field> = [],  // The offsets that lead to a declared type.
}

// A field of a struct, and the bytes that it takes up there.
data Slot {
  source: syntax.Field,
  start: Extent,
  end: Extent,
  item: Item,
  stride: Extent,
  offset: Offset? = none,
}

// Whether each field starts after all the earlier ones have ended, unless it's placed with `at`.
spec fn only_overlap_by_hand(slots: [Slot]) -> Bool {
  every i, slot in slots {
    slot.source.at is not none or every earlier in slots[..i] { earlier.end <= slot.start }
  }
}

// The `over_budget` fault holds a copy of the root's name, even if there's no budget to pay for it.
const max_root_name = 1000

pub fn compile(text: Str) -> Layout fails ParseError {
  source = syntax.parse(text)
  var builder = Builder { text }
  for declaration in source.declarations { builder.declare(declaration.name) }
  for id, declaration in source.declarations {
    record = match declaration.body {
      :struct(is_packed, fields) => builder.lay_out_struct(declaration, is_packed, fields)
      :union(cases) => builder.lay_out_union(declaration, cases)
    }

    builder.records[id] = record
    builder.done += 1
  }

  builder.resolve_targets()
  root = builder.find(source.root)
  if builder.records[root].cases is not none { fail builder.error(source.root, "isn't a struct") }
  if source.root.text.size > max_root_name {
    fail builder.error(source.root, "is longer than the 1,000 bytes that a root's name can have")
  }

  Layout {
    is_big_endian: source.is_big_endian,
    records: builder.records,
    root,
    names: builder.names,
  }
}

fn Builder.declare(edit self, name: Name) {
  if @ids.has(name.text) or Primitive.from_name(name.text) is not none {
    fail @error(name, "is already the name of a type")
  }

  @ids[name.text] = @records.size
  @records.push(Record { name: name.text })
}

fn Builder.find(self, name: Name) -> Size {
  @ids.get(name.text) else fail @error(name, "isn't a declared type")
}

fn Builder.lay_out_struct(
  edit self,
  declaration: Declaration,
  is_packed: Bool,
  fields: [syntax.Field],
) -> Record {
  var record = Record { name: declaration.name.text }
  var slots = Map<Text, Slot>(), next: Size = 0, end: Size = 0
  for source in fields {
    invariant only_overlap_by_hand(slots.values())
    invariant every slot in slots.values() { slot.end <= end }

    if slots.has(source.name.text) { fail @error(source.name, "is already the name of a field") }
    if record.has_tail {
      fail @error(source.name, "follows an array that has no fixed size")
    }

    alignment = if is_packed { 1 } else { @alignment_of(source) }
    slot = @place(source, @extent(source.name, source.at else next.round_up(alignment)))
    if source.at is none and slot.start < end {
      fail @error(
        source.name,
        "needs an `at`, since it would start before the end of an earlier field",
      )
    }

    record.has_tail = source.offset is none and source.length is :counted(_, none)
    if record.has_tail and (slot.start < end or declaration.size is not none) {
      fail @error(source.name, "has no fixed size, so its struct has to end where it starts")
    }

    slots[source.name.text] = slot
    next = slot.end
    end = max(end, next)
    record.alignment = max(record.alignment, alignment)
  }

  record.size = @size_of(declaration, end, if record.has_tail { 1 } else { record.alignment })
  @add_fields(edit record, slots, :padding)
  record
}

fn Builder.lay_out_union(edit self, declaration: Declaration, sources: [syntax.Case]) -> Record {
  var slots = List<Slot?>(), alignment: Size = 1, end: Size = 0
  for case in sources {
    var slot: Slot? = none
    if case.field is some(source) {
      placed = @place(source, source.at else 0)
      alignment = max(alignment, @alignment_of(source))
      end = max(end, placed.end)
      slot = placed
    }

    slots.push(slot)
  }

  name = declaration.name.text
  size = @size_of(declaration, end, alignment)
  var cases = List<Case>()
  for i, case in sources {
    cases.push(Case { tag: case.tag, record: @add_case(name, size, slots[i]) })
  }

  Record { name, size, alignment, cases }
}

fn Builder.add_case(edit self, name: Str, size: Extent, slot: Slot?) -> Size {
  var record = Record { name, size }, slots = Map<Text, Slot>()
  if slot is some(only) { slots[only.source.name.text] = only }
  @add_fields(edit record, slots, :unused)
  @records.push(record)
  @records.size - 1
}

// Returns the size of a type whose fields reach as far as `end`.
fn Builder.size_of(self, declaration: Declaration, end: Size, alignment: Size) -> Extent {
  size = @extent(declaration.name, declaration.size else end.round_up(alignment))
  if size < end {
    fail @error(declaration.name, "needs {end} bytes for its fields")
  }

  if size == 0 { fail @error(declaration.name, "has no bytes") }
  size
}

fn Builder.alignment_of(self, source: syntax.Field) -> Size {
  if source.offset is some(offset) { return @integer(offset.integer).width }
  if Primitive.from_name(source.item.text) is some(primitive) { return primitive.width }
  @records[@find(source.item)].alignment
}

fn Builder.place(edit self, source: syntax.Field, start: Extent) -> Slot {
  (item, stride) = @item_of(source)
  if source.offset is some(offset) {
    if source.length is :tagged(_) | :counted(_, some(_)) {
      fail @error(source.name, "is an offset, so it can't have `by` or `of`")
    }

    integer = @integer(offset.integer)
    number = Number { at: start, width: integer.width, is_signed: integer.kind == :signed }
    end = @extent(source.name, start + integer.width)
    return Slot {
      source,
      start,
      end,
      item,
      stride,
      offset: Offset { number, is_relative: offset.is_relative },
    }
  }

  is_union = item is :record(id) and @records[id].cases is not none
  if is_union != (source.length is :tagged(_)) {
    fail @error(
      source.item,
      if is_union { "is a union, so it needs `by` and its tag" } else { "isn't a union" },
    )
  }

  room = match source.length {
    :single | :tagged(_) => 1
    :fixed(count) | :counted(_, some(count)) => count
    :counted(_, none) => 0
  }

  Slot { source, start, end: @extent(source.name, start + i128(room) * stride), item, stride }
}

// Fills in the record's spans and fields. The bytes that are in no slot get the class `gaps`.
fn Builder.add_fields(edit self, edit record: Record, slots: Map<Text, Slot>, gaps: Class) {
  proved require only_overlap_by_hand(slots.values())

  var depended_on = Set<Text>()
  for _, slot in slots {
    if slot.source.length is :counted(name, _) | :tagged(name) { depended_on.add(name.text) }
  }

  for field_name, slot in slots {
    length = @length_of(slot.source, slots)
    if slot.offset is not none { record.add_span(slot.start, slot.end, :structure) }
    if slot.offset is none and slot.item is :plain(class) and length is :fixed(_) {
      record.add_span(
        slot.start,
        slot.end,
        if depended_on.has(field_name) { :structure } else { class },
      )
    } else if slot.start < slot.end or length is not :fixed(_) | :padded(_) {
      name = @add_name("{record.name}.{field_name}")
      record.fields.push(Field {
        name,
        at: slot.start,
        item: slot.item,
        stride: slot.stride,
        length,
        offset: slot.offset,
      })
    }
  }

  record.fill_gaps(slots.map((_, slot) => (Size(slot.start), Size(slot.end))), gaps)
  record.join_spans()
  record.count_steps()
  record.is_plain = record.fields.all(field => @is_plain(field))

  // The walk takes the last record first. In this order, nested ones don't pile up in its queue
  // while it follows an offset to another.
  record.fields.sort_by(field => {
    (field.offset is none or field.item is not :record(_), @is_plain(field))
  })
}

fn Builder.is_plain(self, field: Field) -> Bool {
  field.offset is none and field.length is :fixed(_) | :padded(_) and match field.item {
    :plain(_) => true
    :replaceable(_) | :last(_) => false
    :record(id) => @records[id].is_plain
  }
}

fn Builder.length_of(self, source: syntax.Field, slots: Map<Text, Slot>) -> Length {
  is_text = Primitive.from_name(source.item.text)?.kind is some(:text | :digits)
  match source.length {
    :single if is_text => :terminated
    :single => :fixed(1)
    // All of a secret's buffer is secret, so that even the tally doesn't show the text's length.
    :fixed(size) if is_text and source.mark != :secret => :padded(size)
    :fixed(count) => :fixed(count)
    :counted(count, some(capacity)) => :bounded(@number(count, slots), capacity)
    :counted(count, none) => :counted(@number(count, slots))
    :tagged(tag) => :tagged(@number(tag, slots))
  }
}

// The result couldn't be parsed without this field, so a schema that calls it private is refused.
fn Builder.number(self, name: Name, slots: Map<Text, Slot>) -> Number {
  slot = slots.get(name.text) else fail @error(name, "isn't a field of this struct")
  kind = Primitive.from_name(slot.source.item.text)?.kind
  is_number = slot.source.length is :single and slot.offset is none
  if not is_number or kind is not some(:signed | :unsigned) {
    fail @error(name, "isn't an integer")
  }

  if slot.source.mark != :public {
    fail @error(name, "has to be public, since a field depends on it")
  }

  Number { at: slot.start, width: slot.stride, is_signed: kind == :signed }
}

fn Builder.integer(self, name: Name) -> Primitive {
  if Primitive.from_name(name.text) is some(found) and found.kind is :signed | :unsigned {
    return found
  }

  fail @error(name, "isn't an integer")
}

// An offset can lead to a type that's declared later, so this waits until all have been laid out.
fn Builder.resolve_targets(edit self) {
  innermost = @unwrapped()
  for source in @targets {
    id = @find(source.item)
    @records[innermost[id]].is_target = true
    target = @records[id]
    if target.cases is not none {
      fail @error(source.item, "has to be in a struct with its tag")
    }

    if target.has_tail and source.length is not :single {
      fail @error(source.item, "has no fixed size")
    }
  }

  sizes = @records.map(record => record.size)
  for edit record in @records {
    for edit field in record.fields {
      if field.item is :record(id) {
        field.item = :record(innermost[id])
        field.stride = sizes[id]
      }
    }
  }
}

// A struct that's nothing but one other is read as that one, so that deep nesting takes no time.
// Returns the record that each is read as.
fn Builder.unwrapped(self) -> List<Size> {
  var ids = List.filled_by(@records.size, id => Size(id))
  for id, record in @records {
    if record.spans.is_empty()
        and record.fields is [only]
        and only.offset is none
        and only.length == :fixed(1)
        and only.item is :record(inner) {
      ids[id] = ids[inner]
    }
  }

  ids
}

// Returns the item and its size.
fn Builder.item_of(edit self, source: syntax.Field) -> (Item, Extent) {
  if source.last is not none and (source.mark != :replaceable or source.item.text != "digits") {
    fail @error(source.name, "isn't replaceable digits, so it can't have `last`")
  }

  primitive = Primitive.from_name(source.item.text) else {
    id = @find(source.item)
    if source.mark is not none {
      fail @error(source.name, "takes its marks from its type's fields")
    }

    if source.offset is not none {
      @targets.push(source)
      return (:record(id), 0)  // resolve_targets fills in the size.
    }

    if id >= @done {
      fail @error(source.item, "has to be declared above the type that holds it")
    }

    if @records[id].has_tail { fail @error(source.item, "has no fixed size") }
    return (:record(id), @records[id].size)
  }

  mark = source.mark else fail @error(source.name, "needs a mark: public, replaceable or secret")
  has_own_end = primitive.kind is :text | :digits and source.offset is not none
  if primitive.kind is :bytes | :text | :digits and source.length is :single and not has_own_end {
    fail @error(source.item, "needs a length in brackets")
  }

  item: Item = match (mark, primitive.kind) {
    (:public, _) => :plain(:public)
    (:secret, _) => :plain(:secret)
    (:replaceable, :text) => :replaceable(:letters)
    (:replaceable, :digits) => if source.last is some(n) { :last(n) } else { :replaceable(:digits) }
    (:replaceable, :bytes) => :replaceable(:bytes)
    (:replaceable, :signed | :unsigned) => :record(@add_replaceable_integer(primitive))
    // Random bits could be a NaN or an infinity, which would send a debugger the wrong way.
    (:replaceable, :float) => fail @error(source.name, "is a float, which has no stand-in")
  }

  (item, primitive.width)
}

// As a record, an integer is a value by itself even in an array, and so has the same stand-in
// there.
fn Builder.add_replaceable_integer(edit self, integer: Primitive) -> Size {
  name = @add_name(integer.name)
  field = Field {
    name,
    at: 0,
    item: :replaceable(:bytes),
    stride: 1,
    length: :fixed(integer.width),
  }

  @records.push(Record { name: integer.name, size: integer.width, fields: [field] })
  @records.size - 1
}

fn Builder.add_name(edit self, take name: Text) -> Size {
  @names.push(name)
  @names.size - 1
}

fn Builder.extent(self, name: Name, size: i128) -> Extent {
  Extent.of(size) else fail @error(name, "is larger than any message can be")
}

// A ParseError only shows this much of its message.
const max_shown = 500

// A long name is shortened, so that there's room for the problem.
fn Builder.error(self, name: Name, problem: Str) -> ParseError {
  var message = "{name.text} {problem}"
  if message.size > max_shown {
    ending = "... {problem}"
    message = name.text.first_bytes(max_shown - ending.size) + ending
  }

  scan.new(syntax.with_line_feeds(@text)).error_at(name.position, message)
}
