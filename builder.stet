// Checks a schema, and works out where each of its fields lies, as a C compiler would.
// tuning.stet then makes the result quick to walk.

import scan { ParseError }
import ./classes { Class }
import ./layout { Case, Item, Layout, Length, Number, Offset }
import ./shapes { Element, Member, Shape }
import ./syntax { Declaration, Extent, Name }
import ./tuning

table Primitive | width: Extent | kind: Kind {
  u8            | 1             | :unsigned
  u16           | 2             | :unsigned
  u32           | 4             | :unsigned
  u64           | 8             | :unsigned
  i8            | 1             | :signed
  i16           | 2             | :signed
  i32           | 4             | :signed
  i64           | 8             | :signed
  f32           | 4             | :float
  f64           | 8             | :float
  bytes         | 1             | :bytes
  text          | 1             | :text
  digits        | 1             | :digits
}

type Kind = unsigned | signed | float | bytes | text | digits

// The first shapes are the declared types, in order, and `done` of them have been laid out.
type Builder {
  text: Str,
  ids: Map<Text, Size> = Map(),
  shapes: List<Shape> = [],
  names: List<Text> = [],
  done: Size = 0,
  targets: List<syntax.Field> = [],  // The offsets that lead to a declared type.
}

// A field of a struct, and the bytes that it takes up there.
data Slot {
  source: syntax.Field,
  start: Extent,
  end: Extent,
  element: Element,
  offset: Offset? = none,
}

// Whether each field starts after all the earlier ones have ended, unless it's placed with `at`.
spec fn only_overlap_by_hand(slots: [Slot]) -> Bool {
  every i, slot in slots {
    slot.source.at is not none or every earlier in slots[..i] { earlier.end <= slot.start }
  }
}

// The `over_budget` fault holds a copy of the root's name, even if there's no budget to pay for it.
const max_root_name = 1000

pub fn compile(text: Str) -> Layout fails ParseError {
  source = syntax.parse(text)
  var builder = Builder { text }
  for declaration in source.declarations { builder.declare(declaration.name) }
  for id, declaration in source.declarations {
    shape = match declaration.body {
      :struct(is_packed, fields) => builder.lay_out_struct(declaration, is_packed, fields)
      :union(cases) => builder.lay_out_union(declaration, cases)
    }

    builder.shapes[id] = shape
    builder.done += 1
  }

  builder.check_targets()
  root = builder.find(source.root)
  if builder.shapes[root].cases is not none { fail builder.error(source.root, "isn't a struct") }
  if source.root.text.size > max_root_name {
    fail builder.error(source.root, "is longer than the 1,000 bytes that a root's name can have")
  }

  Layout {
    is_big_endian: source.is_big_endian,
    records: tuning.tune(builder.shapes),
    root,
    names: builder.names,
  }
}

fn Builder.declare(edit self, name: Name) {
  if @ids.has(name.text) or Primitive.from_name(name.text) is not none {
    fail @error(name, "is already the name of a type")
  }

  @ids[name.text] = @shapes.size
  @shapes.push(Shape { name: name.text })
}

fn Builder.find(self, name: Name) -> Size {
  @ids.get(name.text) else fail @error(name, "isn't a declared type")
}

fn Builder.lay_out_struct(
  edit self,
  declaration: Declaration,
  is_packed: Bool,
  fields: [syntax.Field],
) -> Shape {
  var shape = Shape { name: declaration.name.text }
  var slots = Map<Text, Slot>(), next: Size = 0, end: Size = 0
  for source in fields {
    invariant only_overlap_by_hand(slots.values())
    invariant every slot in slots.values() { slot.end <= end }

    if slots.has(source.name.text) { fail @error(source.name, "is already the name of a field") }
    if shape.has_tail {
      fail @error(source.name, "follows an array that has no fixed size")
    }

    alignment = if is_packed { 1 } else { @alignment_of(source) }
    slot = @place(source, @extent(source.name, source.at else next.round_up(alignment)))
    if source.at is none and slot.start < end {
      fail @error(
        source.name,
        "needs an `at`, since it would start before the end of an earlier field",
      )
    }

    shape.has_tail = source.offset is none and source.length is :counted(_, none)
    if shape.has_tail and (slot.start < end or declaration.size is not none) {
      fail @error(source.name, "has no fixed size, so its struct has to end where it starts")
    }

    slots[source.name.text] = slot
    next = slot.end
    end = max(end, next)
    shape.alignment = max(shape.alignment, alignment)
  }

  shape.size = @size_of(declaration, end, if shape.has_tail { 1 } else { shape.alignment })
  @add_fields(edit shape, slots, :padding)
  shape
}

fn Builder.lay_out_union(edit self, declaration: Declaration, sources: [syntax.Case]) -> Shape {
  var slots = List<Slot?>(), alignment: Size = 1, end: Size = 0
  for case in sources {
    var slot: Slot? = none
    if case.field is some(source) {
      placed = @place(source, source.at else 0)
      alignment = max(alignment, @alignment_of(source))
      end = max(end, placed.end)
      slot = placed
    }

    slots.push(slot)
  }

  name = declaration.name.text
  size = @size_of(declaration, end, alignment)
  var cases = List<Case>()
  for i, case in sources {
    cases.push(Case { tag: case.tag, record: @add_case(name, size, slots[i]) })
  }

  Shape { name, size, alignment, cases }
}

fn Builder.add_case(edit self, name: Str, size: Extent, slot: Slot?) -> Size {
  var shape = Shape { name, size }, slots = Map<Text, Slot>()
  if slot is some(only) { slots[only.source.name.text] = only }
  @add_fields(edit shape, slots, :unused)
  @shapes.push(shape)
  @shapes.size - 1
}

// Returns the size of a type whose fields reach as far as `end`.
fn Builder.size_of(self, declaration: Declaration, end: Size, alignment: Size) -> Extent {
  size = @extent(declaration.name, declaration.size else end.round_up(alignment))
  if size < end {
    fail @error(declaration.name, "needs {end} bytes for its fields")
  }

  if size == 0 { fail @error(declaration.name, "has no bytes") }
  size
}

fn Builder.alignment_of(self, source: syntax.Field) -> Size {
  if source.offset is some(offset) { return @integer(offset.integer).width }
  if Primitive.from_name(source.item.text) is some(primitive) { return primitive.width }
  @shapes[@find(source.item)].alignment
}

fn Builder.place(edit self, source: syntax.Field, start: Extent) -> Slot {
  element = @element_of(source)
  if source.offset is some(offset) {
    if source.length is :tagged(_) | :counted(_, some(_)) {
      fail @error(source.name, "is an offset, so it can't have `by` or `of`")
    }

    integer = @integer(offset.integer)
    number = Number { at: start, width: integer.width, is_signed: integer.kind == :signed }
    end = @extent(source.name, start + integer.width)
    return Slot {
      source,
      start,
      end,
      element,
      offset: Offset { number, is_relative: offset.is_relative },
    }
  }

  is_union = element is :shape(id) and @shapes[id].cases is not none
  if is_union != (source.length is :tagged(_)) {
    fail @error(
      source.item,
      if is_union { "is a union, so it needs `by` and its tag" } else { "isn't a union" },
    )
  }

  room = match source.length {
    :single | :tagged(_) => 1
    :fixed(count) | :counted(_, some(count)) => count
    :counted(_, none) => 0
  }

  end = @extent(source.name, start + i128(room) * element.size(@shapes))
  Slot { source, start, end, element }
}

// Fills in the shape's spans and members. The bytes that are in no slot get the class `gaps`.
fn Builder.add_fields(edit self, edit shape: Shape, slots: Map<Text, Slot>, gaps: Class) {
  proved require only_overlap_by_hand(slots.values())

  var depended_on = Set<Text>()
  for _, slot in slots {
    if slot.source.length is :counted(name, _) | :tagged(name) { depended_on.add(name.text) }
  }

  for field_name, slot in slots {
    length = @length_of(slot.source, slots)
    if slot.offset is not none { shape.add_span(slot.start, slot.end, :structure) }
    if slot.offset is none
        and slot.element is :primitive(:plain(class), _)
        and length is :fixed(_) {
      shape.add_span(
        slot.start,
        slot.end,
        if depended_on.has(field_name) { :structure } else { class },
      )
    } else if slot.start < slot.end or length is not :fixed(_) | :padded(_) {
      name = @add_name("{shape.name}.{field_name}")
      shape.members.push(Member {
        name,
        at: slot.start,
        element: slot.element,
        length,
        offset: slot.offset,
      })
    }
  }

  shape.fill_gaps(slots.map((_, slot) => (Size(slot.start), Size(slot.end))), gaps)
}

fn Builder.length_of(self, source: syntax.Field, slots: Map<Text, Slot>) -> Length {
  is_text = Primitive.from_name(source.item.text)?.kind is some(:text | :digits)
  match source.length {
    :single if is_text => :terminated
    :single => :fixed(1)
    // All of a secret's buffer is secret, so that even the tally doesn't show the text's length.
    :fixed(size) if is_text and source.mark != :secret => :padded(size)
    :fixed(count) => :fixed(count)
    :counted(count, some(capacity)) => :bounded(@number(count, slots), capacity)
    :counted(count, none) => :counted(@number(count, slots))
    :tagged(tag) => :tagged(@number(tag, slots))
  }
}

// The result couldn't be parsed without this field, so a schema that calls it private is refused.
fn Builder.number(self, name: Name, slots: Map<Text, Slot>) -> Number {
  slot = slots.get(name.text) else fail @error(name, "isn't a field of this struct")
  kind = Primitive.from_name(slot.source.item.text)?.kind
  is_number = slot.source.length is :single and slot.offset is none
  if not is_number or kind is not some(:signed | :unsigned) {
    fail @error(name, "isn't an integer")
  }

  if slot.source.mark != :public {
    fail @error(name, "has to be public, since a field depends on it")
  }

  Number { at: slot.start, width: slot.element.size(@shapes), is_signed: kind == :signed }
}

fn Builder.integer(self, name: Name) -> Primitive {
  if Primitive.from_name(name.text) is some(found) and found.kind is :signed | :unsigned {
    return found
  }

  fail @error(name, "isn't an integer")
}

// An offset can lead to a type that's declared later, so this waits until all have been laid out.
fn Builder.check_targets(self) {
  for source in @targets {
    target = @shapes[@find(source.item)]
    if target.cases is not none {
      fail @error(source.item, "has to be in a struct with its tag")
    }

    if target.has_tail and source.length is not :single {
      fail @error(source.item, "has no fixed size")
    }
  }
}

fn Builder.element_of(edit self, source: syntax.Field) -> Element {
  if source.last is not none and (source.mark != :replaceable or source.item.text != "digits") {
    fail @error(source.name, "isn't replaceable digits, so it can't have `last`")
  }

  primitive = Primitive.from_name(source.item.text) else {
    id = @find(source.item)
    if source.mark is not none {
      fail @error(source.name, "takes its marks from its type's fields")
    }

    if source.offset is not none {
      @targets.push(source)
      return :shape(id)
    }

    if id >= @done {
      fail @error(source.item, "has to be declared above the type that holds it")
    }

    if @shapes[id].has_tail { fail @error(source.item, "has no fixed size") }
    return :shape(id)
  }

  mark = source.mark else fail @error(source.name, "needs a mark: public, replaceable or secret")
  has_own_end = primitive.kind is :text | :digits and source.offset is not none
  if primitive.kind is :bytes | :text | :digits and source.length is :single and not has_own_end {
    fail @error(source.item, "needs a length in brackets")
  }

  item: Item = match (mark, primitive.kind) {
    (:public, _) => :plain(:public)
    (:secret, _) => :plain(:secret)
    (:replaceable, :text) => :replaceable(:letters)
    (:replaceable, :digits) => if source.last is some(n) { :last(n) } else { :replaceable(:digits) }
    (:replaceable, :bytes) => :replaceable(:bytes)
    (:replaceable, :signed | :unsigned) => return :shape(@add_replaceable_integer(primitive))
    // Random bits could be a NaN or an infinity, which would send a debugger the wrong way.
    (:replaceable, :float) => fail @error(source.name, "is a float, which has no stand-in")
  }

  :primitive(item, primitive.width)
}

// As a shape, an integer is a value by itself even in an array, and so has the same stand-in
// there.
fn Builder.add_replaceable_integer(edit self, integer: Primitive) -> Size {
  name = @add_name(integer.name)
  element = Element.primitive(:replaceable(:bytes), 1)
  member = Member { name, at: 0, element, length: :fixed(integer.width) }
  @shapes.push(Shape { name: integer.name, size: integer.width, members: [member] })
  @shapes.size - 1
}

fn Builder.add_name(edit self, take name: Text) -> Size {
  @names.push(name)
  @names.size - 1
}

fn Builder.extent(self, name: Name, size: i128) -> Extent {
  Extent.of(size) else fail @error(name, "is larger than any message can be")
}

// A ParseError only shows this much of its message.
const max_shown = 500

// A long name is shortened, so that there's room for the problem.
fn Builder.error(self, name: Name, problem: Str) -> ParseError {
  var message = "{name.text} {problem}"
  if message.size > max_shown {
    ending = "... {problem}"
    message = name.text.first_bytes(max_shown - ending.size) + ending
  }

  scan.new(syntax.with_line_feeds(@text)).error_at(name.position, message)
}
