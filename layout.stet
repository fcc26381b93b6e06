// A compiled schema, in a form that's quick to walk.

import ./classes { Class }
import ./stand_ins { Alphabet }
import ./syntax { Extent, Last, max_extent }

pub data Layout { is_big_endian: Bool, records: List<Record>, root: Size, names: List<Text> }
  // The walk is proved not to panic on any layout that passes this test.
  where root < records.size and every record in records {
    record.size > 0
      and record.steps > 0
      and (every span in record.spans {
        span.start <= span.end <= max_extent and span.class is not :replaceable | :lowered
      })
      and (every field in record.fields { field.is_valid_in(records, names) })
      and every case in record.cases else [] { case.record < records.size }
  }

// The spans are the bytes whose class is the same in every message, and the fields are the rest.
pub data Record {
  name: Text,
  size: Extent,
  is_target: Bool,  // Whether an offset can lead to it.
  is_plain: Bool,   // Whether it holds no offset, count, tag or replaceable value at any depth.
  steps: Size,      // How much work one visit is.
  spans: List<Span>,
  fields: List<Field>,
  cases: List<Case>?,  // A union has these in place of spans and fields.
}

// The record has the size of its union, and whatever its one field leaves is unused.
pub data Case { tag: u64, record: Size }

pub data Span { start: Size, end: Size, class: Class }

// Some items, which are `stride` bytes apart. The name is an index into the layout's names.
pub data Field {
  name: Size,
  at: Extent,
  item: Item,
  stride: Extent,
  length: Length,
  offset: Offset?,
}

// With one of these, a field's items are somewhere else. A relative offset counts from its own
// first byte, and any other from the message's. An offset of 0 leads nowhere.
pub data Offset { number: Number, is_relative: Bool }

// An integer in a record that the walk has to read.
pub data Number { at: Extent, width: Extent, is_signed: Bool } where width is 1 | 2 | 4 | 8

pub fn Number.end(self) -> Size { @at + @width }

pub type Item =
  | plain(Class)
  | replaceable(Alphabet)  // All of a field's bytes are one value, with one stand-in.
  | last(Last)  // Replaceable digits, of which this many at the end are public if they're whole.
  | record(Size)

// Where a value's real end isn't known, the digits that seem to be its last may be any of them.
pub inline fn Item.private_unless(self, is_whole: Bool) -> Item {
  if not is_whole and self is :last(_) { :replaceable(:digits) } else { self }
}

pub type Length =
  | fixed(Extent)
  | padded(Extent)  // A buffer of this size, whose text ends at the first zero if there is one.
  | bounded(count: Number, capacity: Extent)
  | counted(Number)
  | terminated      // A text behind an offset, which ends at the first zero.
  | tagged(Number)  // One union, whose case this number chooses.

pub fn Item.is_valid_in(self, records: [Record]) -> Bool {
  match self {
    :plain(class) => class is not :replaceable | :lowered  // It would get no new value.
    :replaceable(_) | :last(_) => true
    :record(id) => id < records.size
  }
}

pub fn Field.is_valid_in(self, records: [Record], names: [Text]) -> Bool {
  if @name >= names.size or @stride == 0 or not @item.is_valid_in(records) { return false }
  if @item is :last(_) and @stride != 1 { return false }
  is_inline = @offset is none
  match @length {
    :fixed(count) => not is_inline or i128(count) * @stride <= max_extent
    :padded(_) => @stride == 1
    :bounded(_, capacity) => is_inline and i128(capacity) * @stride <= max_extent
    :counted(_) => true
    :terminated => not is_inline
    :tagged(_) => is_inline and @item is :record(id) and records[id].cases is not none
  }
}
