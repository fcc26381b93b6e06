// Judges how much of a field arrived, and what's wrong with it.

import ./layout { Item, Number, Offset }
import ./links { Contents, Problem }
import ./ranges { Range }
import ./syntax { Extent, max_extent }

// How many bytes of a message arrived, and how many its caller says that it should have had.
pub data Arrival { size: Extent, full_size: u64 }

// Where a field's items start.
pub type Start =
  | nested(Size)   // They're in its own struct.
  | target(Size)   // Its offset leads here, which is in the message or at its very end.
  | outside(i128)  // Its offset leads here, which is before the message or after it.
  | null           // Its offset is 0.
  | missing        // Its offset didn't all arrive.

// What the schema and the message's numbers say of a field's items.
pub data Items {
  item: Item,
  stride: Extent,
  start: Start,
  count: i128?,  // This is none if the count didn't all arrive.
  capacity: Extent? = none,
  numbers_end: Size,  // Where its offset or its count ends, whichever is later.
}

pub data Verdict {
  problem: Problem? = none,
  contents: Contents = :other,
  // How many bytes the items take. If they have a problem, it's all that they have room for, since
  // any of that may be private.
  size: Size = 0,
}

// This holds of any items that come from a message and a valid layout.
pub spec fn Items.is_valid(self) -> Bool {
  @stride > 0
    and (if @item is :last(_) { @stride == 1 })
    and (if @start is :outside(start) { start < 1 << 65 })
    and (if @count is some(count) { count < 1 << 64 })
    and if @capacity is some(most) { most * @stride <= max_extent }
}

// Returns where an offset leads, given its own place and its value.
pub inline fn Arrival.start_of(self, offset: Offset, at: Size, value: i128?) -> Start {
  proved require if value is some(distance) { -(1 << 63) <= distance < 1 << 64 }

  distance = value else return :missing
  if distance == 0 { return :null }
  target = if offset.is_relative { at + distance } else { distance }
  if 0 <= target <= @size { :target(Size(target)) } else { :outside(target) }
}

// Returns the problem of a field that isn't all inside the message, if all that's known of it ends
// at `end`.
pub fn Arrival.overrun(self, end: i128) -> Problem {
  if @size < end <= @full_size { :cut_short } else { :out_of_bounds }
}

pub inline fn Arrival.judge(self, items: Items) -> Verdict {
  proved require items.is_valid()

  claim never panics

  // It never finds more whole items than the count gives, or than there's room for.
  claim if result.contents.whole_items() is some((whole, stride)) {
    stride == items.stride
      and whole * stride <= result.size
      and items.count is some(count)
      and whole * stride <= count * stride
  }

  count = items.count else {
    // If a cut took the count, the run has no items, or it would hide the whole ones before it.
    is_count_lost = items.numbers_end <= i128(@full_size)
    return Verdict {
      problem: @overrun_of(items),
      size: if is_count_lost { 0 } else { @room(items) },
    }
  }

  is_bad = count < 0 or items.capacity is some(most) and count > most
  match items.start {
    :null => if is_bad { Verdict { problem: :bad_count } } else { Verdict { contents: :null } }
    :missing | :outside(_) => @judge_overrun(items, whole: 0)
    :nested(start) | :target(start) => {
      if is_bad { return Verdict { problem: :bad_count, size: @room(items) } }
      if count > 0 and not @holds(start, count, items.stride) {
        return @judge_overrun(items, whole: max(@size - start, 0) / items.stride)
      }

      size = Size(count * items.stride)
      has_last = items.item is :last(_) and count > 0
      Verdict {
        contents: if has_last {
          :digits(size, start + size)
        } else {
          :items(Size(count), items.stride)
        },
        size,
      }
    }
  }
}

// Testing the count by itself first makes the product quicker to work out.
inline fn Arrival.holds(self, start: Size, count: i128, stride: Extent) -> Bool {
  proved require count > 0 and stride > 0

  claim result == (start + count * stride <= @size)

  count <= @size and start + i128(Size(count)) * stride <= @size
}

// Judges items whose count is known, but of which only `whole` are wholly inside the message.
inline fn Arrival.judge_overrun(self, items: Items, whole: Size) -> Verdict {
  proved require items.is_valid()

  problem = @overrun_of(items)
  contents: Contents = if problem != :cut_short {
    :other
  } else if whole == 0 and items.start is not :nested(_) {
    :lost
  } else {
    :items(whole, items.stride)
  }

  Verdict { problem, contents, size: @room(items) }
}

// This is `overrun` for a field's numbers, and as much of its items' place and size as those give.
inline fn Arrival.overrun_of(self, items: Items) -> Problem {
  proved require items.is_valid()

  count = items.count else 0
  if count < 0 { return :out_of_bounds }
  start: i128 = match items.start {
    :nested(start) | :target(start) => start
    :outside(start) => start
    // An offset that never arrived may have been 0, and then its items would take no room.
    :null | :missing => return @overrun(items.numbers_end)
  }

  if start < 0 { return :out_of_bounds }
  @overrun(max(start + count * items.stride, items.numbers_end))
}

inline fn Arrival.room(self, items: Items) -> Size {
  proved require items.is_valid()

  if items.capacity is some(most) { most * items.stride } else { @size }
}

// Returns how many of the `size` bytes from `start` on lie inside the message.
pub fn Arrival.inside(self, start: Size, size: Size) -> Size { min(size, max(@size - start, 0)) }

// Returns as much of a number as lies inside the message.
pub fn Arrival.range_of(self, number: Number, base: Size) -> Range {
  Range { start: min(base + number.at, @size), end: min(base + number.end(), @size) }
}
