// What a layout says is in a message, as plainly as it can be put. The walk is proved to find just
// this, so keep the two apart. None of it is built into the package.
//
// It reads as much of a damaged message as might be private, and so doesn't ask which links are
// sound.

part proofs/reading

import ./classes { Class }
import ./layout { Field, Item, Layout, Number, Span }
import ./places { Place }
import ./runs { Run, clipped, item_runs, run_of, without_last }
import ./stand_ins { Value }

// Whether any field that the root leads to, by any route, gives this byte this class.
pub spec fn is_reached_as(
  layout: Layout,
  message: [u8],
  full_size: u64,
  at: Int,
  class: Class,
) -> Bool {
  any run: Run {
    is_reached(layout, message, full_size, run) and run.has_byte(at, class)
  }
}

// Whether the root leads to this replaceable value.
pub spec fn is_value(layout: Layout, message: [u8], full_size: u64, value: Value) -> Bool {
  is_reached(layout, message, full_size, run_of(value))
}

// Whether the root leads to this run, or to a longer one that starts with it.
pub spec fn starts_reached(layout: Layout, message: [u8], full_size: u64, run: Run) -> Bool {
  any whole: Run {
    is_reached(layout, message, full_size, whole) and run.is_start_of(whole)
  }
}

// This is `is_value`, but if a count may be lowered, the value may be just the start of one.
pub spec fn is_left_of_value(layout: Layout, message: [u8], full_size: u64, value: Value) -> Bool {
  is_value(layout, message, full_size, value)
    or (message.size < full_size and starts_value(layout, message, full_size, value))
}

pub spec fn starts_value(layout: Layout, message: [u8], full_size: u64, value: Value) -> Bool {
  opaque
  (any whole: Value {
    is_value(layout, message, full_size, whole) and value.is_start_of(whole)
  })
    or any whole: Run {
      shows_last(layout, message, full_size, whole) and run_of(value).is_start_of(whole)
    }
}

// Whether the root leads to this run, and it's all of a value that shows its last digits.
pub spec fn shows_last(layout: Layout, message: [u8], full_size: u64, run: Run) -> Bool {
  is_reached(layout, message, full_size, run) and run.item is :last(_)
}

pub spec fn is_reached(layout: Layout, message: [u8], full_size: u64, run: Run) -> Bool {
  opaque
  any route: Route { is_route_to(layout, message, full_size, route, run) }
}

// A chain of runs, of any length, in which each leads to the next.
spec data Route { runs: List<Run> }

spec fn is_route_to(layout: Layout, message: [u8], full_size: u64, route: Route, end: Run) -> Bool {
  runs = route.runs
  runs.size > 0
    and root_of(layout, message).has(runs[0])
    and runs[runs.size - 1] == end
    and every i in 1..runs.size { is_step(layout, message, full_size, runs[i - 1], runs[i]) }
}

spec fn is_step(layout: Layout, message: [u8], full_size: u64, outer: Run, run: Run) -> Bool {
  any place: Place {
    outer.has_record(layout, place) and leads_to(layout, message, full_size, place, run)
  }
}

pub spec fn root_of(layout: Layout, message: [u8]) -> [Run] {
  clipped(message.size, :record(layout.root), 0, layout.records[layout.root].size)
}

// Whether the record at this place holds the run, or has an offset to it.
pub spec fn leads_to(
  layout: Layout,
  message: [u8],
  full_size: u64,
  place: Place,
  run: Run,
) -> Bool {
  opaque
  record = layout.records.get(place.record) else return false
  (any span in record.spans { span_runs(message, span, place.base).has(run) })
    or any field in record.fields {
      field_runs(layout, message, full_size, field, place.base).has(run)
    }
}

pub spec fn span_runs(message: [u8], span: Span, base: Int) -> [Run] {
  clipped(message.size, :plain(span.class), base + span.start, base + span.end)
}

pub spec fn field_runs(
  layout: Layout,
  message: [u8],
  full_size: u64,
  field: Field,
  base: Int,
) -> [Run] {
  opaque
  size = message.size
  var start = base + field.at
  if field.offset is some(offset) {
    distance = number_at(layout, message, offset.number, base) else return []
    start = if offset.is_relative { start + distance } else { distance }
    if distance == 0 or start < 0 { return [] }
  }

  match field.length {
    :fixed(count) => item_runs(size, field.item, start, start + count * field.stride)
    :padded(capacity) => text_runs(message, field.item, start, start + capacity)
    :terminated => terminated_runs(message, field.item, start)

    // If a count makes no sense, its items fill all the room that they could have.
    :counted(number) => match count_at(layout, message, full_size, number, base) {
      some(count) if count >= 0 => item_runs(size, field.item, start, start + count * field.stride)
      else => clipped(size, without_last(field.item), start, size)
    }
    :bounded(number, capacity) => {
      count = count_at(layout, message, full_size, number, base) else -1
      is_sound = 0 <= count <= capacity
      end = start + field.stride * if is_sound { count } else { capacity }
      item_runs(size, if is_sound { field.item } else { without_last(field.item) }, start, end)
        + clipped(size, :plain(:unused), end, start + field.stride * capacity)
    }
    :tagged(number) => {
      item = case_of(layout, field.item, number_at(layout, message, number, base))
      clipped(size, item, start, start + field.stride)
    }
  }
}

pub spec fn terminated_runs(message: [u8], item: Item, start: Int) -> [Run] {
  zero = first_zero(message, start, message.size)
  item_runs(message.size, if zero < message.size { item } else { without_last(item) }, start, zero)
    + clipped(message.size, :plain(:structure), zero, zero + 1)
}

// A buffer holds a text, and then a zero and unused bytes if there's room.
pub spec fn text_runs(message: [u8], item: Item, start: Int, end: Int) -> [Run] {
  zero = first_zero(message, start, end)
  has_end = zero == end or message.get(zero) == 0
  item_runs(message.size, if has_end { item } else { without_last(item) }, start, zero)
    + clipped(message.size, :plain(:structure), zero, min(zero + 1, end))
    + clipped(message.size, :plain(:unused), zero + 1, end)
}

// If there's none, this is where the search had to stop.
spec fn first_zero(message: [u8], start: Int, end: Int) -> Int {
  stop = min(end, message.size)
  if not 0 <= start <= stop { return start }
  start + (message[start..stop].find(0) else (stop - start))
}

// A union is all unused unless its tag is one of its cases.
spec fn case_of(layout: Layout, union: Item, tag: Int?) -> Item {
  if union is :record(id)
      and layout.records.get(id) is some(record)
      and record.cases is some(cases)
      and cases.first_where(case => tag is some(n) and n == case.tag) is some(chosen) {
    return :record(chosen.record)
  }

  :plain(:unused)
}

// A run has no items if its count was lost to a cut.
spec fn count_at(layout: Layout, message: [u8], full_size: u64, number: Number, base: Int) -> Int? {
  if message.size < base + number.end() <= full_size { return 0 }
  number_at(layout, message, number, base)
}

pub spec fn number_at(layout: Layout, message: [u8], number: Number, base: Int) -> Int? {
  opaque
  at = base + number.at
  if not 0 <= at <= message.size - number.width { return none }
  bytes = message[at..at + number.width]
  value = if layout.is_big_endian { big_endian(bytes) } else { little_endian(bytes) }
  limit = 1 << (8 * number.width)
  if number.is_signed and 2 * value >= limit { value - limit } else { value }
}
