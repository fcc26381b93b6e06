// What a layout says is in a message, as plainly as it can be put. The walk is proved to find just
// this, so keep the two apart. None of it is built into the package.
//
// It reads as much of a damaged message as might be private, and so doesn't ask which links are
// sound.

part proofs/reading

import ./classes { Class }
import ./layout { Field, Item, Layout, Number, Span }
import ./places { Place }
import ./regions { Region, clipped, item_regions, region_of, without_last }
import ./stand_ins { Value }
import ./syntax { max_extent }

// A message as it arrived, with all else that decides what it means.
pub spec data Reading { layout: Layout, message: [u8], full_size: u64 }

// Whether the full size lets anything pass for a cut.
pub spec fn Reading.is_cut(self) -> Bool { @message.size < @full_size }

// Whether any field that the root leads to, by any route, gives this byte this class.
pub spec fn Reading.is_reached_as(self, at: Int, class: Class) -> Bool {
  any region: Region { @is_reached(region) and region.has_byte(at, class) }
}

// Whether a field explains the byte, and nothing calls it private, padding or unused.
pub spec fn Reading.is_only_public(self, at: Int) -> Bool {
  (@is_reached_as(at, :public) or @is_reached_as(at, :structure))
    and not @is_reached_as(at, :secret)
    and not @is_reached_as(at, :replaceable)
    and not @is_reached_as(at, :padding)
    and not @is_reached_as(at, :unused)
}

// Whether the root leads to this replaceable value.
pub spec fn Reading.is_value(self, value: Value) -> Bool { @is_reached(region_of(value)) }

// Whether it's a value, and any other that overlaps it lies wholly inside it and has no narrower
// alphabet.
pub spec fn Reading.holds_all_it_overlaps(self, value: Value) -> Bool {
  @is_value(value) and every other: Value {
    if @is_value(other) { value.holds_or_misses(other) }
  }
}

// Whether it's a value, and no other overlaps it at all. If a cut shortens a field with `last`, all
// that's left of that field is one value, so in a cut message it mustn't overlap one of those.
pub spec fn Reading.overlaps_nothing(self, value: Value) -> Bool {
  @holds_all_it_overlaps(value)
    and (every other: Value {
      if @is_value(other) {
        other == value or other.end <= value.start or value.end <= other.start
      }
    })
    and every region: Region {
      if @is_cut() and @shows_last(region) {
        region.end <= value.start or value.end <= region.start
      }
    }
}

// Whether the root leads to this region, or to a longer one that starts with it.
pub spec fn Reading.is_prefix_of_reached(self, region: Region) -> Bool {
  any whole: Region { @is_reached(whole) and region.is_prefix_of(whole) }
}

// This is `is_value`, but if a count may be lowered, the value may be just the start of one.
pub spec fn Reading.is_value_or_prefix(self, value: Value) -> Bool {
  @is_value(value) or (@is_cut() and @is_prefix_of_value(value))
}

pub spec fn Reading.is_prefix_of_value(self, value: Value) -> Bool {
  opaque
  (any whole: Value { @is_value(whole) and value.is_prefix_of(whole) })
    or any whole: Region { @shows_last(whole) and region_of(value).is_prefix_of(whole) }
}

// Whether the root leads to this region, and it's all of a value that shows its last digits.
pub spec fn Reading.shows_last(self, region: Region) -> Bool {
  @is_reached(region) and region.item is :last(_)
}

pub spec fn Reading.is_reached(self, region: Region) -> Bool {
  opaque
  any route: Route { @is_route_to(route, region) }
}

// A chain of regions, of any length, in which each leads to the next.
spec data Route { regions: List<Region> }

spec fn Reading.is_route_to(self, route: Route, end: Region) -> Bool {
  regions = route.regions
  regions.size > 0
    and @root_regions().has(regions[0])
    and regions[regions.size - 1] == end
    and every i in 1..regions.size { @is_step(regions[i - 1], regions[i]) }
}

spec fn Reading.is_step(self, outer: Region, region: Region) -> Bool {
  any place: Place {
    outer.has_record(@layout, place) and @leads_to(place, region)
  }
}

pub spec fn Reading.root_regions(self) -> [Region] {
  clipped(@message.size, :record(@layout.root), 0, @layout.records[@layout.root].size)
}

// Whether the record at this place holds the region, or has an offset to it.
pub spec fn Reading.leads_to(self, place: Place, region: Region) -> Bool {
  opaque
  record = @layout.records.get(place.record) else return false
  (any span in record.spans { span_regions(@message, span, place.base).has(region) })
    or any field in record.fields { @field_regions(field, place.base).has(region) }
}

pub spec fn span_regions(message: [u8], span: Span, base: Int) -> [Region] {
  clipped(message.size, :plain(span.class), base + span.start, base + span.end)
}

pub spec fn Reading.field_regions(self, field: Field, base: Int) -> [Region] {
  opaque
  size = @message.size
  var start = base + field.at
  if field.offset is some(offset) {
    distance = number_at(@layout, @message, offset.number, base) else return []
    start = if offset.is_relative { start + distance } else { distance }
    if distance == 0 or start < 0 { return [] }
  }

  match field.length {
    :fixed(count) => item_regions(size, field.item, start, start + count * field.stride)
    :padded(capacity) => text_regions(@message, field.item, start, start + capacity)
    :terminated => terminated_regions(@message, field.item, start)

    // If a count makes no sense, its items fill all the room that they could have.
    :counted(number) => match @count_at(number, base) {
      some(count) if count >= 0 =>
        item_regions(size, field.item, start, start + count * field.stride)
      else => clipped(size, without_last(field.item), start, size)
    }
    :bounded(number, capacity) => {
      count = @count_at(number, base) else -1
      is_sound = 0 <= count <= capacity
      end = start + field.stride * if is_sound { count } else { capacity }
      item_regions(size, if is_sound { field.item } else { without_last(field.item) }, start, end)
        + clipped(size, :plain(:unused), end, start + field.stride * capacity)
    }
    :tagged(number) => {
      item = case_of(@layout, field.item, number_at(@layout, @message, number, base))
      clipped(size, item, start, start + field.stride)
    }
  }
}

pub spec fn terminated_regions(message: [u8], item: Item, start: Int) -> [Region] {
  zero = first_zero(message, start, message.size)
  item_regions(
    message.size,
    if zero < message.size { item } else { without_last(item) },
    start,
    zero,
  ) + clipped(message.size, :plain(:structure), zero, zero + 1)
}

// A buffer holds a text, and then a zero and unused bytes if there's room.
pub spec fn text_regions(message: [u8], item: Item, start: Int, end: Int) -> [Region] {
  zero = first_zero(message, start, end)
  has_end = zero == end or message.get(zero) == 0
  item_regions(message.size, if has_end { item } else { without_last(item) }, start, zero)
    + clipped(message.size, :plain(:structure), zero, min(zero + 1, end))
    + clipped(message.size, :plain(:unused), zero + 1, end)
}

// If there's none, this is where the search had to stop.
spec fn first_zero(message: [u8], start: Int, end: Int) -> Int {
  stop = min(end, message.size)
  if not 0 <= start <= stop { return start }
  start + (message[start..stop].find(0) else (stop - start))
}

// A union is all unused unless its tag is one of its cases.
spec fn case_of(layout: Layout, union: Item, tag: Int?) -> Item {
  if union is :record(id)
      and layout.records.get(id) is some(record)
      and record.cases is some(cases)
      and cases.first_where(case => tag is some(n) and n == case.tag) is some(chosen) {
    return :record(chosen.record)
  }

  :plain(:unused)
}

// A run has no items if its count was lost to a cut.
spec fn Reading.count_at(self, number: Number, base: Int) -> Int? {
  if @message.size < base + number.end() <= @full_size { return 0 }
  number_at(@layout, @message, number, base)
}

pub spec fn number_at(layout: Layout, message: [u8], number: Number, base: Int) -> Int? {
  opaque
  at = base + number.at
  if not 0 <= at <= message.size - number.width { return none }
  bytes = message[at..at + number.width]
  value = if layout.is_big_endian { big_endian(bytes) } else { little_endian(bytes) }
  limit = 1 << (8 * number.width)
  if number.is_signed and 2 * value >= limit { value - limit } else { value }
}
