// Keeps what a walk has reached: the classes of bytes, the replaceable values, and the records that
// it has still to visit.

import ./budget { Budget, Room }
import ./classes { Class }
import ./layout { Item, Layout }
import ./marks { Marks }
import ./memory { out_of_memory }
import ./places { Place }
import ./queue { Queue }
import ./regions { Region, clipped, item_regions, region_of }
import ./stand_ins { Value, value_size }
import ./syntax { Last }

pub data Findings { classes: List<Class>, values: List<Value> }

pub type Reached {
  marks: Marks,
  values: List<Value> = [],
  room: Room = Room.new(),
  pub readonly queue: Queue,
  pub readonly regions: ProofOnly<List<Region>> = proof_only([]),  // All that have been added.
}
  claim @marks.classes.size == @queue.message_size
  claim are_classes_of(@regions, @marks.classes) and are_values_of(@regions, @values)
  claim values_fit(@values, @marks.classes)
  claim are_records_of(@regions, @queue)
  claim every region in @regions { region.item != :plain(:lowered) }

// Whether each byte has the strictest class that any of the regions gives it.
pub spec fn are_classes_of(regions: [Region], classes: [Class]) -> Bool {
  every at, found in classes {
    (found == :unreachable or any region in regions { region.has_byte(at, found) })
      and every region in regions {
        every class: Class {
          if region.has_byte(at, class) { Int(class) <= Int(found) }
        }
      }
  }
}

pub spec fn are_values_of(regions: [Region], values: [Value]) -> Bool {
  every value: Value { values.has(value) == regions.has(region_of(value)) }
}

// Whether the values are inside the message, and every replaceable byte is in one of them.
pub spec fn values_fit(values: [Value], classes: [Class]) -> Bool {
  (every value in values { value.end <= classes.size }) and every at, class in classes {
    if class == :replaceable {
      any value in values { value.start <= at < value.end }
    }
  }
}

spec fn are_records_of(regions: [Region], queue: Queue) -> Bool {
  every place: Place {
    queue.has(place) == any region in regions { region.has_record(queue.layout, place) }
  }
}

// Whether these regions were added since `before`, and no record was taken.
pub spec fn Reached.has_gained(self, before: Reached, regions: [Region]) -> Bool {
  @regions == before.regions + regions
    and @queue.given == before.queue.given
    and @queue.work_left() <= before.queue.work_left()
    and identical(@queue.layout, before.queue.layout)
    and @queue.message_size == before.queue.message_size
    and @queue.has_started_again == before.queue.has_started_again
}

pub fn Reached.new(layout: Layout, message_size: Size) -> Reached {
  require message_size <= 1 << 48

  claim identical(result.queue.layout, layout) and result.queue.message_size == message_size
  claim result.regions.is_empty() and result.queue.given.is_empty()

  Reached { marks: Marks.new(message_size), queue: Queue.new(layout, message_size) }
}

// Whether the record may have been visited, since something has reached a byte that it marks at
// once.
pub inline fn Reached.may_have_visited(self, place: Place) -> Bool {
  proved require place.record < @queue.layout.records.size and place.base < @queue.message_size

  claim never panics

  at = place.base + (@queue.layout.records[place.record].spans.first()?.start else 0)
  @marks.classes.get(at) is some(class) and class != :unreachable
}

// Forgets all that was reached, and keeps the room that it took.
pub fn Reached.start_again(edit self) {
  claim identical(@queue.layout, old @queue.layout)
    and @queue.message_size == old @queue.message_size
  claim @queue.has_started_again and @regions.is_empty() and @queue.given.is_empty()

  @marks.clear()
  @values.clear()
  @queue.start_again()
  @regions = proof_only([])
}

// Adds as much of a region of items as lies inside the message. `is_linked` says whether an offset
// leads to it, and only affects what's remembered.
pub inline fn Reached.add(
  edit self,
  item: Item,
  start: Size,
  end: Size,
  edit budget: Budget,
  is_linked: Bool = false,
) {
  proved require item.is_valid_in(@queue.layout.records)

  claim never panics except [out_of_memory]
  claim if succeeds {
    @has_gained(old self, item_regions(@queue.message_size, item, start, end))
  }

  inside_end = min(end, @queue.message_size)
  if start >= inside_end { return }
  match item {
    :plain(class) => @marks.add(start, inside_end, class, edit budget, is_linked)
    :replaceable(alphabet) =>
      return @add_value(Value { start, end: inside_end, alphabet }, is_linked, edit budget)
    :last(n) => return @add_digits(n, start, end, is_linked, edit budget)
    :record(record) => @queue.add(record, start, inside_end, is_linked, edit budget)
  }

  @regions = proof_only(@regions + [Region { item, start, end: inside_end }])
}

inline fn Reached.add_value(edit self, value: Value, is_linked: Bool, edit budget: Budget) {
  proved require value.start < value.end <= @queue.message_size

  @room.pay_for(@values.size + 1, value_size, edit budget)
  @marks.add(value.start, value.end, :replaceable, edit budget, is_linked)
  @values.push(value)
  @regions = proof_only(@regions + [region_of(value)])
}

// The last `n` digits are public, if the message has them all and they're no more than half.
fn Reached.add_digits(
  edit self,
  n: Last,
  start: Size,
  end: Size,
  is_linked: Bool,
  edit budget: Budget,
) {
  proved require start < min(end, @queue.message_size)

  claim never panics except [out_of_memory]
  claim if succeeds {
    @has_gained(old self, item_regions(@queue.message_size, :last(n), start, end))
  }

  inside_end = min(end, @queue.message_size)
  if inside_end < end or end - start < 2 * n {
    return @add_value(Value { start, end: inside_end, alphabet: :digits }, is_linked, edit budget)
  }

  @add_value(Value { start, end: end - n, alphabet: :digits }, is_linked, edit budget)
  @marks.add(end - n, end, :public, edit budget)
  @regions = proof_only(@regions + [Region { item: :last(n), start, end }])
}

// This is `add` for plain bytes.
pub inline fn Reached.mark(edit self, class: Class, start: Size, end: Size, edit budget: Budget) {
  proved require class is not :replaceable | :lowered

  claim if succeeds {
    @has_gained(old self, clipped(@queue.message_size, :plain(class), start, end))
  }

  inside_end = min(end, @queue.message_size)
  if start >= inside_end { return }
  @marks.add(start, inside_end, class, edit budget)
  @regions = proof_only(@regions + [Region { item: :plain(class), start, end: inside_end }])
}

// Returns a record to visit, or none if there are no more.
pub inline fn Reached.next(edit self) -> Place? {
  claim @regions == old @regions
  claim identical(@queue.layout, old @queue.layout)
    and @queue.message_size == old @queue.message_size
  claim match result {
    some(place) => @queue.given == old @queue.given + [place]
      and @queue.work_left() < (old @queue).work_left()
      and place.record < @queue.layout.records.size
      and place.base < @queue.message_size
      and any region in @regions { region.has_record(@queue.layout, place) }
    none => @queue.given == old @queue.given and every region in @regions {
      every place: Place {
        if region.has_record(@queue.layout, place) { @queue.given.has(place) }
      }
    }
  }

  @queue.next()
}

pub fn Reached.finish(take self) -> Findings {
  claim result.classes.size == (old self).queue.message_size
  claim are_classes_of((old self).regions, result.classes)
    and are_values_of((old self).regions, result.values)
  claim values_fit(result.values, result.classes) and not result.classes.has(:lowered)

  Findings { classes: (take @marks).into_classes(), values: take @values }
}
