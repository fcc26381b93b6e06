// Keeps what a walk has reached: the classes of bytes, the replaceable values, and the records that
// it has still to visit.

import ./budget { Budget, Room }
import ./classes { Class }
import ./layout { Item, Layout }
import ./marks { Marks, is_marked }
import ./memory { out_of_memory }
import ./places { Place }
import ./queue { Queue }
import ./regions { Region, clipped, item_regions, region_of }
import ./remembering { Origin, Policy, is_repeated_mark }
import ./stand_ins { Value, value_size }
import ./syntax { Last }

pub data Findings { classes: List<Class>, values: List<Value> }

pub type Reached {
  marks: Marks,
  values: List<Value> = [],
  room: Room = Room.new(),
  pub readonly queue: Queue,
  pub readonly policy: Policy,
  pub readonly regions: ProofOnly<List<Region>> = proof_only([]),  // All that have been added.
}
  claim @marks.classes.size == @queue.message_size
  claim are_classes_of(@regions, @marks.classes) and are_values_of(@regions, @values)
  claim values_fit(@values, @marks.classes)
  claim are_records_of(@regions, @queue)
  claim every region in @regions { region.item != :plain(:lowered) }

// Whether each byte has the strictest class that any of the regions gives it.
pub spec fn are_classes_of(regions: [Region], classes: [Class]) -> Bool {
  every at, found in classes {
    (found == :unreachable or any region in regions { region.has_byte(at, found) })
      and every region in regions {
        every class: Class {
          if region.has_byte(at, class) { Int(class) <= Int(found) }
        }
      }
  }
}

pub spec fn are_values_of(regions: [Region], values: [Value]) -> Bool {
  every value: Value { values.has(value) == regions.has(region_of(value)) }
}

// Whether the values are inside the message, and every replaceable byte is in one of them.
pub spec fn values_fit(values: [Value], classes: [Class]) -> Bool {
  (every value in values { value.end <= classes.size }) and every at, class in classes {
    if class == :replaceable {
      any value in values { value.start <= at < value.end }
    }
  }
}

spec fn are_records_of(regions: [Region], queue: Queue) -> Bool {
  every place: Place {
    queue.has(place) == any region in regions { region.has_record(queue.layout, place) }
  }
}

// This is why a walk ends. `next` makes it smaller, and only a new start makes it larger.
pub spec fn Reached.work_left(self) -> (Int, Int, Int) {
  claim result.0 >= 0 and result.1 >= 0 and result.2 >= 0

  (unseen, waiting) = @queue.work_left()
  if @policy.steps.is_spent() { (0, unseen, waiting) } else { (@policy.steps.left, 0, 0) }
}

// Whether these regions were added since `before`, and no record was taken.
pub spec fn Reached.has_gained(self, before: Reached, regions: [Region]) -> Bool {
  @regions == before.regions + regions
    and @queue.given == before.queue.given
    and @work_left() <= before.work_left()
    and identical(@queue.layout, before.queue.layout)
    and @queue.message_size == before.queue.message_size
    and @policy.has_started_again == before.policy.has_started_again
}

pub fn Reached.new(layout: Layout, message_size: Size) -> Reached {
  require message_size <= 1 << 48

  claim identical(result.queue.layout, layout) and result.queue.message_size == message_size
  claim result.regions.is_empty() and result.queue.given.is_empty()

  Reached {
    marks: Marks.new(message_size),
    queue: Queue.new(layout, message_size),
    policy: Policy.new(message_size),
  }
}

// Whether the walk has to start again, and not visit this record.
pub inline fn Reached.must_start_again(self, place: Place) -> Bool {
  proved require place.record < @queue.layout.records.size and place.base < @queue.message_size

  claim never panics
  claim not (result and @policy.has_started_again)

  @policy.must_start_again(@queue.layout.records[place.record], place.base, @marks.classes)
}

// Forgets all that was reached, and keeps the room that it took.
pub fn Reached.start_again(edit self) {
  claim identical(@queue.layout, old @queue.layout)
    and @queue.message_size == old @queue.message_size
  claim @policy.has_started_again and @regions.is_empty() and @queue.given.is_empty()

  @marks.clear()
  @values.clear()
  @queue.clear()
  @policy = Policy.new(@queue.message_size, has_started_again: true)
  @regions = proof_only([])
}

// Adds as many of the items from `start` to `end` as lie inside the message. Their origin only
// affects what's remembered.
pub inline fn Reached.add(
  edit self,
  item: Item,
  start: Size,
  end: Size,
  origin: Origin,
  edit budget: Budget,
) {
  proved require item.is_valid_in(@queue.layout.records)

  claim never panics except [out_of_memory]
  claim if succeeds {
    @has_gained(old self, item_regions(@queue.message_size, item, start, end))
  }

  inside_end = min(end, @queue.message_size)
  if start >= inside_end { return }
  match item {
    :plain(class) =>
      add_mark(edit @marks, edit @policy, start, inside_end, class, origin, edit budget)
    :replaceable(alphabet) =>
      return @add_value(Value { start, end: inside_end, alphabet }, origin, edit budget)
    :last(n) => return @add_digits(n, start, end, origin, edit budget)
    :record(record) => {
      recall = @policy.recall_for(@queue.layout, record, inside_end - start, origin)
      @queue.add(record, start, inside_end, recall, edit budget)
    }
  }

  @regions = proof_only(@regions + [Region { item, start, end: inside_end }])
}

inline fn Reached.add_value(edit self, value: Value, origin: Origin, edit budget: Budget) {
  proved require value.start < value.end <= @queue.message_size

  @room.pay_for(@values.size + 1, value_size, edit budget)
  add_mark(edit @marks, edit @policy, value.start, value.end, :replaceable, origin, edit budget)
  @values.push(value)
  @regions = proof_only(@regions + [region_of(value)])
}

// The last `n` digits are public, if the message has them all and they're no more than half.
fn Reached.add_digits(
  edit self,
  n: Last,
  start: Size,
  end: Size,
  origin: Origin,
  edit budget: Budget,
) {
  proved require start < min(end, @queue.message_size)

  claim never panics except [out_of_memory]
  claim if succeeds {
    @has_gained(old self, item_regions(@queue.message_size, :last(n), start, end))
  }

  inside_end = min(end, @queue.message_size)
  if inside_end < end or end - start < 2 * n {
    return @add_value(Value { start, end: inside_end, alphabet: :digits }, origin, edit budget)
  }

  @add_value(Value { start, end: end - n, alphabet: :digits }, origin, edit budget)
  @marks.add(end - n, end, :public)
  @regions = proof_only(@regions + [Region { item: :last(n), start, end }])
}

// This is `add` for plain bytes that are nested.
pub inline fn Reached.mark(edit self, class: Class, start: Size, end: Size, edit budget: Budget) {
  proved require class is not :replaceable | :lowered

  claim if succeeds {
    @has_gained(old self, clipped(@queue.message_size, :plain(class), start, end))
  }

  inside_end = min(end, @queue.message_size)
  if start >= inside_end { return }
  add_mark(edit @marks, edit @policy, start, inside_end, class, :nested, edit budget)
  @regions = proof_only(@regions + [Region { item: :plain(class), start, end: inside_end }])
}

// Marks the bytes, and remembers them if the policy says to.
inline fn add_mark(
  edit marks: Marks,
  edit policy: Policy,
  start: Size,
  end: Size,
  class: Class,
  origin: Origin,
  edit budget: Budget,
) {
  proved require start < end <= marks.classes.size

  claim if succeeds {
    is_marked(old marks.classes, marks.classes, start, end, class)
  }

  claim if fails { marks.classes == old marks.classes }
  claim policy.steps == old policy.steps
    and policy.has_started_again == old policy.has_started_again

  if is_repeated_mark(marks.classes[start..end], class) {
    policy.spend_on_repeated_mark(end - start, origin)
    if policy.remembers_repeated_mark(origin) {
      return marks.add_once(start, end, class, edit budget)
    }
  }

  marks.add(start, end, class)
}

// Returns a record to visit, and pays for that. Returns none if there are no more.
pub inline fn Reached.next(edit self, edit budget: Budget) -> Place? {
  claim @regions == old @regions
  claim identical(@queue.layout, old @queue.layout)
    and @queue.message_size == old @queue.message_size
  claim if succeeds {
    match result {
      some(place) => @queue.given == old @queue.given + [place]
        and @work_left() < (old self).work_left()
        and place.record < @queue.layout.records.size
        and place.base < @queue.message_size
        and any region in @regions { region.has_record(@queue.layout, place) }
      none => @queue.given == old @queue.given and every region in @regions {
        every place: Place {
          if region.has_record(@queue.layout, place) { @queue.given.has(place) }
        }
      }
    }
  }

  place = try @queue.next()
  @policy.spend_on_visit(@queue.layout.records[place.record], edit budget)
  place
}

pub fn Reached.finish(take self) -> Findings {
  claim result.classes.size == (old self).queue.message_size
  claim are_classes_of((old self).regions, result.classes)
    and are_values_of((old self).regions, result.values)
  claim values_fit(result.values, result.classes) and not result.classes.has(:lowered)

  Findings { classes: (take @marks).into_classes(), values: take @values }
}
