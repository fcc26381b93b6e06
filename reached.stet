// Keeps what a walk has reached: the classes of bytes, the replaceable values, and the records that
// it has still to visit.

import ./budget { Budget, Room }
import ./classes { Class }
import ./layout { Item, Layout }
import ./marks { Marks }
import ./memory { out_of_memory }
import ./places { Place }
import ./queue { Queue }
import ./runs { Run, clipped, item_runs, run_of }
import ./stand_ins { Value, value_size }
import ./syntax { Last }

pub data Findings { classes: List<Class>, values: List<Value> }

pub type Reached {
  marks: Marks,
  values: List<Value> = [],
  room: Room = Room.new(),
  pub readonly queue: Queue,
  pub readonly runs: ProofOnly<List<Run>> = proof_only([]),  // All that have been added.
}
  claim @marks.classes.size == @queue.message_size
  claim are_classes_of(@runs, @marks.classes) and are_values_of(@runs, @values)
  claim values_fit(@values, @marks.classes)
  claim are_records_of(@runs, @queue)
  claim every run in @runs { run.item != :plain(:lowered) }

// Whether each byte has the strictest class that any of the runs gives it.
pub spec fn are_classes_of(runs: [Run], classes: [Class]) -> Bool {
  every at, found in classes {
    (found == :unreachable or any run in runs { run.has_byte(at, found) }) and every run in runs {
      every class: Class {
        if run.has_byte(at, class) { Int(class) <= Int(found) }
      }
    }
  }
}

pub spec fn are_values_of(runs: [Run], values: [Value]) -> Bool {
  every value: Value { values.has(value) == runs.has(run_of(value)) }
}

// Whether the values are inside the message, and every replaceable byte is in one of them.
pub spec fn values_fit(values: [Value], classes: [Class]) -> Bool {
  (every value in values { value.end <= classes.size }) and every at, class in classes {
    if class == :replaceable {
      any value in values { value.start <= at < value.end }
    }
  }
}

spec fn are_records_of(runs: [Run], queue: Queue) -> Bool {
  every place: Place {
    queue.has(place) == any run in runs { run.has_record(queue.layout, place) }
  }
}

// Whether these runs were added since `before`, and no record was taken.
pub spec fn Reached.has_gained(self, before: Reached, runs: [Run]) -> Bool {
  @runs == before.runs + runs
    and @queue.given == before.queue.given
    and @queue.work_left() <= before.queue.work_left()
    and identical(@queue.layout, before.queue.layout)
    and @queue.message_size == before.queue.message_size
    and @queue.has_started_again == before.queue.has_started_again
}

pub fn Reached.new(layout: Layout, message_size: Size) -> Reached {
  require message_size <= 1 << 48

  claim identical(result.queue.layout, layout) and result.queue.message_size == message_size
  claim result.runs.is_empty() and result.queue.given.is_empty()

  Reached { marks: Marks.new(message_size), queue: Queue.new(layout, message_size) }
}

// Whether the record may have been visited, since something has reached a byte that it marks at
// once.
pub inline fn Reached.may_have_visited(self, place: Place) -> Bool {
  proved require place.record < @queue.layout.records.size and place.base < @queue.message_size

  claim never panics

  at = place.base + (@queue.layout.records[place.record].spans.first()?.start else 0)
  @marks.classes.get(at) is some(class) and class != :unreachable
}

// Forgets all that was reached, and keeps the room that it took.
pub fn Reached.start_again(edit self) {
  claim identical(@queue.layout, old @queue.layout)
    and @queue.message_size == old @queue.message_size
  claim @queue.has_started_again and @runs.is_empty() and @queue.given.is_empty()

  @marks.clear()
  @values.clear()
  @queue.start_again()
  @runs = proof_only([])
}

// Adds as much of a run of items as lies inside the message. `is_linked` says whether an offset
// leads to it, and only affects what's remembered.
pub inline fn Reached.add(
  edit self,
  item: Item,
  start: Size,
  full_end: Size,
  edit budget: Budget,
  is_linked: Bool = false,
) {
  proved require item.is_valid_in(@queue.layout.records)

  claim never panics except [out_of_memory]
  claim if succeeds {
    @has_gained(old self, item_runs(@queue.message_size, item, start, full_end))
  }

  end = min(full_end, @queue.message_size)
  if start >= end { return }
  match item {
    :plain(class) => @marks.add(start, end, class, edit budget, is_linked)
    :replaceable(alphabet) =>
      return @add_value(Value { start, end, alphabet }, is_linked, edit budget)
    :last(n) => return @add_digits(n, start, full_end, is_linked, edit budget)
    :record(record) => @queue.add(record, start, end, is_linked, edit budget)
  }

  @runs = proof_only(@runs + [Run { item, start, end }])
}

inline fn Reached.add_value(edit self, value: Value, is_linked: Bool, edit budget: Budget) {
  proved require value.start < value.end <= @queue.message_size

  @room.pay_for(@values.size + 1, value_size, edit budget)
  @marks.add(value.start, value.end, :replaceable, edit budget, is_linked)
  @values.push(value)
  @runs = proof_only(@runs + [run_of(value)])
}

// The last `n` digits are public, if the message has them all and they're no more than half.
fn Reached.add_digits(
  edit self,
  n: Last,
  start: Size,
  full_end: Size,
  is_linked: Bool,
  edit budget: Budget,
) {
  proved require start < min(full_end, @queue.message_size)

  claim never panics except [out_of_memory]
  claim if succeeds {
    @has_gained(old self, item_runs(@queue.message_size, :last(n), start, full_end))
  }

  end = min(full_end, @queue.message_size)
  if end < full_end or end - start < 2 * n {
    return @add_value(Value { start, end, alphabet: :digits }, is_linked, edit budget)
  }

  @add_value(Value { start, end: end - n, alphabet: :digits }, is_linked, edit budget)
  @marks.add(end - n, end, :public, edit budget)
  @runs = proof_only(@runs + [Run { item: :last(n), start, end }])
}

// This is `add` for plain bytes.
pub inline fn Reached.mark(
  edit self,
  class: Class,
  start: Size,
  full_end: Size,
  edit budget: Budget,
) {
  proved require class is not :replaceable | :lowered

  claim if succeeds {
    @has_gained(old self, clipped(@queue.message_size, :plain(class), start, full_end))
  }

  end = min(full_end, @queue.message_size)
  if start >= end { return }
  @marks.add(start, end, class, edit budget)
  @runs = proof_only(@runs + [Run { item: :plain(class), start, end }])
}

// Returns a record to visit, or none if there are no more.
pub inline fn Reached.next(edit self) -> Place? {
  claim @runs == old @runs
  claim identical(@queue.layout, old @queue.layout)
    and @queue.message_size == old @queue.message_size
  claim match result {
    some(place) => @queue.given == old @queue.given + [place]
      and @queue.work_left() < (old @queue).work_left()
      and place.record < @queue.layout.records.size
      and place.base < @queue.message_size
      and any run in @runs { run.has_record(@queue.layout, place) }
    none => @queue.given == old @queue.given and every run in @runs {
      every place: Place {
        if run.has_record(@queue.layout, place) { @queue.given.has(place) }
      }
    }
  }

  @queue.next()
}

pub fn Reached.finish(take self) -> Findings {
  claim result.classes.size == (old self).queue.message_size
  claim are_classes_of((old self).runs, result.classes)
    and are_values_of((old self).runs, result.values)
  claim values_fit(result.values, result.classes) and not result.classes.has(:lowered)

  Findings { classes: (take @marks).into_classes(), values: take @values }
}
