// Holds the records that a walk has still to visit. They're kept in a list and not on the stack, so
// nothing limits how deep a message can go.

part proofs/queue

import ./budget { Budget, Room }
import ./layout { Layout }
import ./memory { out_of_memory }
import ./places { Place, Places, max_records }
import ./visited { Lane, Visited }

// The records from `start` to `end`.
data Task { record: Size, start: Size, end: Size }

const task_size = 24

// Remembering an array of this many items adds little to what their links or values cost.
const long_array = 16

// If no fields overlap, a byte takes at most two steps itself, and two for the structs that it's
// in. A plain byte takes three in all, but is visited twice if it's both nested and linked to.
const steps_per_byte = 6

pub type Queue {
  pub readonly layout: read Layout,
  pub readonly message_size: Size,
  tasks: List<Task> = [],
  room: Room = Room.new(),

  // Remembering where it has been is slow, and most messages don't need it. So a walk only
  // remembers the records that it may well meet twice, and only after it has had to start again.
  pub readonly has_started_again: Bool = false,

  // How many more steps it can take before it's clear that records overlap. From then on, it
  // remembers them all.
  allowance: Size,
  visited: Visited = Visited.new(),
  singles: Places = Places.new(),  // Records that came alone, and not as an array.
  pub readonly given: ProofOnly<List<Place>> = proof_only([]),  // What `next` has returned.
}
  claim @message_size <= 1 << 48
  claim every task in @tasks {
    task.record < @layout.records.size and task.start < task.end <= @message_size
  }
  // A record is only skipped if it was added before.
  claim every place: Place {
    if is_seen(@layout, @visited, place) or @singles.has(place) { @has(place) }
  }

// Whether the place is one of the array of records that runs from `start` to `end`.
pub spec fn is_item(layout: Layout, record: Int, start: Int, end: Int, place: Place) -> Bool {
  place.record == record
    and record < layout.records.size
    and start <= place.base < end
    and (place.base - start) % layout.records[record].size == 0
}

// Whether the place has ever been added.
pub spec fn Queue.has(self, place: Place) -> Bool {
  @given.has(place)
    or any task in @tasks { is_item(@layout, task.record, task.start, task.end, place) }
}

// This is why a walk ends. `next` makes it smaller, and nothing makes it larger.
pub spec fn Queue.work_left(self) -> (Int, Int, Int) {
  claim result.0 >= 0 and result.1 >= 0 and result.2 >= 0

  if @allowance > 0 { return (@allowance, 0, 0) }
  unseen = count_unseen(@layout, @visited, @layout.records.size, @message_size)
  (0, unseen, @tasks.sum(task => max(task.end - task.start, 0)))
}

pub fn Queue.new(layout: Layout, message_size: Size) -> Queue {
  require message_size <= 1 << 48

  claim identical(result.layout, layout) and result.message_size == message_size
  claim result.given.is_empty() and every place: Place { not result.has(place) }

  Queue { layout, message_size, allowance: steps_per_byte * message_size }
}

// Forgets all that was added, and keeps the room that it took.
pub fn Queue.start_again(edit self) {
  claim @has_started_again and @given.is_empty() and every place: Place { not @has(place) }

  @tasks.clear()
  @given = proof_only([])
  @visited = Visited.new()
  @singles = Places.new()
  @allowance = steps_per_byte * @message_size
  @has_started_again = true
}

// Whether it has given more records than the message could hold side by side.
pub fn Queue.has_overlaps(self) -> Bool { @allowance == 0 }

// `is_linked` says whether an offset leads to the records, and not the struct that holds them.
pub inline fn Queue.add(
  edit self,
  record: Size,
  start: Size,
  end: Size,
  is_linked: Bool,
  edit budget: Budget,
) {
  require record < @layout.records.size and start < end <= @message_size

  claim every place: Place {
    @has(place)
      == ((old self).has(place) or (succeeds and is_item(@layout, record, start, end, place)))
  }

  claim if succeeds { @work_left() <= (old self).work_left() }

  if @has_overlaps()
      or (@has_started_again and (is_linked or @is_costly_twice(record, end - start))) {
    return @add_once(record, start, end, edit budget)
  }

  @room.pay_for(@tasks.size + 1, task_size, edit budget)
  @tasks.push(Task { record, start, end })
}

// Whether nested records would take more memory on a second visit, and are worth remembering. They
// are if an offset may lead to them too, or if they're a long array, which another may overlap.
fn Queue.is_costly_twice(self, record: Size, bytes: Size) -> Bool {
  proved require record < @layout.records.size

  item = @layout.records[record]
  not item.is_plain and (item.is_target or bytes >= long_array * item.size)
}

fn Queue.add_once(edit self, record: Size, start: Size, end: Size, edit budget: Budget) {
  require record < @layout.records.size and start < end <= @message_size

  claim never panics except [out_of_memory]
  claim every place: Place {
    @has(place)
      == ((old self).has(place) or (succeeds and is_item(@layout, record, start, end, place)))
  }

  claim if succeeds { @work_left() <= (old self).work_left() }

  size = @layout.records[record].size
  place = Place { record, base: start }
  is_single = end - start <= size and record < max_records
  if is_single and @singles.contains(place) { return }

  // Only `visited` never forgets, so it takes over once the allowance can't end the walk.
  if not is_single or @has_overlaps() { return @add_unseen(record, start, end, edit budget) }
  if @visited.covers((record, start % size), start / size) { return }
  @room.pay_for(@tasks.size + 1, task_size, edit budget)
  @singles.add(place, edit budget)
  @tasks.push(Task { record, start, end })
}

fn Queue.add_unseen(edit self, record: Size, start: Size, end: Size, edit budget: Budget) {
  require record < @layout.records.size and start < end <= @message_size

  claim never panics except [out_of_memory]
  claim every place: Place {
    @has(place)
      == ((old self).has(place) or (succeeds and is_item(@layout, record, start, end, place)))
  }

  claim if succeeds { @work_left() <= (old self).work_left() }

  // A lane's positions count records, and not bytes.
  size = @layout.records[record].size
  (first, phase) = (start / size, start % size)
  last = (end - 1 - phase) / size
  proof items_in_lane(@layout, record, start, end)
  @room.pay_for(@tasks.size + min(@visited.max_parts(), last + 1 - first), task_size, edit budget)
  parts = @visited.add((record, phase), first, last + 1, edit budget)
  for i, part in parts {
    invariant every place: Place {
      (any task in @tasks { is_item(@layout, task.record, task.start, task.end, place) })
        == ((any task in old @tasks { is_item(@layout, task.record, task.start, task.end, place) })
          or any done in parts[..i] {
            is_in_lane(@layout, (record, phase), done.start, done.end, place)
          })
    }

    proof bytes_of_part(@layout, record, phase, part.start, part.end, end)
    @tasks.push(Task {
      record,
      start: phase + part.start * size,
      end: phase + (part.end - 1) * size + 1,
    })
  }

  proof seeing_more(@layout, old @visited, @visited, @layout.records.size, @message_size)

  // Tasks were only added if some place is newly seen, and there are only so many places.
  if parts.size > 0 {
    spec new = Place { record, base: phase + parts[0].start * size }
    prove is_seen(@layout, @visited, new) and not is_seen(@layout, old @visited, new)
  }
}

// Returns a record to visit, or none if all that were added have been returned.
pub inline fn Queue.next(edit self) -> Place? {
  claim every place: Place { @has(place) == (old self).has(place) }
  claim match result {
    some(place) => @given == old @given + [place]
      and @work_left() < (old self).work_left()
      and place.record < @layout.records.size
      and place.base < @message_size
    none => @given == old @given and every place: Place {
      if @has(place) { @given.has(place) }
    }
  }

  task = try @tasks.pop()
  place = Place { record: task.record, base: task.start }
  record = @layout.records[task.record]
  after = task.start + record.size
  if after < task.end { @tasks.push(Task { ..task, start: after }) }
  @given = proof_only(@given + [place])
  @allowance = max(@allowance - record.steps, 0)
  place
}
