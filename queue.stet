// Holds the records that a walk has still to visit. They're kept in a list and not on the stack, so
// nothing limits how deep a message can go.

part proofs/queue

import ./budget { Budget, Room }
import ./layout { Layout }
import ./memory { out_of_memory }
import ./places { Place, Places, max_records }
import ./remembering { Recall }
import ./visited { Lane, Visited }

// The records from `start` to `end`.
data Task { record: Size, start: Size, end: Size }

const task_size = 24

pub type Queue {
  pub readonly layout: read Layout,
  pub readonly message_size: Size,
  tasks: List<Task> = [],
  room: Room = Room.new(),
  ranges: Visited = Visited.new(),
  places: Places = Places.new(),
  pub readonly given: ProofOnly<List<Place>> = proof_only([]),  // What `next` has returned.
}
  claim @message_size <= 1 << 48
  claim every task in @tasks {
    task.record < @layout.records.size and task.start < task.end <= @message_size
  }
  // A record is only skipped if it was added before.
  claim every place: Place {
    if is_seen(@layout, @ranges, place) or @places.has(place) { @has(place) }
  }

// Whether the place is one of the array of records that runs from `start` to `end`.
pub spec fn is_item(layout: Layout, record: Int, start: Int, end: Int, place: Place) -> Bool {
  place.record == record
    and record < layout.records.size
    and start <= place.base < end
    and (place.base - start) % layout.records[record].size == 0
}

// Whether the place has ever been added.
pub spec fn Queue.has(self, place: Place) -> Bool {
  @given.has(place)
    or any task in @tasks { is_item(@layout, task.record, task.start, task.end, place) }
}

// `next` makes this smaller, and adding records that are remembered as ranges can't make it larger.
pub spec fn Queue.work_left(self) -> (Int, Int) {
  claim result.0 >= 0 and result.1 >= 0

  unseen = count_unseen(@layout, @ranges, @layout.records.size, @message_size)
  (unseen, @tasks.sum(task => max(task.end - task.start, 0)))
}

pub fn Queue.new(layout: Layout, message_size: Size) -> Queue {
  require message_size <= 1 << 48

  claim identical(result.layout, layout) and result.message_size == message_size
  claim result.given.is_empty() and every place: Place { not result.has(place) }

  Queue { layout, message_size }
}

// Forgets all that was added, and keeps the room that it took.
pub fn Queue.clear(edit self) {
  claim @given.is_empty() and every place: Place { not @has(place) }

  @tasks.clear()
  @given = proof_only([])
  @ranges = Visited.new()
  @places = Places.new()
}

// Adds the records from `start` to `end`, but for any that `recall` lets it skip.
pub inline fn Queue.add(
  edit self,
  record: Size,
  start: Size,
  end: Size,
  recall: Recall,
  edit budget: Budget,
) {
  require record < @layout.records.size and start < end <= @message_size
  proved require if recall == :places { @is_single(record, start, end) }

  claim every place: Place {
    @has(place)
      == ((old self).has(place) or (succeeds and is_item(@layout, record, start, end, place)))
  }

  claim if succeeds and recall == :ranges { @work_left() <= (old self).work_left() }

  match recall {
    :neither => {
      @room.pay_for(@tasks.size + 1, task_size, edit budget)
      @tasks.push(Task { record, start, end })
    }
    :places => @add_to_places(record, start, end, edit budget)
    :ranges => @add_to_ranges(record, start, end, edit budget)
  }
}

// Whether it's just one record, and one that the table of places can hold.
pub fn Queue.is_single(self, record: Size, start: Size, end: Size) -> Bool {
  require record < @layout.records.size

  record < max_records and end - start <= @layout.records[record].size
}

fn Queue.add_to_places(edit self, record: Size, start: Size, end: Size, edit budget: Budget) {
  require record < @layout.records.size and start < end <= @message_size
  proved require @is_single(record, start, end)

  claim never panics except [out_of_memory]
  claim every place: Place {
    @has(place)
      == ((old self).has(place) or (succeeds and is_item(@layout, record, start, end, place)))
  }

  size = @layout.records[record].size
  place = Place { record, base: start }
  if @places.contains(place) or @ranges.covers((record, start % size), start / size) { return }
  @room.pay_for(@tasks.size + 1, task_size, edit budget)
  @places.add(place, edit budget)
  @tasks.push(Task { record, start, end })
}

fn Queue.add_to_ranges(edit self, record: Size, start: Size, end: Size, edit budget: Budget) {
  require record < @layout.records.size and start < end <= @message_size

  claim never panics except [out_of_memory]
  claim every place: Place {
    @has(place)
      == ((old self).has(place) or (succeeds and is_item(@layout, record, start, end, place)))
  }

  claim if succeeds { @work_left() <= (old self).work_left() }

  if @is_single(record, start, end) and @places.contains(Place { record, base: start }) { return }

  // A lane's positions count records, and not bytes.
  size = @layout.records[record].size
  (first, phase) = (start / size, start % size)
  last = (end - 1 - phase) / size
  proof items_in_lane(@layout, record, start, end)
  @room.pay_for(@tasks.size + min(@ranges.max_parts(), last + 1 - first), task_size, edit budget)
  parts = @ranges.add((record, phase), first, last + 1, edit budget)
  for i, part in parts {
    invariant every place: Place {
      (any task in @tasks { is_item(@layout, task.record, task.start, task.end, place) })
        == ((any task in old @tasks { is_item(@layout, task.record, task.start, task.end, place) })
          or any done in parts[..i] {
            is_in_lane(@layout, (record, phase), done.start, done.end, place)
          })
    }

    proof bytes_of_part(@layout, record, phase, part.start, part.end, end)
    @tasks.push(Task {
      record,
      start: phase + part.start * size,
      end: phase + (part.end - 1) * size + 1,
    })
  }

  proof seeing_more(@layout, old @ranges, @ranges, @layout.records.size, @message_size)

  // Tasks were only added if some place is newly seen, and there are only so many places.
  if parts.size > 0 {
    spec new = Place { record, base: phase + parts[0].start * size }
    prove is_seen(@layout, @ranges, new) and not is_seen(@layout, old @ranges, new)
  }
}

// Returns a record to visit, or none if all that were added have been returned.
pub inline fn Queue.next(edit self) -> Place? {
  claim every place: Place { @has(place) == (old self).has(place) }
  claim match result {
    some(place) => @given == old @given + [place]
      and @work_left() < (old self).work_left()
      and place.record < @layout.records.size
      and place.base < @message_size
    none => @given == old @given and every place: Place {
      if @has(place) { @given.has(place) }
    }
  }

  task = try @tasks.pop()
  place = Place { record: task.record, base: task.start }
  after = task.start + @layout.records[task.record].size
  if after < task.end { @tasks.push(Task { ..task, start: after }) }
  @given = proof_only(@given + [place])
  place
}
