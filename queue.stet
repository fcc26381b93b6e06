// Holds the records that a walk has still to visit. They're kept in a list and not on the stack, so
// nothing limits how deep a message can go.

part proofs/queue

import ./budget { Budget }
import ./layout { Layout }
import ./visited { Lane, Range, Visited }

// A record, and the byte that it starts at.
pub data Place { record: Size, base: Size }

// The records from `start` to `end`.
data Task { record: Size, start: Size, end: Size }

const task_size = 24

pub type Queue {
  pub readonly layout: read Layout,
  pub readonly message_size: Size,
  tasks: List<Task> = [],
  room: Size = 0,  // How many tasks have been paid for.

  // Remembering where it has been is slow, and most messages don't need it. So a walk starts to
  // only once this is spent, by one for each record and for each byte that a link leads to.
  allowance: Size,
  visited: Visited = Visited.new(),
  pub readonly given: ProofOnly<List<Place>> = proof_only([]),  // What `next` has returned.
}
  claim every task in @tasks {
    task.record < @layout.records.size and task.start < task.end <= @message_size
  }
  // A record is only skipped if it was added before.
  claim every place: Place {
    if is_seen(@layout, @visited, place) { @has(place) }
  }

// Whether the place is one of the array of records that runs from `start` to `end`.
pub spec fn is_item(layout: Layout, record: Int, start: Int, end: Int, place: Place) -> Bool {
  place.record == record
    and record < layout.records.size
    and start <= place.base < end
    and (place.base - start) % layout.records[record].size == 0
}

// Whether the place has ever been added.
pub spec fn Queue.has(self, place: Place) -> Bool {
  @given.has(place)
    or any task in @tasks { is_item(@layout, task.record, task.start, task.end, place) }
}

// This is why a walk ends. `next` makes it smaller, and nothing makes it larger.
pub spec fn Queue.work_left(self) -> (Int, Int, Int) {
  claim result.0 >= 0 and result.1 >= 0 and result.2 >= 0

  if @allowance > 0 { return (@allowance, 0, 0) }
  unseen = count_unseen(@layout, @visited, @layout.records.size, @message_size)
  (0, unseen, @tasks.sum(task => max(task.end - task.start, 0)))
}

pub fn Queue.new(layout: Layout, message_size: Size) -> Queue {
  require message_size <= 1 << 48

  claim identical(result.layout, layout) and result.message_size == message_size
  claim result.given.is_empty() and every place: Place { not result.has(place) }

  Queue { layout, message_size, allowance: 2 * message_size }
}

pub fn Queue.spend(edit self, amount: Size) {
  claim every place: Place { @has(place) == (old self).has(place) }
  claim @work_left() <= (old self).work_left()

  @allowance = max(@allowance - amount, 0)
}

pub inline fn Queue.add(edit self, record: Size, start: Size, end: Size, edit budget: Budget) {
  require record < @layout.records.size and start < end <= @message_size

  claim every place: Place {
    @has(place)
      == ((old self).has(place) or (succeeds and is_item(@layout, record, start, end, place)))
  }

  claim if succeeds { @work_left() <= (old self).work_left() }

  if @allowance == 0 { return @add_unseen(record, start, end, edit budget) }
  @pay_for_room(1, edit budget)
  @tasks.push(Task { record, start, end })
}

// A new task can take the place of a finished one, so only the most at one time are paid for.
inline fn Queue.pay_for_room(edit self, more: Size, edit budget: Budget) {
  needed = @tasks.size + more
  if needed <= @room { return }
  budget.pay_for_push(task_size, needed - @room)
  @room = needed
}

fn Queue.add_unseen(edit self, record: Size, start: Size, end: Size, edit budget: Budget) {
  require record < @layout.records.size and start < end <= @message_size

  claim never panics except [visited.out_of_memory]
  claim every place: Place {
    @has(place)
      == ((old self).has(place) or (succeeds and is_item(@layout, record, start, end, place)))
  }

  claim if succeeds { @work_left() <= (old self).work_left() }

  // A lane's positions count records, and not bytes.
  size = @layout.records[record].size
  (first, phase) = (start / size, start % size)
  last = (end - 1 - phase) / size
  proof items_in_lane(@layout, record, start, end)
  @pay_for_room(@visited.max_parts(), edit budget)
  parts = @visited.add((record, phase), first, last + 1, edit budget)
  for i, part in parts {
    invariant every place: Place {
      (any task in @tasks { is_item(@layout, task.record, task.start, task.end, place) })
        == ((any task in old @tasks { is_item(@layout, task.record, task.start, task.end, place) })
          or any done in parts[..i] {
            is_in_lane(@layout, (record, phase), done.start, done.end, place)
          })
    }

    proof bytes_of_part(@layout, record, phase, part.start, part.end, end)
    @tasks.push(Task {
      record,
      start: phase + part.start * size,
      end: phase + (part.end - 1) * size + 1,
    })
  }

  proof seeing_more(@layout, old @visited, @visited, @layout.records.size, @message_size)

  // Tasks were only added if some place is newly seen, and there are only so many places.
  if parts.size > 0 {
    spec new = Place { record, base: phase + parts[0].start * size }
    prove is_seen(@layout, @visited, new) and not is_seen(@layout, old @visited, new)
  }
}

// Returns a record to visit, or none if all that were added have been returned.
pub inline fn Queue.next(edit self) -> Place? {
  claim every place: Place { @has(place) == (old self).has(place) }
  claim match result {
    some(place) => @given == old @given + [place]
      and @work_left() < (old self).work_left()
      and place.record < @layout.records.size
      and place.base < @message_size
    none => @given == old @given and every place: Place {
      if @has(place) { @given.has(place) }
    }
  }

  task = try @tasks.pop()
  place = Place { record: task.record, base: task.start }
  after = task.start + @layout.records[task.record].size
  if after < task.end { @tasks.push(Task { ..task, start: after }) }
  @given = proof_only(@given + [place])
  @allowance = max(@allowance - 1, 0)
  place
}
