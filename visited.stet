// Remembers which ranges of a message a walk has been over, so that ranges which repeat or overlap
// are only walked once.

import sorted { SortedMap }
import ./budget { Budget }
import ./memory { max_entries, out_of_memory }
import ./ranges { Range }

// One way of reading bytes. Two arrays share items only if they're of one kind and in step.
pub type Lane = (Size, Size)

// Maps each range's start to its end.
pub type Visited { ranges: SortedMap<(Lane, Size), Size> }
  claim @ranges.is_valid()
  claim every range in @ranges.entries() { range.key.1 < range.value }
  // The ranges of one lane neither overlap nor touch.
  claim every a in @ranges.entries() {
    every b in @ranges.entries() {
      if a.key.0 == b.key.0 and a.key.1 <= b.key.1 { a == b or a.value < b.key.1 }
    }
  }

pub spec fn Visited.has(self, lane: Lane, at: Int) -> Bool {
  any range in @ranges.entries() { range.key.0 == lane and range.key.1 <= at < range.value }
}

pub fn Visited.new() -> Visited {
  claim every lane: Lane {
    every at: Size { not result.has(lane, at) }
  }

  Visited { ranges: SortedMap.new() }
}

const range_size = 16

// An entry of the map takes 32 bytes. This allows for blocks that are only a quarter full.
const memory_per_entry = 128

// `add` returns at most this many parts.
pub fn Visited.max_parts(self) -> Size { @ranges.size + 1 }

// Most walks remember no range, and then this needn't search.
pub inline fn Visited.covers(self, lane: Lane, at: Size) -> Bool {
  claim if result { @has(lane, at) }

  @ranges.size > 0 and @last_from(lane, at) is some((_, end)) and at < end
}

// Adds a range, and returns the parts of it that weren't there yet.
pub fn Visited.add(
  edit self,
  lane: Lane,
  start: Size,
  end: Size,
  edit budget: Budget,
) -> List<Range> {
  require start < end

  claim never panics except [out_of_memory]
  claim terminates
  claim if succeeds {
    every other: Lane {
      every at: Size {
        @has(other, at) == ((old self).has(other, at) or (other == lane and start <= at < end))
      }
    }
  }

  claim if succeeds {
    every part in result { start <= part.start < part.end <= end }
  }

  claim if succeeds {
    every part in result {
      every at in part.start..part.end { not (old self).has(lane, at) }
    }
  }

  claim if succeeds {
    every at in start..end {
      (old self).has(lane, at) or any part in result { part.start <= at < part.end }
    }
  }

  // If the budget runs out, it may have forgotten some ranges, but has none that are new.
  claim every other: Lane {
    every at: Size {
      if fails and @has(other, at) { (old self).has(other, at) }
    }
  }

  // This works backward from the end, and absorbs each range that it meets.
  var joined_start = start, joined_end = end, new_end = end, parts = List<Range>()
  while @last_from(lane, end) is some((other_start, other_end)) and other_end >= start {
    decreases @ranges.size
    invariant joined_start == min(start, new_end) and new_end <= end <= joined_end
    invariant every range in @ranges.entries() { (old @ranges).entries().has(range) }
    invariant every range in (old @ranges).entries() {
      @ranges.entries().has(range)
        or (range.key.0 == lane and new_end <= range.key.1 and range.value <= joined_end)
    }

    invariant if joined_end == end and new_end == end {
      identical(self, old self) and parts.is_empty()
    }

    invariant every range in @ranges.entries() {
      if range.key.0 == lane and (new_end < end or end < joined_end) {
        range.value < new_end or joined_end < range.key.1
      }
    }

    invariant every at in joined_start..joined_end { start <= at < end or (old self).has(lane, at) }
    invariant every part in parts { start <= part.start < part.end <= end }
    invariant every part in parts {
      every at in part.start..part.end { not (old self).has(lane, at) }
    }

    invariant every at in new_end..end {
      (old self).has(lane, at) or any part in parts { part.start <= at < part.end }
    }

    if other_start <= start and end <= other_end { return parts }
    if other_end < new_end {
      budget.pay_for_push(range_size)
      parts.push(Range { start: other_end, end: new_end })
    }

    _ = @ranges.remove((lane, other_start))
    new_end = other_start
    joined_start = min(joined_start, other_start)
    joined_end = max(joined_end, other_end)
  }

  if start < new_end {
    budget.pay_for_push(range_size)
    parts.reserve_exact(1)  // This is usually the only part, and a push would make room for more.
    parts.push(Range { start, end: new_end })
  }

  budget.pay(memory_per_entry)
  if @ranges.size >= max_entries { out_of_memory() }
  _ = @ranges.put((lane, joined_start), joined_end)
  parts
}

// Returns the lane's last range that starts at or before `at`.
fn Visited.last_from(self, lane: Lane, at: Size) -> (Size, Size)? {
  claim if result is some((start, end)) {
    start <= at
      and any range in @ranges.entries() { range.key == (lane, start) and range.value == end }
  }

  claim every range in @ranges.entries() {
    if range.key.0 == lane and range.key.1 <= at {
      result is some((start, _)) and range.key.1 <= start
    }
  }

  entry = try @ranges.iter().at_most((lane, at)).descending().first()
  if entry.key.0 == lane { some((entry.key.1, entry.value)) } else { none }
}
