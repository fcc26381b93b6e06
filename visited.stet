// Remembers which ranges of a message a walk has been over, so that ranges which repeat or overlap
// are only walked once.

import sorted { SortedMap }

// Part of a message.
pub data Range { start: Size = 0, end: Size = 0 } where start <= end

// One way of reading bytes. Two arrays share items only if they're of one kind and in step.
pub type Lane = (Size, Size)

// Maps each range's start to its end. The ranges of one lane neither overlap nor touch.
pub type Visited { ranges: SortedMap<(Lane, Size), Size> }

pub fn Visited.new() -> Visited { Visited { ranges: SortedMap.new() } }

// Adds a range, and returns the parts of it that weren't there yet.
pub fn Visited.add(edit self, lane: Lane, start: Size, end: Size) -> List<Range> {
  require start < end

  // This works backward from the end, and absorbs each range that it meets.
  var joined_start = start, joined_end = end, new_end = end, parts = List<Range>()
  while @last_from(lane, end) is some((other_start, other_end)) and other_end >= start {
    if other_start <= start and end <= other_end { return parts }
    if other_end < new_end { parts.push(Range { start: other_end, end: new_end }) }
    _ = @ranges.remove((lane, other_start))
    new_end = other_start
    joined_start = min(joined_start, other_start)
    joined_end = max(joined_end, other_end)
  }

  if start < new_end { parts.push(Range { start, end: new_end }) }
  _ = @ranges.put((lane, joined_start), joined_end)
  parts
}

// Returns the lane's last range that starts at or before `at`.
fn Visited.last_from(self, lane: Lane, at: Size) -> (Size, Size)? {
  for entry in @ranges.iter().at_most((lane, at)).descending() {
    return if entry.key.0 == lane { some((entry.key.1, entry.value)) } else { none }
  }

  none
}
