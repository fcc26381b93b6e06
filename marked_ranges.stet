// Remembers which ranges of a message have been given each class. A range can be large, and many
// may overlap, so this lets each of their bytes be gone over only once.

import ./budget { Budget }
import ./classes { Class, mark }
import ./ranges { Range }
import ./visited { Lane, Visited }

pub type MarkedRanges { visited: Visited }

// Each class has a lane of its own. The second number only tells arrays of records apart.
fn lane_of(class: Class) -> Lane { (Int(class), 0) }

pub spec fn MarkedRanges.has(self, class: Class, at: Int) -> Bool {
  @visited.has(lane_of(class), at)
}

pub fn MarkedRanges.new() -> MarkedRanges { MarkedRanges { visited: Visited.new() } }

// Adds a range, and returns the parts of it that the caller has still to give this class.
pub fn MarkedRanges.add(
  edit self,
  start: Size,
  end: Size,
  class: Class,
  edit budget: Budget,
) -> List<Range> {
  require start < end

  @visited.add(lane_of(class), start, end, edit budget)
}

// Adds a range, and raises the parts of it that are new to this class.
pub inline fn MarkedRanges.mark(
  edit self,
  edit classes: [Class],
  start: Size,
  end: Size,
  class: Class,
  edit budget: Budget,
) {
  require start < end <= classes.size

  claim if fails { classes == old classes }
  claim every at, was in old classes {
    classes[at] == was or (start <= at < end and Int(was) < Int(class) and classes[at] == class)
  }

  claim if succeeds {
    every at in start..end { (old self).has(class, at) or Int(class) <= Int(classes[at]) }
  }

  for part in @add(start, end, class, edit budget) {
    mark(edit classes[part.start..part.end], class)
  }
}
