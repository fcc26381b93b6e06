// Holds the class of each byte. It can remember a range, so that it isn't marked again for each
// field that covers it.

import ./budget { Budget }
import ./classes { Class, mark }
import ./marked_ranges { MarkedRanges }

pub type Marks { pub readonly classes: List<Class>, remembered: MarkedRanges }
  // What's remembered needn't be marked again.
  claim every class: Class {
    every at, found in @classes {
      if @remembered.has(class, at) { Int(found) >= Int(class) }
    }
  }

// Whether the bytes from `start` to `end` were raised to `class`, and nothing else changed.
pub spec fn is_marked(before: [Class], after: [Class], start: Int, end: Int, class: Class) -> Bool {
  after.size == before.size and every at in 0..before.size {
    after[at] == if start <= at < end and Int(before[at]) < Int(class) { class } else { before[at] }
  }
}

pub fn Marks.new(size: Size) -> Marks {
  claim result.classes.size == size and every class in result.classes { class == :unreachable }

  Marks { classes: List.filled(size, Class.unreachable), remembered: MarkedRanges.new() }
}

pub fn Marks.clear(edit self) {
  claim @classes.size == old @classes.size and every class in @classes { class == :unreachable }

  @remembered = MarkedRanges.new()
  @classes.fill(:unreachable)
}

// Records that these bytes were reached as `class`.
pub inline fn Marks.add(edit self, start: Size, end: Size, class: Class) {
  require start < end <= @classes.size

  claim is_marked(old @classes, @classes, start, end, class)

  mark(edit @classes[start..end], class)
}

// This is `add`, but it remembers the range, and skips the parts that it already remembers.
pub inline fn Marks.add_once(edit self, start: Size, end: Size, class: Class, edit budget: Budget) {
  require start < end <= @classes.size

  claim if succeeds { is_marked(old @classes, @classes, start, end, class) }
  claim if fails { @classes == old @classes }

  @remembered.mark(edit @classes, start, end, class, edit budget)
}

pub fn Marks.into_classes(take self) -> List<Class> { take @classes }
