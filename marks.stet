// Holds the class of each byte, without marking a long range again for each field that covers it.

import ./budget { Budget }
import ./classes { Class, mark }
import ./visited { Visited }

// Marking this many bytes is quicker than finding out whether they've been marked.
const short_size = 1024

pub type Marks { pub readonly classes: List<Class>, visited: Visited }
  // Each class has a lane, and what's in it needn't be marked again.
  claim every class: Class {
    every at, found in @classes {
      if @visited.has((Int(class), 0), at) { Int(found) >= Int(class) }
    }
  }

// Whether the bytes from `start` to `end` were raised to `class`, and nothing else changed.
pub spec fn is_marked(before: [Class], after: [Class], start: Int, end: Int, class: Class) -> Bool {
  after.size == before.size and every at in 0..before.size {
    after[at] == if start <= at < end and Int(before[at]) < Int(class) { class } else { before[at] }
  }
}

pub fn Marks.new(size: Size) -> Marks {
  claim result.classes.size == size and every class in result.classes { class == :unreachable }

  Marks { classes: List.filled(size, Class.unreachable), visited: Visited.new() }
}

pub fn Marks.clear(edit self) {
  claim @classes.size == old @classes.size and every class in @classes { class == :unreachable }

  @visited = Visited.new()
  @classes.fill(:unreachable)
}

// Records that these bytes were reached as `class`.
pub inline fn Marks.add(edit self, start: Size, end: Size, class: Class, edit budget: Budget) {
  require start < end <= @classes.size

  claim if succeeds { is_marked(old @classes, @classes, start, end, class) }
  claim if fails { @classes == old @classes }

  if end - start <= short_size { return mark(edit @classes[start..end], class) }
  @add_long(start, end, class, edit budget)
}

fn Marks.add_long(edit self, start: Size, end: Size, class: Class, edit budget: Budget) {
  require start < end <= @classes.size

  claim if succeeds { is_marked(old @classes, @classes, start, end, class) }
  claim if fails { @classes == old @classes }

  for part in @visited.add((Int(class), 0), start, end, edit budget) {
    invariant every at, was in old @classes {
      @classes[at] == was or (start <= at < end and Int(was) < Int(class) and @classes[at] == class)
    }

    mark(edit @classes[part.start..part.end], class)
  }
}

pub fn Marks.into_classes(take self) -> List<Class> { take @classes }
