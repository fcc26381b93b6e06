// Holds the class of each byte, without marking a long range again for each field that covers it.

import ./classes { Class, mark }
import ./visited { Visited }

// Marking this many bytes is quicker than finding out whether they've been marked.
const short_size = 1024

pub type Marks { pub readonly classes: List<Class>, visited: Visited }

pub fn Marks.new(size: Size) -> Marks {
  Marks { classes: List.filled(size, Class.unreachable), visited: Visited.new() }
}

// Records that these bytes were reached as `class`.
pub inline fn Marks.add(edit self, start: Size, end: Size, class: Class) {
  require start < end <= @classes.size

  if end - start <= short_size { return mark(edit @classes[start..end], class) }
  @add_long(start, end, class)
}

fn Marks.add_long(edit self, start: Size, end: Size, class: Class) {
  require start < end <= @classes.size

  for part in @visited.add((Int(class), 0), start, end) {
    mark(edit @classes[part.start..part.end], class)
  }
}

pub fn Marks.into_classes(take self) -> List<Class> { take @classes }
