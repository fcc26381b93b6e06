// Holds the class of each byte, without marking a long range again for each field that covers it.

import ./budget { Budget }
import ./classes { Class, mark }
import ./marked_ranges { MarkedRanges }

// Marking this many bytes is quicker than finding out whether they've been marked.
const short_size = 1024

// Fields that lie over each other can mark the whole message this many times, and not be
// remembered.
const free_passes = 4

pub type Marks { pub readonly classes: List<Class>, remembered: MarkedRanges, allowance: Size }
  // What's remembered needn't be marked again.
  claim every class: Class {
    every at, found in @classes {
      if @remembered.has(class, at) { Int(found) >= Int(class) }
    }
  }

// Whether the bytes from `start` to `end` were raised to `class`, and nothing else changed.
pub spec fn is_marked(before: [Class], after: [Class], start: Int, end: Int, class: Class) -> Bool {
  after.size == before.size and every at in 0..before.size {
    after[at] == if start <= at < end and Int(before[at]) < Int(class) { class } else { before[at] }
  }
}

pub fn Marks.new(size: Size) -> Marks {
  claim result.classes.size == size and every class in result.classes { class == :unreachable }

  classes = List.filled(size, Class.unreachable)
  Marks { classes, remembered: MarkedRanges.new(), allowance: free_passes * classes.size }
}

pub fn Marks.clear(edit self) {
  claim @classes.size == old @classes.size and every class in @classes { class == :unreachable }

  @remembered = MarkedRanges.new()
  @classes.fill(:unreachable)
  @allowance = free_passes * @classes.size
}

// Records that these bytes were reached as `class`, through an offset if `is_linked` says so.
pub inline fn Marks.add(
  edit self,
  start: Size,
  end: Size,
  class: Class,
  edit budget: Budget,
  is_linked: Bool = false,
) {
  require start < end <= @classes.size

  claim if succeeds { is_marked(old @classes, @classes, start, end, class) }
  claim if fails { @classes == old @classes }

  if end - start <= short_size or not @should_remember(start, end, class, is_linked) {
    return mark(edit @classes[start..end], class)
  }

  @add_long(start, end, class, edit budget)
}

// Remembering takes memory, so a range that's new is just marked. Its middle stands for all of it.
// Ranges that each have a new middle, and share a byte, have to keep doubling, so there are few.
fn Marks.should_remember(edit self, start: Size, end: Size, class: Class, is_linked: Bool) -> Bool {
  require start < end <= @classes.size

  if Int(@classes[(start + end) / 2]) < Int(class) { return false }
  if is_linked { return true }
  @allowance = max(@allowance - (end - start), 0)
  @allowance == 0
}

fn Marks.add_long(edit self, start: Size, end: Size, class: Class, edit budget: Budget) {
  require start < end <= @classes.size

  claim if succeeds { is_marked(old @classes, @classes, start, end, class) }
  claim if fails { @classes == old @classes }

  @remembered.mark(edit @classes, start, end, class, edit budget)
}

pub fn Marks.into_classes(take self) -> List<Class> { take @classes }
