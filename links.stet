// Decides which of a message's offsets, counts and tags can be kept.
//
// One that the schema can't explain may be private data that has overrun its buffer, and so may one
// that shares a byte with something that's erased. Such a link is zeroed whole, which makes it
// empty. Zeroing only part of it would make it lead somewhere else.

import ./budget { Budget }
import ./classes { Class }
import ./marked_ranges { MarkedRanges }
import ./memory { out_of_memory }
import ./ranges { Range }
import ./syntax { Extent }

pub table Problem | description: Str {
  out_of_bounds   | "isn't all inside the message"
  bad_count       | "has a count that's negative or more than it holds"
  unknown_tag     | "has a tag that isn't one of its cases"
  overlapped      | "has an offset, a count or a tag among bytes that were erased"
  over_budget     | "needs more memory than the budget allows, so the whole message was erased"
  cut_short       | "didn't all arrive, since the message was cut short"
  shortened       | "lost some of its items, since the message was cut short"
}

// One use of a field whose meaning depends on numbers in the message.
pub data Link {
  name: Size,  // This is an index into the layout's names.
  at: Size,
  offset: Range = Range {},
  selector: Range = Range {},  // The count or the tag.
  space: Size = 0,             // How many bytes of its record the selector governs, from `at` on.
  contents: Contents = :other,
  problem: Problem? = none,
}

// What a link leads to, as far as that decides whether it can be kept.
pub type Contents =
  | other
  | text(zero: Size)  // A text with no count, and where it ends.
  | items(whole: Size, stride: Extent)  // This many of its items are wholly in the message.
  | digits(size: Size, end: Size)  // A value with `last`, all of which is in the message.
  | null  // Its offset is 0, which is sound whatever its count becomes.
  | lost  // It has an offset, and the message was cut before any of its items was whole.

// Returns how many of a run's items are wholly in the message, and the size of each.
pub fn Contents.whole_items(self) -> (Size, Extent)? {
  match self {
    :items(whole, stride) => (whole, stride)
    :digits(size, _) => (size, 1)
    else => none
  }
}

pub const link_size = 88

pub spec fn Link.is_inside(self, message_size: Int) -> Bool {
  @offset.end <= message_size
    and @selector.end - @selector.start <= max_width
    and @selector.end <= message_size
    and (@space == 0 or @at + @space <= message_size)
    and (if @contents is :text(zero) { zero <= message_size })
    and (if @contents is :digits(size, end) { size <= end <= message_size })
}

// The widest integer has this many bytes.
pub const max_width = 8

// These are the sizes of the items of `pending` and `numbers`, below.
const index_size = 8
const number_size = 24

// Returns why the link can't be kept, or none if it can.
pub fn Link.problem_in(self, classes: [Class]) -> Problem? {
  proved require @is_inside(classes.size)

  claim never panics

  if @problem is not none { return @problem }

  // A zero that's erased still ends its text, but one that gets a stand-in doesn't.
  if @contents is :text(at) and classes.get(at) == :replaceable { return :overlapped }
  if is_kept(classes, @offset) and is_kept(classes, @selector) { none } else { :overlapped }
}

pub fn is_kept(classes: [Class], range: Range) -> Bool {
  classes[range.start..range.end].all(class => class.is_kept())
}

// Marks the links that can't be kept as broken, and then any that share a byte with those, and so
// on. Returns whether there were any.
pub fn mark_broken(edit classes: [Class], links: [Link], edit budget: Budget) -> Bool {
  proved require every link in links { link.is_inside(classes.size) }

  claim never panics except [out_of_memory]
  claim terminates
  claim has_only_broken(old classes, classes)
  claim if succeeds { result or classes == old classes }

  var pending = List<Size>()
  for i, link in links {
    if link.problem_in(classes) is not none {
      budget.pay_for_push(index_size)
      pending.push(i)
    }
  }

  if pending.is_empty() { return false }

  var numbers = List<(Range, Size)>()
  for i, link in links {
    for range in [link.offset, link.selector] {
      if range.start < range.end {
        budget.pay_for_push(number_size)
        numbers.push((range, i))
      }
    }
  }

  budget.pay_for_sort(numbers.size, number_size)
  numbers.sort_by_int(((range, _)) => range.start)
  prove every number in numbers { number.1 < links.size }

  var spaces = MarkedRanges.new()
  while pending.pop() is some(i) {
    decreases (kept_in(classes), pending.size)
    invariant has_only_broken(old classes, classes)
    invariant every each in pending { each < links.size }

    spec kept = kept_in(classes)
    spec waiting = pending.size
    link = links[i]
    break_range(edit classes, link.offset, numbers, edit pending, edit budget)
    break_range(edit classes, link.selector, numbers, edit pending, edit budget)
    if link.space == 0 { continue }
    for part in spaces.add(link.at, link.at + link.space, :broken, edit budget) {
      invariant (kept_in(classes), pending.size) <= (kept, waiting)

      break_range(edit classes, part, numbers, edit pending, edit budget)
    }
  }

  true
}

// Marks just these links as broken, with their spaces, unless they were only shortened. A count
// stays if the strictest classes still keep it, for the sake of another run.
pub fn mark_dropped(
  edit classes: [Class],
  losses: [Link],
  strictest: [Class],
  edit budget: Budget,
) {
  proved require strictest.size == classes.size
  proved require every link in losses { link.is_inside(classes.size) }

  claim never panics except [out_of_memory]
  claim has_only_broken(old classes, classes)

  var spaces = MarkedRanges.new()
  for link in losses {
    if link.problem == :shortened { continue }
    classes[link.offset.start..link.offset.end].fill(:broken)
    if not is_kept(strictest, link.selector) {
      classes[link.selector.start..link.selector.end].fill(:broken)
    }

    if link.space > 0 {
      spaces.mark(edit classes, link.at, link.at + link.space, :broken, edit budget)
    }
  }
}

pub spec fn has_only_broken(before: [Class], after: [Class]) -> Bool {
  after.size == before.size and every at, class in after { class == before[at] or class == :broken }
}

spec fn kept_in(classes: [Class]) -> Int { classes.count(class => class.is_kept()) }

fn break_range(
  edit classes: [Class],
  range: Range,
  numbers: [(Range, Size)],
  edit pending: List<Size>,
  edit budget: Budget,
) {
  proved require range.end <= classes.size

  claim never panics
  claim has_only_broken(old classes, classes)
  claim if succeeds {
    (kept_in(classes), pending.size) <= (kept_in(old classes), old pending.size)
  }

  claim every link in pending {
    (old pending).has(link) or numbers.any(number => number.1 == link)
  }

  for at in range.start..range.end {
    // A byte stops being kept only once, which bounds the work.
    if classes[at].is_kept() { add_links_at(at, numbers, edit pending, edit budget) }
    classes[at] = :broken
  }
}

fn add_links_at(at: Size, numbers: [(Range, Size)], edit pending: List<Size>, edit budget: Budget) {
  claim every link in pending {
    (old pending).has(link) or numbers.any(number => number.1 == link)
  }

  first = numbers.partition_point(((range, _)) => range.start <= at - max_width)
  for (range, link) in numbers[first..] {
    if range.start > at { break }
    if at < range.end {
      budget.pay_for_push(index_size)
      pending.push(link)
    }
  }
}
