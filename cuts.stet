// Decides which counts to lower in a message that was cut short, so that its whole items are kept.
//
// A count's new value is only written once the message has been read. It mustn't change what
// anything else means, so a count that isn't free to change is left to be zeroed as broken.

import ./budget { Budget }
import ./classes { Class, mark }
import ./links { Link, max_width }
import ./marked_ranges { MarkedRanges }
import ./memory { out_of_memory }
import ./ranges { Range }
import ./syntax { max_extent, max_last }

// The count of a cut run, and how many items all the runs that share it can keep.
pub data Count { bytes: Range, items: Size } where 0 < bytes.end - bytes.start <= max_width

const count_size = 24

// A count has this many items until one of its runs limits them. No message is that long.
const unlimited = 1 << 56

// Returns the counts that needn't be zeroed for being cut, in order, and takes that problem off
// their links. They may still turn out to be broken, like any other.
pub fn mend(
  edit classes: [Class],
  edit all_links: [Link],
  is_big_endian: Bool,
  edit budget: Budget,
) -> List<Count> {
  proved require are_inside(all_links, classes.size)

  claim never panics except [out_of_memory]
  claim terminates
  claim if succeeds { are_inside(all_links, classes.size) }
  claim if succeeds {
    every count in result { count.bytes.end <= classes.size }
  }

  claim if succeeds { has_only_erased(old classes, classes) }
  claim if succeeds and result.is_empty() { classes == old classes }

  var counts = cut_counts(all_links, edit budget)
  for link in all_links {
    invariant every count in counts { count.bytes.end <= classes.size }

    limit_by(link, edit counts)
  }

  // This needs the counts' new values.
  for link in all_links {
    if link.contents is :text(zero) { keep_zero(zero, is_big_endian, edit counts) }
  }

  counts.retain(count => 0 < count.items < unlimited)
  if counts.is_empty() { return counts }

  // The room of a dropped item will be erased, so an offset, a count or a tag there can't be kept.
  var spaces = MarkedRanges.new()
  for edit link in all_links {
    items = items_for(counts, link.selector) else continue
    link.problem = none
    if link.contents is :digits(size, end) and items < size {
      // A shortened value's last digits are replaced too, so no link among them can be kept.
      mark(edit classes[end - min(size, max_last)..end], :replaceable)
    }

    if link.contents.whole_items() is some((_, stride))
        and Size.of(i128(items) * stride) is some(used)
        and used < link.space {
      spaces.mark(edit classes, link.at + used, link.at + link.space, :unused, edit budget)
    }
  }

  leave_out_lost(edit classes, edit all_links, edit budget)
  counts
}

spec fn are_inside(all_links: [Link], message_size: Int) -> Bool {
  every link in all_links { link.is_inside(message_size) }
}

// Whether each class is as it was, or was raised to unused, replaceable or broken.
pub spec fn has_only_erased(before: [Class], after: [Class]) -> Bool {
  after.size == before.size and every at, class in after {
    class == before[at]
      or class == :broken
      or (class is :unused | :replaceable and Int(before[at]) < Int(class))
  }
}

// A run with no whole item loses just its offset. But if it's damaged too, it takes its count with
// it as usual, so that damage is found first.
fn leave_out_lost(edit classes: [Class], edit all_links: [Link], edit budget: Budget) {
  proved require are_inside(all_links, classes.size)

  claim never panics except [out_of_memory]
  claim are_inside(all_links, classes.size) and links.has_only_broken(old classes, classes)

  if not all_links.any(link => is_left_out(link)) { return }
  _ = links.mark_broken(edit classes, all_links, edit budget)
  for edit link in all_links {
    if is_left_out(link) {
      link = Link { ..link, selector: Range {}, problem: :cut_short }
    }
  }
}

fn is_left_out(link: Link) -> Bool { link.contents == :lost and link.problem is none }

fn cut_counts(all_links: [Link], edit budget: Budget) -> List<Count> {
  proved require every link in all_links { link.selector.end - link.selector.start <= max_width }

  claim never panics
  claim if succeeds {
    every count in result {
      any link in all_links { count.bytes == link.selector }
    }
  }

  var counts = List<Count>()
  for link in all_links {
    has_count = link.selector.start < link.selector.end and link.contents is :items(_, _) | :lost
    if has_count and link.problem == :cut_short {
      budget.pay_for_push(count_size)
      counts.push(Count { bytes: link.selector, items: unlimited })
    }
  }

  budget.pay_for_sort(counts.size, count_size)
  counts.sort_by(count => (count.bytes.start, count.bytes.end))
  counts.dedup()
  counts
}

// A run limits its own count to its whole items. Any other use of a count's bytes leaves it none.
fn limit_by(link: Link, edit counts: [Count]) {
  claim every i, was in old counts { counts[i].bytes == was.bytes }

  (first, end) = near(counts, link.offset)
  for edit count in counts[first..end] {
    if count.overlaps(link.offset) { count.items = 0 }
  }

  (from, to) = near(counts, link.selector)
  for edit count in counts[from..to] {
    if not count.overlaps(link.selector) { continue }
    count.items = match link.contents {
      _ if count.bytes != link.selector => 0
      :items(whole, _) | :digits(whole, _) => min(count.items, whole)
      :null | :lost => count.items
      :other | :text(_) => 0
    }
  }
}

// A text may end at a zero inside a count, which then can't be given a value that has none there.
fn keep_zero(zero: Size, is_big_endian: Bool, edit counts: [Count]) {
  proved require zero <= max_extent

  claim every i, was in old counts { counts[i].bytes == was.bytes }

  byte = Range { start: zero, end: zero + 1 }
  (first, end) = near(counts, byte)
  for edit count in counts[first..end] {
    if count.overlaps(byte) and count.byte_at(zero, is_big_endian) != 0 { count.items = 0 }
  }
}

// Returns where the few counts that are near enough to overlap a number start and end in the list.
fn near(counts: [Count], number: Range) -> (Size, Size) {
  first = counts.partition_point(count => count.bytes.start <= number.start - max_width)
  (first, first + counts[first..].partition_point(count => count.bytes.start < number.end))
}

fn Count.overlaps(self, range: Range) -> Bool {
  max(@bytes.start, range.start) < min(@bytes.end, range.end)
}

// Returns one byte of the count's new value, by its place in the message.
fn Count.byte_at(self, at: Size, is_big_endian: Bool) -> u8 {
  proved require @bytes.start <= at < @bytes.end

  u64(@items).le_bytes()[if is_big_endian { @bytes.end - 1 - at } else { at - @bytes.start }]
}

// Returns how many items the count in these bytes can keep, if it's one of those from `mend`.
pub fn items_for(counts: [Count], selector: Range) -> Size? {
  count = try counts.get(counts.partition_point(each => each.bytes.start < selector.start))
  if count.bytes == selector { count.items } else { none }
}

// Marks the count of each run that was shortened.
pub fn mark_lowered(edit classes: [Class], losses: [Link]) {
  proved require are_inside(losses, classes.size)

  claim never panics
  claim every at, was in old classes {
    classes[at] == was
      or (classes[at] == :lowered
        and was == :structure
        and any link in losses { link.problem == :shortened })
  }

  for link in losses {
    if link.problem != :shortened { continue }
    for edit class in classes[link.selector.start..link.selector.end] {
      if class == :structure { class = :lowered }
    }
  }
}

// Writes the new value of each count that was lowered.
pub fn write(edit message: [u8], classes: [Class], counts: [Count], is_big_endian: Bool) {
  proved require classes.size == message.size
  proved require every count in counts { count.bytes.end <= message.size }

  claim never panics
  claim every at, was in old message { classes[at] == :lowered or message[at] == was }

  for count in counts {
    for at in count.bytes.start..count.bytes.end {
      if classes[at] == :lowered { message[at] = count.byte_at(at, is_big_endian) }
    }
  }
}
