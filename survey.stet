// Gives each byte of a message its final class, in one walk or two.
//
// The first walk follows every link as far as the message goes, even one that's damaged, so that it
// finds all that might be private. If any link then has to be zeroed, a second walk goes by the
// others alone, as a reader of the result will, and the classes and values are that walk's. A
// zeroed link may have been private data, so where it led has to show as little as it can.
//
// The second walk also goes by the counts that are lowered, if the message was cut short.

import ./arrival { Arrival }
import ./budget { Budget }
import ./classes { Class }
import ./cuts { Count }
import ./faults { Fault, add_root_fault, can_find, faults_of }
import ./layout { Layout }
import ./links
import ./memory { out_of_memory }
import ./reached { values_fit }
import ./reading { Reading }
import ./stand_ins { Value }
import ./walk { walk }

pub data Survey { values: List<Value>, counts: List<Count>, faults: List<Fault> }

// This sets `classes` even if the budget runs out, so that the caller can reuse the list.
pub fn survey(
  layout: Layout,
  message: [u8],
  full_size: u64,
  edit classes: List<Class>,
  edit budget: Budget,
) -> Survey {
  spec original = Reading { layout, message, full_size }

  claim never panics except [out_of_memory]
  claim terminates
  claim classes.size == message.size
  claim if succeeds { values_fit(result.values, classes) }
  claim if succeeds {
    every fault in result.faults { can_find(fault.problem, message, full_size) }
  }

  claim if succeeds {
    every count in result.counts { count.bytes.end <= message.size }
  }

  claim if succeeds and classes.has(:lowered) {
    message.size < full_size and not result.faults.is_empty()
  }

  claim if succeeds {
    every value in result.values {
      original.is_value(value)
        or (not result.faults.is_empty() and original.is_value_or_prefix(value))
    }
  }

  claim if succeeds and result.faults.is_empty() {
    every value: Value {
      if original.is_value(value) { result.values.has(value) }
    }
  }

  claim if succeeds {
    every at, found in classes {
      found is :unreachable | :broken
        or original.is_reached_as(at, found.as_read())
        or (found is :unused | :replaceable and not result.faults.is_empty())
    }
  }

  claim if succeeds {
    every at, found in classes {
      every class: Class {
        if original.is_reached_as(at, class) {
          not found.as_read().shows_more_than(class)
            and (Int(class) <= Int(found) or not result.faults.is_empty())
        }
      }
    }
  }

  first = walk(layout, message, full_size, :first, edit classes, edit budget)
  var values = take first.values, all_links = take first.links
  var counts = List<Count>(), faults = List<Fault>()
  if message.size < i128(full_size) {
    counts = cuts.mend(edit classes, edit all_links, layout.is_big_endian, edit budget)
  }

  is_damaged = links.mark_broken(edit classes, replace(edit all_links, []), edit budget)
  if is_damaged or not counts.is_empty() {
    budget.pay(message.size)  // Only one list of classes is free.
    strictest = replace(edit classes, [])
    counts.retain(count => links.is_kept(strictest, count.bytes))
    second = walk(layout, message, full_size, :second(strictest, counts), edit classes, edit budget)
    faults = faults_of(layout, second.losses, edit budget)
    links.mark_dropped(edit classes, second.losses, strictest, edit budget)
    hide(edit classes, strictest)
    cuts.mark_lowered(edit classes, second.losses)
    values = take second.values
  }

  root = layout.records[layout.root]
  if message.size < root.size {
    problem = Arrival { size: message.size, full_size }.overrun(root.size)
    add_root_fault(edit faults, root, problem, edit budget)
  }

  Survey { values, counts, faults }
}

// A zeroed link may also have been sound, so what it found to be private mustn't be shown.
fn hide(edit classes: [Class], strictest: [Class]) {
  proved require classes.size == strictest.size

  claim never panics
  claim every at, was in old classes {
    classes[at] == if was.shows_more_than(strictest[at]) { :broken } else { was }
  }

  for at in 0..classes.size {
    if classes[at].shows_more_than(strictest[at]) { classes[at] = :broken }
  }
}
