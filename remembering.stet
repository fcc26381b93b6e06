// Decides when a walk remembers where it has been, so that it can skip that the next time.
//
// Remembering takes time and memory, and most messages reach nothing twice. So a walk repeats its
// work until the message shows that it shares or overlaps its parts. That goes for three kinds of
// work: visiting records (queue.stet), marking bytes (marks.stet) and searching for the end of a
// text (zeros.stet).
//
// The proofs show that a walk only skips work that it has done or queued already. So these choices
// decide how long a message takes, and which budgets it fits, but not what the walk finds.

import ./budget { Budget }
import ./classes { Class }
import ./layout { Layout, Record }
import ./places { max_records }
import ./syntax { Extent, max_extent }

// How a walk came to some items.
pub type Origin =
  | root
  | nested  // They're in the struct that it's visiting.
  | linked  // An offset leads to them.

// How much more work can be done before a walk starts to remember it.
pub type Allowance { pub readonly left: Size }

// If no fields overlap, a byte takes at most two steps itself, and two for the structs that it's
// in. A plain byte takes three in all, but is visited twice if it's both nested and linked to.
const steps_per_byte = 6

// How many times the whole message can be marked again, or searched, and not be remembered.
const free_passes = 4

// Marking or searching this many bytes is quicker than finding out whether that's been done.
pub const short_mark = 1024
pub const short_search = 256

// Remembering an array of this many items adds little to what their links or values cost.
const long_array = 16

pub fn Allowance.of_steps(message_size: Extent) -> Allowance {
  Allowance { left: steps_per_byte * message_size }
}

pub fn Allowance.of_bytes(message_size: Extent) -> Allowance {
  Allowance { left: free_passes * message_size }
}

pub fn Allowance.is_spent(self) -> Bool { @left == 0 }

pub fn Allowance.spend(edit self, work: Size) { @left = max(@left - work, 0) }

// What one walk has learned of how its message repeats itself.
pub type Policy {
  pub readonly has_started_again: Bool,
  pub readonly steps: Allowance,  // Once this is spent, it's clear that records overlap.
  marking: Allowance,
}

pub fn Policy.new(message_size: Extent, has_started_again: Bool = false) -> Policy {
  Policy {
    has_started_again,
    steps: Allowance.of_steps(message_size),
    marking: Allowance.of_bytes(message_size),
  }
}

// Which of the queue's tables some records are remembered in.
pub type Recall =
  | neither  // They're visited, even if they have been before.
  // It's one record, which is skipped if either table has it. This table is the smaller, but it may
  // forget a record.
  | places
  // Each is skipped if this table has it. So is a record that comes alone, if the other one has it.
  | ranges

// Decides whether the records that fill `bytes` bytes can be skipped. A walk has three stages:
// - At first, it remembers nothing.
// - Once it has had to start again, it remembers the records that it may well meet twice.
// - Once its steps are spent, it remembers them all, and forgets none. That's why it ends.
pub inline fn Policy.recall_for(
  self,
  layout: Layout,
  id: Size,
  bytes: Size,
  origin: Origin,
) -> Recall {
  proved require id < layout.records.size

  claim if @steps.is_spent() { result == :ranges }
  claim if result == :places { id < max_records and bytes <= layout.records[id].size }

  if @steps.is_spent() { return :ranges }
  if not @has_started_again { return :neither }
  record = layout.records[id]
  if origin == :nested and not is_costly_twice(record, bytes) { return :neither }
  if bytes <= record.size and id < max_records { :places } else { :ranges }
}

// Whether nested records would take more memory on a second visit, and are worth remembering. They
// are if an offset may lead to them too, or if they're a long array, which another may overlap.
fn is_costly_twice(record: Record, bytes: Size) -> Bool {
  not record.is_plain and (record.is_target or bytes >= long_array * record.size)
}

// A second visit to a record would list its links and values again. A walk that remembers nothing
// can't tell which records it has visited, so at the first sign of a second visit it starts again.
//
// The sign is that something has reached the first byte that the record itself marks. That's only a
// guess, but a wrong one changes no answer. If another field reached the byte, the walk starts
// again for nothing, which it only does once. If a second visit goes unnoticed, the repeats are
// paid for and later merged, and the allowance of steps still ends the walk.
pub inline fn Policy.must_start_again(
  self,
  record: Record,
  base: Extent,
  classes: [Class],
) -> Bool {
  proved require every span in record.spans { span.start <= max_extent }

  claim never panics
  claim not (result and @has_started_again)

  if @has_started_again { return false }
  at = base + (record.spans.first()?.start else 0)
  classes.get(at) is some(class) and class != :unreachable
}

// A visit comes out of the allowance of steps, and once that's spent, out of the budget.
pub inline fn Policy.spend_on_visit(edit self, record: Record, edit budget: Budget) {
  if @steps.is_spent() { budget.pay_for_time(record.steps) } else { @steps.spend(record.steps) }
}

// Whether these bytes are long, and seem to have been given this class already. Any others are just
// marked. The middle byte stands for them all: ranges that each have a new middle, and share a
// byte, have to keep doubling, so there are few.
pub inline fn is_repeated_mark(classes: [Class], class: Class) -> Bool {
  classes.size > short_mark and Int(classes[classes.size / 2]) >= Int(class)
}

// Fields that lie over each other in a struct can repeat a mark a few times for free.
pub fn Policy.spend_on_repeated_mark(edit self, bytes: Size, origin: Origin) {
  if origin != :linked { @marking.spend(bytes) }
}

pub fn Policy.remembers_repeated_mark(self, origin: Origin) -> Bool {
  origin == :linked or @marking.is_spent()
}

// Only long searches count, and texts that don't overlap never spend all of their allowance.
pub inline fn Allowance.spend_on_search(edit self, bytes: Size) {
  if bytes > short_search { @spend(bytes) }
}
