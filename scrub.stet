// Replaces the private fields of a binary record in place, and keeps its size, offsets and
// structure, so that it can go in a crash report. README.md describes the schema language.
//
//     schema = scrub.Schema.parse(schema_text)
//     report = schema.scrub(edit message, key)

pub module

import scan
import ./budget { Budget }
import ./builder
import ./classes
import ./cuts
import ./faults
import ./layout { Layout }
import ./links
import ./memory { out_of_memory }
import ./reading { Reading }
import ./regions { Region }
import ./stand_ins { Value, has_own_stand_in, is_replaced }
import ./survey { Survey }

pub type Class = classes.Class
pub type Tally = classes.Tally
pub type Fault = faults.Fault
pub type Problem = links.Problem

// What's wrong with a schema's text, with the line and the column.
pub type SchemaError = scan.ParseError

// The layout of one kind of message, and which of its fields are private.
pub type Schema { layout: Layout }

// What was found in a message. It holds none of the message's bytes.
pub data Report {
  tally: Tally,
  faults: List<Fault>,   // These are in the order of their offsets. A sound message has none.
  classes: List<Class>,  // There's one for each byte.
}

// How many bytes `scrub` may allocate.
export const default_budget: u64 = 64 << 20

export fn Schema.parse(text: Str) -> Schema fails SchemaError {
  Schema { layout: builder.compile(text) }
}

// This is `scrub_within`, with the default budget of 64 MB.
export fn Schema.scrub(self, edit message: [u8], key: [u8; 16]) -> Report {
  claim never panics except [out_of_memory]
  claim terminates

  @scrub_within(edit message, key, default_budget)
}

// Overwrites everything in the message but its public fields and its structure.
//
// It allocates at most `budget` bytes, apart from the report's classes and 4 KB. A message that
// needs more is erased whole, and has just one fault, which is `over_budget`.
//
// Under one key, equal values get equal stand-ins. The key has to be random, and must never be sent
// with a report, since whoever has it can test guesses against a stand-in.
export fn Schema.scrub_within(self, edit message: [u8], key: [u8; 16], budget: u64) -> Report {
  claim never panics except [out_of_memory]
  claim terminates

  @scrub_partial(edit message, key, budget, 0)
}

// This is `scrub_within` for a message that may have been cut short, and should have had
// `full_size` bytes. A field whose count runs past the end, but not past the full size, keeps the
// items that arrived whole, and its count is lowered to them.
//
// A full size that's too large can let a bad count pass for a cut. One that's no more than the
// message's length changes nothing.
export fn Schema.scrub_partial(
  self,
  edit message: [u8],
  key: [u8; 16],
  budget: u64,
  full_size: u64,
) -> Report {
  spec original = Reading { layout: @layout, message: old message, full_size }

  // No message makes it panic or run forever.
  claim never panics except [out_of_memory]
  claim terminates

  // Each byte becomes what its class says.
  claim result.classes.size == message.size
  claim every i, class in result.classes {
    match class {
      :public | :structure => message[i] == (old message)[i]
      :replaceable => any value: Value {
        original.is_value_or_prefix(value) and value.start <= i < value.end and any stretch: Value {
          stretch.holds(value) and is_replaced(stretch, old message, message, result.classes, key)
        }
      }
      :lowered => message.size < full_size
      else => message[i] == 0
    }
  }

  // A secret is zeroed, whatever else reaches it.
  claim every i, byte in message {
    if original.is_reached_as(i, :secret) { byte == 0 }
  }

  // A byte is only kept or lowered if a field explains it, and nothing calls it private, padding or
  // unused.
  claim every i, class in result.classes {
    if class is :public | :structure | :lowered { original.is_only_public(i) }
  }

  // A field with `last N` shows no byte before its last N, and none of its first half.
  claim every region: Region {
    if original.shows_last(region) and region.item is :last(n) {
      every i in region.start..region.end {
        if result.classes.get(i) is some(:public | :structure | :lowered) {
          region.end - i <= n and 2 * (region.end - i) <= region.end - region.start
        }
      }
    }
  } by {
    reading.shows_at_most_half(original, region)
  }

  // Unless damage is reported, all such bytes are kept, and every byte has its strictest class.
  claim if result.faults.is_empty() and result.tally.broken == 0 {
    every i, class in result.classes {
      (if original.is_only_public(i) { message[i] == (old message)[i] })
        and (class == :unreachable or original.is_reached_as(i, class))
        and every other: Class {
          if original.is_reached_as(i, other) { Int(other) <= Int(class) }
        }
    }
  }

  // With no faults, each replaceable value is in a stretch that's overwritten from its keyed hash.
  claim every value: Value {
    if result.faults.is_empty() and original.is_value(value) {
      any stretch: Value {
        stretch.holds(value) and is_replaced(stretch, old message, message, result.classes, key)
      }
    }
  }

  // With no faults, a value that holds all those that it overlaps gets a stand-in that depends only
  // on the key, its text and its type.
  claim every value: Value {
    if result.faults.is_empty()
        and original.holds_all_it_overlaps(value)
        and every i in value.start..value.end {
          result.classes.get(i) is not some(:secret | :broken)
        } {
      has_own_stand_in(value, old message, message, key)
    }
  }

  // A value that overlaps nothing gets its own stand-in if it's replaced, whatever the faults are.
  claim every value: Value {
    if original.overlaps_nothing(value)
        and every i in value.start..value.end { result.classes.get(i) == :replaceable } {
      has_own_stand_in(value, old message, message, key)
    }
  }

  // Only a larger full size lets anything pass for a cut, and a lowered count is never silent.
  claim if result.faults.any(fault => fault.problem is :cut_short | :shortened) {
    message.size < full_size
  }

  claim if result.classes.has(:lowered) { not result.faults.is_empty() }

  // A message that's over budget is erased whole, and has no other fault.
  claim if result.faults.any(fault => fault.problem == :over_budget) {
    result.faults
        == [Fault { field: @layout.records[@layout.root].name, at: 0, problem: :over_budget }]
      and (every class in result.classes { class == :broken })
      and every byte in message { byte == 0 }
  }

  claim classes.is_tally_of(result.tally, result.classes)
  claim classes.total(result.tally) == message.size

  // A second list of classes could raise the process's peak, even if the first had been freed.
  var found = List<Class>(), unspent = Budget.new(budget)
  faults = @try_scrub(edit message, key, full_size, edit found, edit unspent) catch _ {
    message.fill(0)
    found.fill(:broken)
    [Fault { field: @layout.records[@layout.root].name, at: 0, problem: :over_budget }]
  }

  Report { tally: classes.tally(found), faults, classes: found }
}

fn Schema.try_scrub(
  self,
  edit message: [u8],
  key: [u8; 16],
  full_size: u64,
  edit found: List<Class>,
  edit budget: Budget,
) -> List<Fault> {
  Survey { values, counts, faults } =
    survey.survey(@layout, message, full_size, edit found, edit budget)

  spec original = Reading { layout: @layout, message, full_size }
  prove every value: Value {
    if original.overlaps_nothing(value) and found.get(value.end - 1) == :replaceable {
      values.has(value) and every other in values { value.holds_or_misses(other) }
    }
  } by {
    reading.is_listed_whole(original, values, value)
  }

  stand_ins.overwrite(edit message, found, values, key, edit budget)
  cuts.write(edit message, found, counts, @layout.is_big_endian)
  faults
}
