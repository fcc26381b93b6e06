// The package's rules, on random messages under random schemas.

import random
import scrub { Class, Report }
import ./draw { random_message, random_plan }
import ./fixtures { known_key }
import ./helpers { run_schema }
import ./model
import ./plans { Plan }

// Tries a series of messages. A random one is seldom sound, so each later one takes most of its
// structure from the result before it.
fn each_message(seed: u64, check: fn(Plan, [u8], helpers.Outcome)) {
  var rng = random.new(seed)
  plan = random_plan(edit rng)
  var message = random_message(edit rng)
  for _ in 0..6 {
    out = run_schema(plan.text(), message)
    check(plan, message, out)
    noise = random_message(edit rng)
    for at, class in out.report.classes {
      is_link = class is :structure | :broken
      message[at] = if (is_link and rng.chance(0.85)) or at >= noise.size {
        out.bytes[at]
      } else {
        noise[at]
      }
    }
  }
}

test "every byte gets the class that the plain version gives it" (seed: u64) {
  each_message(seed, (plan, message, out) => {
    expect out.report.classes == model.classify(plan, message)
  })
}

test "the result, with its stand-ins, is the one that the plain version gives" (seed: u64) {
  each_message(seed, (plan, message, out) => {
    expect out.bytes == model.scrub(plan, message, known_key)
  })
}

test "the result parses, unless it's too short for its root" (seed: u64) {
  each_message(seed, (plan, message, out) => {
    expect model.parses(plan, out.bytes) == (message.size >= plan.size_of(plan.root))
  })
}

test "a message has faults if it didn't parse, or if any of its structure was lost" (seed: u64) {
  each_message(seed, (plan, message, out) => {
    expect out.faults.is_empty() == (model.parses(plan, message) and out.report.tally.broken == 0)
  })
}

test "a sound message has no faults, and keeps every offset, count and tag" (seed: u64) {
  each_message(seed, (plan, message, out) => {
    if not model.is_sound(plan, message) { return }
    expect out.faults == []
    expect model.numbers(plan, message).all(at => out.bytes[at] == message[at])
  })
}

test "each fault has the field, the place and the problem that the plain version gives" (
  seed: u64,
) {
  each_message(seed, (plan, message, out) => {
    expect out.report.faults == model.faults(plan, message)
  })
}

// Changes every byte that was erased. Zeros are left alone, since one of them may be the end of a
// text that overlaps these bytes.
fn with_other_secrets(message: [u8], classes: [Class]) -> List<u8> {
  List.filled_by(message.size, at => {
    if is_shown(classes[at]) or message[at] == 0 { message[at] } else { message[at] % 255 + 1 }
  })
}

fn is_shown(class: Class) -> Bool { class is :public | :structure | :replaceable }

test "nothing in the result depends on what a sound message's erased bytes were" (seed: u64) {
  each_message(seed, (plan, message, out) => {
    if not out.faults.is_empty() { return }
    expect run_schema(plan.text(), with_other_secrets(message, out.report.classes)) == out
  })
}

// A zeroed link may have led to private data, so it does have to hide what would be shown there.
test "a damaged message's erased bytes only show in its faults, and in what they hide" (seed: u64) {
  each_message(seed, (plan, message, out) => {
    other = run_schema(plan.text(), with_other_secrets(message, out.report.classes))
    if faulty_fields(other.report) != faulty_fields(out.report) { return }
    for at, ours in out.report.classes {
      theirs = other.report.classes[at]
      expect ours == theirs
        or (ours == :broken and is_shown(theirs))
        or (theirs == :broken and is_shown(ours))
    }

    if other.map == out.map { expect other.bytes == out.bytes }
  })
}

fn faulty_fields(report: Report) -> List<Text> {
  report.faults.map(fault => "{fault.field} at {fault.at}")
}

// A byte of a stand-in is the same under all ten keys less than once in 10^12 times.
test "every replaceable byte depends on the key, and no other does" (seed: u64) {
  each_message(seed, (plan, message, out) => {
    others = List.filled_by(9, i => run_schema(plan.text(), message, key: [u8(i + 1); 16]).bytes)
    for at, class in out.report.classes {
      expect others.any(other => other[at] != out.bytes[at]) == (class == :replaceable)
    }
  })
}
