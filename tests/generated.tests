// The package's rules, on random messages under random schemas.

import random
import ./draw { random_message, random_plan }
import ./helpers { run_schema }
import ./model
import ./plans { Plan }

// Tries a series of messages. A random one is seldom sound, so each later one takes most of its
// structure from the result before it.
fn each_message(seed: u64, check: fn(Plan, [u8], helpers.Outcome)) {
  var rng = random.new(seed)
  plan = random_plan(edit rng)
  var message = random_message(edit rng)
  for _ in 0..6 {
    out = run_schema(plan.text(), message)
    check(plan, message, out)
    noise = random_message(edit rng)
    for at, class in out.report.classes {
      is_link = class is :structure | :broken
      message[at] = if (is_link and rng.chance(0.85)) or at >= noise.size {
        out.bytes[at]
      } else {
        noise[at]
      }
    }
  }
}

test "every byte gets the class that the plain version gives it" (seed: u64) {
  each_message(seed, (plan, message, out) => {
    expect out.report.classes == model.classify(plan, message)
  })
}

test "the result, with its stand-ins, is the one that the plain version gives" (seed: u64) {
  each_message(seed, (plan, message, out) => {
    expect out.bytes == model.scrub(plan, message, [0; 16])
  })
}

test "the result parses, unless it's too short for its root" (seed: u64) {
  each_message(seed, (plan, message, out) => {
    expect model.parses(plan, out.bytes) == (message.size >= plan.size_of(plan.root))
  })
}

test "a message has faults if it didn't parse, or if any of its structure was lost" (seed: u64) {
  each_message(seed, (plan, message, out) => {
    expect out.faults.is_empty() == (model.parses(plan, message) and out.report.tally.broken == 0)
  })
}

test "a sound message has no faults, and keeps every offset, count and tag" (seed: u64) {
  each_message(seed, (plan, message, out) => {
    if not model.is_sound(plan, message) { return }
    expect out.faults == []
    expect model.numbers(plan, message).all(at => out.bytes[at] == message[at])
  })
}

test "each fault has the field, the place and the problem that the plain version gives" (
  seed: u64,
) {
  each_message(seed, (plan, message, out) => {
    expect out.report.faults == model.faults(plan, message)
  })
}

// Zeros are left alone, since one of them may be the end of a text that overlaps these bytes.
test "nothing in the result depends on what a sound message's erased bytes were" (seed: u64) {
  each_message(seed, (plan, message, out) => {
    if not out.faults.is_empty() { return }
    other = List.filled_by(message.size, at => {
      is_erased = out.report.classes[at] is :secret | :padding | :unused | :unreachable
      if is_erased and message[at] != 0 { message[at] % 255 + 1 } else { message[at] }
    })

    expect run_schema(plan.text(), other) == out
  })
}

// A byte of a stand-in is the same under all ten keys less than once in 10^12 times.
test "every replaceable byte depends on the key, and no other does" (seed: u64) {
  each_message(seed, (plan, message, out) => {
    others = List.filled_by(9, i => run_schema(plan.text(), message, u8(i + 1)).bytes)
    for at, class in out.report.classes {
      expect others.any(other => other[at] != out.bytes[at]) == (class == :replaceable)
    }
  })
}
