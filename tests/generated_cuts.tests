// The rules for a message that was cut short, on random messages under random schemas.

import random
import ./draw { random_message, random_plan }
import ./helpers { Outcome, run_schema, run_schema_cut }
import ./model
import ./plans { Plan }

data Cut { plan: Plan, message: List<u8>, full_size: u64, out: Outcome }

// Cuts a series of messages, each in several places. A random one is seldom sound, so each later
// one is the result before it, with noise where that had no offset, count or tag.
fn each_cut(seed: u64, check: fn(Cut)) {
  var rng = random.new(seed)
  plan = random_plan(edit rng)
  var whole = random_message(edit rng)
  for _ in 0..3 {
    for _ in 0..4 {
      message = copy whole[..rng.below(whole.size + 1)]
      sizes = [u64(whole.size), u64(whole.size), u64(rng.below(100)), u64.max_value()]
      full_size = sizes[rng.below(sizes.size)]
      check(Cut { plan, message, full_size, out: run_schema_cut(plan.text(), message, full_size) })
    }

    out = run_schema(plan.text(), whole)
    for at, class in out.report.classes {
      whole[at] = if class is :structure | :broken { out.bytes[at] } else { u8(rng.below(8)) }
    }
  }
}

test "a cut message gets the bytes, classes and faults that the plain version gives" (seed: u64) {
  each_cut(seed, cut => {
    expect cut.out.report.faults == model.faults(cut.plan, cut.message, cut.full_size)
    expect cut.out.report.classes == model.classify(cut.plan, cut.message, cut.full_size)
    expect cut.out.bytes == model.scrub(cut.plan, cut.message, [0; 16], cut.full_size)
  })
}

test "a full size that's no more than the message's length is the same as none" (seed: u64) {
  each_cut(seed, cut => {
    full_size = min(cut.full_size, u64(cut.message.size))
    expect run_schema_cut(cut.plan.text(), cut.message, full_size)
      == run_schema(cut.plan.text(), cut.message)
  })
}
