// The rules for a message that was cut short, on random messages under random schemas.

import random { Rng }
import scrub { Fault, Schema }
import ./draw { random_message, random_plan }
import ./fixtures { known_key }
import ./helpers { Outcome, run_schema }
import ./mistakes { with_places }
import ./model
import ./plans { Plan }
import ./writer { plan_with_runs, sound_message }

data Cut { plan: Plan, message: List<u8>, full_size: u64, out: Outcome }

// Tries noise, and sound messages with a few bytes changed, under a schema whose fields may
// overlap.
fn each_cut(seed: u64, check: fn(Cut)) {
  var rng = random.new(seed)
  any_plan = random_plan(edit rng)
  var whole = random_message(edit rng)
  for _ in 0..3 {
    for _ in 0..4 { check(random_cut(edit rng, any_plan, whole)) }

    // A random message is seldom sound, so the next has this one's scrubbed structure.
    out = run_schema(any_plan.text(), whole)
    for at, class in out.report.classes {
      whole[at] = if class is :structure | :broken { out.bytes[at] } else { u8(rng.below(8)) }
    }
  }

  plan = plan_with_runs(edit rng)
  for _ in 0..30 {
    whole = sound_message(edit rng, plan)
    numbers = model.numbers(plan, whole)
    for _ in 0..rng.below(3) { whole[numbers[rng.below(numbers.size)]] = u8(rng.below(8)) }
    check(random_cut(edit rng, if rng.chance(0.3) { moved(edit rng, plan) } else { plan }, whole))
  }
}

// Places one field by hand, so that it's likely to overlap another.
fn moved(edit rng: Rng, plan: Plan) -> Plan {
  var changed = copy plan
  edit fields = changed.types[plan.root].fields
  fields[rng.below(fields.size)].at = rng.below(8)
  with_places(changed) else plan
}

fn random_cut(edit rng: Rng, plan: Plan, whole: [u8]) -> Cut {
  lost = rng.below(1 + if rng.chance(0.5) { whole.size } else { min(whole.size, 8) })
  message = copy whole[..whole.size - lost]
  full_size = [u64(whole.size), u64(whole.size), u64(rng.below(100)), u64.max_value()][rng.below(4)]
  Cut { plan, message, full_size, out: run_schema(plan.text(), message, full_size) }
}

test "a cut message gets the bytes, classes and faults that the plain version gives" (seed: u64) {
  set_time_limit(120s)
  each_cut(seed, cut => {
    expect cut.out.report.faults == model.faults(cut.plan, cut.message, cut.full_size)
    expect cut.out.report.classes == model.classify(cut.plan, cut.message, cut.full_size)
    expect cut.out.bytes == model.scrub(cut.plan, cut.message, known_key, cut.full_size)
  })
}

test "a full size that's no more than the message's length is the same as none" (seed: u64) {
  each_cut(seed, cut => {
    full_size = min(cut.full_size, u64(cut.message.size))
    expect run_schema(cut.plan.text(), cut.message, full_size)
      == run_schema(cut.plan.text(), cut.message)
  })
}

test "no count is raised, and the result parses whenever its root is whole" (seed: u64) {
  each_cut(seed, cut => {
    Cut { plan, message, out, .. } = cut
    expect model.parses(plan, out.bytes) == (message.size >= plan.size_of(plan.root))
    for count in model.counts(plan, out.bytes) {
      digits = if plan.is_big_endian { copy count } else { count.reversed() }
      (before, after) = (digits.map(at => message[at]), digits.map(at => out.bytes[at]))
      is_lowered = count.all(at => out.report.classes[at] == :lowered)
      expect if is_lowered {
        after < before
      } else {
        after == before or after.all(byte => byte == 0)
      }
    }
  })
}

test "wherever a sound message is cut, it shows no more than the whole one, and no damage" (
  seed: u64,
) {
  set_time_limit(120s)
  var rng = random.new(seed)
  plan = plan_with_runs(edit rng)
  schema = Schema.parse(plan.text())
  original = sound_message(edit rng, plan)
  whole = run_schema(plan.text(), original)
  expect whole.faults == []

  for size in 0..original.size {
    var message = copy original[..size]
    report = schema.scrub_partial(edit message, known_key, 64 << 20, u64(original.size))
    expect report.faults.all(fault => fault.problem is :cut_short | :shortened | :overlapped)
    for at, class in report.classes {
      match class {
        :public | :structure =>
          expect whole.report.classes[at] == class and message[at] == original[at]
        :lowered => expect whole.report.classes[at] == :structure
        :replaceable => {}
        else => expect message[at] == 0
      }
    }
  }
}

// A union is erased with its tag, and the result's reader then takes it for case 0.
fn is_in_erased_union(plan: Plan, faults: [Fault], at: Int) -> Bool {
  for id, declared in plan.types {
    for field in declared.fields.filter(each => each.length is :tagged(_)) {
      for fault in faults.filter(each => each.field == "T{id}.{field.name}") {
        if fault.at <= at < fault.at + plan.room_for(field) { return true }
      }
    }
  }

  false
}

test "wherever a sound message is cut, what's dropped hides nothing of what's kept" (seed: u64) {
  set_time_limit(120s)
  var rng = random.new(seed)
  for _ in 0..10 {
    plan = plan_with_runs(edit rng)
    schema = Schema.parse(plan.text())
    original = sound_message(edit rng, plan)
    for size in 0..original.size {
      var message = copy original[..size]
      report = schema.scrub_partial(edit message, known_key, 64 << 20, u64(original.size))

      // Every field that a reader of the result comes to has its value, or a stand-in.
      for at, class in schema.scrub(edit message, known_key).classes {
        if class is :public | :replaceable and report.classes[at] == :broken {
          expect is_in_erased_union(plan, report.faults, at)
        }
      }

      // A link that arrived is only zeroed along with a cut run of its own struct.
      cut = report.faults.filter(fault => fault.problem == :cut_short)
      for fault in report.faults.filter(fault => fault.problem == :overlapped) {
        expect cut.any(other => other.field.cut('.').0 == fault.field.cut('.').0)
      }
    }
  }
}

// Without this, a change to how they're drawn could quietly leave some of these rules untested.
test "the random cuts lower counts, both alone and together, and leave runs out" {
  set_time_limit(120s)
  var alone = 0, together = 0, left_out = 0
  for seed in 0..100 {
    each_cut(u64(seed), cut => {
      faults = cut.out.report.faults
      shortened = faults.count(fault => fault.problem == :shortened)
      if shortened == 1 { alone += 1 }
      if shortened > cut.out.report.tally.lowered { together += 1 }
      if model.has_left_out(cut.plan, cut.message, cut.full_size) { left_out += 1 }
    })
  }

  expect alone >= 50 and together >= 15 and left_out >= 50
}
