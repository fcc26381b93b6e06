import random
import scrub { Schema }
import ./draw { change_plan, random_plan }
import ./helpers { run_schema }
import ./mistakes { mistakes_in }

test "a random schema is accepted, and its root has the size that C would give it" (seed: u64) {
  var rng = random.new(seed)
  plan = random_plan(edit rng)
  size = plan.size_of(plan.root)
  out = run_schema(plan.text(), List.filled(size + 1, u8(0)))
  expect out.map.find('.') == size
}

test "a schema is refused only if it breaks a rule, and the error points at that" (seed: u64) {
  var rng = random.new(seed)
  valid = random_plan(edit rng)
  for _ in 0..20 {
    var plan = copy valid
    change_plan(edit rng, edit plan)
    text = plan.text()
    _ = Schema.parse(text) catch e {
      expect mistakes_in(plan).has(e.message)
      expect text.lines()[e.line - 1][e.column - 1..].starts_with(e.message.cut(' ').0)
      continue
    }

    expect mistakes_in(plan) == []
  }
}

// Adds letters to each name of a plan's type or field, such as T0 or f1.
fn with_long_names(text: Str, letters: Size) -> Text {
  var out = ""
  for at, byte in text.bytes {
    out.add(text[at..at + 1])
    is_last_digit = byte.is_digit() and not text[at + 1].is_digit()
    if is_last_digit and text[at - 1] is 'T' | 'f' { out.add("x".repeat(letters)) }
  }

  out
}

test "every error is shown with its reason and its place, however long the names are" (seed: u64) {
  var rng = random.new(seed)
  valid = random_plan(edit rng)
  for _ in 0..20 {
    var plan = copy valid
    change_plan(edit rng, edit plan)
    _ = Schema.parse(with_long_names(plan.text(), 400 + rng.below(500))) catch e {
      place = ", on line {e.line}, column {e.column}"
      reasons = mistakes_in(plan).filter_map(mistake => mistake.cut(' ').1)
      expect reasons.any(reason => "{e}".ends_with(" {reason}{place}"))
      continue
    }
  }
}

// Without this, a change to how they're drawn could quietly leave part of the language untested.
test "the random schemas use every part of the language" {
  var rng = random.new(1)
  plans = List.filled_by(150, _ => random_plan(edit rng))
  text = plans.map(plan => plan.text()).join("")
  for part in ["digits[", "-> digits;", "f32", "f64", " size ", "\n1;", " at ", "[0]", " of 0]"] {
    expect text.contains(part)
  }

  expect text.contains("] last ") and text.contains("digits last ")

  types = plans.flat_map(plan => plan.types)
  expect types.any(t => t.fields.any(field => field.is_tail() and field.item is :number(_)))
  expect types.any(t => t.fields.any(field => field.is_tail() and field.item is :declared(_)))

  // A count or a tag can come after the field that depends on it.
  expect types.any(t => t.fields.get(0)?.length is some(:tagged(_)))
  expect types.any(t => t.fields.get(0)?.length is some(:bounded(_, _)))
  expect types.any(t => t.fields.get(0)?.length is some(:counted(_)))
}
