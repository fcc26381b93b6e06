import random
import ./helpers { run_schema }
import ./plans { Plan }

test "a random schema is accepted, and its root has the size that C would give it" (seed: u64) {
  var rng = random.new(seed)
  plan = Plan.random(edit rng)
  size = plan.size_of(plan.types.size - 1)
  out = run_schema(plan.text(), List.filled(size + 1, u8(0)))
  expect out.map.find('.') == size
}
