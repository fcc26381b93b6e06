// How much memory a call takes.

import scrub { Schema, Tally }
import sim

const fixed_allowance = 4096

fn schema_of(declarations: Str) -> Schema { Schema.parse("little_endian; root A; {declarations}") }

test "a struct of 20 offsets at every fourth byte takes no more than 64 MB" {
  fields = List.filled_by(20, i => "f{i}: relative i32 -> A;").join(" ")
  schema = schema_of("struct A \{ {fields} }")
  var message = [u8(4), 0, 0, 0].repeat(1 << 18), tally = Tally {}
  taken = sim.bytes_allocated(() => { tally = schema.scrub(edit message, [0; 16]).tally })
  expect taken <= 67_108_864 + message.size + fixed_allowance
  expect tally == Tally { broken: 1_048_576 } or tally == Tally { kept: 1_048_496, broken: 80 }
}
