// A call keeps within its budget, and the budget does nothing else but erase what doesn't fit.
//
// These measure what's really allocated, at the least budget that a message fits. So they fail if a
// list or an item is larger than the package's own count says.

import random
import scrub { Class, Fault, Report, Schema, SchemaError, Tally }
import sim
import ./draw { random_message, random_plan }
import ./fixtures { schema_text }

const fixed_allowance = 4096
const ample: u64 = 1 << 40

// A list of this many items has just doubled, and even a byte for each is over the allowance.
const many = 4097

fn schema_of(declarations: Str) -> Schema { Schema.parse(schema_text(declarations)) }

test "a struct of 20 offsets at every fourth byte takes no more than 64 MB" {
  fields = List.filled_by(20, i => "f{i}: relative i32 -> A;").join(" ")
  schema = schema_of("struct A \{ {fields} }")
  var message = [u8(4), 0, 0, 0].repeat(1 << 18), tally = Tally {}
  taken = sim.bytes_allocated(() => { tally = schema.scrub(edit message, [0; 16]).tally })
  expect taken <= 67_108_864 + message.size + fixed_allowance
  expect tally == Tally { broken: 1_048_576 } or tally == Tally { kept: 1_048_496, broken: 80 }
}

data Scrubbed { bytes: List<u8>, report: Report }

// What a message that doesn't fit has to become.
fn erased(size: Size) -> Scrubbed {
  Scrubbed {
    bytes: List.filled(size, u8(0)),
    report: Report {
      tally: Tally { broken: size },
      faults: [Fault { field: "A", at: 0, problem: :over_budget }],
      classes: List.filled(size, Class.broken),
    },
  }
}

// Scrubs a copy of the message, and expects that to keep within the budget.
fn measured(schema: Schema, message: [u8], budget: u64, full_size: u64? = none) -> Scrubbed {
  var bytes = copy message, report = Report { tally: Tally {}, faults: [], classes: [] }
  total = sim.bytes_allocated(() => {
    report = match full_size {
      some(size) => schema.scrub_partial(edit bytes, [0; 16], budget, size)
      none => schema.scrub_within(edit bytes, [0; 16], budget)
    }
  })

  taken = total - message.size

  // That counts a list at its final size. As it doubled, it also held a block of half that size.
  expect taken * 3 / 2 - fixed_allowance <= budget
  Scrubbed { bytes, report }
}

// Closes in on the least budget that the message fits, and checks each call on the way.
fn check_budgets(schema: Schema, message: [u8], full_size: u64? = none) {
  unlimited = measured(schema, message, ample, full_size)
  over_budget = erased(message.size)
  expect unlimited != over_budget

  var low = u64(0), high = ample, budget = u64(0)
  while high - low > 256 {
    out = measured(schema, message, budget, full_size)
    expect out == unlimited or out == over_budget
    if out == unlimited { high = budget } else { low = budget }
    budget = min(16 * low + 1024, (low + high) / 2)
  }
}

type Filling = zeros | ones | twos | all_set | small | noise

fn filled(size: Size, filling: Filling, seed: u64 = 1) -> List<u8> {
  var rng = random.new(seed)
  List.filled_by(size, _ => match filling {
    :zeros => u8(0)
    :ones => 1
    :twos => 2
    :all_set => 255
    :small => u8(rng.below(3))
    :noise => u8(rng.below(256))
  })
}

// With one kind of field at a time, nothing that's counted cautiously can cover for something else.
test "many structs with one kind of field keep within any budget" {
  set_time_limit(120s)
  fields = each(
    "public a: u8;",
    "secret a: u8; public b: u16;",
    "public a: text[4];",
    "replaceable a: digits[4];",
    "replaceable a: digits[4] last 1;",
    "public n: u8; replaceable a: digits[n of 3] last 1;",
    "replaceable a: u8[2];",
    "replaceable a: bytes[4]; secret b at 1: u8;",
    "a: Inner[2];",
    "public n: u8; public a: u8[n of 1];",
    "public tag: u8; a: Either by tag;",
    "a: offset u8 -> Inner;",
    "a: relative i8 -> T;",
    "public n: u8; a: relative i16 -> T[n];",
    "replaceable a: offset u16 -> bytes[2];",
    "public a: relative i8 -> text;",
    "public a: relative i8 -> text[3];",
    "secret {"a_long_name_".repeat(30)}: offset u32 -> u8;",
  )

  schema = schema_of("""
    struct Inner \{ public a: u8; }
    union Either \{ 1 => a: Inner; }
    struct T size 4 \{ {fields} }
    struct A \{ t: T[{many}]; }
    """)
  check_budgets(schema, filled(4 * many, each(Filling.all)))
}

test "many runs that were cut keep within any budget" {
  set_time_limit(120s)
  (fields, distance, lowered) = each(
    ("public a: relative u16 -> u8[n];", 0, many),
    ("replaceable a: relative u16 -> text[n];", 0, many),
    ("public a: relative u16 -> u8[n]; replaceable b: digits[n of 3] last 1;", 0, many),
    ("public a: relative u16 -> u8[n];", 9, 0),
    ("public a: relative u16 -> u8[n]; public b: u8[n of 3];", 0, many),
    ("public a: relative u16 -> u8[n]; public b: u8[n of 3];", 9, 0),
  )

  // Each offset leads to the message's last two bytes, or beyond them, and each count is 3.
  schema = schema_of("struct T size 8 \{ public n: u8; {fields} } struct A \{ t: T[{many}]; }")
  var message = List<u8>()
  for i in 0..many {
    message.extend(concat([[3, 0], u16(8 * (many - i) - 2 + distance).le_bytes(), "abcd"]))
  }

  message.extend("ef")
  expect measured(schema, message, ample, 1 << 20).report.tally.lowered == lowered
  check_budgets(schema, message, 1 << 20)
}

fn least_budget(schema: Schema, message: [u8], full_size: u64?) -> u64 {
  var low = u64(0), high = ample
  while low < high {
    budget = (low + high) / 2
    fits = measured(schema, message, budget, full_size) != erased(message.size)
    if fits { high = budget } else { low = budget + 1 }
  }

  high
}

test "a larger full size needs no larger budget" {
  schema = schema_of(`struct A { public n: u8; replaceable a: offset u8 -> u8[n]; }`)
  whole = concat([[20, 2], filled(20, :ones)])
  most = u64.max_value()
  expect least_budget(schema, whole, most) == least_budget(schema, whole, none)
  expect least_budget(schema, whole[..15], most) == least_budget(schema, whole[..15], 22)
  expect least_budget(schema, whole[..15], 15) == least_budget(schema, whole[..15], none)
}

test "long texts and buffers keep within any budget" {
  set_time_limit(120s)
  declarations = each(
    `struct A { public a: text[0x120000]; }`,
    `struct A { replaceable a: bytes[0x120000]; secret b at 9: u8; }`,
    `struct T { secret a: bytes[1025]; public b: u8; } struct A { t: T[1025]; }`,
    `struct A { secret a: offset u32 -> u8; public b: bytes[0x110000]; }`,
  )

  check_budgets(schema_of(declarations), filled(0x120000, :ones))
}

// The map that remembers them takes the most room if they come in reverse order.
test "long texts, buffers and arrays that are shared keep within any budget" {
  set_time_limit(120s)
  target = each(
    "public a: offset u32 -> text;",
    "public a: offset u32 -> bytes[1025];",
    "a: offset u32 -> Inner;",
    "a: offset u32 -> Inner[2];",
  )

  (count, is_reversed) = (1025, each(false, true))
  var message = List<u8>()
  for i in 0..8 * count {
    message.put_le32(
      u32(32 * count + 1026 * if is_reversed { count - 1 - i % count } else { i % count })
    )
  }

  message.extend(concat([filled(1025, :ones), [0]]).repeat(count))
  check_budgets(
    schema_of("""
      struct Inner \{ public a: u8; }
      struct T \{ {target} }
      struct A \{ t: T[{8 * count}]; }
      """),
    message,
  )
}

test "many structs of a random schema keep within any budget" (seed: u64, filling: Filling) {
  set_time_limit(120s)
  var rng = random.new(seed)
  plan = random_plan(edit rng)
  root = "T{plan.root}"
  item = if plan.types[plan.root].has_tail() { "P" } else { root }
  text = plan.text().replace("root {root};", "root A;")
    + "struct P \{ p: relative u8 -> {root}; } struct A \{ items: {item}[129]; }"
  message = filled(min(129 * plan.size_of(plan.root), 1024), filling, seed)
  check_budgets(Schema.parse(text), message)
  check_budgets(Schema.parse(text), message, u64.max_value())
}

test "what fits one budget fits every larger one, under any key" (seed: u64) {
  var rng = random.new(seed)
  plan = random_plan(edit rng)
  schema = Schema.parse(plan.text())
  original = random_message(edit rng)
  var has_fitted = false, budget = u64(0)
  while budget < ample {
    fits = [u8(0), 1].map(key_byte => {
      var message = copy original
      faults = schema.scrub_within(edit message, [key_byte; 16], budget).faults
      faults.first()?.problem != :over_budget
    })

    expect fits[0] == fits[1] and (fits[0] or not has_fitted)
    has_fitted = fits[0]
    budget += 1 + budget / if has_fitted { 1 } else { 8 }
  }

  expect has_fitted
}

test "noise under a struct of 50 offsets keeps within its budget, and the result parses" {
  fields = List.filled_by(50, i => "f{i}: offset u16 -> A;").join(" ")
  schema = schema_of("struct A \{ {fields} }")
  out = measured(schema, filled(65_536, :noise), each(0, 64 << 10, 1 << 20, 16 << 20))
  expect measured(schema, out.bytes, ample).report.faults == []
}

test "a message is erased if its faults can't fit, and has them all if they can" {
  schema = schema_of(`
    struct P { public p: offset u32 -> u8; }
    struct A { public n: u32; p: P[n]; }
    `)

  message = concat([u32(262_143).le_bytes(), filled(1_048_572, :all_set)])
  expect measured(schema, message, 65_536) == erased(1_048_576)
  report = measured(schema, message, 1 << 30).report
  expect report.tally == Tally { kept: 4, broken: 1_048_572 } and report.faults.size == 262_143
}

test "a sound message with more values than its budget can list is erased" {
  schema = schema_of(`struct A { public n: u32; replaceable d: u8[n]; }`)
  size = 16 << 20
  message = concat([u32(size - 4).le_bytes(), List.filled(size - 4, u8(1))])
  expect measured(schema, message, 1 << 20) == erased(size)
}

test "a message that's too short for its root has no other fault if it's over budget" {
  schema = schema_of(`struct A { public a: offset u8 -> u8; public b: u32; }`)
  expect measured(schema, [9, 9], 0) == erased(2)
  expect measured(schema, [], 0) == erased(0)
  expect measured(schema, [9, 9], u64.max_value()).report.faults.size == 2
}

// Each fault has a long name, so that a few thousand of them fill the budget.
test "with no budget given, just what fits 64 MB is scrubbed" {
  schema = schema_of("""
    struct P \{ public {"p".repeat(10_000)}: offset u16 -> u8; }
    struct A \{ public n: u16; p: P[n]; }
    """)

  var fitting = 0, too_many = 10_000
  while too_many - fitting > 1 {
    count = (fitting + too_many) / 2
    var given = concat([u16(count).le_bytes(), filled(2 * count, :all_set)])
    var not_given = copy given
    tally = schema.scrub_within(edit given, [0; 16], 67_108_864).tally
    expect schema.scrub(edit not_given, [0; 16]).tally == tally
    if tally.kept > 0 { fitting = count } else { too_many = count }
  }

  expect 0 < fitting and too_many < 10_000
}

test "a root's name can have 1,000 bytes, which need no budget, and no more" {
  name = "a".repeat(1000)
  schema = Schema.parse("little_endian; root {name}; struct {name} \{ public x: u16; }")
  expect measured(schema, [9], 0).report.faults
    == [Fault { field: name, at: 0, problem: :over_budget }]

  longer = "struct {name}a \{ public x: u16; }"
  expect Schema.parse("little_endian; root {name}a; {longer}") fails SchemaError {
    line: 1,
    column: 21,
    ..,
  }

  // Other types can have longer names.
  _ = schema_of("{longer} struct A \{ a: {name}a; }")
}

test "overlapping structs are paid for by their fields, and scrubbed as usual if that fits" {
  fields = List.filled_by(50, i => "public a{i}: u8; secret b{i}: u8;").join(" ")
  schema = schema_of("""
    struct S \{ {fields} } struct P \{ s: offset u8 -> S[99]; } struct A \{ p: P[20]; }
    """)

  // These 1,980 structs have 198,000 fields, of which about 60,000 are free.
  message = concat([List.filled_by(20, i => u8(20 + i)), filled(9920, :ones)])
  expect 12 * 138_000 < least_budget(schema, message, none) < 12 * 140_000
  expect measured(schema, message, 2 << 20).report.tally
    == Tally { kept: 21, secret: 9918, unreachable: 1 }
  check_budgets(schema, message)
}
