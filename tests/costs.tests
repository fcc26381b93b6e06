// What a sound record needs follows its offsets, counts, tags and replaceable values.

import random
import ./fixtures { words, words_by }
import ./helpers { run, run_schema }
import ./model
import ./writer { plan_with_runs, sound_message }

fn filler(size: Size) -> List<u8> { List.filled(size, u8('x')) }

test "a link back to a parent doesn't make a log cost anything" {
  schema = `
    struct A { first: offset u32 -> Node; public n: u32; public log: bytes[n]; }
    struct Node { prev: offset u32 -> Node; next: offset u32 -> Node; public code: u32; }
    `
  nodes = words([0, 2_097_172, 1, 2_097_160, 0, 2])
  message = concat([words([2_097_160, 2_097_152]), filler(2_097_152), nodes])
  out = run(schema, message, budget: 1 << 20)
  expect out.bytes == message and out.faults == []
}

test "a link back to a parent doesn't make leftovers cost anything" {
  schema = `
    struct A { top: offset u32 -> V; }
    struct V {
      parent: offset u32 -> V; child: offset u32 -> V;
      replaceable title: offset u32 -> text; public id: u32;
    }
    `
  (views, rest) = (words([4, 0, 20, 36, 1, 4, 0, 36, 2]), List.filled(1_048_576 - 38, u8(0)))
  out = run(schema, concat([views, "Al", rest]), budget: 1 << 20)
  expect out.bytes == concat([views, "jr", rest]) and out.faults == []
}

test "small nested structs cost nothing" {
  schema = `
    struct F { public bits: u8; }
    struct E { a: F; b: F; }
    struct A { public n: u32; e: E[n]; }
    `
  message = concat([words([500_000]), filler(1_000_000)])
  out = run(schema, message, budget: 1 << 20)
  expect out.bytes == message and out.faults == []
}

test "small nested structs cost nothing when their entries share a text" {
  schema = `
    struct P { public x: u16; public y: u16; }
    struct E { public file: offset u32 -> text; a: P; b: P; c: P; d: P; }
    struct A { public n: u32; e: E[n]; }
    `
  entries = concat([words([1_600_004]), filler(16)]).repeat(80_000)
  message = concat([words([80_000]), entries, "f".repeat(200), [0]])
  out = run(schema, message, budget: 64 << 20)
  expect out.bytes == message and out.faults == []
}

// These are README.md's costs, with a quarter more for its "about", and a little for the schema.
fn budget_for(numbers: Int, values: Int) -> u64 { u64(340 * numbers + 170 * values + 4096) }

// What an entry holds besides its links.
data Body { fields: Text, size: Size, values: Int = 0 }

fn any_body() -> Body {
  each(
    Body { fields: "a: T1;", size: 2 },
    Body { fields: "a: T6;", size: 64 },
    Body { fields: "a: W99; b: W99[3];", size: 4 },
    Body { fields: "a: T0; b: T0; c: T0; d: T0; e: T0[2]; f: T0; g: T0;", size: 8 },
    Body { fields: "a: T0; b at 0: W0; c at 0: T1; d at 0: W1[2];", size: 2 },
    Body { fields: "replaceable a: u16; replaceable b: text[4];", size: 6, values: 2 },
    Body { fields: "public a: text[1100]; secret b: u8;", size: 1101 },
    Body { fields: "public a: bytes[1100]; secret b: bytes[1100];", size: 2200 },
    Body { fields: "public a: bytes[1100]; public b at 1: bytes[1099]; secret c: u8;", size: 1101 },
    Body { fields: "public a: u8;", size: 1 },
  )
}

// T6 is a tree of 64 bytes, and W99 is one byte inside a hundred structs.
fn nested_types() -> Text {
  var out = `struct T0 { public a: u8; } struct W0 { a: T0; }`
  for i in 1..=6 { out.add("struct T{i} \{ a: T{i - 1}; b: T{i - 1}; }") }
  for i in 1..100 {
    out.add("struct W{i} \{ a: W{i - 1}; public empty: text[0]; }")
  }

  out
}

// Where each entry's link leads. The entries are an array, and a long text follows them.
type Target = nowhere | root | next | previous | next_link | all_entries | text | shared_struct

test "an array's entries cost no more than their links and values, however they're joined" {
  set_time_limit(120s)
  (body, target, count) = (any_body(), each(Target.all), 1025)
  link = match target {
    :nowhere | :next | :previous => "to: relative i32 -> E;"
    :root => "to: relative i32 -> A;"
    :next_link => "to: relative i32 -> Link;"
    :all_entries => "to: relative i32 -> E[{count}];"
    :text => "public to: relative i32 -> text;"
    :shared_struct => "to: relative i32 -> T6[300];"
  }

  size = body.size + 4
  var message = words([count])
  for i in 0..count {
    message.extend(filler(body.size))
    place = match target {
      :nowhere => message.size
      :root => 0
      :next => 4 + (i + 1) % count * size
      :previous => 4 + max(i - 1, 0) * size
      :next_link => 4 + (i + 1) % count * size + body.size
      :all_entries => 4
      :text | :shared_struct => 4 + count * size
    }

    message.extend(words([place - message.size]))
  }

  schema = """
    {nested_types()}
    packed struct Link \{ {link} }
    packed struct E \{ {body.fields} link: Link; }
    packed struct A \{ public n: u32; e: E[n]; }
    """
  message.extend(concat([filler(100_000), [0], filler(100_000)]))
  expect run(schema, message, budget: budget_for(1 + count, count * body.values)).faults == []
}

test "a list's nodes cost no more than their links and values, whether it ends or leads back" {
  set_time_limit(120s)
  (body, count, links) = (any_body(), 1537, each(1, 2))
  size = body.size + 4 * links + 3
  node_at = List.filled_by(count, i => 4 + i * size)
  last_leads_to = each(0, node_at[0], node_at[count / 2])
  var message = words([4])
  for i in 0..count {
    (next, previous) = (node_at.get(i + 1) else last_leads_to, node_at.get(i - 1) else 0)
    message.extend(concat([filler(body.size), words([next, previous][..links]), filler(3)]))
  }

  pointers = ["next: offset u32 -> N;", "previous: offset u32 -> N;"][..links].join(" ")
  schema = """
    {nested_types()}
    packed struct N \{ {body.fields} {pointers} }
    struct A \{ first: offset u32 -> N; }
    """
  expect run(schema, message, budget: budget_for(1 + count * links, count * body.values)).faults
    == []
}

test "an index to an array of deeply nested structs costs no more than its links" {
  count = 1025
  index = words_by(count, i => 4 + 4 * count + 64 * i)
  schema = """
    {nested_types()}
    struct Link \{ to: offset u32 -> T6; }
    struct A \{ public n: u32; index: Link[{count}]; e: T6[n]; }
    """
  message = concat([words([count]), index, filler(64 * count)])
  expect run(schema, message, budget: budget_for(1 + count, 0)).faults == []
}

test "a random record with shared parts and leftovers costs just its links and values" (seed: u64) {
  var rng = random.new(seed)
  plan = plan_with_runs(edit rng)
  message = sound_message(edit rng, plan, sharing: 0.5)
  (numbers, values) = model.count_parts(plan, message)
  padded = concat([message, filler(1 << 16)])
  expect run_schema(plan.text(), padded, budget: budget_for(numbers, values)).faults == []
}
