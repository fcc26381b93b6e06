import ./builder
import ./tests/fixtures { schema_text }

// Plain holds nothing that a walk lists, Value holds a value, and an offset leads to Target.
const layout_text = `
  struct Plain { public a: u8; }
  struct Value { replaceable a: text[1]; }
  struct Target { replaceable a: text[1]; }
  struct A { to: offset u8 -> Target; }
  `

fn recall(policy: Policy, name: Str, items: Size, origin: Origin) -> Recall {
  layout = builder.compile(schema_text(layout_text))
  id = layout.records.find_where(record => record.name == name) else panic("it's declared")
  policy.recall_for(layout, id, items, origin)
}

test "a walk remembers no record at first, and every one once its steps are spent" {
  (name, items, origin) = (each("Plain", "Value", "Target"), each(1, 16), each(Origin.all))
  expect recall(Policy.new(100), name, items, origin) == :neither
  expect recall(Policy.new(0, has_started_again: each(false, true)), name, items, origin) == :ranges
}

fn recall_after_new_start(name: Str, items: Size, origin: Origin) -> Recall {
  recall(Policy.new(100, has_started_again: true), name, items, origin)
}

test recall_after_new_start {
  "A", 1, :root        => :places
  "Plain", 1, :linked  => :places
  "Plain", 2, :linked  => :ranges
  "Plain", 16, :nested => :neither
  "Value", 15, :nested => :neither
  "Value", 16, :nested => :ranges
  "Target", 1, :nested => :places
}

test "only a long range whose middle has been marked is a repeat" {
  var classes = List.filled(1025, Class.unreachable)
  expect not is_repeated_mark(classes, :public)
  classes[512] = :public
  expect is_repeated_mark(classes, :public) and not is_repeated_mark(classes, :secret)
  expect not is_repeated_mark(classes[..1024], :public)
}

test "a repeated mark is remembered at once if it's linked, and otherwise after four passes" {
  var policy = Policy.new(2000)
  for _ in 0..4 {
    policy.spend_on_repeated_mark(2000, :linked)
    expect policy.remembers_repeated_mark(:linked) and not policy.remembers_repeated_mark(:nested)
    policy.spend_on_repeated_mark(2000, :nested)
  }

  expect policy.remembers_repeated_mark(:nested)
}
