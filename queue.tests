import ./builder
import ./remembering { Policy }
import ./tests/fixtures { schema_text }

type Position = Int where 0 <= it < 24

// With no message to earn it an allowance, a policy takes every record for an overlapping one.
fn spent() -> Policy { Policy.new(0) }

fn started_again() -> Policy { Policy.new(24, has_started_again: true) }

fn Queue.add_linked(edit self, start: Size, end: Size, policy: Policy) {
  var budget = Budget.new(1 << 30)
  @add(0, start, end, policy.recall_for(@layout, 0, end - start, :linked), edit budget)
}

test "with no allowance, each record of overlapping arrays is given once" (
  arrays: List<(Position, Position)>,
) {
  layout = builder.compile(schema_text(`struct A { public a: u8[3]; }`))
  var queue = Queue.new(layout, 24), expected = Set<Int>(), given = List<Int>()
  for (a, b) in arrays {
    (start, end) = (min(a, b), max(a, b) + 1)
    queue.add_linked(start, end, spent())
    for base in start..end by 3 { expected.add(base) }
  }

  while queue.next() is some(place) { given.push(place.base) }
  expect given.sorted() == expected.keys().sorted()
}

test "after a new start, a record is given once, unless it came alone before it came in an array" (
  arrays: List<(Position, Position)>,
) {
  layout = builder.compile(schema_text(`struct A { public a: u8[3]; }`))
  var queue = Queue.new(layout, 24)
  var alone = Set<Int>(), in_array = Set<Int>(), given = List<Int>()
  for (a, b) in arrays {
    (start, end) = (min(a, b), max(a, b) + 1)
    queue.add_linked(start, end, started_again())
    if end - start > 3 {
      for base in start..end by 3 { in_array.add(base) }
    } else if not in_array.has(start) {
      alone.add(start)
    }
  }

  while queue.next() is some(place) { given.push(place.base) }
  expect given.sorted() == (alone.keys() + in_array.keys()).sorted()
}

test "a record that was given before the allowance ran out isn't given again" {
  layout = builder.compile(schema_text(`struct A { public a: u8[3]; }`))
  var queue = Queue.new(layout, 24)
  queue.add_linked(5, 8, started_again())
  expect queue.next() == Place { record: 0, base: 5 }
  queue.add_linked(5, 8, spent())
  expect queue.next() is none
}
