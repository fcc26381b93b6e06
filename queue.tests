import ./builder
import ./tests/fixtures { schema_text }

type Position = Int where 0 <= it < 24

test "with no allowance, each record of overlapping arrays is given once" (
  arrays: List<(Position, Position)>,
) {
  layout = builder.compile(schema_text(`struct A { public a: u8[3]; }`))
  var queue = Queue.new(layout, 24), expected = Set<Int>(), given = List<Int>()
  var budget = Budget.new(1 << 30)
  queue.allowance = 0
  for (a, b) in arrays {
    (start, end) = (min(a, b), max(a, b) + 1)
    queue.add(0, start, end, true, edit budget)
    for base in start..end by 3 { expected.add(base) }
  }

  while queue.next() is some(place) { given.push(place.base) }
  expect given.sorted() == expected.keys().sorted()
}

test "after a new start, a record is given once, unless it came alone before it came in an array" (
  arrays: List<(Position, Position)>,
) {
  layout = builder.compile(schema_text(`struct A { public a: u8[3]; }`))
  var queue = Queue.new(layout, 24), budget = Budget.new(1 << 30)
  var alone = Set<Int>(), in_array = Set<Int>(), given = List<Int>()
  queue.start_again()
  for (a, b) in arrays {
    (start, end) = (min(a, b), max(a, b) + 1)
    queue.add(0, start, end, true, edit budget)
    if end - start > 3 {
      for base in start..end by 3 { in_array.add(base) }
    } else if not in_array.has(start) {
      alone.add(start)
    }
  }

  while queue.next() is some(place) { given.push(place.base) }
  expect given.sorted() == (alone.keys() + in_array.keys()).sorted()
}

test "a record that was given before the allowance ran out isn't given again" {
  layout = builder.compile(schema_text(`struct A { public a: u8[3]; }`))
  var queue = Queue.new(layout, 24), budget = Budget.new(1 << 30)
  queue.start_again()
  queue.add(0, 5, 8, true, edit budget)
  expect queue.next() == Place { record: 0, base: 5 }
  queue.allowance = 0
  queue.add(0, 5, 8, true, edit budget)
  expect queue.next() is none
}
