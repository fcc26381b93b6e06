// A position is near a multiple of half of `short_size`, so that ranges often meet or just miss.
type Position = (Step, Nudge)
type Step = Int where 0 <= it <= 6
type Nudge = Int where 0 <= it <= 1
type Ranges = List<(Position, Position, Class)> where it.size <= 8

test "long and short ranges are marked as they would be a byte at a time" (
  ranges: Ranges,
  has_allowance: Bool,
) {
  size = 4 * short_size
  var marks = Marks.new(size), plain = List.filled(size, Class.unreachable)
  var budget = Budget.new(1 << 30)
  if not has_allowance { marks.allowance = 0 }
  for (a, b, class) in ranges {
    (from, to) = (a.0 * short_size / 2 + a.1, b.0 * short_size / 2 + b.1)
    (start, end) = (min(from, to), max(from, to) + 1)
    marks.add(start, end, class, edit budget)
    for at in start..end {
      if Int(class) > Int(plain[at]) { plain[at] = class }
    }
  }

  expect marks.classes == plain
}
