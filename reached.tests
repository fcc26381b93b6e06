import ./remembering { short_mark }

// A position is near a multiple of half of `short_mark`, so that ranges often meet or just miss.
type Position = (Step, Nudge)
type Step = Int where 0 <= it <= 6
type Nudge = Int where 0 <= it <= 1
type Ranges = List<(Position, Position, Class, Origin)> where it.size <= 8

test "long and short ranges are marked as they would be a byte at a time" (
  ranges: Ranges,
  has_allowance: Bool,
) {
  size = 4 * short_mark
  var marks = Marks.new(size), plain = List.filled(size, Class.unreachable)
  var budget = Budget.new(1 << 30)
  var policy = Policy.new(if has_allowance { size } else { 0 })
  for (a, b, class, origin) in ranges {
    (from, to) = (a.0 * short_mark / 2 + a.1, b.0 * short_mark / 2 + b.1)
    (start, end) = (min(from, to), max(from, to) + 1)
    add_mark(edit marks, edit policy, start, end, class, origin, edit budget)
    for at in start..end {
      if Int(class) > Int(plain[at]) { plain[at] = class }
    }
  }

  expect marks.classes == plain
}
