type Position = Int where 0 <= it < 24

test "each position is reported once, when it's first added" (
  ranges: List<(Bool, Position, Position)>,
) {
  var visited = Visited.new(), model = Set<(Bool, Int)>(), budget = Budget.new(1 << 30)
  for (is_odd, a, b) in ranges {
    (start, end) = (min(a, b), max(a, b) + 1)
    var reported = List<Int>(), expected = List<Int>()
    for part in visited.add((0, Int(is_odd)), start, end, edit budget) {
      for at in part.start..part.end { reported.push(at) }
    }

    for at in start..end {
      if not model.has((is_odd, at)) { expected.push(at) }
      model.add((is_odd, at))
    }

    expect reported.sorted() == expected
  }
}
