type Position = Int where 0 <= it <= 2048

test "each search for a zero agrees with a plain one" (
  size: Position,
  zeros_at: List<Position>,
  ranges: List<(Position, Position)>,
  has_allowance: Bool,
) {
  message = List.filled_by(size, i => u8(not zeros_at.first_items(3).has(i)))
  var zeros = Zeros.new(message), budget = Budget.new(1 << 30)
  if not has_allowance { zeros.allowance = Allowance.of_bytes(0) }
  for (start, limit) in ranges.filter(((start, _)) => start <= size) {
    for end in [limit.clamp(start, size), size] {
      expect zeros.first_in(start, end, edit budget) == start + message[start..end].find_or_end(0)
    }
  }
}

test "a text may end on either side of where a short search stops" {
  zero = each(511, 512, 513, 767, 768, 1023, 1024)
  message = List.filled_by(1024, i => u8(i != zero))
  var zeros = Zeros.new(message), budget = Budget.new(1 << 30)
  zeros.allowance = Allowance.of_bytes(0)
  for start in [256, 0, 511, 0] { expect zeros.first_in(start, 1024, edit budget) == zero }
}
