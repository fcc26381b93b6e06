type Position = Int where 0 <= it <= 2048

test "each search agrees with a plain one" (
  size: Position,
  zeros_at: List<Position>,
  starts: List<Position>,
) {
  message = List.filled_by(size, i => u8(not zeros_at.first_items(3).has(i)))
  var zeros = Zeros.new()
  for start in starts.filter(start => start <= size) {
    expect zeros.first_from(message, start) == start + message[start..].find_or_end(0)
  }
}

test "a text may end on either side of a block's edge" {
  zero = each(511, 512, 513, 767, 768, 1023, 1024)
  message = List.filled_by(1024, i => u8(i != zero))
  var zeros = Zeros.new()
  for start in [256, 0, 511, 0] { expect zeros.first_from(message, start) == zero }
}
