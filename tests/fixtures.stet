// What the tests, the scripts and the benchmark all build their inputs from. A program can't import
// a .tests file, so this isn't one.

// The tests that spell out a stand-in are under this key.
pub const known_key: [u8; 16] = [0, 1, 2, 3, 4, 5, 6, 7, 8, 9, 10, 11, 12, 13, 14, 15]

// Returns a little-endian schema whose root is A.
pub fn schema_text(declarations: Str) -> Text { "little_endian; root A; {declarations}" }

// Returns each number as a little-endian u32, or as an i32 if it's negative.
pub fn words(numbers: [Int]) -> List<u8> {
  var out = List<u8>()
  for number in numbers {
    out.put_le32(if number < 0 { u32.wrap(number) } else { u32(number) })
  }

  out
}

// Returns `count` words, each of which is worked out from its index.
pub fn words_by(count: Size, word: fn(Int) -> Int) -> List<u8> {
  words(List.filled_by(count, i => word(i)))
}
