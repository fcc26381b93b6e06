// What a byte of a message can be, and what becomes of it.

// A byte that's reached in several ways gets the class that comes last here.
pub type Class =
  | unreachable  // No field leads to it.
  | public
  | structure  // An offset, a count, a tag or the zero that ends a text.
  | padding    // A gap between a struct's fields, or after them.
  | unused     // The spare part of a union, an array or a text's buffer.
  | replaceable
  | secret
  | broken   // Structure that couldn't be kept, the space that it governs, and what it hides.
  | lowered  // A count that was rewritten, since the message was cut short.

// Other claims compare classes by position, so this ties that to the order in README.md.
claim Class.all == [
  Class.unreachable,
  :public,
  :structure,
  :padding,
  :unused,
  :replaceable,
  :secret,
  :broken,
  :lowered,
]

// A table's column would be a lookup, which keeps the loops below from being vectorized.
pub fn Class.is_kept(self) -> Bool { (self == :public) | (self == :structure) }

// Whether a byte of this class would show something that a stricter class takes away.
pub fn Class.shows_more_than(self, other: Class) -> Bool {
  Int(self) < Int(other) and (self == :replaceable or (@is_kept() and not other.is_kept()))
}

// A lowered count was read as structure.
pub spec fn Class.as_read(self) -> Class {
  if self == :lowered { :structure } else { self }
}

// How many of a message's bytes are in each class.
pub data Tally {
  kept: Size = 0,  // These are the public and the structural bytes.
  replaced: Size = 0,
  secret: Size = 0,
  padding: Size = 0,
  unused: Size = 0,
  unreachable: Size = 0,
  broken: Size = 0,
  lowered: Size = 0,
}

Tally is Shown {
  fn text(self) -> Text {
    erased = "{@secret} secret, {@padding} padding, {@unused} unused, {@unreachable} unreachable"
    lowered = if @lowered > 0 { ", {@lowered} lowered" } else { "" }
    "{@kept} bytes kept{lowered}, {@replaced} replaced, and erased: {erased}, {@broken} broken"
  }
}

// Records that these bytes were reached as `class`.
pub fn mark(edit classes: [Class], class: Class) {
  claim every i in 0..classes.size { Int(classes[i]) == max(Int((old classes)[i]), Int(class)) }

  for i in 0..classes.size {
    classes[i] = if Int(classes[i]) < Int(class) { class } else { classes[i] }
  }
}

// Zeroes every byte that isn't kept.
pub simd fn erase(edit message: [u8], classes: [Class]) {
  require classes.size == message.size

  claim every i in 0..message.size {
    message[i] == if classes[i] is :public | :structure { (old message)[i] } else { 0 }
  }

  for i in 0..message.size {
    message[i] = if classes[i].is_kept() { message[i] } else { 0 }
  }
}

// Whether each number in the tally is the count of its class.
pub spec fn is_tally_of(tally: Tally, classes: [Class]) -> Bool {
  tally.kept == number_of(:public, classes) + number_of(:structure, classes)
    and tally.replaced == number_of(:replaceable, classes)
    and tally.secret == number_of(:secret, classes)
    and tally.padding == number_of(:padding, classes)
    and tally.unused == number_of(:unused, classes)
    and tally.unreachable == number_of(:unreachable, classes)
    and tally.broken == number_of(:broken, classes)
    and tally.lowered == number_of(:lowered, classes)
}

pub spec fn total(tally: Tally) -> Int {
  tally.kept
    + tally.replaced
    + tally.secret
    + tally.padding
    + tally.unused
    + tally.unreachable
    + tally.broken
    + tally.lowered
}

spec fn number_of(class: Class, classes: [Class]) -> Int { classes.count(each => each == class) }

pub fn tally(classes: [Class]) -> Tally {
  claim is_tally_of(result, classes)
  claim total(result) == classes.size

  counts = count_each(classes)
  Tally {
    kept: counts[slot(:public)],
    replaced: counts[slot(:replaceable)],
    secret: counts[slot(:secret)],
    padding: counts[slot(:padding)],
    unused: counts[slot(:unused)],
    unreachable: counts[slot(:unreachable)],
    broken: counts[slot(:broken)],
    lowered: counts[slot(:lowered)],
  }
}

// Public and structural bytes are counted together, so the nine classes need only eight counts.
fn slot(class: Class) -> u8 { u8(Int(class)) - u8(Int(class) >= Int(Class.structure)) }

spec fn number_in(counted: Int, classes: [Class]) -> Int {
  classes.count(each => slot(each) == counted)
}

simd fn count_each(classes: [Class]) -> [Size; 8] {
  claim every i in 0..8 { result[i] == number_in(i, classes) }

  var counts = [Size(0); 8], at: Size = 0
  while at < classes.size {
    end = min(at + block_size, classes.size)
    in_block = count_block(classes[at..end])
    for i in 0..8 { counts[i] += in_block[i] }
    at = end
  }

  counts
}

// This is a whole number of vectors, and too few to overflow a byte.
const block_size = 224

// One pass makes all eight counts, each in a byte of one word.
inline fn count_block(block: [Class]) -> [u8; 8] {
  require block.size <= block_size

  claim every i in 0..8 { result[i] == number_in(i, block) }

  var packed = u64(0)
  for at, class in block {
    invariant every i in 0..8 { (packed >> (8 * i)) & 255 == number_in(i, block[..at]) }

    prove every i in 0..8 { number_in(i, block[..at]) <= at }
    proof adds_to_one_byte(packed, slot(class))
    packed +%= u64(1) << (8 * slot(class))
  }

  packed.le_bytes()
}

proof fn adds_to_one_byte(packed: u64, byte: Int) {
  require 0 <= byte < 8, (packed >> (8 * byte)) & 255 < 255

  claim every i in 0..8 {
    ((packed +% (u64(1) << (8 * byte))) >> (8 * i)) & 255
      == ((packed >> (8 * i)) & 255) + u64(i == byte)
  } by bits
}
