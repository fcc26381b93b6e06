// What a byte of a message can be, and what becomes of it.

// A byte that's reached in several ways gets the class that comes last here.
pub type Class =
  | unreachable  // No field leads to it.
  | public
  | structure  // An offset, a count, a tag or the zero that ends a text.
  | padding    // A gap between a struct's fields, or after them.
  | unused     // The spare part of a union, an array or a text's buffer.
  | replaceable
  | secret
  | broken  // Structure that couldn't be kept, and the space that it governs.

// A table's column would be a lookup, which keeps the loops below from being vectorized.
pub fn Class.is_kept(self) -> Bool { (self == :public) | (self == :structure) }

// How many of a message's bytes are in each class.
pub data Tally {
  kept: Size = 0,  // These are the public and the structural bytes.
  replaced: Size = 0,
  secret: Size = 0,
  padding: Size = 0,
  unused: Size = 0,
  unreachable: Size = 0,
  broken: Size = 0,
}

Tally is Shown {
  fn text(self) -> Text {
    erased = "{@secret} secret, {@padding} padding, {@unused} unused, {@unreachable} unreachable"
    "{@kept} bytes kept, {@replaced} replaced, and erased: {erased}, {@broken} broken"
  }
}

// Records that these bytes were reached as `class`.
pub fn mark(edit classes: [Class], class: Class) {
  claim every i in 0..classes.size { Int(classes[i]) == max(Int((old classes)[i]), Int(class)) }

  for i in 0..classes.size {
    classes[i] = if Int(classes[i]) < Int(class) { class } else { classes[i] }
  }
}

// Zeroes every byte that isn't kept.
pub simd fn erase(edit message: [u8], classes: [Class]) {
  require classes.size == message.size

  claim every i in 0..message.size {
    message[i] == if classes[i] is :public | :structure { (old message)[i] } else { 0 }
  }

  for i in 0..message.size {
    message[i] = if classes[i].is_kept() { message[i] } else { 0 }
  }
}

pub fn tally(classes: [Class]) -> Tally {
  counts = count_each(classes)
  Tally {
    kept: counts[Int(Class.public)] + counts[Int(Class.structure)],
    replaced: counts[Int(Class.replaceable)],
    secret: counts[Int(Class.secret)],
    padding: counts[Int(Class.padding)],
    unused: counts[Int(Class.unused)],
    unreachable: counts[Int(Class.unreachable)],
    broken: counts[Int(Class.broken)],
  }
}

// One pass counts all eight classes, each in a byte of one word. A block is too short to fill one.
simd fn count_each(classes: [Class]) -> [Size; 8] {
  tested claim every class in Class.all { result[Int(class)] == classes.count(c => c == class) }

  var counts = [Size(0); 8]
  for block in classes.chunks(224) {
    var packed = u64(0)
    for class in block { packed +%= u64(1) << (8 * Int(class)) }
    for i in 0..8 { counts[i] += u8.wrap(packed >> (8 * i)) }
  }

  counts
}
