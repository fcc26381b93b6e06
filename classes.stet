// What a byte of a message can be, and what becomes of it.

// A byte that's reached in several ways gets the class that comes last here.
pub table Class | is_kept: Bool {
  unreachable   | false  // No field leads to it.
  public        | true
  structure     | true   // An offset, a count, a tag or the zero that ends a text.
  padding       | false  // A gap between a struct's fields, or after them.
  unused        | false  // The spare part of a union, an array or a text's buffer.
  replaceable   | false
  secret        | false
  broken        | false  // Structure that couldn't be kept, and the space that it governs.
}

// How many of a message's bytes are in each class.
pub data Tally {
  kept: Size = 0,  // These are the public and the structural bytes.
  replaced: Size = 0,
  secret: Size = 0,
  padding: Size = 0,
  unused: Size = 0,
  unreachable: Size = 0,
  broken: Size = 0,
}

Tally is Shown {
  fn text(self) -> Text {
    erased = "{@secret} secret, {@padding} padding, {@unused} unused, {@unreachable} unreachable"
    "{@kept} bytes kept, {@replaced} replaced, and erased: {erased}, {@broken} broken"
  }
}

// Records that these bytes were reached as `class`.
pub fn mark(edit classes: [Class], class: Class) {
  claim every i in 0..classes.size { Int(classes[i]) == max(Int((old classes)[i]), Int(class)) }

  for i in 0..classes.size {
    classes[i] = if Int(classes[i]) < Int(class) { class } else { classes[i] }
  }
}

// Zeroes every byte that isn't kept.
pub simd fn erase(edit message: [u8], classes: [Class]) {
  require classes.size == message.size

  claim every i in 0..message.size {
    message[i] == if classes[i] is :public | :structure { (old message)[i] } else { 0 }
  }

  for i in 0..message.size {
    message[i] = if classes[i].is_kept { message[i] } else { 0 }
  }
}

pub simd fn tally(classes: [Class]) -> Tally {
  Tally {
    kept: classes.count(class => class.is_kept),
    replaced: classes.count(class => class == :replaceable),
    secret: classes.count(class => class == :secret),
    padding: classes.count(class => class == :padding),
    unused: classes.count(class => class == :unused),
    unreachable: classes.count(class => class == :unreachable),
    broken: classes.count(class => class == :broken),
  }
}
