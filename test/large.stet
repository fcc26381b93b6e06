// Scrubs large messages that are made to be slow. Quadratic work on any of them would take far
// longer than the time limit.

import scrub { Schema, Tally }
import /tests/fixtures { schema_text, words_by }

const size = 4 << 20
const count = size / 4

// The slowest takes about a second, which leaves room for a slow or busy machine.
const time_limit = 15s

// Every message has to fit, or its walk would be cut short.
const budget: u64 = 4 << 30

fn main() {
  // Each array is all that follows it.
  arrays = words_by(count, i => if i % 2 == 0 { 4 * i + 8 } else { (count - i) / 2 })
  check(`struct A { rest: offset u32 -> A[n]; public n: u32; }`, arrays, Tally { kept: size })

  // The last link leads back to the second.
  ring = words_by(count, i => if i == count - 1 { 4 } else { 4 * i + 4 })
  check(`struct A { next: offset u32 -> A; }`, ring, Tally { kept: size })

  // The first half has offsets into one long text, which is the second half.
  var texts = words_by(count, i => if i == 0 { count / 2 - 1 } else { size / 2 + i - 1 })
  texts[size / 2..].fill('x')
  suffixes = `struct T { replaceable t: offset u32 -> text; } struct A { public n: u32; t: T[n]; }`
  check(suffixes, texts, Tally { kept: 4, unreachable: size / 2, broken: size / 2 - 4 })
  texts[size - 1] = 0
  check(suffixes, texts, Tally { kept: size / 2 + 1, replaced: size / 2 - 1 })

  // They all end together, so they show the same four bytes.
  numbers = suffixes.replace("text", "digits last 4")
  check(numbers, texts, Tally { kept: size / 2 + 5, replaced: size / 2 - 5 })

  // Two arrays of counts lie half a count apart, so the one bad count at the end takes all the
  // rest.
  var chain = words_by(count, i => if i < 3 { [count - 4, 12, 14][i] } else { 0 })
  chain[size - 3] = 1
  staggered = `
    struct C { public n: u32; public items at 0: u8[n of 0]; }
    struct A { public n: u32; even: offset u32 -> C[n]; odd: offset u32 -> C[n]; }
    `
  check(staggered, chain, Tally { kept: 12, broken: size - 14, unreachable: 2 })

  check_large_structs()
  check_cuts()
}

// Each of these has a full size of 2^64 - 1.
fn check_cuts() {
  most = u64.max_value()

  // Each array is all that follows it, and one item more. The last has no whole item.
  arrays = words_by(count, i => if i % 2 == 0 { 4 * i + 8 } else { (count - i) / 2 + 1 })
  nested = `struct A { rest: offset u32 -> A[n]; public n: u32; }`
  check(nested, arrays, Tally { kept: size / 2 - 4, lowered: size / 2 - 4, broken: 8 }, most)

  // Every offset leads to one struct, so its count is cut over and over.
  repeated = words_by(count, i => if i == 0 { count - 3 } else { size - 8 })
  tails = `
    struct B { public n: u32; public d: u8[n]; }
    struct T { b: offset u32 -> B; }
    struct A { public n: u32; t: T[n]; }
    `
  check(tails, repeated, Tally { kept: size - 4, lowered: 4 }, most)

  // Every offset leads to one struct, whose number of 1 MB is shortened for its other run's sake.
  pointers = count / 2 - 1
  cards = words_by(count, i => {
    if i == 0 { return pointers }
    if i <= pointers { size / 2 } else if i == count / 2 + 1 { size - 1 } else { 0x100000 }
  })

  shortened = `
    struct B { public n: u32; public p: offset u32 -> u8[n]; replaceable d: digits[n] last 4; }
    struct T { b: offset u32 -> B; }
    struct A { public n: u32; t: T[n]; }
    `
  left = Tally { kept: size / 2 + 5, lowered: 4, replaced: 1, unreachable: size / 2 - 10 }
  check(shortened, cards, left, most)

  // These structs start 8 bytes apart, and each has 1 MB of room for a run that's left with one
  // item, since the other run has only the message's last byte.
  starts = count / 8
  rooms = words_by(count, i => {
    if i == 0 { return starts }
    if i <= starts { return 8 * i + size / 4 }
    if i % 2 == 0 { 0x100000 } else { size - 1 }
  })

  overlapping = `
    struct B { public n: u32; public last: offset u32 -> u8[n]; public d: u8[n of 0x100000]; }
    struct T { b: offset u32 -> B; }
    struct A { public n: u32; t: T[n]; }
    `

  // All but the first lie in room that's now unused, so their counts are broken after all.
  (kept, broken) = (4 + 4 * starts + 4 + 1, 8 * (starts - 1) + (1 << 20))
  unreachable = size - kept - broken - 4
  check(overlapping, rooms, Tally { kept, lowered: 4, broken, unreachable }, most)
}

// The first half has offsets to structs of 1 MB, which start at successive bytes of the second.
fn check_large_structs() {
  half = size / 2
  starts = count / 2 - 1
  var message = words_by(count, i => if i == 0 { starts } else { half + i - 1 })
  message[half..].fill('x')

  // This is how far those structs reach, not counting a tag or a count.
  reach = starts - 1 + (1 << 20)
  rest = half - reach
  for (fields, tally) in [
    ("secret d: bytes[0x100000];", Tally { kept: half, secret: reach, unreachable: rest }),
    ("public d: text[0x100000];", Tally { kept: half + reach, unreachable: rest }),
    ("replaceable d: text[0x100000];", Tally { kept: half, replaced: reach, unreachable: rest }),
    ("replaceable d: u8[0x100000];", Tally { kept: half, replaced: reach, unreachable: rest }),
    ("public d at 0xfffff: u8;", Tally { kept: half + 1, padding: reach - 1, unreachable: rest }),
    (
      "public n: u32; secret d: bytes[n of 0x100000];",
      Tally { kept: half, broken: reach + 4, unreachable: rest - 4 },
    ),
    (
      // Every count is in range, but all except the first lie in another struct's secret.
      "public n: u8; secret d: bytes[n of 0x100000];",
      Tally { kept: half + 1, broken: reach, unreachable: rest - 1 },
    ),
    (
      "public t: u8; u: Empty by t;",
      Tally { kept: half, broken: reach + 1, unreachable: rest - 1 },
    ),
  ] {
    declarations = """
      union Empty size 0x100000 \{ 1; }
      struct B \{ {fields} }
      struct T \{ b: offset u32 -> B; }
      struct A \{ public n: u32; t: T[n]; }
      """
    check(declarations, message, tally)
  }

  buffers = `
    struct T { replaceable t: offset u32 -> text[0x100000]; }
    struct A { public n: u32; t: T[n]; }
    `
  check(buffers, message, Tally { kept: half, replaced: reach, unreachable: rest })
  message[half..].fill(0)
  check(buffers, message, Tally { kept: half + 1, unused: reach - 1, unreachable: rest })
}

fn check(declarations: Str, original: [u8], expected: Tally, full_size: u64 = 0) {
  var message = copy original
  start = Clock.monotonic()
  schema = Schema.parse(schema_text(declarations))
  report = schema.scrub_partial(edit message, [7; 16], budget, full_size)
  time = Clock.monotonic() - start
  if time > time_limit { panic("it took {time}, for {declarations}") }
  if report.tally != expected { panic("the tally was {report.tally}, and not {expected}") }
}
