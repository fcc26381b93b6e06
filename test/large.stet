// Scrubs large messages that are made to be slow. Quadratic work on any of them would take hours.

import scrub { Schema, Tally }

const size = 4 << 20
const count = size / 4

fn main() {
  // Each array is all that follows it.
  arrays = words(i => if i % 2 == 0 { 4 * i + 8 } else { (count - i) / 2 })
  check(`struct A { rest: offset u32 -> A[n]; public n: u32; }`, arrays, Tally { kept: size })

  // The last link leads back to the second.
  ring = words(i => if i == count - 1 { 4 } else { 4 * i + 4 })
  check(`struct A { next: offset u32 -> A; }`, ring, Tally { kept: size })

  // The first half has offsets into one long text, which is the second half.
  var texts = words(i => if i == 0 { count / 2 - 1 } else { size / 2 + i - 1 })
  texts[size / 2..].fill('x')
  suffixes = `struct T { replaceable t: offset u32 -> text; } struct A { public n: u32; t: T[n]; }`
  check(suffixes, texts, Tally { kept: 4, replaced: size / 2, broken: size / 2 - 4 })
  texts[size - 1] = 0
  check(suffixes, texts, Tally { kept: size / 2 + 1, replaced: size / 2 - 1 })

  // Two arrays of counts lie half a count apart, so the one bad count at the end takes all the
  // rest.
  var chain = words(i => if i < 3 { [count - 4, 12, 14][i] } else { 0 })
  chain[size - 3] = 1
  staggered = `
    struct C { public n: u32; public items at 0: u8[n of 0]; }
    struct A { public n: u32; even: offset u32 -> C[n]; odd: offset u32 -> C[n]; }
    `
  check(staggered, chain, Tally { kept: 12, broken: size - 14, unreachable: 2 })
}

fn check(declarations: Str, original: [u8], expected: Tally) {
  var message = copy original
  report = Schema.parse("little_endian; root A; {declarations}").scrub(edit message, [7; 16])
  if report.tally != expected { panic("the tally was {report.tally}, and not {expected}") }
}

fn words(word: fn(Int) -> Int) -> List<u8> {
  var out = List<u8>()
  for i in 0..count { out.put_le32(u32(word(i))) }
  out
}
