// Scrubs messages whose structs have many fields, and overlap, under the default budget. Work that
// grew as a message's size times those fields would take far longer than the time limit.

import scrub { Report, Schema, Tally }
import /tests/fixtures { schema_text, words }

// The slowest takes under a second, which leaves room for a slow or busy machine.
const time_limit = 5s

const snapshots = `
  struct E { s: offset u32 -> Snap[k]; public k: u32; }
  struct A { public n: u32; e: offset u32 -> E[n]; }
  `

fn main() {
  check_every_kind()
  check_flipped_bit(2000, 250_000)
  check_flipped_bit(400, 4_000_000)

  // Each array starts one byte after the one before.
  entries = List.filled_by(8000, j => words([100_000 + j, 100]))
  staggered = filled_to(1_000_016, concat([words([8000, 8]), entries.join([])]))
  report = timed(snap(2000, "public a#: u32; secret b#: u32;") + snapshots, staggered)
  is_whole = report.tally == Tally { kept: 64_012, secret: 807_995, unreachable: 128_009 }
  if not is_over_budget(report) and not is_whole { panic("the tally was {report.tally}") }
}

// Tries each kind of field that takes no memory, with each way that structs can overlap.
fn check_every_kind() {
  size = 1 << 20
  for pair in [
    "public a#: u8; secret b#: u8;",
    "public a# at 0: u32; secret b# at 1: u8;",
    "public a#: bytes[40]; secret b#: bytes[40];",
    "public a#: text[2]; public b#: text[6];",
    "a#: Byte; b#: Pair[2];",
  ] {
    types = `struct Byte { public a: u8; } struct Pair { a: Byte; b: Byte; }` + snap(2000, pair)
    fitting = Schema.parse("little_endian; root Snap; {types}")
    var zeros = List.filled(size, u8(0))
    count = (size - 100_000) / (size - fitting.scrub(edit zeros, [7; 16]).tally.unreachable)

    // The same number of structs, side by side, is nothing to refuse.
    if timed(types + snapshots, filled_to(size, words([1, 8, 16, count]))).faults != [] {
      panic("a sound record had faults, for {pair}")
    }

    for items in [1, count] {
      for step in [1, 4, -1] {
        entries = List.filled_by(10_000, j => words([90_000 + step * j % 9000, items]))
        message = filled_to(size, concat([words([10_000, 8]), entries.join([])]))
        _ = timed(types + snapshots, message)
      }
    }

    views = List.filled_by(1000, i => "v{i} at {i}: Snap;").join(" ")
    overlaid = "struct E \{ {views} } struct A \{ e: E[{count}]; }"
    _ = timed(types + overlaid, filled_to(size, []))
  }
}

fn check_flipped_bit(fields: Int, count: Int) {
  declarations = snap(fields, "public a#: u32; secret b#: u32;") + snapshots
  var message = words([1, 8, 16, count / fields] + List.filled_by(count, i => 100_000 + i / 2))
  sound = timed(declarations, message)
  if sound.faults != [] or sound.tally != (Tally { kept: 16 + 2 * count, secret: 2 * count }) {
    panic("the sound tally was {sound.tally}")
  }

  message[3] = 1
  _ = timed(declarations, message)
}

// Declares a struct that repeats a pair of fields, with a number in place of each #.
fn snap(fields: Int, pair: Str) -> Text {
  "struct Snap \{ {List.filled_by(fields / 2, i => pair.replace("#", "{i}")).join(" ")} }"
}

fn timed(declarations: Str, original: [u8]) -> Report {
  schema = Schema.parse(schema_text(declarations))
  var message = copy original
  start = Clock.monotonic()
  report = schema.scrub(edit message, [7; 16])
  time = Clock.monotonic() - start
  if time > time_limit { panic("it took {time}, for {declarations.first_bytes(200)}") }
  report
}

fn is_over_budget(report: Report) -> Bool { report.faults.first()?.problem == :over_budget }

fn filled_to(size: Size, take start: List<u8>) -> List<u8> {
  start.grow_to(size, 'x')
  start
}
