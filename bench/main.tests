// The benchmark's log is the ordinary record, which has to fit a budget of 64 times its size.

import codec
import scrub { Fault, Report, Tally }
import sha256

type Damage = sound | cut_short | bad_count

// Returns the start of a hash of the scrubbed log and its report.
fn scrubbed_log(size: Size, damage: Damage, limit: u64?) -> Text {
  schema = Schema.parse(schema_text(log_schema))
  var message = log(size)
  match damage {
    :sound => {}
    :cut_short => message.truncate(message.size * 3 / 4)
    :bad_count => message[3] = 0x7f
  }

  report = match limit {
    some(bytes) => schema.scrub_within(edit message, [7; 16], bytes)
    none => schema.scrub(edit message, [7; 16])
  }

  codec.hex(sha256.sha256(concat([message, "{report}"]))[..8])
}

// These results were worked out with no limit on memory.
test scrubbed_log {
  1 << 10, :sound, 64 << 10     => "9da61d2333650da6"
  1 << 10, :cut_short, 64 << 10 => "e21300153baff000"
  1 << 10, :bad_count, 64 << 10 => "3a89e3fa00be4a6a"
  64 << 10, :sound, 4 << 20     => "71b30b2189492c44"
  64 << 10, :cut_short, 4 << 20 => "e99716a39b845ae8"
  64 << 10, :bad_count, 4 << 20 => "d7d9b8ae0434f9bb"
  1 << 20, :sound, none         => "1305c69c4696a84b"
  1 << 20, :cut_short, none     => "fe0a3a32911aa342"
  1 << 20, :bad_count, none     => "536df2c3a2f5d051"
}

// Scrubs the start of a log, and gives the log's length as the full size.
fn scrubbed_start(whole: [u8], size: Size, limit: u64) -> (List<u8>, Report) {
  schema = Schema.parse(schema_text(log_schema))
  var message = copy whole[..size]
  report = schema.scrub_partial(edit message, [7; 16], limit, u64(whole.size))
  (message, report)
}

test "a log that's cut in half keeps the entries that arrived whole" {
  whole = log(1 << 20)
  expect whole.size == 1_048_544
  (message, report) = scrubbed_start(whole, 524_272, 64 << 20)
  expect message.le32(0) == 13_106
  expect (report.tally.kept, report.tally.lowered, report.tally.replaced) == (150_723, 4, 52_424)
  expect report.faults[0] == Fault { field: "A.entries", at: 4, problem: :shortened }
  expect report.faults.size == 26_213
    and report.faults[1..].all(fault => fault.problem == :cut_short)

  (erased, over_budget) = scrubbed_start(whole, 524_272, 65_536)
  expect erased.all(byte => byte == 0) and over_budget.tally == Tally { broken: 524_272 }
  expect over_budget.faults == [Fault { field: "A", at: 0, problem: :over_budget }]
}

fn fits(whole: [u8], size: Size) -> Bool {
  (_, report) = scrubbed_start(whole, size, u64(64 * whole.size))
  report.faults.first()?.problem != :over_budget
}

test "a small log fits 64 times its full size, wherever it's cut" {
  whole = log(1 << 10)
  for size in 0..=whole.size { expect fits(whole, size) }
}

test "a large log fits 64 times its full size, even when it's cut just after its entries" {
  set_time_limit(120s)
  whole = log(1 << 20)
  entries_end = 8 + 40 * 14_563  // A cut near here needs the most.
  for size in 0..whole.size by 100_003 { expect fits(whole, size) }
  for beyond in [-41, -1, 0, 1, 14, 20] { expect fits(whole, entries_end + beyond) }
}
