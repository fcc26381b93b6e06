// The benchmark's log is the ordinary record, which has to fit a budget of 64 times its size.

import codec
import sha256

type Damage = sound | cut_short | bad_count

// Returns the start of a hash of the scrubbed log and its report.
fn scrubbed_log(size: Size, damage: Damage, limit: u64?) -> Text {
  schema = Schema.parse("little_endian; root A; {log_schema}")
  var message = log(size)
  match damage {
    :sound => {}
    :cut_short => message.truncate(message.size * 3 / 4)
    :bad_count => message[3] = 0x7f
  }

  report = match limit {
    some(bytes) => schema.scrub_within(edit message, [7; 16], bytes)
    none => schema.scrub(edit message, [7; 16])
  }

  codec.hex(sha256.sha256(concat([message, "{report}"]))[..8])
}

// These results are from the package as it was before it had a budget.
test scrubbed_log {
  1 << 10, :sound, 64 << 10     => "9da61d2333650da6"
  1 << 10, :cut_short, 64 << 10 => "e21300153baff000"
  1 << 10, :bad_count, 64 << 10 => "3a89e3fa00be4a6a"
  64 << 10, :sound, 4 << 20     => "71b30b2189492c44"
  64 << 10, :cut_short, 4 << 20 => "e99716a39b845ae8"
  64 << 10, :bad_count, 4 << 20 => "d7d9b8ae0434f9bb"
  1 << 20, :sound, none         => "1305c69c4696a84b"
  1 << 20, :cut_short, none     => "fe0a3a32911aa342"
  1 << 20, :bad_count, none     => "536df2c3a2f5d051"
}
