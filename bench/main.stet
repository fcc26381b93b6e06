// Times the scrubbing of ordinary messages, and of ones that are made to be slow.

import scrub { Schema }
import /tests/fixtures { schema_text, words_by }

const log_schema = `
  struct A { public count: u32; entries: offset u32 -> Entry[count]; }
  union Detail { 1 => secret amount: u64; 2 => replaceable account: digits[12]; }
  struct Entry {
    public time: u64; public code: u16; public kind: u8; public name_size: u8;
    replaceable name: offset u32 -> text[name_size];
    public place: offset u32 -> text;
    detail: Detail by kind;
  }
  `

const large = 16 << 20

// Every message has to fit, or its walk would be cut short.
const budget: u64 = 16 << 30

fn main() {
  time("a log of 1 KB", log_schema, log(1 << 10))
  time("a log of 64 KB", log_schema, log(64 << 10))
  time("a log of 16 MB", log_schema, log(large))
  time("that log, cut short", log_schema, log(large)[..large * 3 / 4])
  time("with its full size", log_schema, log(large)[..large * 3 / 4], large)

  samples =
    `struct S { public at: u32; secret x: f32; public y: u8; } struct A { public n: u32; s: S[n]; }`
  time("flat samples", samples, concat([u32(large / 12).le_bytes(), List.filled(large, u8(1))]))

  ring = words_by(large / 4, i => (i + 1) * 4 % large + if i == large / 4 - 1 { 4 } else { 0 })
  time("a ring of 4M links", `struct A { next: offset u32 -> A; }`, ring)

  tails = words_by(large / 4, i => if i % 2 == 0 { i * 4 + 8 } else { (large / 4 - i) / 2 })
  time("2M nested arrays", `struct A { rest: offset u32 -> A[n]; public n: u32; }`, tails)

  var texts = words_by(large / 4, i => if i == 0 { large / 8 } else { large / 2 + i + 4 })
  texts[large / 2 + 4..large - 1].fill('x')
  texts[large - 1] = 0
  suffixes = `struct T { replaceable t: offset u32 -> text; } struct A { public n: u32; t: T[n]; }`
  time("2M nested texts", suffixes, texts)
}

fn time(name: Str, declarations: Str, original: [u8], full_size: u64 = 0) {
  schema = Schema.parse(schema_text(declarations))
  var message = copy original, faults = 0
  runs = max(1, large / original.size)
  start = Clock.monotonic()
  for _ in 0..runs {
    message.copy_from(original)
    faults = schema.scrub_partial(edit message, [7; 16], budget, full_size).faults.size
  }

  micros = F64((Clock.monotonic() - start).micros()) / F64(runs)
  speed = (F64(original.size) / micros).to_fixed(0)
  Console.print(
    "{name.pad_end(20)} {micros.to_fixed(1).pad_start(10)} us {speed.pad_start(5)} MB/s, {faults} faults"
  )
}

// Each entry takes 40 bytes, and its texts 32 more.
fn log(size: Size) -> List<u8> {
  count = size / 72
  var out = List<u8>()
  out.put_le32(u32(count))
  out.put_le32(8)
  for i in 0..count {
    texts = 8 + 40 * count + 32 * i
    out.put_le64(u64(i))
    out.extend([200, 0, u8(1 + i % 2), 14])
    out.put_le32(u32(texts))
    out.put_le32(u32(texts + 16))
    out.extend("\0\0\0\0" + "12345678\0junk...")
  }

  for i in 0..count {
    out.extend("Customer {(i % 99_999).zero_pad(5)}??" + "Transfer.swift\0?")
  }

  out
}
