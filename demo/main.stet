// Scrubs the record of a failed payment, and then a damaged copy of it, and shows what changed.

import codec
import scrub { Class, Schema }

const schema_text: Str = embed "payment.schema"

fn main() {
  schema = Schema.parse(schema_text)

  // An app would make this once, and keep it on the device.
  var key = [u8(0); 16]
  key.copy_from(Random.bytes(16))

  Console.print("A sound record\n")
  show(schema, key, sample())

  Console.print("\nThe same record, after a name was written over the offset of its steps\n")
  var damaged = sample()
  damaged[50..52].copy_from("Ad")
  show(schema, key, damaged)

  Console.print("\nP public, # structure, R replaceable, S secret, _ padding, u unused,")
  Console.print(". unreachable, ! broken")
}

fn show(schema: Schema, key: [u8; 16], original: [u8]) {
  var message = copy original
  report = schema.scrub(edit message, key)

  Console.print("at  before            classes           after")
  for start in 0..message.size by 16 {
    end = min(start + 16, message.size)
    before = printable(original[start..end]).pad_end(16)
    classes = report.classes[start..end].map(symbol).join("").pad_end(16)
    after = printable(message[start..end]).pad_end(16)
    Console.print("{start.hex(2)}  {before}  {classes}  {after}  {codec.hex(message[start..end])}")
  }

  Console.print("\n{report.tally}")
  for fault in report.faults { Console.print("{fault}") }
}

// The app reused its buffer, so the gaps in this record hold pieces of an earlier one.
fn sample() -> List<u8> {
  var out = List<u8>()
  out.put_le16(402)
  out.extend([2, 2])  // It has a sort code, and two steps.
  out.extend("Ada Lovelace\0on-Shaw")
  out.extend("601613" + "1111111111737" + "?")
  out.put_le32(125_000)
  out.put_le16(68)  // The reason.
  out.put_le16(52)  // The steps.
  for (milliseconds, holder) in [(u32(12), u16(82)), (340, 95)] {
    out.put_le32(milliseconds)
    out.put_le16(holder)
    out.extend("91")
  }

  out.extend("limit reached\0Ada Lovelace\0Charles Babbage\0password=hunter2")
  out
}

fn printable(bytes: [u8]) -> Text {
  bytes.map(byte => if byte is ' '..='~' { "{Char(byte)}" } else { "." }).join("")
}

table symbol(class: Class) -> Str {
  :public      => "P"
  :structure   => "#"
  :replaceable => "R"
  :secret      => "S"
  :padding     => "_"
  :unused      => "u"
  :unreachable => "."
  :broken      => "!"
  :lowered     => "L"
}
