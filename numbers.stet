// Reads the offsets, counts and tags of a message, any of which may lie past its end.

import ./layout { Layout, Number }
import ./reading

// Returns none if the number isn't all inside the message.
pub inline fn read(layout: Layout, message: [u8], number: Number, base: Size) -> i128? {
  claim if result is some(value) { -(1 << 63) <= value < 1 << 64 }
  claim match reading.number_at(layout, message, number, base) {
    some(expected) => result is some(value) and value == expected
    none => result is none
  }

  at = base + number.at
  is_big = layout.is_big_endian
  bits: u64 = match number.width {
    1 => try message.get(at)
    2 => try if is_big { message.be16(at) } else { message.le16(at) }
    4 => try if is_big { message.be32(at) } else { message.le32(at) }
    else => try if is_big { message.be64(at) } else { message.le64(at) }
  }

  spare = 64 - 8 * number.width
  if number.is_signed { i128(Int.wrap(bits <<% spare) >> spare) } else { i128(bits) }
}
