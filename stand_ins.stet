// Overwrites a classified message, and puts stand-ins where its replaceable values were.
//
// A stand-in is drawn from a keyed hash of its value. Its alphabet comes from the schema and not
// from the value, so that it shows nothing but the value's length, and which values were equal.

import siphash
import splitmix
import ./classes { Class, erase }

// Values that overlap use the later alphabet, since digits are also text, and text is also bytes.
pub table Alphabet | first: u8 | size: u16 {
  bytes            | 0         | 256
  letters          | 'a'       | 26
  digits           | '0'       | 10
}

// Where one replaceable value is in a message.
pub data Value { start: Size, end: Size, alphabet: Alphabet } where start <= end

pub fn overwrite(edit message: [u8], classes: [Class], take values: List<Value>, key: [u8; 16]) {
  require classes.size == message.size

  claim every i in 0..message.size {
    match classes[i] {
      :public | :structure => message[i] == (old message)[i]
      :replaceable => true
      else => message[i] == 0
    }
  }

  merge_overlaps(edit values)
  seeds = values.map(value => {
    seed_for(message[value.start..value.end], classes[value.start..value.end], key)
  })

  // This erases the replaceable bytes too, so none can survive by being missed below.
  erase(edit message, classes)
  for i, value in values {
    write(
      edit message[value.start..value.end],
      classes[value.start..value.end],
      seeds[i],
      value.alphabet,
    )
  }
}

// Values that share bytes can't each have their own stand-in, so they get one between them.
fn merge_overlaps(edit values: List<Value>) {
  if not values.is_sorted_by(value => value.start) { values.sort_by_int(value => value.start) }

  var count: Size = 0
  for i in 0..values.size {
    value = values[i]
    if count > 0 and value.start < values[count - 1].end {
      last = values[count - 1]
      alphabet = if Int(value.alphabet) > Int(last.alphabet) {
        value.alphabet
      } else {
        last.alphabet
      }

      values[count - 1] = Value { start: last.start, end: max(last.end, value.end), alphabet }
    } else {
      values[count] = value
      count += 1
    }
  }

  values.truncate(count)
}

// A secret that lies inside the value is left out, or whoever had the key could search for it.
fn seed_for(value: [u8], classes: [Class], key: [u8; 16]) -> u64 {
  require classes.size == value.size

  if classes.all(class => class == :replaceable) { return siphash.siphash(key, value) }
  masked = List.filled_by(value.size, i => if classes[i] == :replaceable { value[i] } else { 0 })
  siphash.siphash(key, masked)
}

fn write(edit out: [u8], classes: [Class], seed: u64, alphabet: Alphabet) {
  require classes.size == out.size

  claim every i in 0..out.size { classes[i] == :replaceable or out[i] == (old out)[i] }

  var state = seed, bits = u64(0)
  for i in 0..out.size {
    if i % 8 == 0 { bits = splitmix.next(edit state) }
    symbol = alphabet.first + u8((u16(u8.wrap(bits)) * alphabet.size) >> 8)
    bits >>= 8
    if classes[i] == :replaceable { out[i] = symbol }
  }
}
