// Overwrites a classified message, and puts stand-ins where its replaceable values were.
//
// A stand-in is drawn from a keyed hash of its value. Its alphabet comes from the schema and not
// from the value, so that it shows nothing but the value's length, and which values were equal.

import siphash
import splitmix
import ./budget { Budget }
import ./classes { Class, erase }

// Values that overlap use the later alphabet, since digits are also text, and text is also bytes.
pub table Alphabet | first: u8 | size: u16 {
  bytes            | 0         | 256
  letters          | 'a'       | 26
  digits           | '0'       | 10
}

// Where one replaceable value is in a message.
pub data Value { start: Size, end: Size, alphabet: Alphabet } where start <= end

pub const value_size = 24
const seed_size = 8

// Byte `i` of the stand-in for a text.
pub spec fn stand_in_byte(key: [u8; 16], text: [u8], alphabet: Alphabet, i: Int) -> Int {
  symbol_at(siphash.siphash_spec(key[..], text, 2, 4), alphabet, i)
}

spec fn symbol_at(seed: u64, alphabet: Alphabet, i: Int) -> Int {
  opaque

  claim alphabet.first <= result < alphabet.first + alphabet.size

  word = splitmix.mix(state_after(seed, i.floor_div(8) + 1))
  alphabet.first + ((word >> (8 * i.floor_mod(8))) & 255) * alphabet.size / 256
}

spec fn state_after(seed: u64, words: Int) -> u64 {
  if words <= 0 { seed } else { state_after(seed, words - 1) +% splitmix.increment }
}

// The bytes, with a zero in place of each that isn't replaceable.
spec fn without_secrets(bytes: [u8], classes: [Class]) -> [u8] {
  range_list(0, bytes.size).map(i => if classes.get(i) == :replaceable { bytes[i] } else { u8(0) })
}

// Whether each replaceable byte of this stretch is that of the stretch's stand-in.
pub spec fn is_replaced(
  stretch: Value,
  before: [u8],
  after: [u8],
  classes: [Class],
  key: [u8; 16],
) -> Bool {
  Value { start, end, alphabet } = stretch
  if end > min(before.size, min(after.size, classes.size)) { return false }
  text = without_secrets(before[start..end], classes[start..end])
  every at in start..end {
    if classes[at] == :replaceable { after[at] == stand_in_byte(key, text, alphabet, at - start) }
  }
}

// Whether all of the value is the stand-in for its own text.
pub spec fn has_own_stand_in(value: Value, before: [u8], after: [u8], key: [u8; 16]) -> Bool {
  Value { start, end, alphabet } = value
  end <= min(before.size, after.size) and every at in start..end {
    after[at] == stand_in_byte(key, before[start..end], alphabet, at - start)
  }
}

pub spec fn Value.holds(self, inner: Value) -> Bool {
  @start <= inner.start and inner.end <= @end and Int(inner.alphabet) <= Int(@alphabet)
}

pub spec fn Value.is_prefix_of(self, whole: Value) -> Bool {
  @alphabet == whole.alphabet and @start == whole.start and @start < @end <= whole.end
}

// If so, `other` leaves this value's stand-in as it would be alone.
pub spec fn Value.holds_or_misses(self, other: Value) -> Bool {
  other.start < other.end and (other.end <= @start or @end <= other.start or @holds(other))
}

pub fn overwrite(
  edit message: [u8],
  classes: [Class],
  take values: List<Value>,
  key: [u8; 16],
  edit budget: Budget,
) {
  require classes.size == message.size
  proved require every value in values { value.end <= message.size }

  claim never panics
  claim terminates
  claim if succeeds {
    every i in 0..message.size {
      match classes[i] {
        :public | :structure => message[i] == (old message)[i]
        :replaceable => true
        else => message[i] == 0
      }
    }
  }

  claim if succeeds {
    every value in old values {
      any stretch: Value {
        stretch.holds(value) and is_replaced(stretch, old message, message, classes, key)
      }
    }
  }

  claim every value in old values {
    if succeeds
        and (every other in old values { value.holds_or_misses(other) })
        and every at in value.start..value.end { classes.get(at) == :replaceable } {
      has_own_stand_in(value, old message, message, key)
    }
  } by {
    prove is_replaced(value, old message, message, classes, key)
  }

  merge_overlaps(edit values, edit budget)
  budget.pay(values.size * seed_size)
  var seeds = List<u64>()
  seeds.reserve_exact(values.size)
  for done, Value { start, end, .. } in values {
    invariant seeds.size == done and every i, value in values[..done] {
      seeds[i] == seed_of(message[value.start..value.end], classes[value.start..value.end], key)
    }

    seeds.push(seed_for(message[start..end], classes[start..end], key, edit budget))
  }

  // This erases the replaceable bytes too, so none can survive by being missed below.
  erase(edit message, classes)
  for i, value in values {
    write(
      edit message[value.start..value.end],
      classes[value.start..value.end],
      seeds[i],
      value.alphabet,
    )
  }

  prove every stretch in values { is_replaced(stretch, old message, message, classes, key) }
}

// Values that share bytes can't each have their own stand-in, so they get one between them.
fn merge_overlaps(edit values: List<Value>, edit budget: Budget) {
  claim never panics
  claim if succeeds { are_in_order(values) }
  claim every value in old values {
    any stretch in values { stretch.holds(value) }
  }

  claim every stretch in values {
    any value in old values { value.end == stretch.end }
  }

  claim every alone: Value {
    if alone.start < alone.end and every value in old values { alone.holds_or_misses(value) } {
      every stretch in values { alone.holds_or_misses(stretch) }
    }
  }

  if not values.is_sorted_by(value => value.start) {
    budget.pay_for_sort(values.size, value_size)
    values.sort_by_int(value => value.start)
  }

  spec sorted = values
  prove every j in 0..sorted.size {
    every i in 0..j { sorted[i].start <= sorted[j].start }
  }

  var count: Size = 0
  for i in 0..values.size {
    invariant count <= i and values.size == sorted.size
    invariant every j in i..values.size { values[j] == sorted[j] }
    invariant count == 0 or values[count - 1].start <= sorted[i - 1].start
    invariant every j in 0..i {
      any k in 0..count { values[k].holds(sorted[j]) }
    }

    invariant every k in 0..count {
      any j in 0..i { sorted[j].end == values[k].end }
    }

    invariant every alone: Value {
      if alone.start < alone.end and every value in sorted { alone.holds_or_misses(value) } {
        every k in 0..count { alone.holds_or_misses(values[k]) }
      }
    }

    value = values[i]
    if count > 0 and value.start < values[count - 1].end {
      last = values[count - 1]
      alphabet = if Int(value.alphabet) > Int(last.alphabet) {
        value.alphabet
      } else {
        last.alphabet
      }

      values[count - 1] = Value { start: last.start, end: max(last.end, value.end), alphabet }
    } else {
      values[count] = value
      count += 1
    }
  }

  values.truncate(count)
}

spec fn are_in_order(values: [Value]) -> Bool {
  every b in 0..values.size {
    every a in 0..b { values[a].end <= values[b].start }
  }
}

spec fn seed_of(value: [u8], classes: [Class], key: [u8; 16]) -> u64 {
  siphash.siphash_spec(key[..], without_secrets(value, classes), 2, 4)
}

// A secret that lies inside the value is left out, or whoever had the key could search for it.
fn seed_for(value: [u8], classes: [Class], key: [u8; 16], edit budget: Budget) -> u64 {
  require classes.size == value.size

  claim if succeeds { result == seed_of(value, classes, key) }

  if classes.all(class => class == :replaceable) {
    prove without_secrets(value, classes) == value
    return siphash.siphash(key, value)
  }

  budget.pay(value.size)
  masked = List.filled_by(value.size, i => if classes[i] == :replaceable { value[i] } else { 0 })
  prove without_secrets(value, classes) == masked
  siphash.siphash(key, masked)
}

fn write(edit out: [u8], classes: [Class], seed: u64, alphabet: Alphabet) {
  require classes.size == out.size

  claim every i in 0..out.size {
    out[i] == if classes[i] == :replaceable { symbol_at(seed, alphabet, i) } else { (old out)[i] }
  }

  var state = seed, bits = u64(0)
  for i in 0..out.size {
    invariant state == state_after(seed, (i + 7) / 8)
    invariant i % 8 == 0 or bits == splitmix.mix(state) >> (8 * (i % 8))

    if i % 8 == 0 { bits = splitmix.next(edit state) }
    symbol = alphabet.first + u8((u16(u8.wrap(bits)) * alphabet.size) >> 8)
    prove symbol == symbol_at(seed, alphabet, i)
    bits >>= 8
    if classes[i] == :replaceable { out[i] = symbol }
  }
}
