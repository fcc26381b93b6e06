// Finds where texts end, without searching a long text again for each offset that leads into it.
// It remembers nothing until its allowance is spent.

import sorted { SortedMap }
import ./budget { Budget }
import ./memory { max_entries, out_of_memory }
import ./remembering { Allowance, short_search }

// An entry of the map takes 16 bytes. This allows for blocks that are only a quarter full.
const memory_per_text = 72

// For the end of each long text that it remembers, this has the earliest start that it has seen.
pub type Zeros { pub readonly message: [u8], allowance: Allowance, starts: SortedMap<Size, Size> }
  claim @starts.is_valid()
  claim every text in @starts.entries() {
    is_first_zero(@message, text.value, @message.size, text.key)
  }

spec fn is_first_zero(message: [u8], start: Int, end: Int, zero: Int) -> Bool {
  0 <= start <= zero <= end <= message.size
    and (zero == end or message[zero] == 0)
    and every at in start..zero { message[at] != 0 }
}

pub fn Zeros.new(message: [u8]) -> Zeros {
  Zeros { message, allowance: Allowance.of_bytes(message.size), starts: SortedMap.new() }
}

// Returns the position of the first zero from `start` up to `end`, or `end` if there's none.
pub inline fn Zeros.first_in(edit self, start: Size, end: Size, edit budget: Budget) -> Size {
  require start <= end <= @message.size

  claim never panics except [out_of_memory]
  claim terminates
  claim if succeeds {
    result == start + (@message[start..end].find(0) else (end - start))
  }

  claim @message == old @message

  near_end = if @allowance.is_spent() { min(start + short_search, end) } else { end }
  zero = start + @message[start..near_end].find_or_end(0)
  @allowance.spend_on_search(zero - start)
  if zero < near_end or near_end == end { return zero }
  min(@first_from(near_end, edit budget), end)
}

fn Zeros.first_from(edit self, start: Size, edit budget: Budget) -> Size {
  require start <= @message.size

  claim never panics except [out_of_memory]
  claim if succeeds { is_first_zero(@message, start, @message.size, result) }
  claim @message == old @message

  (known_zero, known_start) = match @starts.iter().at_least(start).first() {
    some(text) => (text.key, text.value)
    none => (@message.size, @message.size)
  }

  if known_start <= start { return known_zero }
  stop = start + @message[start..known_start].find_or_end(0)
  zero = if stop < known_start { stop } else { known_zero }
  if not @starts.has(zero) { budget.pay(memory_per_text) }
  if @starts.size >= max_entries { out_of_memory() }
  _ = @starts.put(zero, start)
  zero
}
