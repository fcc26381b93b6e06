// Finds where texts end, without searching a long text again for each offset that leads into it.

import sorted { SortedMap }
import ./budget { Budget }
import ./memory { max_entries, out_of_memory }

// Searching this many bytes is quicker than finding out whether they've been searched.
const short_size = 256

// Remembering takes memory, so it only starts once the whole message could have been searched this
// many times. Texts that don't overlap never get that far.
const free_passes = 4

// An entry of the map takes 16 bytes. This allows for blocks that are only a quarter full.
const memory_per_text = 72

// For the end of each long text that it remembers, this has the earliest start that it has seen.
pub type Zeros { pub readonly message: [u8], allowance: Size, starts: SortedMap<Size, Size> }
  claim @starts.is_valid()
  claim every text in @starts.entries() {
    is_first_zero(@message, text.value, @message.size, text.key)
  }

spec fn is_first_zero(message: [u8], start: Int, end: Int, zero: Int) -> Bool {
  0 <= start <= zero <= end <= message.size
    and (zero == end or message[zero] == 0)
    and every at in start..zero { message[at] != 0 }
}

pub fn Zeros.new(message: [u8]) -> Zeros {
  Zeros { message, allowance: free_passes * message.size, starts: SortedMap.new() }
}

// Returns the position of the first zero from `start` up to `end`, or `end` if there's none.
pub inline fn Zeros.first_in(edit self, start: Size, end: Size, edit budget: Budget) -> Size {
  require start <= end <= @message.size

  claim never panics except [out_of_memory]
  claim terminates
  claim if succeeds {
    result == start + (@message[start..end].find(0) else (end - start))
  }

  claim @message == old @message

  near_end = if @allowance > 0 { end } else { min(start + short_size, end) }
  zero = start + @message[start..near_end].find_or_end(0)
  if zero - start > short_size { @allowance = max(@allowance - (zero - start), 0) }
  if zero < near_end or near_end == end { return zero }
  min(@first_from(near_end, edit budget), end)
}

fn Zeros.first_from(edit self, start: Size, edit budget: Budget) -> Size {
  require start <= @message.size

  claim never panics except [out_of_memory]
  claim if succeeds { is_first_zero(@message, start, @message.size, result) }
  claim @message == old @message

  (known_zero, known_start) = match @starts.iter().at_least(start).first() {
    some(text) => (text.key, text.value)
    none => (@message.size, @message.size)
  }

  if known_start <= start { return known_zero }
  stop = start + @message[start..known_start].find_or_end(0)
  zero = if stop < known_start { stop } else { known_zero }
  if not @starts.has(zero) { budget.pay(memory_per_text) }
  if @starts.size >= max_entries { out_of_memory() }
  _ = @starts.put(zero, start)
  zero
}
