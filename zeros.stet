// Finds where texts end, without searching a long text again for each offset that leads into it.

import ./budget { Budget }

const block_size = 256

// This covers an entry of a Map, with its spare room and the tables that it has outgrown.
const memory_per_block = 128

// For each block that a search has crossed, this has the first zero from its start on.
pub type Zeros { pub readonly message: [u8], from_block: Map<Size, Size> }
  claim every block, zero in @from_block {
    is_first_zero(@message, block * block_size, @message.size, zero)
  }

spec fn is_first_zero(message: [u8], start: Int, end: Int, zero: Int) -> Bool {
  0 <= start <= zero <= end <= message.size
    and (zero == end or message[zero] == 0)
    and every at in start..zero { message[at] != 0 }
}

pub fn Zeros.new(message: [u8]) -> Zeros { Zeros { message, from_block: Map() } }

// Returns the position of the first zero from `start` up to `end`, or `end` if there's none.
pub inline fn Zeros.first_in(edit self, start: Size, end: Size, edit budget: Budget) -> Size {
  require start <= end <= @message.size

  claim never panics
  claim terminates
  claim if succeeds {
    result == start + (@message[start..end].find(0) else (end - start))
  }

  claim @message == old @message

  // Most texts are short, and need nothing remembered.
  near_block = start / block_size + 2
  near_end = min(near_block * block_size, end)
  zero = start + @message[start..near_end].find_or_end(0)
  if zero < near_end or near_end == end { return zero }
  min(@first_from_block(near_block, edit budget), end)
}

fn Zeros.first_from_block(edit self, first_block: Size, edit budget: Budget) -> Size {
  require first_block <= @message.size / block_size

  claim never panics
  claim if succeeds {
    is_first_zero(@message, first_block * block_size, @message.size, result)
  }

  claim @message == old @message

  start = first_block * block_size
  var zero = start, block = first_block
  while zero == block * block_size {
    decreases @message.size + block_size - block * block_size
    invariant first_block <= block and (block - 1) * block_size <= zero
    invariant is_first_zero(@message, start, min(block * block_size, @message.size), zero)

    if @from_block.get(block) is some(known) {
      zero = known
      break
    }

    zero += @message[zero..min(zero + block_size, @message.size)].find_or_end(0)
    block += 1
  }

  budget.pay((block - first_block) * memory_per_block)
  for crossed in first_block..block { @from_block[crossed] = zero }
  zero
}
