// Finds where texts end, without searching a long text again for each offset that leads into it.

const block_size = 256

// For each block that a search has crossed, this has the first zero from its start on.
pub type Zeros { from_block: Map<Size, Size> }

pub fn Zeros.new() -> Zeros { Zeros { from_block: Map() } }

// Returns the position of the first zero from `start` up to `end`, or `end` if there's none. Every
// call has to be given the same message.
pub fn Zeros.first_in(edit self, message: [u8], start: Size, end: Size) -> Size {
  require start <= end <= message.size

  // Most texts are short, and need nothing remembered.
  first_block = start / block_size + 2
  near_end = min(first_block * block_size, end)
  var zero = start + message[start..near_end].find_or_end(0)
  if zero < near_end or near_end == end { return zero }

  var block = first_block
  while zero == block * block_size {
    if @from_block.get(block) is some(known) {
      zero = known
      break
    }

    zero += message[zero..min(zero + block_size, message.size)].find_or_end(0)
    block += 1
  }

  for crossed in first_block..block { @from_block[crossed] = zero }
  min(zero, end)
}
