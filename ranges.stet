// The positions from `start` up to, but not including, `end`.
pub data Range { start: Size = 0, end: Size = 0 } where start <= end
