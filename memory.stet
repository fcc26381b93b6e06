// The one panic that the claims allow, which no machine has the memory to reach.

// A SortedMap or a List panics if it grows past this, which would take petabytes. Testing for that
// first gives the panic a name that a claim can leave out.
pub const max_entries = 1 << 48

pub fn out_of_memory() -> never { panic("there are more entries than memory can hold") }
