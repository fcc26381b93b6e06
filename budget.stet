// Limits the memory that one call allocates, and the time that it spends on overlapping structs.
// Whatever is about to allocate pays for that first.
//
// What's paid is never given back, since an allocator may not reuse a block that's freed. And
// nothing can ask how much is left, so a budget can stop a call but can't otherwise change it.
// tests/memory.tests checks the payments, and each type's size, against what's really allocated.

pub type Budget { left: u64 }
pub data OverBudget {}

// How many bytes one item of a list takes.
pub type ItemSize = Int where 0 <= it <= 1024

// A third is held back, since a list that doubles keeps its old block until its items have moved.
pub fn Budget.new(bytes: u64) -> Budget { Budget { left: bytes / 3 * 2 } }

pub inline fn Budget.pay(edit self, bytes: Int) {
  require bytes >= 0

  if u64(bytes) > @left { fail OverBudget {} }
  @left -= u64(bytes)
}

// A list has room for up to twice its items.
pub inline fn Budget.pay_for_push(edit self, item_size: ItemSize, count: Size = 1) {
  @pay(2 * count * item_size)
}

// A sort may make a copy of the items, and tables that take up to 32 bytes for each.
pub fn Budget.pay_for_sort(edit self, count: Size, item_size: ItemSize) {
  @pay(count * (item_size + 32))
}

// Overlapping structs can take far more time than memory, so their steps are paid for as if they
// took some. At this price, the default budget lasts a fraction of a second.
pub fn Budget.pay_for_time(edit self, steps: Size) { @pay(8 * steps) }

// How many items of one list have been paid for. A new item can take the place of one that was
// removed, so only the most at one time are.
pub type Room { items: Size }

pub fn Room.new() -> Room { Room { items: 0 } }

pub inline fn Room.pay_for(edit self, items: Size, item_size: ItemSize, edit budget: Budget) {
  if items <= @items { return }
  budget.pay_for_push(item_size, items - @items)
  @items = items
}
