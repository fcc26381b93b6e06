// Remembers single records, in a quarter of the memory that Visited would take for them.
//
// It's a hash table that gives up on a long search, so that no choice of places can make it slow.
// So it may forget a place, but never has one that wasn't added.

import splitmix
import ./budget { Budget }
import ./memory { max_entries, out_of_memory }

// A record, and the byte that it starts at.
pub data Place { record: Size, base: Size }

// A place has to fit in one Int, so only the first records of a layout can be added.
pub const max_records = 1 << 15

const slot_size = 8
const empty = -1
const least_slots = 8

// The table is at most three quarters full, so this is reached by chance once in 10^8 searches.
const max_probes = 64

pub type Places { slots: List<Int>, count: Size }
  claim @count <= @slots.size

pub spec fn Places.has(self, place: Place) -> Bool {
  place.record < max_records and @slots.has(place.base * max_records + place.record)
}

pub fn Places.new() -> Places {
  claim every place: Place { not result.has(place) }

  Places { slots: [], count: 0 }
}

pub fn Places.contains(self, place: Place) -> Bool {
  require place.record < max_records and place.base < 1 << 48

  claim if result { @has(place) }

  key = key_of(place)
  not @slots.is_empty() and slot_for(@slots, key) is some(slot) and @slots[slot] == key
}

pub fn Places.add(edit self, place: Place, edit budget: Budget) {
  require place.record < max_records and place.base < 1 << 48

  claim never panics except [out_of_memory]
  claim every other: Place {
    if @has(other) { (old self).has(other) or (succeeds and other == place) }
  }

  if @count >= @slots.size / 4 * 3 { @grow(edit budget) }
  put(edit @slots, key_of(place))
  @count += 1
}

fn Places.grow(edit self, edit budget: Budget) {
  claim never panics except [out_of_memory]
  claim if succeeds { @count < @slots.size }
  claim every key in @slots { key == empty or (old @slots).has(key) }

  size = max(2 * @slots.size, least_slots)
  budget.pay(size * slot_size)
  if size > max_entries { out_of_memory() }
  var slots = List.filled(size, empty)
  for key in @slots {
    if key != empty { put(edit slots, key) }
  }

  @slots = slots
}

fn key_of(place: Place) -> Int {
  require place.record < max_records and place.base < 1 << 48

  place.base * max_records + place.record
}

fn put(edit slots: [Int], key: Int) {
  require slots.size > 0

  if slot_for(slots, key) is some(slot) { slots[slot] = key }
}

// Returns the slot that has the key, or else the empty one where it belongs.
fn slot_for(slots: [Int], key: Int) -> Size? {
  require slots.size > 0

  claim if result is some(slot) { slot < slots.size }

  var hash = splitmix.mix(u64.wrap(key))
  for step in 1..=max_probes {
    slot = Size(hash & u64(slots.size - 1))  // The size is a power of two.
    if slots[slot] == key or slots[slot] == empty { return slot }
    hash +%= u64(step)
  }

  none
}
