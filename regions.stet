// The terms in which the claims say what a walk finds. None of this is built into the package.

import ./classes { Class }
import ./layout { Item, Layout }
import ./places { Place }
import ./queue { is_item }
import ./stand_ins { Value }

// The items that fill a message's bytes from `start` to `end`.
pub spec data Region { item: Item, start: Int, end: Int }

// As much of a region as lies inside the message, if any does.
pub spec fn clipped(message_size: Int, item: Item, start: Int, end: Int) -> [Region] {
  if start < min(end, message_size) {
    [Region { item, start, end: min(end, message_size) }]
  } else {
    []
  }
}

// This is `clipped` for a field's items. A value with `last` has to be whole to show anything, and
// then the digits before its last are also a region by themselves.
pub spec fn item_regions(message_size: Int, item: Item, start: Int, end: Int) -> [Region] {
  if item is :last(n) and end <= message_size and end - start >= 2 * n {
    [Region { item: :replaceable(:digits), start, end: end - n }, Region { item, start, end }]
  } else {
    clipped(message_size, without_last(item), start, end)
  }
}

pub spec fn without_last(item: Item) -> Item {
  if item is :last(_) { :replaceable(:digits) } else { item }
}

pub spec fn Region.has_byte(self, at: Int, class: Class) -> Bool {
  @start <= at < @end and match @item {
    :plain(own) => class == own
    :replaceable(_) => class == :replaceable
    :last(n) => class == if at < @end - n { :replaceable } else { :public }
    :record(_) => false
  }
}

pub spec fn Region.has_record(self, layout: Layout, place: Place) -> Bool {
  @item is :record(record) and is_item(layout, record, @start, @end, place)
}

// Whether this is all of the other region, or its first items. Those show no last digits.
pub spec fn Region.is_prefix_of(self, whole: Region) -> Bool {
  @item == without_last(whole.item) and @start == whole.start and @start < @end <= whole.end
}

pub spec fn region_of(value: Value) -> Region {
  Region { item: :replaceable(value.alphabet), start: value.start, end: value.end }
}
