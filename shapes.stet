// A schema's types once they've been checked and laid out, and before they're tuned for the walk.

import ./classes { Class }
import ./layout { Case, Item, Length, Offset, Span }
import ./syntax { Extent }

// A struct, a union, one case of a union, or a replaceable integer. Each becomes a record of the
// layout, with the same index.
pub data Shape {
  name: Text,
  size: Extent = 0,
  alignment: Size = 1,
  has_tail: Bool = false,  // Whether an array of any length follows its `size` bytes.
  spans: List<Span> = [],  // These may touch or overlap, and are in no order.
  members: List<Member> = [],
  cases: List<Case>? = none,  // A union has these in place of spans and members.
}

// A field that isn't just a span. The name is an index into the layout's names.
pub data Member { name: Size, at: Extent, element: Element, length: Length, offset: Offset? = none }

// What each of a field's items is. An offset can lead to a shape that hasn't been laid out yet, so
// a shape's size isn't kept here.
pub type Element = primitive(item: Item, width: Extent) | shape(Size)

pub fn Element.size(self, shapes: [Shape]) -> Extent {
  match self {
    :primitive(_, width) => width
    :shape(id) => shapes[id].size
  }
}

pub fn Shape.add_span(edit self, start: Size, end: Size, class: Class) {
  if start < end { @spans.push(Span { start, end, class }) }
}

// Gives `class` to each byte that's in none of the `taken` ranges.
pub fn Shape.fill_gaps(edit self, taken: [(Size, Size)], class: Class) {
  var covered: Size = 0
  for (start, end) in taken.sorted() {
    if start > covered { @add_span(covered, start, class) }
    covered = max(covered, end)
  }

  @add_span(covered, @size, class)
}
