// Turns a schema's shapes into records that are quick to walk. It refuses no schema, and mustn't
// change what a message becomes, though it does affect which budgets a message fits.

import ./layout { Field, Item, Record, Span }
import ./remembering { short_mark }
import ./shapes { Member, Shape }
import ./syntax { Extent }

// What has to be known of all the shapes before any can be tuned. Each list is by a shape's index.
data Facts {
  sizes: List<Extent>,
  read_as: List<Size>,  // The shape that a field of this one is read as.
  is_plain: List<Bool>,
  is_target: List<Bool>,
}

pub fn tune(take shapes: List<Shape>) -> List<Record> {
  read_as = unwrapped(shapes)
  is_target = find_targets(shapes, read_as)
  sizes = shapes.map(shape => shape.size)
  facts = Facts { sizes, read_as, is_plain: find_plain(shapes), is_target }

  var records = List<Record>()
  records.reserve_exact(shapes.size)
  for id, shape in take shapes { records.push(record_of(shape, id, facts)) }
  records
}

fn record_of(take shape: Shape, id: Size, facts: Facts) -> Record {
  // The walk takes the last record first. In this order, nested ones don't pile up in its queue
  // while it follows an offset to another.
  shape.members.sort_by(member => {
    (member.offset is none or member.element is not :shape(_), is_plain(member, facts.is_plain))
  })

  spans = joined(take shape.spans)
  Record {
    name: take shape.name,
    size: shape.size,
    is_target: facts.is_target[id],
    is_plain: facts.is_plain[id],
    // A union is never visited itself, but every record has to take a step.
    steps: if shape.cases is none { count_steps(spans, shape.members) } else { 1 },
    spans,
    fields: shape.members.map(member => field_of(member, facts)),
    cases: take shape.cases,
  }
}

fn field_of(member: Member, facts: Facts) -> Field {
  Member { name, at, element, length, offset } = member
  (item, stride) = match element {
    :primitive(own, width) => (own, width)
    :shape(id) => (Item.record(facts.read_as[id]), facts.sizes[id])
  }

  Field { name, at, item, stride, length, offset }
}

// A struct that's nothing but one other is read as that one, so that deep nesting takes no time.
// Returns the shape that each is read as.
fn unwrapped(shapes: [Shape]) -> List<Size> {
  var ids = List.filled_by(shapes.size, id => Size(id))
  for id, shape in shapes {
    if shape.spans.is_empty()
        and shape.members is [only]
        and only.offset is none
        and only.length == :fixed(1)
        and only.element is :shape(inner) {
      ids[id] = ids[inner]
    }
  }

  ids
}

// Returns whether an offset can lead to each shape, once those are unwrapped.
fn find_targets(shapes: [Shape], read_as: [Size]) -> List<Bool> {
  var is_target = List.filled(shapes.size, false)
  for shape in shapes {
    for member in shape.members {
      if member.offset is not none and member.element is :shape(id) {
        is_target[read_as[id]] = true
      }
    }
  }

  is_target
}

// Returns whether each shape holds no offset, count, tag or replaceable value at any depth. One
// pass is enough, since a shape comes after those that it holds. The exception is a replaceable
// integer, which is never plain.
fn find_plain(shapes: [Shape]) -> List<Bool> {
  var plain = List.filled(shapes.size, false)
  for id, shape in shapes {
    plain[id] = shape.cases is none and shape.members.all(member => is_plain(member, plain))
  }

  plain
}

fn is_plain(member: Member, plain_shapes: [Bool]) -> Bool {
  member.offset is none and member.length is :fixed(_) | :padded(_) and match member.element {
    :primitive(item, _) => item is :plain(_)
    :shape(id) => plain_shapes[id]
  }
}

// Joins the spans of each class that touch or overlap, and puts them all in order. So however many
// fields lie over each other, a record has only a few spans for each byte.
fn joined(take spans: List<Span>) -> List<Span> {
  spans.sort_by(span => (Int(span.class), span.start))
  var out = List<Span>()
  for span in spans {
    if edit out.last() is some(last) and last.class == span.class and span.start <= last.end {
      last.end = max(last.end, span.end)
    } else {
      out.push(span)
    }
  }

  out.sort_by(span => span.start)
  out
}

// Each joined span or member is a step, and a span or a buffer has one more for every 64 of its
// bytes.
fn count_steps(joined_spans: [Span], members: [Member]) -> Size {
  joined_spans.sum(span => steps_for(span.end - span.start)) + members.sum(member => {
    if member.offset is none and member.length is :padded(size) { steps_for(size) } else { 1 }
  })
}

// A walk can skip a longer range that it has already been over.
fn steps_for(bytes: Int) -> Int { 1 + min(bytes, short_mark) / 64 }
