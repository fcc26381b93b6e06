// Why the queue loses no record, and why it runs out.

part of queue

spec fn is_seen(layout: Layout, visited: Visited, place: Place) -> Bool {
  if place.record >= layout.records.size { return false }
  size = layout.records[place.record].size
  visited.has((place.record, place.base % size), place.base / size)
}

spec fn is_in_lane(layout: Layout, lane: Lane, from: Int, to: Int, place: Place) -> Bool {
  if place.record >= layout.records.size { return false }
  size = layout.records[place.record].size
  (place.record, place.base % size) == lane and from <= place.base / size < to
}

spec fn count_unseen(layout: Layout, visited: Visited, records: Size, bases: Size) -> Int {
  claim result >= 0

  if records == 0 { return 0 }
  count_unseen(layout, visited, records - 1, bases)
    + count_bases(layout, visited, records - 1, bases)
}

spec fn count_bases(layout: Layout, visited: Visited, record: Size, bases: Size) -> Int {
  claim result >= 0

  if bases == 0 { return 0 }
  count_bases(layout, visited, record, bases - 1)
    + Int(not is_seen(layout, visited, Place { record, base: bases - 1 }))
}

proof fn seeing_more(layout: Layout, before: Visited, after: Visited, records: Size, bases: Size) {
  require every place: Place {
    if is_seen(layout, before, place) { is_seen(layout, after, place) }
  }

  claim count_unseen(layout, after, records, bases) <= count_unseen(layout, before, records, bases)
  claim every place: Place {
    if place.record < records
        and place.base < bases
        and is_seen(layout, after, place)
        and not is_seen(layout, before, place) {
      count_unseen(layout, after, records, bases) < count_unseen(layout, before, records, bases)
    }
  }

  if records > 0 {
    seeing_more(layout, before, after, records - 1, bases)
    seeing_more_bases(layout, before, after, records - 1, bases)
  }
}

proof fn seeing_more_bases(
  layout: Layout,
  before: Visited,
  after: Visited,
  record: Size,
  bases: Size,
) {
  require every place: Place {
    if is_seen(layout, before, place) { is_seen(layout, after, place) }
  }

  claim count_bases(layout, after, record, bases) <= count_bases(layout, before, record, bases)
  claim every place: Place {
    if place.record == record
        and place.base < bases
        and is_seen(layout, after, place)
        and not is_seen(layout, before, place) {
      count_bases(layout, after, record, bases) < count_bases(layout, before, record, bases)
    }
  }

  if bases > 0 { seeing_more_bases(layout, before, after, record, bases - 1) }
}

proof fn items_in_lane(layout: Layout, record: Size, start: Size, end: Size) {
  require record < layout.records.size and start < end

  spec size = layout.records[record].size
  spec last = (end - 1 - start % size) / size
  claim start / size <= last and start % size + last * size < end
  claim every place: Place {
    is_item(layout, record, start, end, place)
      == is_in_lane(layout, (record, start % size), start / size, last + 1, place)
  }
}

proof fn bytes_of_part(layout: Layout, record: Size, phase: Size, from: Size, to: Size, end: Size) {
  require record < layout.records.size and phase < layout.records[record].size and from < to
  require phase < end and to - 1 <= (end - 1 - phase) / layout.records[record].size

  spec size = layout.records[record].size
  claim 0 <= from * size <= (to - 1) * size < end - phase
  claim (phase + from * size) % size == phase and (phase + from * size) / size == from
  claim every place: Place {
    is_item(layout, record, phase + from * size, phase + (to - 1) * size + 1, place)
      == is_in_lane(layout, (record, phase), from, to, place)
  }
}
