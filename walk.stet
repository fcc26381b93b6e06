// Walks a message once by its layout, and gives each byte a class. survey.stet says why a message
// may be walked twice.

part proofs/walk

import ./arrival { Arrival, Items, Verdict }
import ./budget { Budget, Room }
import ./classes { Class }
import ./cuts { Count }
import ./faults { can_find }
import ./layout { Field, Item, Layout, Number, Offset }
import ./links { Link, Problem, link_size }
import ./memory { out_of_memory }
import ./numbers
import ./places { Place }
import ./reached { Findings, Reached, values_fit }
import ./reading { Reading, span_regions, text_regions }
import ./regions { Region, item_regions }
import ./remembering { Origin }
import ./stand_ins { Value }
import ./syntax { Extent }
import ./zeros { Zeros }

pub type Pass =
  | first  // It follows every link.
  // It drops the links that can't be kept among the first pass's classes, and takes these counts in
  // place of the message's own.
  | second(strictest: [Class], counts: [Count])

pub data Walk {
  values: List<Value>,
  links: List<Link>,   // Every link that the first pass came to.
  losses: List<Link>,  // The links that the second pass dropped or shortened.
}

type Walker {
  layout: read Layout,
  message: [u8],
  arrival: Arrival,
  pass: Pass,
  reached: Reached,
  links: List<Link> = [],
  losses: List<Link> = [],
  link_room: Room = Room.new(),
  loss_room: Room = Room.new(),

  // These are apart so that a text which many offsets share doesn't get every buffer remembered.
  linked_zeros: Zeros,
  nested_zeros: Zeros,
  budget: Budget,
}
  claim identical(@reached.queue.layout, @layout) and @reached.queue.message_size == @message.size
  claim @linked_zeros.message == @message and @nested_zeros.message == @message
  claim @arrival.size == @message.size and @pass.suits(@message, @arrival.full_size)
  claim if @pass is :first { @losses.is_empty() }
  claim every link in @links { @can_hold(link) }
  claim every link in @losses { @can_hold(link) }

// Only a message that was cut short has counts to lower.
spec fn Pass.suits(self, message: [u8], full_size: u64) -> Bool {
  :second(strictest, counts) = self else return true
  strictest.size == message.size and (counts.is_empty() or message.size < full_size)
}

spec fn is_valid_link(original: Reading, link: Link) -> Bool {
  link.name < original.layout.names.size
    and link.is_inside(original.message.size)
    and can_find(link.problem else :overlapped, original.message, original.full_size)
}

// This sets `classes` even if the budget runs out, so that the caller can reuse the list.
pub fn walk(
  layout: Layout,
  message: [u8],
  full_size: u64,
  pass: Pass,
  edit classes: List<Class>,
  edit budget: Budget,
) -> Walk {
  proved require pass.suits(message, full_size)

  spec original = Reading { layout, message, full_size }

  claim never panics except [out_of_memory]
  claim classes.size == message.size
  claim if succeeds {
    values_fit(result.values, classes) and not classes.has(:lowered)
  }

  claim if succeeds and pass is :first { result.losses.is_empty() }

  // It finds only what's there, or what's left of a run that it shortened.
  claim if succeeds {
    every at, found in classes {
      found == :unreachable
        or original.is_reached_as(at, found)
        or (found is :unused | :replaceable and not result.losses.is_empty())
    }
  }

  claim if succeeds {
    every value in result.values {
      original.is_value(value)
        or (not result.losses.is_empty() and original.is_value_or_prefix(value))
    }
  }

  // With no losses, it finds all that's there.
  claim if succeeds and result.losses.is_empty() {
    (every value: Value {
      if original.is_value(value) { result.values.has(value) }
    })
      and every at, found in classes {
        every class: Class {
          if original.is_reached_as(at, class) { Int(class) <= Int(found) }
        }
      }
  }

  claim if succeeds {
    every link in result.links { is_valid_link(original, link) }
  }

  claim if succeeds {
    every link in result.losses { is_valid_link(original, link) }
  }

  var walker = Walker {
    layout,
    message,
    arrival: Arrival { size: message.size, full_size },
    pass,
    reached: Reached.new(layout, message.size),
    linked_zeros: Zeros.new(message),
    nested_zeros: Zeros.new(message),
    budget,
  }

  walker.run() catch e {
    classes = (take walker.reached).finish().classes
    fail e
  }

  budget = walker.budget
  proof reading.reaches_no_further(original, walker.reached.regions)
  Findings { classes: found, values } = (take walker.reached).finish()
  proof reading.has_whole_values(original)
  classes = found
  Walk { values, links: take walker.links, losses: take walker.losses }
}

fn Walker.run(edit self) {
  proved require @reached.regions.is_empty() and @reached.queue.given.is_empty()

  claim never panics except [out_of_memory]
  claim if succeeds {
    every region in @reached.regions { @can_reach(region) }
  }

  claim if succeeds { @has_losses() or @reading().is_closed(@reached.regions) }

  proof reading.reaches_root(@reading())
  @reach_root()
  loop {
    spec work = @reached.work_left()

    decreases (Int(not @reached.policy.has_started_again), work.0, work.1, work.2)
    invariant every region in @reading().root_regions() { @reached.regions.has(region) }
    invariant every region in @reached.regions { @can_reach(region) }
    invariant @has_losses() or every place in @reached.queue.given { @has_visited(place) }

    place = @reached.next(edit @budget) else break
    if @reached.must_start_again(place) {
      @links.clear()
      @losses.clear()
      @reached.start_again()
      @reach_root()
      continue
    }

    prove every region: Region {
      if @reading().leads_to(place, region) { @reading().is_reached(region) }
    } by {
      prove every outer: Region {
        if @reading().is_reached(outer) and outer.has_record(@layout, place) {
          @reading().is_reached(region)
        }
      } by {
        reading.reaches_further(@reading(), outer, place, region)
      }
    }

    @visit_record(place)
  }
}

inline fn Walker.reach_root(edit self) {
  size = @layout.records[@layout.root].size
  @reached.add(:record(@layout.root), 0, size, :root, edit @budget)
}

// As a call, this would make ordinary records a tenth slower.
inline fn Walker.visit_record(edit self, place: Place) {
  proved require place.record < @layout.records.size and place.base < @message.size

  claim never panics except [out_of_memory]
  claim if succeeds { @has_stayed_in(old self, place) }
  claim if succeeds { @has_losses() or @has_visited(place) }

  (record, base) = (@layout.records[place.record], place.base)
  for i, span in record.spans {
    invariant @has_stayed_in(old self, place)
    invariant every done in record.spans[..i] { @has_all(span_regions(@message, done, base)) }

    @reached.mark(span.class, base + span.start, base + span.end, edit @budget)
  }

  for i, field in record.fields {
    invariant @has_stayed_in(old self, place)
    invariant every done in record.spans { @has_all(span_regions(@message, done, base)) }
    invariant @has_losses()
      or every done in record.fields[..i] { @has_all(@reading().field_regions(done, base)) }

    @visit_field(field, base)
  }
}

fn Walker.visit_field(edit self, field: Field, base: Size) {
  proved require @can_visit(field, base)

  claim never panics except [out_of_memory]
  claim if succeeds { @has_found(old self, @reading().field_regions(field, base)) }

  if field.offset is some(offset) { return @visit_offset(field, base, offset) }
  start = base + field.at
  match field.length {
    :fixed(count) =>
      @reached.add(field.item, start, start + count * field.stride, :nested, edit @budget)
    :padded(size) => @reach_padded(field.item, start, start + size, :nested)
    :bounded(count, capacity) => @visit_counted(field, base, count, capacity)
    :counted(count) => @visit_counted(field, base, count, none)
    :tagged(tag) => @visit_union(field, base, tag)
    :terminated => panic("only an offset can lead to a terminated text")
  }
}

fn Walker.visit_counted(edit self, field: Field, base: Size, number: Number, capacity: Extent?) {
  proved require @can_visit(field, base) and field.offset is none
  proved require match field.length {
    :bounded(n, most) => n == number and capacity == most
    :counted(n) => n == number and capacity is none
    else => false
  }

  claim never panics except [out_of_memory]
  claim if succeeds { @has_found(old self, @reading().field_regions(field, base)) }

  start = base + field.at
  room = (capacity else 0) * field.stride
  Verdict { problem, contents, size } = @arrival.judge(Items {
    item: field.item,
    stride: field.stride,
    start: :nested(start),
    count: @read(number, base),
    capacity,
    numbers_end: base + number.end(),
  })

  (selector, space) = (@arrival.range_of(number, base), @arrival.inside(start, room))
  link = Link { name: field.name, at: start, selector, space, contents, problem }
  used = @follow_items(link, size) else return
  item = field.item.private_unless(problem is none and used == size)

  // A shortened run is the start of the whole one. Without this step, the proof takes a minute.
  prove if used != size {
    @has_shortened() and every region in item_regions(@message.size, item, start, start + used) {
      any whole in @reading().field_regions(field, base) { region.is_prefix_of(whole) }
    }
  }

  @reached.add(item, start, start + used, :nested, edit @budget)
  @reached.mark(:unused, start + used, start + room, edit @budget)
}

fn Walker.visit_offset(edit self, field: Field, base: Size, offset: Offset) {
  proved require @can_visit(field, base) and field.offset == offset

  claim never panics except [out_of_memory]
  claim if succeeds { @has_found(old self, @reading().field_regions(field, base)) }

  at = base + field.at
  var link = Link { name: field.name, at, offset: @arrival.range_of(offset.number, base) }
  var numbers_end = base + offset.number.end()
  count: i128? = match field.length {
    :fixed(fixed) | :padded(fixed) => i128(fixed)
    :counted(number) => {
      link.selector = @arrival.range_of(number, base)
      numbers_end = max(numbers_end, base + number.end())
      @read(number, base)
    }
    :terminated => 1  // It has at least its zero.
    :bounded(_, _) | :tagged(_) => panic("a schema can't put these behind an offset")
  }

  target = @arrival.start_of(offset, at, @read(offset.number, base))
  items = Items { item: field.item, stride: field.stride, start: target, count, numbers_end }
  :target(start) = target else return @visit_dead_end(link, items)
  if field.length is :terminated { return @visit_terminated(link, field.item, start) }
  Verdict { problem, contents, size } = @arrival.judge(items)
  used = @follow_items(Link { ..link, contents, problem }, size) else return
  if field.length is :padded(capacity) {
    @reach_padded(field.item, start, start + capacity, :linked)
  } else {
    item = field.item.private_unless(problem is none and used == size)
    @reached.add(item, start, start + used, :linked, edit @budget)
  }
}

// Notes an offset that leads to nothing in the message.
inline fn Walker.visit_dead_end(edit self, link: Link, items: Items) {
  proved require @can_hold(link) and items.is_valid() and items.start is not :nested(_) | :target(_)

  Verdict { problem, contents, .. } = @arrival.judge(items)
  _ = @follows(Link { ..link, contents, problem })
}

// As a call, this would make a message of many texts a few percent slower.
inline fn Walker.visit_terminated(edit self, link: Link, item: Item, start: Size) {
  proved require @can_hold(link) and start <= @message.size
  proved require item.is_valid_in(@layout.records)

  claim never panics except [out_of_memory]
  claim if succeeds {
    @has_found(old self, reading.terminated_regions(@message, item, start))
  }

  zero = @linked_zeros.first_in(start, @message.size, edit @budget)
  problem: Problem? = if zero == @message.size { @arrival.overrun(zero + 1) } else { none }
  if @follows(Link { ..link, contents: :text(zero), problem }) {
    @reached.add(item.private_unless(problem is none), start, zero, :linked, edit @budget)
    @reached.mark(:structure, zero, zero + 1, edit @budget)
  }
}

fn Walker.visit_union(edit self, field: Field, base: Size, number: Number) {
  proved require @can_visit(field, base) and field.length == :tagged(number)

  claim never panics except [out_of_memory]
  claim if succeeds { @has_found(old self, @reading().field_regions(field, base)) }

  :record(union) = field.item else panic("only a union has a tag")
  cases = @layout.records[union].cases else panic("only a union has a tag")
  start = base + field.at
  tag = @read(number, base)
  chosen = cases.first_where(case => tag == i128(case.tag))?.record

  // Unless it's a case, 0 means that the union is empty. So a tag that was zeroed always parses.
  problem: Problem? = if tag is none {
    @arrival.overrun(max(start + field.stride, base + number.end()))
  } else if chosen is none and tag != 0 {
    :unknown_tag
  } else {
    none
  }

  selector = @arrival.range_of(number, base)
  space = @arrival.inside(start, field.stride)
  if @follows(Link { name: field.name, at: start, selector, space, problem }) {
    match chosen {
      some(record) =>
        @reached.add(:record(record), start, start + field.stride, :nested, edit @budget)
      none => @reached.mark(:unused, start, start + field.stride, edit @budget)
    }
  }
}

// Notes the link, and returns whether this walk should go on to what it leads to.
inline fn Walker.follows(edit self, link: Link) -> Bool {
  proved require @can_hold(link)

  :second(strictest, _) = @pass else {
    @add_link(link)
    return true
  }

  is_kept = link.problem_in(strictest) is none
  if not is_kept { @add_loss(link) }
  is_kept
}

// This is `follows` for a link to `size` bytes of items. It returns how many bytes to go on to.
inline fn Walker.follow_items(edit self, link: Link, size: Size) -> Size? {
  proved require @can_hold(link)

  if @pass is :second(_, counts)
      and not counts.is_empty()
      and link.contents.whole_items() is some((whole, stride))
      and cuts.items_for(counts, link.selector) is some(items)
      and (items < whole or (items == whole and link.problem == :cut_short)) {
    @add_loss(Link { ..link, problem: :shortened })
    return items * stride
  }

  if @follows(link) { size } else { none }
}

inline fn Walker.add_link(edit self, link: Link) {
  proved require @can_hold(link)

  @link_room.pay_for(@links.size + 1, link_size, edit @budget)
  @links.push(link)
}

inline fn Walker.add_loss(edit self, link: Link) {
  proved require @can_hold(link) and @pass is not :first

  @loss_room.pay_for(@losses.size + 1, link_size, edit @budget)
  @losses.push(link)
}

inline fn Walker.read(self, number: Number, base: Size) -> i128? {
  numbers.read(@layout, @message, number, base)
}

fn Walker.reach_padded(edit self, item: Item, start: Size, end: Size, origin: Origin) {
  proved require start <= end
  proved require item.is_valid_in(@layout.records)

  claim never panics except [out_of_memory]
  claim if succeeds {
    @reached.has_gained(old @reached, text_regions(@message, item, start, end))
  }

  if start >= @message.size { return }
  edit zeros = if origin == :linked { @linked_zeros } else { @nested_zeros }
  zero = zeros.first_in(start, min(end, @message.size), edit @budget)
  is_whole = zero < @message.size or zero == end
  @reached.add(item.private_unless(is_whole), start, zero, origin, edit @budget)
  @reached.mark(:structure, zero, min(zero + 1, end), edit @budget)
  @reached.add(:plain(:unused), zero + 1, end, origin, edit @budget)
}
