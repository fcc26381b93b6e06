// A slow and plain version of the rules, a byte at a time. It calls none of the package's code.

import scrub { Class, Fault, Problem }
import siphash
import splitmix
import ./plans { Field, Item, Number, Plan }

// The numbers that say where a field's contents are, and the space that goes if they do.
data Link {
  field: Text,
  at: Int,
  bytes: List<Int> = [],
  space: List<Int> = [],
  zero: Int? = none,  // Where its text ends, if nothing else says how long that is.
  problem: Problem? = none,
  // Where each thing that's known of its field ends. It has none if no message could hold it.
  ends: List<i128>? = [],
  offset: List<Int> = [],  // These are some of its bytes.
  run: Run? = none,
  digits: List<Int> = [],  // All of its value, if it has a count and `last`.
}

// A field with a count that could be read. An offset of 0 leaves it no number of whole items.
data Run { count: List<Int>, stride: Int, whole: Int? = 0 }

// The number of items for each count that a cut run has, and that isn't zeroed, by its bytes.
type Counts = Map<List<Int>, Int>

// The bytes of one replaceable value, or of several that overlap, and the types that they have.
data Value { bytes: List<Int>, items: List<Item> }

type Reader {
  plan: Plan,
  message: List<u8>,
  full_size: u64,
  // With this, it doesn't follow a link that has a problem, or one of these bytes.
  erased: Set<Int>?,
  counts: Counts,
  reached: List<(Int, Class)> = [],
  links: List<Link> = [],
  dropped: List<Link> = [],
  shortened: List<Link> = [],
  values: List<Value> = [],
  seen: Set<(Int, Int)> = Set(),
}

const strictest_first = [
  Class.broken,
  :secret,
  :replaceable,
  :unused,
  :padding,
  :structure,
  :public,
]

pub fn parses(plan: Plan, message: [u8]) -> Bool {
  message.size >= plan.size_of(plan.root)
    and read(plan, message).links.all(link => link.problem is none)
}

// Whether the message could be scrubbed with no harm to anything that a reader of it goes by.
pub fn is_sound(plan: Plan, message: [u8]) -> Bool {
  everything = read(plan, message)
  classes = everything.classes()
  parses(plan, message) and not everything.links.any(link => link.is_overlapped(classes))
}

// Returns the places of the bytes of every offset, count and tag.
pub fn numbers(plan: Plan, message: [u8]) -> List<Int> {
  read(plan, message).links.flat_map(link => link.bytes)
}

// Returns the places of each count's bytes.
pub fn counts(plan: Plan, message: [u8]) -> List<List<Int>> {
  read(plan, message).links.filter_map(link => link.run?.count)
}

// Returns how many offsets, counts and tags the message has, and how many replaceable values.
pub fn count_parts(plan: Plan, message: [u8]) -> (Int, Int) {
  reader = read(plan, message)
  numbers = reader.links.sum(link => if link.offset.is_empty() or link.run is none { 1 } else { 2 })
  (numbers, reader.values.size)
}

// Whether some run loses its offset, and not its count.
pub fn has_left_out(plan: Plan, message: [u8], full_size: u64) -> Bool {
  (_, reader) = read_what_stays(plan, message, full_size)
  reader.dropped.any(link => reader.counts.has(link.count()))
}

pub fn classify(plan: Plan, message: [u8], full_size: u64 = 0) -> List<Class> {
  (strictest, reader) = read_what_stays(plan, message, full_size)
  lowered = Set.of(reader.shortened.flat_map(link => link.count()))
  zeroed = Set.of(reader.dropped.flat_map(link => {
    if reader.counts.has(link.count()) { copy link.offset } else { link.bytes + link.space }
  }))

  readable = reader.classes()
  List.filled_by(message.size, at => {
    is_hidden = match readable[at] {
      :public | :structure => is_erased(strictest[at])
      :replaceable => strictest[at] is :secret | :broken
      else => false
    }

    if is_hidden or zeroed.has(at) {
      :broken
    } else if lowered.has(at) {
      :lowered
    } else {
      readable[at]
    }
  })
}

pub fn scrub(plan: Plan, message: [u8], key: [u8; 16], full_size: u64 = 0) -> List<u8> {
  classes = classify(plan, message, full_size)
  (_, reader) = read_what_stays(plan, message, full_size)
  var out =
    List.filled_by(message.size, at => if is_erased(classes[at]) { u8(0) } else { message[at] })
  for link in reader.shortened {
    for (at, byte) in encoded(plan, link.count(), reader.counts[link.count()]) { out[at] = byte }
  }

  for value in joined(reader.values) {
    original = value.bytes.map(at => if classes[at] == :replaceable { message[at] } else { u8(0) })
    var state = siphash.siphash(key, original), noise = List<u8>()
    while noise.size < original.size { noise.put_le64(splitmix.next(edit state)) }
    symbols = symbols_for(value.items)
    for i, at in value.bytes {
      if classes[at] == :replaceable { out[at] = symbols[noise[i] * symbols.size / 256] }
    }
  }

  out
}

// Pairs each of a count's places with the byte that this number would put there.
fn encoded(plan: Plan, count: [Int], number: Int) -> List<(Int, u8)> {
  var pairs = List<(Int, u8)>(), rest = number
  for at in if plan.is_big_endian { count.reversed() } else { copy count } {
    pairs.push((at, u8(rest % 256)))
    rest /= 256
  }

  pairs
}

fn joined(values: [Value]) -> List<Value> {
  var groups = List<Value>()
  for value in values {
    met = groups.filter(group => group.bytes.any(at => value.bytes.has(at))) + [value]
    groups.retain(group => not met.has(group))
    bytes = Set.of(met.flat_map(group => group.bytes)).keys().sorted()
    groups.push(Value { bytes, items: met.flat_map(group => group.items) })
  }

  groups
}

fn symbols_for(items: [Item]) -> List<u8> {
  if items.has(:digits) { return copy "0123456789".bytes }
  if items.has(:text) { return copy "abcdefghijklmnopqrstuvwxyz".bytes }
  List.filled_by(256, i => u8(i))
}

// There's one for each link that a reader of the result comes to, and finds zeroed or lowered.
pub fn faults(plan: Plan, message: [u8], full_size: u64 = 0) -> List<Fault> {
  var found = List<Fault>()
  (_, reader) = read_what_stays(plan, message, full_size)
  for link in reader.shortened {
    found.push_unique(Fault { field: link.field, at: link.at, problem: :shortened })
  }

  for link in reader.dropped {
    found.push_unique(Fault {
      field: link.field,
      at: link.at,
      problem: if link.is_cut_short(full_size) {
        :cut_short
      } else {
        link.problem else :overlapped
      },
    })
  }

  found.sort_by(fault => (fault.at, fault.field[..], Int(fault.problem)))
  if message.size < plan.size_of(plan.root) {
    fits = plan.size_of(plan.root) <= i128(full_size)
    problem: Problem = if fits { :cut_short } else { :out_of_bounds }
    found.insert(0, Fault { field: "T{plan.root}", at: 0, problem })
  }

  found
}

fn Link.is_cut_short(self, full_size: u64) -> Bool {
  @problem == :out_of_bounds
    and @bytes.all(at => at < i128(full_size))
    and @ends is some(ends)
    and ends.all(end => end <= full_size)
}

fn Link.count(self) -> List<Int> { @run?.count else [] }

fn Link.is_cut(self, full_size: u64) -> Bool { @run is not none and @is_cut_short(full_size) }

fn Link.is_left_out(self, full_size: u64) -> Bool {
  @is_cut(full_size) and not @offset.is_empty() and @run is some(run) and run.whole == 0
}

// Returns the strictest class of each byte, and what a reader of the result will come to.
fn read_what_stays(plan: Plan, message: [u8], full_size: u64) -> (List<Class>, Reader) {
  var everything = read(plan, message, full_size), counts = Counts()
  for link in everything.links.filter(link => link.is_cut(full_size)) {
    items = everything.items_to_keep(link.count(), full_size)
    if items > 0 { counts[link.count()] = items }
  }

  var mended = List<Link>(), left_out = List<Link>()
  for link in copy everything.links {
    if link.run is some(run) and counts.get(run.count) is some(items) {
      everything.reach(link.space.filter(at => at >= link.at + items * run.stride), :unused)
      if items < link.digits.size { everything.reach(link.digits, :replaceable) }
      if link.is_left_out(full_size) {
        left_out.push(Link { ..link, problem: none })
      } else {
        mended.push(Link { ..link, problem: none })
      }
    } else {
      mended.push(link)
    }
  }

  // Zeroing the offset of a run that's left out doesn't count as damage to that run.
  damaged = with_broken(everything.classes(), mended + left_out)
  offsets = left_out.map(link => Link { ..link, bytes: link.offset, problem: :cut_short })
  strictest = with_broken(damaged, mended + offsets)
  erased = erased_in(strictest)
  counts.retain((count, _) => not erased.has_any(Set.of(count)))
  (strictest, read(plan, message, full_size, erased, counts))
}

// This is 0 if the count has to be zeroed for anything but an erased byte.
fn Reader.items_to_keep(self, count: List<Int>, full_size: u64) -> Int {
  runs = @links.filter(link => link.count() == count)
  if runs.any(link => link.problem is not none and not link.is_cut(full_size)) { return 0 }
  taken =
    @links.flat_map(link => if link.count() == count { copy link.offset } else { copy link.bytes })
  if count.any(at => taken.has(at)) { return 0 }

  limiting = runs.filter(link => not link.is_left_out(full_size))
  fewest = limiting.filter_map(link => try (try link.run).whole).min() else 0
  for (at, byte) in encoded(@plan, count, fewest) {
    if byte != 0 and @links.any(link => link.zero == at) { return 0 }
  }

  fewest
}

fn with_broken(take classes: List<Class>, links: [Link]) -> List<Class> {
  loop {
    before = copy classes
    for link in links {
      if link.problem is not none or link.is_overlapped(before) {
        for at in link.bytes + link.space {
          if at < classes.size { classes[at] = :broken }
        }
      }
    }

    if classes == before { return classes }
  }
}

// A zero that's erased still ends its text, but one that gets a stand-in doesn't.
fn Link.is_overlapped(self, classes: [Class]) -> Bool {
  @bytes.any(at => at < classes.size and is_erased(classes[at]))
    or (@zero is some(at) and classes.get(at) == :replaceable)
}

fn erased_in(classes: [Class]) -> Set<Int> {
  Set.of(range(0, classes.size).filter(at => is_erased(classes[at])))
}

fn is_erased(class: Class) -> Bool { class is not :public | :structure }

fn read(
  plan: Plan,
  message: [u8],
  full_size: u64 = 0,
  erased: Set<Int>? = none,
  counts: Counts = Counts(),
) -> Reader {
  var reader = Reader { plan, message: copy message, full_size, erased, counts }
  reader.read_struct(plan.root, 0)
  reader
}

fn Reader.classes(self) -> List<Class> {
  reached = Set.of(@reached)
  List.filled_by(@message.size, at => {
    strictest_first.first_where(class => reached.has((at, class))) else :unreachable
  })
}

fn Reader.read_struct(edit self, id: Int, base: Int) {
  if base >= @message.size or @seen.has((id, base)) { return }
  @seen.add((id, base))
  var gaps = range(base, @plan.size_of(id))
  for i, field in copy @plan.types[id].fields {
    at = base + @plan.start_of(id, i)
    own = range(at, @plan.room_for(field))
    gaps.retain(byte => not own.has(byte))
    @read_field(field, at, id, base)
  }

  @reach(gaps, :padding)
}

fn Reader.read_field(edit self, field: Field, at: Int, owner: Int, base: Int) {
  var link = Link { field: "T{owner}.{field.name}", at }
  var count: i128? = if field.length is :fixed(n) { i128(n) } else { 1 }
  var is_count_lost = false
  if field.selector() is some(name) {
    i = @plan.types[owner].fields.find_where(other => other.name == name) else panic("it's a field")
    :number(integer) = @plan.types[owner].fields[i].item else panic("it's an integer")
    selector_at = base + @plan.start_of(owner, i)
    link.bytes = range(selector_at, integer.width)
    @reach(link.bytes, :structure)
    count = @number(selector_at, integer)
    is_count_lost = count is none and selector_at + integer.width <= i128(@full_size)
  }

  if field.length is :tagged(_) { return @read_union(field, at, count, link) }
  room = if field.length is :bounded(_, capacity) { capacity } else { @message.size }
  link.problem = match count {
    none => :out_of_bounds
    some(n) if n < 0 or (field.length is :bounded(_, _) and n > room) => :bad_count
    else => none
  }

  stride = @plan.item_size(field.item)
  known_size = (count else 0) * stride
  link.ends = if known_size < 0 { none } else { some([at + known_size]) }
  if field.selector() is not none and count is not none {
    link.run = Run { count: copy link.bytes, stride }
  }

  var start = at
  if field.offset is some(offset) {
    link.offset = range(at, offset.number.width)
    link.bytes += link.offset
    @reach(link.offset, :structure)
    distance = @number(at, offset.number)
    target = distance.map(d => if offset.is_relative { at + d } else { d })
    link.ends = match target {
      _ if known_size < 0 => none
      some(place) if distance != 0 => if place < 0 { none } else { some([place + known_size]) }
      else => some([])
    }

    if distance != 0 and target is some(inside) and 0 <= inside <= @message.size {
      start = Int(inside)
    } else {
      if distance != 0 { link.problem = :out_of_bounds }
      if distance == 0 and edit link.run is some(run) { run.whole = none }
      _ = @follow(link)
      return
    }
  }

  if field.item is :text | :digits and field.length is :single {
    zero = @first_zero(start, @message.size - start)
    link.zero = zero
    link.ends = [i128(zero + 1)]
    if zero == @message.size { link.problem = :out_of_bounds }
    if @follow(link) {
      @read_value(field, start, zero - start, link.problem is none)
      @reach([zero], :structure)
    }

    return
  }

  var is_shortened = false
  if field.length is :bounded(_, _) { link.space = range(at, room * stride) }
  if field.offset is not none or field.length is :counted(_) | :bounded(_, _) {
    if edit link.run is some(run) and count is some(n) {
      run.whole = Int(max(min(n, (@message.size - start) / stride), 0))
    }

    if @counts.get(link.count()) is some(fewer) and count != i128(fewer) and link.run?.whole != 0 {
      count = i128(fewer)
      @shortened.push(link)
      is_shortened = true
    }

    if link.problem is none and count is some(n) and n > 0 and start + n * stride > @message.size {
      link.problem = :out_of_bounds
    }

    if field.last is not none and link.problem is none and count is some(n) {
      link.digits = range(start, Int(n))
    }

    if not @follow(link) { return }
  }

  items = if link.problem is none and count is some(n) {
    Int(n)
  } else if is_count_lost {
    0
  } else {
    room
  }

  if field.item is :text | :digits and field.length is :fixed(size) and field.mark != :secret {
    end = start + size
    zero = @first_zero(start, end - start)
    @read_value(field, start, zero - start, zero <= @message.size)
    for byte in zero..end {
      @reach([byte], if byte == zero { :structure } else { :unused })
    }
  } else {
    @read_value(field, start, items, link.problem is none and not is_shortened)
    @reach(link.space.filter(byte => byte >= start + items * stride), :unused)
  }
}

fn Reader.read_union(edit self, field: Field, at: Int, tag: i128?, link: Link) {
  :declared(id) = field.item else panic("only a union has a tag")
  union = copy @plan.types[id]
  chosen = union.tags.find_where(case => tag == i128(case))
  var space = range(at, @plan.size_of(id))
  problem: Problem? = match tag {
    none => :out_of_bounds
    some(n) if n != 0 and chosen is none => :unknown_tag
    else => none
  }

  // Like a struct, a case isn't read if it's wholly past the end.
  ends: List<i128> = [at + space.size]
  if not @follow(Link { ..link, space, problem, ends }) or at >= @message.size { return }
  if chosen is some(i) and i < union.fields.size {
    start = at + @plan.start_of(id, i)
    own = range(start, @plan.room_for(union.fields[i]))
    space.retain(byte => not own.has(byte))
    @read_field(union.fields[i], start, id, at)
  }

  @reach(space, :unused)
}

fn Reader.read_value(edit self, field: Field, start: Int, count: Int, is_whole: Bool) {
  shown = if is_whole and field.last is some(n) and count >= 2 * n { n } else { 0 }
  @read_items(field, start, count - shown)
  @reach(range(start + count - shown, shown), :public)
}

fn Reader.read_items(edit self, field: Field, start: Int, count: Int) {
  stride = @plan.item_size(field.item)
  if field.item is :declared(id) {
    for i in 0..count { @read_struct(id, start + i * stride) }
  } else {
    class = Class.from_name(field.mark?.name else "") else panic("each mark has its class")
    bytes = range(start, count * stride).filter(at => at < @message.size)
    @reach(bytes, class)
    if class != :replaceable or bytes.is_empty() { return }
    for value in bytes.chunks(if field.item is :number(_) { stride } else { bytes.size }) {
      @values.push(Value { bytes: copy value, items: [field.item] })
    }
  }
}

fn Reader.follow(edit self, link: Link) -> Bool {
  @links.push(link)
  erased = @erased else return true
  if link.problem is none and not link.bytes.any(at => erased.has(at)) { return true }
  @dropped.push(link)
  false
}

fn Reader.reach(edit self, bytes: [Int], class: Class) {
  for at in bytes { @reached.push((at, class)) }
}

fn Reader.first_zero(self, start: Int, size: Int) -> Int {
  range(start, size).first_where(at => @message.get(at) == 0) else (start + size)
}

fn Reader.number(self, at: Int, integer: Number) -> i128? {
  bytes = try @message.slice(at, at + integer.width)
  var value = i128(0), limit = i128(1)
  for byte in if @plan.is_big_endian { copy bytes } else { bytes.reversed() } {
    value = value * 256 + byte
    limit *= 256
  }

  if integer.kind == :signed and value >= limit / 2 { value - limit } else { value }
}

fn range(start: Int, size: Int) -> List<Int> { List.filled_by(size, i => start + i) }
