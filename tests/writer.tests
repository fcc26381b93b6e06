// Writes sound messages whose fields don't overlap, which random bytes seldom are.

import random { Rng }
import ./draw { random_plan }
import ./mistakes { mistakes_in }
import ./plans { Field, Mark, Number, Offset, Plan }

// An offset that has yet to be given something to lead to.
data Pointer { field: Field, at: Int, count: Int }

// Bytes that were passed over, so that an offset which comes later can lead back to them.
data Gap { start: Int, end: Int }

type Writer {
  plan: Plan,
  rng: Rng,
  out: List<u8> = [],
  pending: List<Pointer> = [],
  gaps: List<Gap> = [],
  sharing: F64,
  structs: List<(Int, Int)> = [],  // The type and the place of each that has been written.
}

// Beyond this size, every offset is 0, so each place fits even an i8.
const last_target = 120

// Its root has a run, runs often share a count, and no field is placed by hand.
pub fn plan_with_runs(edit rng: Rng) -> Plan {
  var plan = random_plan(edit rng)
  while not plan.types[plan.root].fields.any(field => field.is_run())
      or plan.types.any(each => each.fields.any(field => field.at is not none)) {
    plan = random_plan(edit rng)
  }

  for edit declared in plan.types {
    for run in declared.fields.filter(field => field.is_run()) {
      if declared.size is not none or rng.chance(0.4) { continue }
      count = run.selector() else panic("a run has a count")
      offset = Offset { number: Number { width: 1, kind: :unsigned }, is_relative: false }
      is_inline = rng.chance(0.3)
      declared.fields.insert(0, Field {
        name: "with_{run.name}",
        mark: Mark.all[rng.below(3)],
        offset: if is_inline { none } else { some(offset) },
        item: :number(Number { width: 1 + rng.below(2), kind: :unsigned }),
        length: if is_inline { :bounded(count, 4) } else { :counted(count) },
      })
    }
  }

  // A type may have outgrown the size that was given to one that holds it.
  if mistakes_in(plan).is_empty() { plan } else { plan_with_runs(edit rng) }
}

fn Field.is_run(self) -> Bool { @length is :counted(_) | :bounded(_, _) }

// `sharing` is the chance that an offset to one struct leads to one that's there already.
pub fn sound_message(edit rng: Rng, plan: Plan, sharing: F64 = 0.0) -> List<u8> {
  var writer = Writer { plan, rng, sharing }
  writer.write_struct(plan.root, 0)
  while not writer.pending.is_empty() {
    writer.write_target(writer.pending.swap_remove(writer.rng.below(writer.pending.size)))
  }

  rng = writer.rng
  writer.out
}

fn Writer.write_struct(edit self, id: Int, base: Int) {
  @grow_to(base + @plan.size_of(id))
  @structs.push((id, base))
  fields = copy @plan.types[id].fields
  var selectors = Map<Text, Int>()
  for i, field in fields {
    users = fields.filter(user => user.selector() == field.name)
    if users.is_empty() { continue }
    :number(integer) = field.item else panic("a count or a tag is an integer")
    wanted = @rng.below(5)
    selectors[field.name] = if users.all(user => @allows(user, wanted)) { wanted } else { 0 }
    @put(base + @plan.start_of(id, i), integer, selectors[field.name])
  }

  for i, field in fields {
    @write_field(field, base + @plan.start_of(id, i), field.selector().map(name => selectors[name]))
  }
}

fn Writer.allows(self, field: Field, selector: Int) -> Bool {
  match (field.length, field.item) {
    (:bounded(_, capacity), _) => selector <= capacity
    (:tagged(_), :declared(id)) => @plan.types[id].tags.has(selector)
    else => true
  }
}

fn Writer.write_field(edit self, field: Field, at: Int, selector: Int?) {
  if field.length is :tagged(_) and field.item is :declared(id) {
    union = copy @plan.types[id]
    chosen = union.tags.find_where(tag => selector == tag) else return
    if union.fields.get(chosen) is some(case) { @write_field(case, at, none) }
    return
  }

  count = if field.length is :fixed(fixed) { fixed } else { selector else 1 }
  if field.offset is none { return @write_items(field, at, count) }
  @pending.push(Pointer { field, at, count })
}

fn Writer.write_target(edit self, pointer: Pointer) {
  Pointer { field, at, count } = pointer
  offset = field.offset else panic("only an offset is pending")
  if @out.size > last_target or @rng.chance(0.1) { return @put(at, offset.number, 0) }

  is_terminated = field.item is :text | :digits and field.length is :single
  size = if is_terminated { 1 + @rng.below(4) } else { count * @plan.item_size(field.item) }
  has_tail = field.item is :declared(id) and @plan.types[id].has_tail()
  can_lead_back = not offset.is_relative or offset.number.kind == :signed
  if can_lead_back and count == 1 and field.item is :declared(id) and @rng.chance(@sharing) {
    others = @structs.filter(other => other.0 == id)
    if @rng.choice(others) is some((_, base)) {
      return @put(at, offset.number, if offset.is_relative { base - at } else { base })
    }
  }

  start = @room_for(size, can_lead_back and not has_tail)
  @put(at, offset.number, if offset.is_relative { start - at } else { start })
  if is_terminated {
    @grow_to(start + size)
    @out[start + size - 1] = 0
  } else {
    @write_items(field, start, count)
  }
}

// Returns where a target of this size is to start.
fn Writer.room_for(edit self, size: Int, can_fill_gap: Bool) -> Int {
  if can_fill_gap and edit @gaps.first_where(gap => gap.start + size < gap.end) is some(gap) {
    gap.start += size
    return gap.start - size
  }

  start = @out.size + @rng.below(if @rng.chance(0.3) { min(16, 128 - @out.size) } else { 2 })
  @gaps.push(Gap { start: @out.size, end: start })
  @grow_to(start)
  start
}

fn Writer.write_items(edit self, field: Field, start: Int, count: Int) {
  stride = @plan.item_size(field.item)
  @grow_to(start + count * stride)
  if field.item is :declared(id) {
    for i in 0..count { @write_struct(id, start + i * stride) }
  }
}

fn Writer.put(edit self, at: Int, integer: Number, value: Int) {
  edit bytes = @out[at..at + integer.width]
  bytes.copy_from(u64.wrap(value).le_bytes()[..integer.width])
  if @plan.is_big_endian { bytes.reverse() }
}

// Whatever isn't an offset, a count or a tag is noise.
fn Writer.grow_to(edit self, size: Int) {
  while @out.size < size {
    @out.push(if @rng.chance(0.1) { 0 } else { u8(@rng.below(256)) })
  }
}
