// Draws random schemas and messages.

import random { Rng }
import ./mistakes { mistakes_in, with_places }
import ./plans { Field, Item, Kind, Length, Mark, Number, Offset, Plan, Type }

// Starts from types that hold only integers, and makes each change that leaves them valid.
pub fn random_plan(edit rng: Rng) -> Plan {
  count = 1 + rng.below(4)
  types = List.filled_by(count, i => first_type(edit rng, i < count - 1 and rng.chance(0.4)))
  var plan = Plan { is_big_endian: rng.chance(0.3), root: count - 1, types }
  for id in 0..count {
    for _ in 0..1 + rng.below(3) { add_field(edit rng, edit plan, id) }
    if rng.chance(0.2) {
      var sized = copy plan
      sized.types[id].size = plan.end_of(id, plan.types[id].fields.size) + rng.below(4)
      if mistakes_in(sized).is_empty() { plan = sized }
    }
  }

  // Random values are short, so a small number is the likeliest to show anything.
  for edit declared in plan.types {
    for edit field in declared.fields {
      if field.mark == :replaceable and field.item == :digits and rng.chance(0.6) {
        field.last = [1, 1, 1, 2, 2, 3, 4][rng.below(7)]
      }
    }
  }

  plan
}

fn first_type(edit rng: Rng, is_union: Bool) -> Type {
  fields = List.filled_by(1 + rng.below(2), i => {
    Field { name: "f{i}", item: :number(random_integer(edit rng)) }
  })

  if not is_union { return Type { is_union, is_packed: rng.chance(0.5), fields } }
  var tags: List<Int> = [0, 1, 2, 3, 255]
  rng.shuffle(edit tags)
  tags.truncate(fields.size + rng.below(2))
  if rng.chance(0.05) {
    return Type { is_union, is_packed: false, size: 2, tags, fields: [] }
  }

  Type { is_union, is_packed: false, tags, fields }
}

// The kind of length is drawn only once, or those that are seldom valid would seldom be tried.
fn add_field(edit rng: Rng, edit plan: Plan, id: Int) {
  kind = rng.below(5)
  for _ in 0..12 {
    var changed = copy plan
    edit owner = changed.types[id]
    field = random_field(edit rng, plan, id, kind)
    at = if field.is_tail() { owner.fields.size } else { rng.below(owner.fields.size + 1) }
    owner.fields.insert(at, field)
    if owner.is_union { owner.tags.insert(at, rng.below(6)) }
    if with_places(changed) is some(valid) {
      plan = valid
      return
    }
  }
}

// Changes one thing, with no regard for the rules.
pub fn change_plan(edit rng: Rng, edit plan: Plan) {
  id = rng.below(plan.types.size)
  any_type = rng.below(plan.types.size + 1)
  other = random_field(edit rng, plan, id, rng.below(5))
  edit owner = plan.types[id]
  if owner.fields.is_empty() {
    owner.size = none
    return
  }

  at = rng.below(owner.fields.size)
  match rng.below(13) {
    0 => plan.root = any_type
    1 => owner.size = rng.below(12)
    2 if owner.is_union => owner.tags[at] = rng.below(4)
    2 => owner.fields[at].name = "f{rng.below(3)}"
    3 => owner.fields[at].mark = Mark.all.get(rng.below(4))
    4 => owner.fields[at].at = rng.below(8)
    5 => owner.fields[at].offset = none
    6 => owner.fields[at].offset = Offset { number: random_number(edit rng), is_relative: false }
    7 => owner.fields[at].item = other.item
    8 => owner.fields[at].item = :declared(any_type)
    9 => owner.fields[at].length = other.length
    10 => owner.fields[at].last = rng.below(6)
    else => owner.fields[at] = Field { ..other, name: owner.fields[at].name }
  }
}

fn random_field(edit rng: Rng, plan: Plan, owner: Int, kind: Int) -> Field {
  count = plan.types[owner].fields.size
  selector = "f{rng.below(max(count, 1))}"
  size = [0, 1, 1, 2, 2, 3, 4, 9][rng.below(8)]
  other = Item.declared(rng.below(plan.types.size))
  number = Item.number(random_number(edit rng))
  length = [
    Length.single,
    :fixed(size),
    :counted(selector),
    :bounded(selector, size),
    :tagged(selector),
  ][kind]

  items = [number, number, :bytes, :text, :digits, other, other, other]
  item = if length is :tagged(_) { other } else { items[rng.below(items.size)] }
  offset = Offset { number: random_integer(edit rng), is_relative: rng.chance(0.3) }
  Field {
    name: "f{count}",
    mark: if item is :declared(_) { none } else { some(Mark.all[rng.below(3)]) },
    at: if rng.chance(0.08) { some(rng.below(8)) } else { none },
    offset: if rng.chance(0.5) { some(offset) } else { none },
    item,
    length,
  }
}

fn random_integer(edit rng: Rng) -> Number {
  kind: Kind = if rng.chance(0.3) { :signed } else { :unsigned }
  Number { width: [1, 1, 1, 1, 2, 2, 4, 8][rng.below(8)], kind }
}

fn random_number(edit rng: Rng) -> Number {
  if rng.chance(0.25) { return Number { width: [4, 8][rng.below(2)], kind: :float } }
  random_integer(edit rng)
}

// Most bytes are zero or small, so that many offsets, counts and tags are in range.
pub fn random_message(edit rng: Rng) -> List<u8> {
  size = rng.below(96)
  zeros = rng.float()
  List.filled_by(size, _ => {
    if rng.chance(zeros) { u8(0) } else { u8(rng.below([4, 4, size, size, 256][rng.below(5)])) }
  })
}
