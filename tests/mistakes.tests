// README.md's rules for a schema. It calls none of the package's code.

import ./plans { Field, Plan, Type }

// Returns a message for each rule that the plan breaks. The package reports just one of them.
pub fn mistakes_in(plan: Plan) -> List<Text> {
  var found = List<Text>()
  match plan.types.get(plan.root) {
    some(root) => if root.is_union { found.push("T{plan.root} isn't a struct") }
    none => found.push("T{plan.root} isn't a declared type")
  }

  for id, declared in plan.types {
    for i, tag in declared.tags {
      if declared.tags[..i].has(tag) { found.push("{tag} is already a case") }
    }

    for i, field in declared.fields {
      if not declared.is_union and declared.fields[..i].any(other => other.name == field.name) {
        found.push("{field.name} is already the name of a field")
      }

      check_mark(field, edit found)
      check_last(field, edit found)
      check_item(plan, id, field, edit found)
      check_selector(declared, field, edit found)
    }

    // A type that holds itself has no size, and nor has any that holds that one.
    if declared.fields.any(field => holds_type_from(field, id)) { break }
    check_size(plan, id, edit found)
  }

  found
}

// Gives an `at` to each field that needs one, where it would have started. Returns none if the plan
// has any other mistake.
pub fn with_places(take plan: Plan) -> Plan? {
  if not mistakes_in(plan).all(mistake => mistake.contains("needs an `at`")) { return none }
  for id in 0..plan.types.size {
    for i in 0..plan.types[id].fields.size {
      if plan.needs_at(id, i) { plan.types[id].fields[i].at = plan.start_of(id, i) }
    }
  }

  plan
}

fn holds_type_from(field: Field, first: Int) -> Bool {
  field.offset is none and field.item is :declared(id) and id >= first
}

fn check_mark(field: Field, edit found: List<Text>) {
  if field.item is :declared(_) {
    if field.mark is not none {
      found.push("{field.name} takes its marks from its type's fields")
    }
  } else if field.mark is none {
    found.push("{field.name} needs a mark: public, replaceable or secret")
  } else if field.mark == :replaceable and field.item is :number(n) and n.kind == :float {
    found.push("{field.name} is a float, which has no stand-in")
  }
}

fn check_last(field: Field, edit found: List<Text>) {
  last = field.last else return
  if last is not 1..=4 { found.push("{last} isn't from 1 to 4") }
  if (field.mark, field.item) is not (some(:replaceable), :digits) {
    found.push("{field.name} isn't replaceable digits, so it can't have `last`")
  }
}

fn check_item(plan: Plan, owner: Int, field: Field, edit found: List<Text>) {
  item = field.item.type_name()
  is_inline = field.offset is none
  is_tagged = field.length is :tagged(_)
  if field.offset is some(offset) {
    if offset.number.kind == :float { found.push("{offset.number.text()} isn't an integer") }
    if field.length is :tagged(_) | :bounded(_, _) {
      found.push("{field.name} is an offset, so it can't have `by` or `of`")
    }
  }

  needs_length = field.item is :bytes or (field.item is :text | :digits and is_inline)
  if needs_length and field.length is :single { found.push("{item} needs a length in brackets") }

  var is_union = false
  if field.item is :declared(id) {
    held = plan.types.get(id) else return found.push("{item} isn't a declared type")
    is_union = held.is_union
    if holds_type_from(field, owner) {
      found.push("{item} has to be declared above the type that holds it")
    }

    if held.has_tail() and (is_inline or field.length is not :single) {
      found.push("{item} has no fixed size")
    }
  }

  if is_union and not is_inline { found.push("{item} has to be in a struct with its tag") }
  if is_union and not is_tagged {
    found.push("{item} is a union, so it needs `by` and its tag")
  }

  if is_tagged and not is_union { found.push("{item} isn't a union") }
}

fn check_selector(owner: Type, field: Field, edit found: List<Text>) {
  name = field.selector() else return

  // A case of a union has only its own field.
  fields: List<Field> = if owner.is_union { [field] } else { owner.fields }
  selector = fields.first_where(other => other.name == name)
    else return found.push("{name} isn't a field of this struct")

  is_integer = selector.item is :number(number) and number.kind != :float
  if not is_integer or selector.length is not :single or selector.offset is not none {
    found.push("{name} isn't an integer")
  }

  if selector.mark != :public {
    found.push("{name} has to be public, since a field depends on it")
  }
}

fn check_size(plan: Plan, id: Int, edit found: List<Text>) {
  declared = plan.types[id]
  for i, field in declared.fields {
    if plan.needs_at(id, i) {
      found.push(
        "{field.name} needs an `at`, since it would start before the end of an earlier field"
      )
    }

    if not field.is_tail() { continue }
    if declared.fields.get(i + 1) is some(next) {
      found.push("{next.name} follows an array that has no fixed size")
    }

    if declared.size is not none or plan.start_of(id, i) < plan.end_of(id, i) {
      found.push("{field.name} has no fixed size, so its struct has to end where it starts")
    }
  }

  end = plan.end_of(id, declared.fields.size)
  if plan.size_of(id) < end { found.push("T{id} needs {end} bytes for its fields") }
  if plan.size_of(id) == 0 { found.push("T{id} has no bytes") }
}
