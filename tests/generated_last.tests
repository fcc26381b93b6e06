// The rules for `last`, on random card numbers that may be cut, damaged or overlapped.

import random { Rng }
import ./fixtures { known_key }
import ./helpers { Outcome, run_schema }
import ./mistakes { mistakes_in }
import ./model
import ./plans { Field, Length, Number, Offset, Plan, Type }

const byte = Number { width: 1, kind: :unsigned }
const offset = Offset { number: byte, is_relative: false }

// A sound message, with where its card's digits start, how many there are, and how many to show.
data Card { plan: Plan, message: List<u8>, start: Int, size: Int, last: Int }

// The count is byte 0. Another run shares it and ends the message, so most cuts lower it.
fn random_card(edit rng: Rng) -> Card {
  (size, last) = (rng.below(13), 1 + rng.below(4))
  form = rng.below(5)
  is_inline = form < 2
  length = [Length.fixed(12), :bounded("n", 12), :fixed(12), :counted("n"), :single][form]
  fields = [
    Field { name: "n", item: :number(byte) },
    Field { name: "other", offset, item: :number(byte), length: :counted("n") },
    Field {
      name: "card",
      mark: :replaceable,
      offset: if is_inline { none } else { some(offset) },
      item: :digits,
      length,
      last,
    },
  ]

  start = if is_inline { 2 } else { 3 }
  var message: List<u8> = [u8(size), u8(start + 13), 3]
  message.truncate(start)
  for i in 0..13 + size {
    message.push(if i == size { 0 } else { u8('0' + rng.below(10)) })
  }

  types = [Type { is_union: false, is_packed: false, fields }]
  Card { plan: Plan { is_big_endian: false, root: 0, types }, message, start, size, last }
}

fn Card.kept(self, out: Outcome) -> List<Int> {
  places = List.filled_by(@size, i => @start + i)
  places.filter(at => out.report.classes.get(at)?.is_kept() else false)
}

test "wherever a message is cut, a card shows its real last digits or none" (seed: u64) {
  var rng = random.new(seed)
  card = random_card(edit rng)
  text = card.plan.text()
  end = card.start + card.size
  last = List.filled_by(if card.size < 2 * card.last { 0 } else { card.last }, i => end - 1 - i)
  expect card.kept(run_schema(text, card.message)) == last.reversed()

  for size in 0..card.message.size {
    for full_size in [0, u64(card.message.size), u64.max_value()] {
      out = run_schema(text, card.message[..size], full_size)
      expect card.kept(out) == [] or card.kept(out) == last.reversed()
      if card.kept(out) == [] {
        expect out == run_schema(without_last(card.plan).text(), card.message[..size], full_size)
      }
    }
  }
}

fn without_last(take plan: Plan) -> Plan {
  for edit field in plan.types[0].fields { field.last = none }
  plan
}

// Puts another field on or near the card's last digits, and a small number where it lies.
fn overlap(edit rng: Rng, edit card: Card) {
  at = max(card.start + card.size - 1 - rng.below(5), 0)
  field = [
    Field { name: "x", at, item: :number(byte) },
    Field { name: "x", at, mark: :secret, item: :number(byte) },
    Field { name: "x", at, offset, item: :number(byte) },
    Field { name: "x", at, offset, item: :text },
    Field { name: "x", at, mark: :replaceable, offset, item: :digits, last: 1 },
    Field { name: "x", at, mark: :replaceable, item: :digits, length: :fixed(4), last: 2 },
  ][rng.below(6)]

  // This keeps the bytes before it from being padding.
  cover = Field { name: "cover", at: 0, item: :number(byte), length: :fixed(at) }
  card.plan.types[0].fields.extend([field, cover])
  card.message[at] = u8(rng.below(card.message.size))
}

test "a card that's cut, damaged or overlapped gets what the plain version gives" (seed: u64) {
  var rng = random.new(seed)
  for _ in 0..10 {
    var card = random_card(edit rng)
    if rng.chance(0.7) { overlap(edit rng, edit card) }
    if rng.chance(0.3) {
      card.message[rng.below(card.message.size)] = u8(rng.below(32))
    }

    Card { plan, message: whole, .. } = card
    expect mistakes_in(plan) == []

    message = whole[..whole.size - rng.below(1 + if rng.chance(0.5) { whole.size } else { 4 })]
    full_size = if rng.chance(0.8) { u64(whole.size) } else { 0 }
    out = run_schema(plan.text(), message, full_size)
    expect out.report.classes == model.classify(plan, message, full_size)
    expect out.report.faults == model.faults(plan, message, full_size)
    expect out.bytes == model.scrub(plan, message, known_key, full_size)
    expect model.parses(plan, out.bytes) == (message.size >= plan.size_of(plan.root))
  }
}
