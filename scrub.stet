// Replaces the private fields of a binary record in place, and keeps its size, offsets and
// structure, so that it can go in a crash report. README.md describes the schema language.
//
//     schema = scrub.Schema.parse(schema_text)
//     report = schema.scrub(edit message, key)

pub module

import scan
import ./builder
import ./classes
import ./layout { Layout }
import ./links
import ./stand_ins
import ./visited
import ./walk

pub type Class = classes.Class
pub type Tally = classes.Tally
pub type Fault = walk.Fault
pub type Problem = links.Problem

// What's wrong with a schema's text, with the line and the column.
pub type SchemaError = scan.ParseError

// The layout of one kind of message, and which of its fields are private.
pub type Schema { layout: Layout }

// What was found in a message. It holds none of the message's bytes.
pub data Report {
  tally: Tally,
  faults: List<Fault>,   // These are in the order of their offsets. A sound message has none.
  classes: List<Class>,  // There's one for each byte.
}

export fn Schema.parse(text: Str) -> Schema fails SchemaError {
  Schema { layout: builder.compile(text) }
}

// Overwrites everything in the message but its public fields and its structure.
//
// Under one key, equal values get equal stand-ins. The key has to be random, and must never be sent
// with a report, since whoever has it can test guesses against a stand-in.
export fn Schema.scrub(self, edit message: [u8], key: [u8; 16]) -> Report {
  claim never panics except [visited.out_of_memory]
  claim terminates
  claim result.classes.size == message.size
  claim every i, class in result.classes {
    match class {
      :public | :structure => message[i] == (old message)[i]
      :replaceable => true
      else => message[i] == 0
    }
  }

  claim classes.is_tally_of(result.tally, result.classes)
  claim classes.total(result.tally) == message.size

  walk.Survey { classes: found, values, faults } = walk.survey(@layout, message)
  stand_ins.overwrite(edit message, found, values, key)
  Report { tally: classes.tally(found), faults, classes: found }
}
