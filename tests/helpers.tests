import scrub { Class, Report, Schema }
import ./fixtures { known_key, schema_text }

pub data Outcome {
  bytes: List<u8>,
  report: Report,
  map: Text,  // A letter for the class of each byte.
  faults: List<Text>,
}

table letter(class: Class) -> Str {
  :unreachable => "."
  :public      => "P"
  :structure   => "#"
  :padding     => "_"
  :unused      => "u"
  :replaceable => "R"
  :secret      => "S"
  :broken      => "!"
  :lowered     => "L"
}

// Scrubs a copy of the message. The declarations are little-endian, and their root is A.
pub fn run(declarations: Str, message: [u8]) -> Outcome {
  run_schema(schema_text(declarations), message)
}

pub fn run_schema(schema: Str, message: [u8], key_byte: u8 = 0) -> Outcome {
  var bytes = copy message
  report = Schema.parse(schema).scrub(edit bytes, [key_byte; 16])
  outcome(bytes, report)
}

// These are `run` and `run_schema` with a full size.
pub fn run_cut(declarations: Str, message: [u8], full_size: u64) -> Outcome {
  run_schema_cut(schema_text(declarations), message, full_size)
}

pub fn run_schema_cut(schema: Str, message: [u8], full_size: u64, key_byte: u8 = 0) -> Outcome {
  var bytes = copy message
  report = Schema.parse(schema).scrub_partial(edit bytes, [key_byte; 16], 64 << 20, full_size)
  outcome(bytes, report)
}

// This is `run_cut` under the known key.
pub fn run_known(declarations: Str, message: [u8], full_size: u64 = 0) -> Outcome {
  schema = Schema.parse(schema_text(declarations))
  var bytes = copy message
  report = schema.scrub_partial(edit bytes, known_key, 64 << 20, full_size)
  outcome(bytes, report)
}

fn outcome(take bytes: List<u8>, take report: Report) -> Outcome {
  map = report.classes.map(class => letter(class)).join("")
  Outcome { bytes, report, map, faults: report.faults.map(fault => "{fault}") }
}

// Names each fault's field, place and problem, as in "A.e 2 cut_short".
pub fn Outcome.problems(self) -> List<Text> {
  @report.faults.map(fault => "{fault.field} {fault.at} {fault.problem.name}")
}

// Returns the stand-in that a text gets when it's alone in a message.
pub fn stand_in(text: [u8], item: Str = "text") -> List<u8> {
  run("struct A \{ replaceable a: {item}[{text.size}]; }", text).bytes
}
