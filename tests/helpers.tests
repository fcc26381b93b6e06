import scrub { Class, Report, Schema, default_budget }
import ./fixtures { known_key, schema_text }

pub data Outcome {
  bytes: List<u8>,
  report: Report,
  map: Text,  // A letter for the class of each byte.
  faults: List<Text>,
}

table letter(class: Class) -> Str {
  :unreachable => "."
  :public      => "P"
  :structure   => "#"
  :padding     => "_"
  :unused      => "u"
  :replaceable => "R"
  :secret      => "S"
  :broken      => "!"
  :lowered     => "L"
}

// This is `run_schema` for declarations that are little-endian, and whose root is A.
pub fn run(
  declarations: Str,
  message: [u8],
  full_size: u64? = none,
  budget: u64? = none,
) -> Outcome {
  run_schema(schema_text(declarations), message, full_size, budget)
}

// Scrubs a copy of the message, by the simplest of the three calls that takes what's given.
pub fn run_schema(
  text: Str,
  message: [u8],
  full_size: u64? = none,
  budget: u64? = none,
  key: [u8; 16] = known_key,
) -> Outcome {
  schema = Schema.parse(text)
  var bytes = copy message
  report = match (full_size, budget) {
    (some(size), _) => schema.scrub_partial(edit bytes, key, budget else default_budget, size)
    (none, some(limit)) => schema.scrub_within(edit bytes, key, limit)
    (none, none) => schema.scrub(edit bytes, key)
  }

  map = report.classes.map(class => letter(class)).join("")
  Outcome { bytes, report, map, faults: report.faults.map(fault => "{fault}") }
}

// Names each fault's field, place and problem, as in "A.e 2 cut_short".
pub fn Outcome.problems(self) -> List<Text> {
  @report.faults.map(fault => "{fault.field} {fault.at} {fault.problem.name}")
}

// Returns the stand-in that a text gets when it's alone in a message.
pub fn stand_in(text: [u8], item: Str = "text") -> List<u8> {
  run("struct A \{ replaceable a: {item}[{text.size}]; }", text).bytes
}
