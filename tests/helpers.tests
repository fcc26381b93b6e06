import scrub { Class, Report, Schema }

pub data Outcome {
  bytes: List<u8>,
  report: Report,
  map: Text,  // A letter for the class of each byte.
  faults: List<Text>,
}

table letter(class: Class) -> Str {
  :unreachable => "."
  :public      => "P"
  :structure   => "#"
  :padding     => "_"
  :unused      => "u"
  :replaceable => "R"
  :secret      => "S"
  :broken      => "!"
  :lowered     => "L"
}

// Scrubs a copy of the message. The declarations are little-endian, and their root is A.
pub fn run(declarations: Str, message: [u8]) -> Outcome {
  run_schema("little_endian; root A; {declarations}", message)
}

pub fn run_schema(schema: Str, message: [u8], key_byte: u8 = 0) -> Outcome {
  var bytes = copy message
  report = Schema.parse(schema).scrub(edit bytes, [key_byte; 16])
  outcome(bytes, report)
}

// These are `run` and `run_schema` with a full size.
pub fn run_cut(declarations: Str, message: [u8], full_size: u64) -> Outcome {
  run_schema_cut("little_endian; root A; {declarations}", message, full_size)
}

pub fn run_schema_cut(schema: Str, message: [u8], full_size: u64, key_byte: u8 = 0) -> Outcome {
  var bytes = copy message
  report = Schema.parse(schema).scrub_partial(edit bytes, [key_byte; 16], 64 << 20, full_size)
  outcome(bytes, report)
}

// This is `run_cut` under the key whose stand-ins the tickets give, which is the bytes 0 to 15.
pub fn run_known(declarations: Str, message: [u8], full_size: u64 = 0) -> Outcome {
  key: [u8; 16] = [0, 1, 2, 3, 4, 5, 6, 7, 8, 9, 10, 11, 12, 13, 14, 15]
  schema = Schema.parse("little_endian; root A; {declarations}")
  var bytes = copy message
  report = schema.scrub_partial(edit bytes, key, 64 << 20, full_size)
  outcome(bytes, report)
}

fn outcome(take bytes: List<u8>, take report: Report) -> Outcome {
  map = report.classes.map(class => letter(class)).join("")
  Outcome { bytes, report, map, faults: report.faults.map(fault => "{fault}") }
}

// Names each fault's field, place and problem, as in "A.e 2 cut_short".
pub fn Outcome.problems(self) -> List<Text> {
  @report.faults.map(fault => "{fault.field} {fault.at} {fault.problem.name}")
}

// Returns the stand-in that a text gets when it's alone in a message.
pub fn stand_in(text: [u8], item: Str = "text") -> List<u8> {
  run("struct A \{ replaceable a: {item}[{text.size}]; }", text).bytes
}
