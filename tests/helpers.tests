import scrub { Class, Report, Schema }

pub data Outcome {
  bytes: List<u8>,
  report: Report,
  map: Text,  // A letter for the class of each byte.
  faults: List<Text>,
}

table letter(class: Class) -> Str {
  :unreachable => "."
  :public      => "P"
  :structure   => "#"
  :padding     => "_"
  :unused      => "u"
  :replaceable => "R"
  :secret      => "S"
  :broken      => "!"
}

// Scrubs a copy of the message. The declarations are little-endian, and their root is A.
pub fn run(declarations: Str, message: [u8]) -> Outcome {
  run_schema("little_endian; root A; {declarations}", message)
}

pub fn run_schema(schema: Str, message: [u8], key_byte: u8 = 0) -> Outcome {
  var bytes = copy message
  report = Schema.parse(schema).scrub(edit bytes, [key_byte; 16])
  map = report.classes.map(class => letter(class)).join("")
  Outcome { bytes, report, map, faults: report.faults.map(fault => "{fault}") }
}

// Returns the stand-in that a text gets when it's alone in a message.
pub fn stand_in(text: [u8], item: Str = "text") -> List<u8> {
  run("struct A \{ replaceable a: {item}[{text.size}]; }", text).bytes
}
