import scrub { Tally }
import ./helpers { run }

test "a secret field on the line after a comment is kept in the schema" {
  line_end = each("\r", "\n", "\r\n")
  fields = "public code: u8; // status{line_end}secret pin: digits[4];\npublic note: bytes[4];"
  out = run("struct A \{ {fields} }", concat([[7], "1234abcd"]))
  expect out.bytes == concat([[7, 0, 0, 0, 0], "abcd"])
  expect out.report.tally == Tally { kept: 5, secret: 4 }
  expect out.faults == []
}
