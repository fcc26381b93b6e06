import random
import scrub { Schema, SchemaError, Tally }
import ./draw { random_message, random_plan }
import ./helpers { run, run_schema }

test "a secret field on the line after a comment is kept in the schema" {
  line_end = each("\r", "\n", "\r\n")
  fields = "public code: u8; // status{line_end}secret pin: digits[4];\npublic note: bytes[4];"
  out = run("struct A \{ {fields} }", concat([[7], "1234abcd"]))
  expect out.bytes == concat([[7, 0, 0, 0, 0], "abcd"])
  expect out.report.tally == Tally { kept: 5, secret: 4 }
  expect out.faults == []
}

// Some would change the schema if they were read, so a comment can't end early either.
const comments = ["", "//", " // status", "// secret extra: u8;", "/// } \t\\", "// déjà // vu"]
const line_ends = ["\n", "\r", "\r\n"]

test "comments and line ends between any two words make no difference to a schema" (seed: u64) {
  var rng = random.new(seed)
  plain = random_plan(edit rng).text()
  var commented = ""
  for word in plain.words() {
    commented.add(comments[rng.below(comments.size)] + line_ends[rng.below(line_ends.size)] + word)
  }

  commented.add(comments[rng.below(comments.size)])
  message = random_message(edit rng)
  expect run_schema(commented, message) == run_schema(plain, message)
}

test "an error has the same line and column, however the lines end" {
  (first, second) = (each(line_ends), each(line_ends))
  text = "little_endian;{first}root A;{second}struct A \{ x: u8; }"
  _ = Schema.parse(text) catch e {
    expect (e.line, e.column) == (3, 12) and e.message.starts_with("x needs a mark")
    expect text[e.offset] == 'x'
    return
  }

  panic("the schema was accepted")
}

test "a carriage return after a line feed ends a line of its own" {
  expect Schema.parse("little_endian;\n\r\r\nroot 9;") fails SchemaError { line: 4, column: 6, .. }
}
