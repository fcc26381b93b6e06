const key = [u8(1); 16]

fn overwrite_all(edit message: [u8], classes: [Class], values: [Value], with_key: [u8; 16]) {
  var budget = Budget.new(1 << 30)
  overwrite(edit message, classes, values, with_key, edit budget)
}

fn stand_in(text: [u8], alphabet: Alphabet, key_byte: u8 = 1) -> List<u8> {
  var message = copy text
  classes = List.filled(text.size, Class.replaceable)
  overwrite_all(
    edit message,
    classes,
    [Value { start: 0, end: text.size, alphabet }],
    [key_byte; 16],
  )
  message
}

test "a stand-in has its value's length, and stays in its alphabet" (text: List<u8>) {
  expect stand_in(text, :bytes).size == text.size
  expect stand_in(text, :letters).all(byte => byte is 'a'..='z')
  expect stand_in(text, :digits).all(byte => byte.is_digit())
}

test "a stand-in depends on the key, and on the whole of its value" {
  name = stand_in("Margaret Hamilton", :letters)
  expect stand_in("Margaret Hamilton", :letters, 2)[..8] != name[..8]
  expect stand_in("Margaret Hamiltom", :letters)[..8] != name[..8]
  expect name[..8] != name[8..16]
}

test "neighbors get their own stand-ins, in whatever order they're found" {
  var message = copy "AliceBobbyAlice".bytes
  values = [10, 0, 5].map(start => Value { start, end: start + 5, alphabet: :letters })
  overwrite_all(edit message, [Class.replaceable; 15], values, key)
  alice = stand_in("Alice", :letters)
  expect message == concat([alice, stand_in("Bobby", :letters), alice])
}

test "values that overlap share one stand-in" {
  var message = copy "GB29601613".bytes
  values: List<Value> = [
    Value { start: 6, end: 10, alphabet: :bytes },
    Value { start: 2, end: 4, alphabet: :digits },
    Value { start: 0, end: 7, alphabet: :letters },
  ]
  overwrite_all(edit message, [Class.replaceable; 10], values, key)
  expect message == stand_in("GB29601613", :digits)
}

test "a secret inside a value has no effect on its stand-in" (secret: u8) {
  var message = concat(["ab", [secret], "cd"])
  classes = [Class.replaceable, :replaceable, :secret, :replaceable, :replaceable]
  overwrite_all(edit message, classes, [Value { start: 0, end: 5, alphabet: :letters }], key)

  var expected = stand_in(concat(["ab", [0], "cd"]), :letters)
  expected[2] = 0
  expect message == expected
}
