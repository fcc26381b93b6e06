test "private wins over public, whichever comes first" {
  private = each(Class.replaceable, :secret)
  var classes = [Class.unreachable; 3]
  mark(edit classes[..1], :public)
  mark(edit classes[..2], private)
  mark(edit classes[1..], :public)
  expect classes == [private, private, :public]
}

test "only public and structural bytes survive" {
  var message = [u8(7); 9]
  erase(edit message, Class.all)
  expect message == [0, 7, 7, 0, 0, 0, 0, 0, 0]
}

test "the tally counts each class under its own name" {
  classes = Class.all.flat_map(class => List.filled(Int(class) + 1, class))
  rest = "6 replaced, and erased: 7 secret, 4 padding, 5 unused, 1 unreachable, 8 broken"
  expect "{tally(classes)}" == "5 bytes kept, 9 lowered, {rest}"
  expect "{tally(classes.filter(class => class != :lowered))}" == "5 bytes kept, {rest}"
}

test "the tally is right on either side of a block's edge" {
  size = each(0, 223, 224, 225, 256, 1000)
  expect tally(List.filled(size, Class.broken)) == Tally { broken: size }
  expect tally(List.filled(size, Class.padding)) == Tally { padding: size }
  expect tally(List.filled(size, Class.lowered)) == Tally { lowered: size }
}
