fn Buffer.position(self) -> (Size, Size) { (@cursor_line(), @cursor_column()) }

test "lines are given without their endings" {
  buffer = Buffer.new("one\r\ntwo\n")
  expect buffer.line_count() == 3
  expect [buffer.line(0), buffer.line(1), buffer.line(2)] == ["one", "two", ""]
}

test "CR LF is one step" {
  var buffer = Buffer.new("a\r\nb")
  buffer.move_to_line_end()
  buffer.move_right()
  expect buffer.position() == (1, 0)
  buffer.move_left()
  expect buffer.position() == (0, 1)
}

test "moving down keeps its column across a short line and a tab" {
  var buffer = Buffer.new("0123456789\nab\n\tabcd")
  buffer.move_to_line_end()
  buffer.move_by_lines(1)
  expect buffer.position() == (1, 2)
  buffer.move_by_lines(99)
  expect buffer.position() == (2, 10)
}

test "the editor holds any text exactly" (text: Text) {
  expect Buffer.new(text).editor.text() == text
  expect Buffer.new("\u{feff}\r{text}\x1b\r\n").editor.text() == "\u{feff}\r{text}\x1b\r\n"
}
