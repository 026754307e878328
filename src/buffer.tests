fn Buffer.position(self) -> (Size, Size) { (@cursor_line(), @cursor_column()) }

test "lines are given without their endings" {
  buffer = Buffer.new("one\r\ntwo\n")
  expect buffer.line_count() == 3
  expect [buffer.line(0), buffer.line(1), buffer.line(2)] == ["one", "two", ""]
}

test "CR LF is one step" {
  var buffer = Buffer.new("a\r\nb")
  buffer.move_to_line_end()
  buffer.move_right()
  expect buffer.position() == (1, 0)
  buffer.move_left()
  expect buffer.position() == (0, 1)
}

test "moving down keeps its column across a short line and a tab" {
  var buffer = Buffer.new("0123456789\nab\n\tabcd")
  buffer.move_to_line_end()
  buffer.move_by_lines(1)
  expect buffer.position() == (1, 2)
  buffer.move_by_lines(99)
  expect buffer.position() == (2, 10)
}

test "the editor holds any text exactly" (text: Text) {
  expect Buffer.new(text).editor.text() == text
  expect Buffer.new("\u{feff}\r{text}\x1b\r\n").editor.text() == "\u{feff}\r{text}\x1b\r\n"
}

test "new lines end as the file's do" {
  var buffer = Buffer.new("a\r\n")
  buffer.move_to_end()
  buffer.insert("b\rc\nd\r\n")
  expect buffer.text == "a\r\nb\r\nc\r\nd\r\n"
  buffer.type_key(:backspace)
  expect buffer.text == "a\r\nb\r\nc\r\nd"
}

test "lines that are cut one after another are pasted together" {
  var buffer = Buffer.new("a\nb\nc")
  buffer.move_by_lines(1)
  for _ in 0..3 { buffer.cut_line() }
  buffer.move_to_line(0)
  buffer.paste_lines()
  expect buffer.text == "b\nc\na\n"
}

type Action = key(Char) | backspace | delete | enter | cut | paste | left | right | lines(i8)

// Two pastes and two cuts can double the text, so a long run would never finish.
type Actions = List<Action> where it.size <= 40

test "undo goes back to the first text, and redo to the last" (first: Text, actions: Actions) {
  var buffer = Buffer.new(first)
  for action in actions {
    match action {
      :key(char) => buffer.type_key(:char(char))
      :backspace => buffer.type_key(:backspace)
      :delete => buffer.type_key(:delete)
      :enter => buffer.insert("\n")
      :cut => buffer.cut_line()
      :paste => buffer.paste_lines()
      :left => buffer.move_left()
      :right => buffer.move_right()
      :lines(count) => buffer.move_by_lines(count)
    }
  }

  last = buffer.text
  for _ in actions { buffer.undo() }
  expect buffer.text == first
  for _ in actions { buffer.redo() }
  expect buffer.text == last
}
