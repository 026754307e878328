// A Session runs the view with no terminal.

const down = "\x1b[B"
const page_down = "\x1b[6~"
const end = "\x1b[F"
const escape = "\x1b"
const ctrl_c = "\x03"
const ctrl_q = "\x11"
const ctrl_z = "\x1a"

type Trial { screen: Screen, session: ui.Session }

// Types the keys, and returns what's then on the screen.
fn Trial.press(edit self, keys: Str) -> Text {
  @session.send_keys(keys)
  @session.render((edit provider) => with ui.View = edit provider { show(edit @screen) }).text()
}

fn open(text: Str, size: (Int, Int) = (80, 24)) -> Trial {
  app = App.new("example.com.zone", text)
  var trial = Trial { screen: Screen.new(app), session: ui.Session.new(size) }
  _ = trial.press("")
  trial
}

test "the text scrolls down to the cursor" {
  var text = ""
  for number in 1..=100 { text.add("; line {number}.\n") }
  var trial = open(text)
  expect trial.press("").contains("; line 1.")
  shown = trial.press(page_down + page_down + down)
  expect not shown.contains("; line 1.") and shown.contains("; line 30.")
}

test "the text scrolls sideways to the cursor" {
  var trial = open("; start" + " ".repeat(200) + "finish")
  expect not trial.press("").contains("finish")
  expect trial.press(end).contains("finish")
}

test "typing changes the text, and undo takes it back" {
  var trial = open("; end\n")
  expect trial.press("www\tA\r").contains("[unsaved]")
  expect trial.screen.app.buffer.text == "www\tA\n; end\n"
  expect not trial.press(ctrl_z.repeat(4)).contains("[unsaved]")
}

test "quitting asks first if there are unsaved edits" {
  var trial = open("")
  quit = each(ctrl_q, ctrl_c)
  expect trial.press("x{quit}{quit}\r").contains("Quit without saving?")
  expect not trial.press(escape).contains("Quit without saving?") and not trial.session.has_quit()
  _ = trial.press("{quit}y")
  expect trial.session.has_quit() and trial.screen.app.buffer.text == "x"
}
