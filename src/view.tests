// A Session runs the view with no terminal.

const down = "\x1b[B"
const page_down = "\x1b[6~"
const end = "\x1b[F"

type Trial { screen: Screen, session: ui.Session }

// Types the keys, and returns what's then on the screen.
fn Trial.press(edit self, keys: Str) -> Text {
  @session.send_keys(keys)
  @session.render((edit provider) => with ui.View = edit provider { show(edit @screen) }).text()
}

fn open(text: Str, size: (Int, Int) = (80, 24)) -> Trial {
  app = App.new("example.com.zone", text)
  var trial = Trial { screen: Screen.new(app), session: ui.Session.new(size) }
  _ = trial.press("")
  trial
}

test "the text scrolls down to the cursor" {
  var text = ""
  for number in 1..=100 { text.add("; line {number}.\n") }
  var trial = open(text)
  expect trial.press("").contains("; line 1.")
  shown = trial.press(page_down + page_down + down)
  expect not shown.contains("; line 1.") and shown.contains("; line 30.")
}

test "the text scrolls sideways to the cursor" {
  var trial = open("; start" + " ".repeat(200) + "finish")
  expect not trial.press("").contains("finish")
  expect trial.press(end).contains("finish")
}
