// How the screen's rows are shared out.
import clock { FakeClock }
import system { FakeDisk }
import /test/key_codes { ctrl_end, ctrl_q, ctrl_s, ctrl_t, ctrl_u, ctrl_z, down, paste }
import ./test_editor { DrawnSize, Stroke, TestEditor, on_disk, open }
import ./test_zones { plain_zone }

with Clock = FakeClock.new(), Fs, Disk, FileInfo, FileControl = FakeDisk.new()

// The rows of the text are those below the title that have the margin's edge in them.
fn text_rows(shown: Str) -> Int {
  rows = shown.lines()[1..]
  has_edge = rows.map(row => not row.starts_with("│") and (row.contains("│") or row.contains("‹")))
  has_edge.find(false) else rows.size
}

// The terminal's cursor is in the text, on the row that has its line's number.
fn shows_cursor(edit editor: TestEditor) -> Bool {
  frame = editor.frame()
  (column, row) = frame.cursor else return false
  0 <= column < frame.columns
    and 1 <= row <= text_rows(frame.text())
    and frame.text().lines()[row].words().first() == "{editor.screen.app.buffer.cursor_line() + 1}"
}

const leave_lookup_open = "{ctrl_t}{ctrl_u}@ MX\r"

const dkim_record =
  "s._domainkey TXT \"v=DKIM1; k=rsa; p={"A".repeat(236)}\"" + " \"{"A".repeat(250)}\"".repeat(2)

test "a lookup that's left open doesn't hide what's typed" {
  var editor = open(plain_zone(), (80, 11))
  shown = editor.press("{leave_lookup_open}{ctrl_end}zz")
  expect shown.contains("│zz") and shown.contains("Trial lookup")
  expect text_rows(shown) >= 2 and shows_cursor(edit editor)
}

test "a long DKIM key and a lookup leave the text a quarter of the screen" {
  var editor = open(plain_zone() + dkim_record, (80, 21))
  _ = editor.press(down.repeat(7) + leave_lookup_open)
  for (rows, least) in [(21, 5), (24, 6), (10, 2)] {
    shown = editor.resize((80, rows))
    expect text_rows(shown) >= least
    expect shown.contains("│s._domainkey") and shows_cursor(edit editor)
  }
}

test "a screen that's too small takes no edit or save, and goes on where it was once it grows" {
  (before, after, outcome) = each(
    ("", "b", "│; ab"),
    ("{ctrl_t}ns", "1", "ns1.example.com. 1h A"),
    ("{ctrl_t}ns\r", "b", "│; ab"),
    (ctrl_s, "\r", "Saved."),
  )

  var editor = open(plain_zone())
  _ = editor.press("{ctrl_end}; a{before}")
  expect editor.resize(each((79, 24), (80, 9))).contains("too small")
  expect editor.press("x{ctrl_z}{paste("x")}{ctrl_s}\ry").contains("too small")
  expect editor.screen.app.buffer.text == "{plain_zone()}; a" and on_disk() == plain_zone()
  expect not editor.resize((80, 24)).contains("too small") and editor.press(after).contains(outcome)
}

test "quitting from a screen that's too small still asks first" {
  var editor = open(plain_zone())
  _ = editor.press("x")
  _ = editor.resize((60, 8))
  expect editor.press(ctrl_q).contains("Quit without saving?") and not editor.session.has_quit()
  _ = editor.press("y")
  expect editor.session.has_quit()
}

type Action = press(Stroke) | leave_lookup_open | resize(DrawnSize) | shrink(columns: u8, rows: u8)
type Actions = List<Action> where it.size <= 30

fn expect_text_in_view(edit editor: TestEditor) {
  frame = editor.frame()
  expect text_rows(frame.text()) >= frame.rows / 4 and shows_cursor(edit editor)
}

test "on any screen, a key edits the text only while that's in view" (
  first_size: DrawnSize,
  line: u8,
  actions: Actions,
) {
  set_time_limit(120s)

  // Each of these lines takes many rows, in the margin or below the text.
  long_name = "{"n".repeat(60)}.".repeat(3)
  providers = " include:spf.example.net".repeat(11)
  text =
    "{plain_zone()}{dkim_record}\n{long_name}a MX 1 {long_name}b\n@ TXT \"v=spf1{providers}\"\n"
  var editor = open(text, first_size.value())
  _ = editor.press(down.repeat(10 - line % 11))
  for action in actions {
    keys = match action {
      :press(stroke) => stroke.keys
      :leave_lookup_open => leave_lookup_open
      :resize(size) => {
        _ = editor.resize(size.value())
        ""
      }
      :shrink(columns, rows) => {
        _ = editor.resize((Int(columns % 90), Int(rows % 14)))
        "7"
      }
    }

    (draft, file) = (copy editor.screen.app.buffer.text, on_disk())
    _ = editor.press(keys)
    has_edited = editor.screen.app.buffer.text != draft and on_disk() == file
    if has_edited or editor.session.focused_name() == "text" { expect_text_in_view(edit editor) }
  }
}
