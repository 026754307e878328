// How the screen's rows are shared out.
import clock { FakeClock }
import system { FakeDisk }
import ./trials { Trial, ctrl_end, ctrl_t, ctrl_u, down, open, plain_zone }

with Clock = FakeClock.new(), Fs, Disk, FileInfo, FileControl = FakeDisk.new()

// The rows of the text are those below the title that have the margin's edge in them.
fn text_rows(shown: Str) -> Int {
  rows = shown.lines()[1..]
  has_edge = rows.map(row => not row.starts_with("│") and (row.contains("│") or row.contains("‹")))
  has_edge.find(false) else rows.size
}

// The terminal's cursor is in the text, on the row that has its line's number.
fn shows_cursor(edit trial: Trial) -> Bool {
  frame = trial.frame()
  (column, row) = frame.cursor else return false
  0 <= column < frame.columns
    and 1 <= row <= text_rows(frame.text())
    and frame.text().lines()[row].words().first() == "{trial.screen.app.buffer.cursor_line() + 1}"
}

const leave_lookup_open = "{ctrl_t}{ctrl_u}@ MX\r"

const dkim_record =
  "s._domainkey TXT \"v=DKIM1; k=rsa; p={"A".repeat(236)}\"" + " \"{"A".repeat(250)}\"".repeat(2)

test "a lookup that's left open doesn't hide what's typed" {
  var trial = open(plain_zone, (80, 11))
  shown = trial.press("{leave_lookup_open}{ctrl_end}zz")
  expect shown.contains("│zz") and shown.contains("Trial lookup")
  expect text_rows(shown) >= 2 and shows_cursor(edit trial)
}

test "a long DKIM key and a lookup leave the text a quarter of the screen" {
  var trial = open(plain_zone + dkim_record, (80, 21))
  _ = trial.press(down.repeat(7) + leave_lookup_open)
  for (rows, least) in [(21, 5), (24, 6), (10, 2)] {
    shown = trial.resize((80, rows))
    expect text_rows(shown) >= least
    expect shown.contains("│s._domainkey") and shows_cursor(edit trial)
  }
}
