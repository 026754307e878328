// Scrolling the text, and the margin beside it.
import clock { FakeClock }
import system { FakeDisk }
import extra/term_ui as ui
import /test/key_codes { down, end, page_down, page_up }
import ./drawn_zones { DrawnZone }
import ./names
import ./test_editor { TestEditor, open }
import ./test_zones { mail_zone, path }
import ./view { Screen }

with Clock = FakeClock.new(), Fs, Disk, FileInfo, FileControl = FakeDisk.new()

test "the text scrolls down to the cursor" {
  var text = ""
  for number in 1..=100 { text.add("; line {number}.\n") }
  var editor = open(text)
  expect editor.press("").contains("; line 1.")
  shown = editor.press(page_down + page_down + down)
  expect not shown.contains("; line 1.") and shown.contains("; line 36.")
}

test "PgDn skips no record whose name takes two rows" {
  var text = ""
  for number in 1..=40 { text.add("selector._domainkey 1 TXT <{number}>\n") }
  var editor = open(text)
  shown = editor.press("") + editor.press(page_down) + editor.press(page_down)
  for number in 1..=24 { expect shown.contains("<{number}>") }
}

// `sizes` is for each line's name and data. Long data makes the rows below the text grow.
test "paging down or up shows every line" (sizes: [(u8, u8); 24], extra_rows: u8) {
  set_time_limit(120s)
  var text = ""
  for at, (name, content) in sizes {
    text.add("n{at}-{"n".repeat(name % 60)} 1 TXT t {"abcd ".repeat(content)}\n")
  }

  var editor = open(text, (80, 16 + Int(extra_rows % 16)))
  for (key, last_line) in [(page_down, sizes.size), (page_up, 0)] {
    var shown = editor.press("")
    while editor.screen.app.buffer.cursor_line() != last_line { shown.add(editor.press(key)) }
    for at in 0..sizes.size { expect shown.contains("│n{at}-") }
  }
}

test "the text scrolls sideways to the cursor" {
  var editor = open("; start" + " ".repeat(200) + "finish")
  expect not editor.press("").contains("finish")
  expect editor.press(end).contains("finish")
}

test "the margin has each record's full name and lifetime" {
  text = mail_zone().trim_prefix("$ORIGIN example.com.\n") + "www CNAME mail"
  expect open(text).press("").lines()[1..11] == [
    " 1                        │$TTL 1h",
    " 2   example.com.      1h │@ SOA ns1 hostmaster (",
    " 3                        │      2024031502",
    " 4                        │      2h 1h 2w 5m )",
    " 5   example.com.      1h │  NS ns1",
    " 6   ns1.example.com.  1h │ns1 A 192.0.2.1",
    " 7   example.com.      1h │@ TXT \"v=spf1 mx -all\"",
    " 8   example.com.      1h │  MX 10 mail",
    " 9   mail.example.com. 5m │mail 300 A 192.0.2.2",
    "10   www.example.com.  1h │www CNAME mail",
  ]
}

test "the margin of a drawn zone has each record's meaning, on its first line" (zone: DrawnZone) {
  set_time_limit(120s)
  app = App.new(path, zone.text(41), :given(names.full(drawn_zones.first_origin)))
  meanings = zone.meanings("41")

  // The screen has room for every line, and for each name on one row.
  longest_name = meanings.map(meant => meant.owner.size).max() else 0
  size = (80 + 4 * longest_name, app.buffer.line_count() + 14)
  var editor = TestEditor { screen: Screen.new(app), session: ui.Session.new(size) }
  shown = editor.press("")
  for line, row in shown.lines()[1..app.buffer.line_count() + 1] {
    margin = row.cut_text("│").0.words().filter(word => word is not "E" | "W" | "?").join(" ")
    expect margin
      == if meanings.first_where(meant => meant.line == line) is some(meant) {
        "{line + 1} {meant.owner} {meant.lifetime.shown}"
      } else {
        "{line + 1}"
      }
  }
}

test "the margin follows an edit" {
  expect open(mail_zone()).press("{down}{end}30m").contains("ns1.example.com.  1h30m │")
}

test "a long name is shown in full, on more rows" {
  // The mark is there because this zone has no SOA.
  expect open("selector._domainkey 1 TXT a\nb TXT b").press("").lines()[1..4] == [
    "1 E selector._domainkey.exam 1s │selector._domainkey 1 TXT a",
    "    ple.com.                    │",
    "2   b.example.com.           1s │b TXT b",
  ]
}
