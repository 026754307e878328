// A Session runs the view with no terminal.
import clock { FakeClock }
import system { FakeDisk }
import /test/key_codes {
  ctrl_c, ctrl_end, ctrl_k, ctrl_n, ctrl_q, ctrl_s, ctrl_z, down, end, escape, page_down, page_up,
  retype,
}
import ./drawn_zones { DrawnZone }
import ./names
import ./test_editor { DrawnSize, Stroke, TestEditor, marks, on_disk, open }
import ./test_zones { mail_zone, path, plain_zone }

with Clock = FakeClock.new(), Fs, Disk, FileInfo, FileControl = FakeDisk.new()

const sample = """
  $TTL 1h
  @    SOA ns hostmaster ( 41 ; serial
           1d 2h 4w 1h )
       NS  ns
       MX  10 mail
  ns   A   192.0.2.1
  mail 300 A 192.0.2.2
  www  CNAME mail

  """

test "the text scrolls down to the cursor" {
  var text = ""
  for number in 1..=100 { text.add("; line {number}.\n") }
  var editor = open(text)
  expect editor.press("").contains("; line 1.")
  shown = editor.press(page_down + page_down + down)
  expect not shown.contains("; line 1.") and shown.contains("; line 36.")
}

test "PgDn skips no record whose name takes two rows" {
  var text = ""
  for number in 1..=40 { text.add("selector._domainkey 1 TXT <{number}>\n") }
  var editor = open(text)
  shown = editor.press("") + editor.press(page_down) + editor.press(page_down)
  for number in 1..=24 { expect shown.contains("<{number}>") }
}

// `sizes` is for each line's name and data. Long data makes the rows below the text grow.
test "paging down or up shows every line" (sizes: [(u8, u8); 24], extra_rows: u8) {
  set_time_limit(120s)
  var text = ""
  for at, (name, content) in sizes {
    text.add("n{at}-{"n".repeat(name % 60)} 1 TXT t {"abcd ".repeat(content)}\n")
  }

  var editor = open(text, (80, 16 + Int(extra_rows % 16)))
  for (key, last_line) in [(page_down, sizes.size), (page_up, 0)] {
    var shown = editor.press("")
    while editor.screen.app.buffer.cursor_line() != last_line { shown.add(editor.press(key)) }
    for at in 0..sizes.size { expect shown.contains("│n{at}-") }
  }
}

test "the text scrolls sideways to the cursor" {
  var editor = open("; start" + " ".repeat(200) + "finish")
  expect not editor.press("").contains("finish")
  expect editor.press(end).contains("finish")
}

test "typing changes the text, and undo takes it back" {
  var editor = open("; end\n")
  expect editor.press("www\tA\r").contains("[unsaved]")
  expect editor.screen.app.buffer.text == "www\tA\n; end\n"
  expect not editor.press(ctrl_z.repeat(4)).contains("[unsaved]")
}

test "quitting asks first if there are unsaved edits" {
  var editor = open("")
  quit = each(ctrl_q, ctrl_c)
  expect editor.press("x{quit}{quit}\r").contains("Quit without saving?")
  expect not editor.press(escape).contains("Quit without saving?") and not editor.session.has_quit()
  _ = editor.press("{quit}y")
  expect editor.session.has_quit() and editor.screen.app.buffer.text == "x"
}

test "the margin has each record's full name and lifetime" {
  expect open(sample).press("").lines()[1..9] == [
    "1                        │$TTL 1h",
    "2   example.com.      1h │@    SOA ns hostmaster ( 41 ; serial",
    "3                        │         1d 2h 4w 1h )",
    "4   example.com.      1h │     NS  ns",
    "5   example.com.      1h │     MX  10 mail",
    "6   ns.example.com.   1h │ns   A   192.0.2.1",
    "7   mail.example.com. 5m │mail 300 A 192.0.2.2",
    "8   www.example.com.  1h │www  CNAME mail",
  ]
}

test "the margin of a drawn zone has each record's meaning, on its first line" (zone: DrawnZone) {
  set_time_limit(120s)
  app = App.new(path, zone.text(41), :given(names.full(drawn_zones.first_origin)))
  meanings = zone.meanings("41")

  // The screen has room for every line, and for each name on one row.
  longest_name = meanings.map(meant => meant.owner.size).max() else 0
  size = (80 + 4 * longest_name, app.buffer.line_count() + 14)
  var editor = TestEditor { screen: Screen.new(app), session: ui.Session.new(size) }
  shown = editor.press("")
  for line, row in shown.lines()[1..app.buffer.line_count() + 1] {
    margin = row.cut_text("│").0.words().filter(word => word is not "E" | "W" | "?").join(" ")
    expect margin
      == if meanings.first_where(meant => meant.line == line) is some(meant) {
        "{line + 1} {meant.owner} {meant.lifetime.shown}"
      } else {
        "{line + 1}"
      }
  }
}

test "the margin follows an edit" {
  expect open(sample).press("{end}30m").contains("ns.example.com.   1h30m │")
}

test "a long name is shown in full, on more rows" {
  // The mark is there because this zone has no SOA.
  expect open("selector._domainkey 1 TXT a\nb TXT b").press("").lines()[1..4] == [
    "1 E selector._domainkey.exam 1s │selector._domainkey 1 TXT a",
    "    ple.com.                    │",
    "2   b.example.com.           1s │b TXT b",
  ]
}

test "the cursor's line is spelled out" {
  shown = open(sample).press(down.repeat(4))
  expect shown.contains("example.com. 3600 IN MX 10 mail.example.com.")
  expect shown.contains(
    "The name is inherited from line 2. The lifetime, 1h, is from $TTL on line 1."
  )
  expect shown.contains("mail, has no final dot")
}

test "a conflict is marked on both lines as it's typed" {
  var editor = open(sample)
  expect editor.press("").contains("0 errors")
  shown = editor.press("{down.repeat(8)} MX 1 mail")
  expect shown.contains("8 E www.example.com.") and shown.contains("9 E www.example.com.")
  expect shown.contains("www.example.com. is an alias on line 8, so it can't have MX too.")
  expect shown.contains("2 errors")
}

test "Ctrl-N goes round the problems" {
  var editor = open("{sample}a CNAME a\n$INCLUDE more\nb A (\n 1.2.3 )")
  expect editor.press(ctrl_n).contains("Alias loop: a.example.com. → a.example.com.")
  expect editor.press(ctrl_n + down).contains("Expected an IPv4 address, but found 1.2.3")
  expect editor.press(ctrl_n).contains("Alias loop")
}

const small_zone = """
  $ORIGIN example.com.
  $TTL 1h
  @ SOA ns1 hostmaster 100 2h 1h 2w 5m
  @ NS ns1
  ns1 A 192.0.2.1

  """

test "a mailbox is marked only if it seems to lack its final dot" {
  mailbox = each("hostmaster.example.com", "hostmaster", `john\.smith`, "hostmaster.example.net.")
  found = marks(open(small_zone.replace("hostmaster", mailbox)).press(""))
  expect found.join(", ") == if mailbox == "hostmaster.example.com" { "3 W" } else { "" }
}

test "a signed delegation with IPv6 glue has no mark" {
  delegation = "sub NS ns.sub\nns.sub AAAA 2001:db8::1\nsub DS 1 13 2 {"ab".repeat(32)}"
  expect marks(open(small_zone + delegation).press("")).is_empty()
}

test "NS records that an $INCLUDE may supply aren't reported missing" {
  expect marks(open(small_zone.replace("@ NS ns1", "$INCLUDE servers")).press("")) == ["4 ?"]
}

test "a second SPF record takes a y to save, but a repeat doesn't" {
  second = `@ TXT "V=SPF1 ip4:192.0.2.9 ~all"`
  var editor = open(mail_zone(100))
  expect marks(editor.press(retype(11, second))) == ["8 E", "11 E"]
  expect editor.press("{ctrl_s}\r").contains("2 errors") and on_disk() == mail_zone(100)
  _ = editor.press("y")
  expect on_disk() == "{mail_zone(101)}{second}\n"

  repeat = mail_zone().lines()[7]
  expect marks(open(mail_zone(100)).press("{retype(11, repeat)}{ctrl_s}\r")).is_empty()
  expect on_disk() == "{mail_zone(100)}{repeat}\n"
}

test "an MX whose server has only a wildcard's address gets a warning, and takes no y" {
  var editor = open("{plain_zone()}@ MX 10 mail\n* A 192.0.2.80\nwww CNAME web\nmail A 192.0.2.2\n")
  expect marks(editor.press("")).is_empty()
  shown = editor.press(down.repeat(10) + ctrl_k + ctrl_n)
  expect marks(shown) == ["8 W"] and shown.contains("Only a wildcard answers for mail.example.com.")
  expect editor.look_up("@ MX").contains("mail.example.com. is at 192.0.2.80")
  _ = editor.press(escape)
  expect editor.press("{ctrl_s}\r").contains("Saved.")

  expect marks(editor.press("{ctrl_end}$INCLUDE extra.inc\r")) == ["8 W", "11 ?"]
  expect marks(editor.press("mail AAAA 2001:db8::2\r")) == ["11 ?"]
  expect marks(editor.press(retype(8, "@ MX 10 mial"))) == ["8 W", "11 ?"]
  undotted = editor.press(retype(8, "@ MX 10 mail.example.net") + ctrl_n)
  expect undotted.contains(" 1 warning,") and undotted.contains("Is the final dot")
}

test "whatever is pressed, the file is the text last saved" (
  strokes: List<Stroke>,
  columns: u8,
  rows: u8,
  usable: DrawnSize,
) {
  set_time_limit(120s)
  var editor = open(sample, each((Int(columns), Int(rows)), usable.value()))
  for stroke in strokes {
    before = on_disk()
    _ = editor.press(stroke.keys)
    expect on_disk() == editor.screen.app.saved_text
    if on_disk() != before { expect on_disk() == editor.screen.app.buffer.text }
  }
}
