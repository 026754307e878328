// The editor's main keys, and the rows that spell out the cursor's line.
import clock { FakeClock }
import system { FakeDisk }
import /test/key_codes {
  ctrl_c, ctrl_k, ctrl_n, ctrl_q, ctrl_u, ctrl_y, ctrl_z, down, end, escape, go_to,
}
import ./test_editor { DrawnSize, Stroke, marks, on_disk, open }
import ./test_zones { mail_zone, plain_zone }

with Clock = FakeClock.new(), Fs, Disk, FileInfo, FileControl = FakeDisk.new()

test "typing changes the text, and undo takes it back" {
  var editor = open("; end\n")
  expect editor.press("www\tA\r").contains("[unsaved]")
  expect editor.screen.app.buffer.text == "www\tA\n; end\n"
  expect not editor.press(ctrl_z.repeat(4)).contains("[unsaved]")
}

test "the marks and the title follow a cut, an undo, a redo and a paste" {
  var editor = open(plain_zone())
  _ = editor.press(go_to(7))
  for (key, is_cut) in [(ctrl_k, true), (ctrl_z, false), (ctrl_y, true), (ctrl_u, false)] {
    shown = editor.press(key)
    expect marks(shown).join(", ") == if is_cut { "3 W, 6 E" } else { "" }
    expect shown.contains("[unsaved]") == is_cut
  }
}

test "quitting asks first if there are unsaved edits" {
  var editor = open("")
  quit = each(ctrl_q, ctrl_c)
  expect editor.press("x{quit}{quit}\r").contains("Quit without saving?")
  expect not editor.press(escape).contains("Quit without saving?") and not editor.session.has_quit()
  _ = editor.press("{quit}y")
  expect editor.session.has_quit() and editor.screen.app.buffer.text == "x"
}

test "the cursor's line is spelled out" {
  shown = open(mail_zone()).press(go_to(9))
  expect shown.contains("example.com. 3600 IN MX 10 mail.example.com.")
  expect shown.contains(
    "The name is inherited from line 8. The lifetime, 1h, is from $TTL on line 2."
  )
  expect shown.contains("mail, has no final dot")
}

test "an $ORIGIN is explained, and so is a lifetime that comes from the SOA" {
  var editor = open(plain_zone().replace("$TTL 1h\n", ""))
  expect editor.press("")
    .contains("From here on, a name with no final dot is relative to example.com.")
  shown = editor.press(go_to(6)).replace("\n", " ")
  expect shown.contains("ns1.example.com. 300 IN A 192.0.2.1")
  expect shown.contains("The lifetime, 5m, is the SOA's minimum on line 2.")
}

test "Ctrl-N goes round the problems" {
  var editor = open("{plain_zone()}a CNAME a\n$INCLUDE more\nb A (\n 1.2.3 )")
  expect editor.press(ctrl_n).contains("Alias loop: a.example.com. → a.example.com.")
  expect editor.press(ctrl_n + down).contains("Expected an IPv4 address, but found 1.2.3")
  expect editor.press(ctrl_n).contains("Alias loop")
}

test "whatever is pressed, the file is the text last saved" (
  strokes: List<Stroke>,
  columns: u8,
  rows: u8,
  usable: DrawnSize,
) {
  set_time_limit(120s)
  text = mail_zone(41) + "www CNAME mail\n"
  var editor = open(text, each((Int(columns), Int(rows)), usable.value()))
  for stroke in strokes {
    before = on_disk()
    _ = editor.press(stroke.keys)
    expect on_disk() == editor.screen.app.saved_text
    if on_disk() != before { expect on_disk() == editor.screen.app.buffer.text }
  }
}
