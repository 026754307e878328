// The editor's main keys, and the rows that spell out the cursor's line.
import clock { FakeClock }
import system { FakeDisk }
import /test/key_codes { ctrl_c, ctrl_n, ctrl_q, ctrl_z, down, end, escape, go_to }
import ./test_editor { DrawnSize, Stroke, on_disk, open }
import ./test_zones { mail_zone, plain_zone }

with Clock = FakeClock.new(), Fs, Disk, FileInfo, FileControl = FakeDisk.new()

test "typing changes the text, and undo takes it back" {
  var editor = open("; end\n")
  expect editor.press("www\tA\r").contains("[unsaved]")
  expect editor.screen.app.buffer.text == "www\tA\n; end\n"
  expect not editor.press(ctrl_z.repeat(4)).contains("[unsaved]")
}

test "quitting asks first if there are unsaved edits" {
  var editor = open("")
  quit = each(ctrl_q, ctrl_c)
  expect editor.press("x{quit}{quit}\r").contains("Quit without saving?")
  expect not editor.press(escape).contains("Quit without saving?") and not editor.session.has_quit()
  _ = editor.press("{quit}y")
  expect editor.session.has_quit() and editor.screen.app.buffer.text == "x"
}

test "the cursor's line is spelled out" {
  shown = open(mail_zone()).press(go_to(9))
  expect shown.contains("example.com. 3600 IN MX 10 mail.example.com.")
  expect shown.contains(
    "The name is inherited from line 8. The lifetime, 1h, is from $TTL on line 2."
  )
  expect shown.contains("mail, has no final dot")
}

test "Ctrl-N goes round the problems" {
  var editor = open("{plain_zone()}a CNAME a\n$INCLUDE more\nb A (\n 1.2.3 )")
  expect editor.press(ctrl_n).contains("Alias loop: a.example.com. → a.example.com.")
  expect editor.press(ctrl_n + down).contains("Expected an IPv4 address, but found 1.2.3")
  expect editor.press(ctrl_n).contains("Alias loop")
}

test "whatever is pressed, the file is the text last saved" (
  strokes: List<Stroke>,
  columns: u8,
  rows: u8,
  usable: DrawnSize,
) {
  set_time_limit(120s)
  text = mail_zone(41) + "www CNAME mail\n"
  var editor = open(text, each((Int(columns), Int(rows)), usable.value()))
  for stroke in strokes {
    before = on_disk()
    _ = editor.press(stroke.keys)
    expect on_disk() == editor.screen.app.saved_text
    if on_disk() != before { expect on_disk() == editor.screen.app.buffer.text }
  }
}
