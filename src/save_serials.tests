// The serial that a save shows and writes.
import clock { FakeClock }
import system { FakeDisk }
import /test/key_codes { ctrl_end, ctrl_q, ctrl_s, ctrl_z, down, end, escape, go_to, retype }
import ./test_editor {
  TestEditor, boxed_rows, boxed_text, noon_on_march_5, on_disk, open, set_clock,
}
import ./test_zones { plain_zone }

with Clock = FakeClock.new(), Fs, Disk, FileInfo, FileControl = FakeDisk.new()

test "undoing past a save doesn't take the serial back" {
  var editor = open(plain_zone(41))
  _ = editor.press("{ctrl_end}ftp CNAME ns1{ctrl_s}\r{ctrl_z.repeat(9)}")
  expect editor.screen.app.buffer.text == plain_zone(41)
  expect editor.press(ctrl_s).contains("The serial in the text, 41, is replaced.")
  _ = editor.press("\r")
  expect on_disk() == plain_zone(43)
}

test "the editor holds the saved text when the serial changes its length" {
  (before, after) = each(("99", "100"), ("0041", "42"), ("4294967295", "1"))
  text = "; e\u{301}語\r\n@ 1 SOA . . (\r\nSERIAL\r\n1 1 1 1 )"
  var editor = open(text.replace("SERIAL", before))
  _ = editor.press("a 1 TXT t{ctrl_s}yx")
  expect on_disk() == "a 1 TXT t{text.replace("SERIAL", after)}"
  expect editor.screen.app.buffer.text == "a 1 TXT tx{text.replace("SERIAL", after)}"
}

test "a failed save keeps the edits, and doesn't use up a serial" {
  var editor = open(plain_zone(41))
  Fs.free_bytes = 0
  expect editor.press("{ctrl_end}ftp CNAME ns1{ctrl_s}\r").contains("Not saved")
    and on_disk() == plain_zone(41)
  Fs.free_bytes = 1 << 20
  expect editor.press("{ctrl_s}\r").contains("Saved. Records: 1 added. Serial 41 → 42.")
}

test "a record can't be changed while the SOA is broken" {
  expect open(plain_zone())
    .press("{go_to(4)}{end}\rx{ctrl_s}")
    .contains("the serial can't be raised")
}

test "a file with no SOA can have its comments saved, but not its records" {
  file = "$TTL 1h\nwww A 192.0.2.3\n"
  var editor = open(file)
  expect boxed_text(editor.press("{ctrl_end}; note{ctrl_s}"))
    .starts_with("The zone has 1 error. No records changed. There's no serial.")
  expect boxed_rows(editor.press("n")).is_empty() and on_disk() == file
  expect editor.screen.app.buffer.text == "{file}; note"
  expect editor.press("{ctrl_s}y").contains("Saved.") and on_disk() == "{file}; note"

  refusal = "Not saved: the serial can't be raised, because the zone has no SOA that can be read."
  expect editor.press("\rftp A 192.0.2.4{ctrl_s}").replace("\n", " ").contains(refusal)
  expect on_disk() == "{file}; note"
}

// The plain zone, with a number beside its serial that a save has to leave alone.
fn with_decoy(serial: Int) -> Text {
  plain_zone(serial).replace("{serial}\n", "{serial} ; moved here at 2024031502\n")
}

fn open_on_march_5(serial: Int) -> TestEditor {
  set_clock(noon_on_march_5)
  open(with_decoy(serial))
}

// Adds a record and saves with Enter. The review, the file and the screen have to show `to`.
fn TestEditor.expect_change(edit self, from: Int, to: Int) {
  record = "n{to} A 192.0.2.3"
  saved = on_disk().replace("{from} ;", "{to} ;") + "{record}\n"
  expect @press("{ctrl_end}{record}\r{ctrl_s}").contains("Serial {from} → {to}.")
  expect @press("\r").contains("│      {to} ; moved here at 2024031502")
  expect on_disk() == saved
}

test "a dated serial comes up to today, and then counts the day's changes" {
  var editor = open_on_march_5(2024031502)
  editor.expect_change(2024031502, 2027030501)
  editor.expect_change(2027030501, 2027030502)
  _ = editor.press(ctrl_q)
  expect editor.session.has_quit()

  editor = open(on_disk())
  editor.expect_change(2027030502, 2027030503)
}

test "the day's first change ends in 01, and its tenth in 10" {
  serial = each(2027030417, 2024022900, 1990010100, 2027030500, 2027030509)
  var editor = open_on_march_5(serial)
  editor.expect_change(serial, if serial == 2027030509 { 2027030510 } else { 2027030501 })
}

test "a serial that isn't dated goes up by one" {
  serial = each(100, 20240315, 1710460800, 1989123101, 2023022901, 2024130101)
  var editor = open_on_march_5(serial)
  editor.expect_change(serial, serial + 1)
}

test "a typed serial is kept, and dated at the next change" {
  (serial, typed) = each((2024031502, 2024031503), (100, 2027030500))
  var editor = open_on_march_5(serial)
  _ = editor.press(retype(4, with_decoy(typed).lines()[3]))
  editor.expect_change(serial, typed)
  editor.expect_change(typed, 2027030501)
}

test "a save that's put off overnight gets the new day's date" {
  var editor = open_on_march_5(2024031502)
  expect editor.press("{ctrl_end}www A 192.0.2.3{ctrl_s}{escape}").contains("│      2024031502 ;")
  expect on_disk() == with_decoy(2024031502)

  set_clock("2027-03-06T00:00:00Z")
  _ = editor.press("{ctrl_s}\r")
  expect on_disk() == with_decoy(2027030601) + "www A 192.0.2.3"
}

test "a review that's open at midnight writes the serial that it showed" {
  var editor = open_on_march_5(2024031502)
  set_clock("2027-03-05T23:59:00Z")
  change = "Records: 1 added. Serial 2024031502 → 2027030501."
  expect editor.press("{ctrl_end}www A 192.0.2.3{ctrl_s}").contains(change)

  set_clock("2027-03-06T00:01:00Z")
  expect editor.press(each("", down, ctrl_s)).contains(change)
  expect editor.press(each("\r", "y")).contains("Saved. {change}")
  expect on_disk() == with_decoy(2027030501) + "www A 192.0.2.3"
}

test "a dated serial stays if no records changed" {
  shown = open_on_march_5(2024031502).press("{ctrl_end}; note{ctrl_s}\r")
  expect shown.contains("The serial stays 2024031502.")
  expect on_disk() == with_decoy(2024031502) + "; note"
}
