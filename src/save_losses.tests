// Saving away a name's last MX, SPF or DMARC record.
import clock { FakeClock }
import system { FakeDisk }
import /test/key_codes { ctrl_k, ctrl_s, go_to, retype }
import ./test_editor { on_disk, open }
import ./test_zones { mail_zone, path }

with Clock = FakeClock.new(), Fs, Disk, FileInfo, FileControl = FakeDisk.new()

test "a line that takes over an indented MX takes a y to save, just once" {
  var editor = open(mail_zone(100))
  shown = editor.press("{go_to(9)}www A 192.0.2.3\r{ctrl_s}\r")
  expect shown.contains("example.com. loses its last MX.") and on_disk() == mail_zone(100)
  _ = editor.press("y")
  expect on_disk() == mail_zone(101).replace("  MX", "www A 192.0.2.3\n  MX")
  expect editor.press("; note\r{ctrl_s}\r").contains("Saved.")
}

test "cutting the SPF record takes a y to save, even with a typed serial" {
  var editor = open(mail_zone(100))
  _ = editor.press(retype(4, "      {each(100, 101)}"))
  shown = editor.press("{go_to(8)}{ctrl_k}{ctrl_s}\r")
  expect shown.contains("example.com. loses its SPF record.") and on_disk() == mail_zone(100)
  _ = editor.press("y")
  expect on_disk() == mail_zone(101).replace("{mail_zone().lines()[7]}\n", "")
}

test "Enter saves a move to another mail server" {
  _ = open(mail_zone(100)).press("{retype(9, "  MX 10 mx.example.net.")}{ctrl_s}\r")
  expect on_disk() == mail_zone(101).replace("10 mail", "10 mx.example.net.")
}

test "losses are from the file as it is now, and leave room for every other reason for y" {
  var editor = open(mail_zone(100) + "a CNAME gone\n")
  for number in 0..20 { Fs.files[path].extend("n{number} MX 1 mail\n") }
  shown = editor.press(retype(1, "$ORIGIN exmaple.com.") + ctrl_s)
  expect shown.count(" loses ") == 3 and shown.contains("n0.example.com. loses its last MX.")
  for part in ["Someone else", "renames", "And 19 more losses.", "has 1 error", "y save anyway"] {
    expect shown.contains(part)
  }

  expect shown.contains("Serial 100 → 101.")
}
