// Saving a zone under another name.
import clock { FakeClock }
import system { FakeDisk }
import /test/key_codes { ctrl_end, ctrl_n, ctrl_s, paste_over, retype }
import ./names
import ./records
import ./test_editor { marks, on_disk, open }
import ./test_zones { guessed, plain_zone }

with Clock = FakeClock.new(), Fs, Disk, FileInfo, FileControl = FakeDisk.new()

test "a typo in $ORIGIN is marked, and takes a y to save" {
  var editor = open(plain_zone(100))
  shown = editor.press(retype(1, "$ORIGIN exmaple.com.") + ctrl_n)
  expect marks(shown) == ["3 W"] and shown.contains("--origin")
  expect shown.contains("The SOA is for exmaple.com. but the file is named for example.com.")
  expect editor.press("{ctrl_s}\r").contains("renames the zone from example.com. to exmaple.com.")
  expect on_disk() == plain_zone(100)
  expect editor.press("y").contains("Saved.")
  expect on_disk() == plain_zone(101).replace("example", "exmaple")
  expect marks(open(on_disk()).press("")) == ["3 W"]
}

test "capitals don't rename a zone" {
  var editor = open(plain_zone(100))
  expect marks(editor.press(retype(1, "$ORIGIN EXAMPLE.com."))).is_empty()
  expect editor.press("{ctrl_s}\r").contains("Saved.")
  expect on_disk() == plain_zone(100).replace("example", "EXAMPLE")
}

test "renaming a template clears its mark, and takes a y just once" {
  var editor = open(plain_zone(100), origin: records.guess_origin("acme.net.zone"))
  expect marks(editor.press("")) == ["3 W"]
  expect marks(editor.press(retype(1, "$ORIGIN acme.net."))).is_empty()
  expect editor.press("{ctrl_s}\r").contains("renames the zone from example.com. to acme.net.")
  expect on_disk() == plain_zone(100)

  renamed = plain_zone(100).replace("example.com", "acme.net")
  expect editor.press("y").contains("Saved.") and on_disk() == renamed.replace("100", "101")
  expect editor.press("{ctrl_end}www A 192.0.2.2\r{ctrl_s}\r").contains("Saved.")
  expect on_disk() == renamed.replace("100", "102") + "www A 192.0.2.2\n"
}

test "renaming takes a y even if the file's name gives no zone" {
  var editor = open(plain_zone(100), origin: records.guess_origin("customer17.txt"))
  expect marks(editor.press(retype(1, "$ORIGIN exmaple.com."))).is_empty()
  expect editor.press("{ctrl_s}\r").contains("renames the zone") and on_disk() == plain_zone(100)
  expect editor.press("y").contains("Saved.")
  expect on_disk() == plain_zone(101).replace("example", "exmaple")
}

test "Enter saves just when the zone keeps its name, wherever that's written" {
  set_time_limit(120s)
  top = each("$ORIGIN NAME\n@", "NAME", "NAME 1 TXT t\n", "$ORIGIN a.\n$ORIGIN NAME\n@")
  text = "{top} 1 SOA a. b. 7 1 1 1 1\n NS a.\n"
  (name, is_same) = each(("Example.COM.", true), ("example.co.", false), ("a.example.com.", false))
  minimum = each("1", "1x")  // With 1x, the file's SOA has a mistake, but its name can be read.
  file = text.replace("NAME", "example.com.").replace("1\n", "{minimum}\n")
  draft = text.replace("NAME", name) + " TXT new\n"

  var editor = open(file, origin: each(guessed, :unknown, :given(names.full("example.com"))))
  shown = editor.press(paste_over(file, draft) + ctrl_s)
  expect shown.contains("renames the zone from example.com. to {name}") == not is_same
  _ = editor.press("\r")
  expect on_disk() == if is_same { draft.replace("7", "8") } else { file }
}
