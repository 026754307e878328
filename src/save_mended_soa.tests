// Saving a zone whose SOA couldn't be read when it was opened.
import clock { FakeClock }
import system { FakeDisk }
import /test/key_codes { ctrl_end, ctrl_s, paste_over, retype }
import ./test_editor { boxed_text, noon_on_march_5, on_disk, open, set_clock }
import ./test_zones { plain_zone }

with Clock = FakeClock.new(), Fs, Disk, FileInfo, FileControl = FakeDisk.new()

// The plain zone, with this in place of its SOA.
fn with_soa(soa: Str) -> Text {
  plain_zone().replace(plain_zone().lines()[2..5].join("\n"), soa)
}

// Opens `file`, puts `mended` in its place and saves. That has SERIAL where its serial goes.
fn expect_mend(file: Str, mended: Str, typed: Int, written: Int, takes_y: Bool) {
  set_clock(noon_on_march_5)
  var editor = open(file)
  shown = editor.press(paste_over(file, mended.replace("SERIAL", "{typed}")) + ctrl_s)
  expect shown.contains("Serial {written}.") and shown.contains("y save anyway") == takes_y
  expect shown.contains("The serial may be behind what secondaries hold") == takes_y

  expect editor.press("\r").contains("Saved.") == not takes_y
  if takes_y {
    expect on_disk() == file and editor.press("y").contains("Saved.")
  }

  expect on_disk() == mended.replace("SERIAL", "{written}")
}

test "mending an SOA's numbers takes a y unless one of them is plainly the serial" {
  (numbers, typed, written, takes_y) = each(
    // The SOA has its seven fields, and the third is a number.
    ("100 2h 1h 2x 5m", 100, 101, false),
    ("100 7200 1x 2w 5m", 100, 101, false),
    // The third isn't a serial.
    ("1OO 2h 1h 2w 5m", 100, 101, true),
    ("4294967296 2h 1h 2w 5m", 100, 101, true),
    ("2h 1h 2w 5m", 100, 101, true),
    // With too few fields, the third may be a period.
    ("100 2h 1h 5m", 100, 101, true),
    ("7200 1h 2w 5m", 1, 7201, true),
    ("7200 3600 1209600 300", 100, 7201, true),
    // With too many, it may be half of a serial.
    ("500 2h 1h 2w 5m 5m", 500, 501, true),
    ("2027 010800 7200 3600 1209600 300", 100, 2028, true),
    ("20270108 00 2h 1h 2w 5m", 100, 20270109, true),
    // A dated serial moves to today, unless the file plainly has one that isn't dated.
    ("2024031502 2x 1h 2w 5m", 2024031502, 2027030501, false),
    ("2024031502 x 2h 1h 2w 5m", 2024031502, 2027030501, true),
    ("2024O31502 2h 1h 2w 5m", 2024031502, 2027030501, true),
    ("2024 031502 2h 1h 2w 5m", 2024031502, 2027030501, true),
    ("100 x 2h 1h 2w 5m", 2024031502, 2027030501, true),
    ("100 2x 1h 2w 5m", 2024031502, 2024031503, false),
  )

  layout = each("NUMBERS", "( ; moved here at 2024031502\n NUMBERS\n )")
  zone = with_soa("@ SOA ns1 hostmaster {layout}")
  mended = zone.replace("NUMBERS", "SERIAL 2h 1h 2w 5m")
  expect_mend(zone.replace("NUMBERS", numbers), mended, typed, written, takes_y)
}

test "mending the rest of an SOA takes a y if its line wasn't recognized as one" {
  (start, takes_y) = each(
    ("@ SOA ns1 a..b", false),
    ("@ SAO ns1 hostmaster", true),
    ("; @ SOA ns1 hostmaster", true),
  )

  mended = with_soa("@ SOA ns1 hostmaster SERIAL 2h 1h 2w 5m")
  expect_mend(with_soa("{start} 100 2h 1h 2w 5m"), mended, 100, 101, takes_y)
}

test "an unknown serial takes a y just once" {
  file = plain_zone(100).replace("100", "20270108O0")
  var editor = open(file)
  expect editor.press("{retype(4, "      5")}{ctrl_s}\r").contains("may be behind")
  expect on_disk() == file
  expect editor.press("y").contains("Saved.") and on_disk() == plain_zone(6)
  expect editor.press("{ctrl_end}www A 192.0.2.2{ctrl_s}\r").contains("Saved.")
  expect on_disk() == plain_zone(7) + "www A 192.0.2.2"
}

test "mending an SOA while renaming its zone gives both reasons for y" {
  set_clock(noon_on_march_5)
  file = plain_zone().replace("2h ", "")
  var editor = open(file)
  _ = editor.press(retype(5, plain_zone().lines()[4]) + retype(1, "$ORIGIN example.net."))
  expect boxed_text(editor.press("{ctrl_s}\r")).starts_with(
    "Saving renames the zone from example.com. to example.net. "
      + "The serial may be behind what secondaries hold, since none can be found in the file. "
      + "Records: 3 added, 3 removed. Serial 2027030501."
  )

  expect on_disk() == file and editor.press("y").contains("Saved.")
  expect on_disk() == plain_zone(2027030501).replace(".com.", ".net.")
}
