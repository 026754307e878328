// The examples in README.md.
import clock { FakeClock }
import system { FakeDisk }
import /test/key_codes { ctrl_n, ctrl_q, ctrl_s, ctrl_t, end, escape }
import ./test_editor { boxed_text, marks, noon_on_march_5, on_disk, open, set_clock }

with Clock = FakeClock.new(), Fs, Disk, FileInfo, FileControl = FakeDisk.new()

const demo: [u8] = embed "../demo/example.com.zone"

test "a mistake in the demo is found, mended, looked up and saved" {
  set_clock(noon_on_march_5)
  text = demo.utf8_lossy()
  var editor = open(text)
  found = editor.press(ctrl_n)
  expect found.contains("5 errors, 0 warnings, 2 unchecked") and marks(found).has("10 E")
  expect found.contains("backup.example.net.example.com. doesn't exist. Is the final dot missing")

  mended = editor.press("{end}.")
  expect mended.contains("4 errors, 0 warnings, 3 unchecked") and marks(mended).has("10 ?")

  answer = boxed_text(editor.press(ctrl_t))
  expect answer.starts_with("example.com. MX Answered from this zone.")
  expect answer.contains("→ mail.example.com. is at 192.0.2.2")
  expect answer.contains("→ Unchecked: backup.example.net. is outside the zone.")
  _ = editor.press(escape)

  expect boxed_text(editor.press(ctrl_s)).starts_with(
    "The zone has 4 errors. Records: 1 added, 1 removed. Serial 2027010801 → 2027030501."
  )

  expect editor.press("y").contains("Saved.")
  expect on_disk()
    == text.replace("example.net\n", "example.net.\n").replace("2027010801", "2027030501")
  _ = editor.press(ctrl_q)
  expect editor.session.has_quit()
}

test "the demo's mail server may send its mail" {
  answer = open(demo.utf8_lossy()).look_up("@ from 192.0.2.2")
  expect answer.contains("The verdict is pass, by mx on line 11.")
}
