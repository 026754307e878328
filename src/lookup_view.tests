// The lookup panel, on screens that may be too short for its answer.
import clock { FakeClock }
import system { FakeDisk }
import ./trials { ctrl_t, open, page_down, plain_zone }

with Clock = FakeClock.new(), Fs, Disk, FileInfo, FileControl = FakeDisk.new()

test "on a short screen a verdict comes with its warning, also when it's left open" {
  added = "$INCLUDE extra.inc\n@ MX 10 mail\n@ TXT \"v=spf1 mx -all\"\n"
  var trial = open(plain_zone + added, (80, each(10, 11, 12)))
  for keys in ["{ctrl_t}@ from 192.0.2.2", "\r"] {
    shown = trial.press(keys)
    expect shown.contains("The verdict is fail") and shown.contains("This may be incomplete")
  }
}

test "on a short screen a mail record and its missing server can be reached" {
  var trial = open("{plain_zone}@ MX 10 nope\n", (80, each(10, 11, 12)))
  _ = trial.press("{ctrl_t}@ MX")
  pages = trial.page_through(page_down).join("")
  expect pages.contains("example.com. 1h MX 10 nope.example.com.")
  expect pages.contains("nope.example.com. doesn't exist.")
}
