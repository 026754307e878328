// The save dialog, on screens that may be too short for it.
import clock { FakeClock }
import system { FakeDisk }
import ./trials {
  Trial, ctrl_k, ctrl_s, down, on_disk, open, page_down, page_up, path, plain_zone, retype,
  set_clock, boxed_rows,
}

with Clock = FakeClock.new(), Fs, Disk, FileInfo, FileControl = FakeDisk.new()

// Replaces the added lines with a broken alias, while a colleague adds a record.
fn clash(added: Str, rows: Int) -> Trial {
  set_clock("2027-03-05T12:00:00Z")
  var trial = open(plain_zone + added, (80, rows))
  _ = trial.press("{down.repeat(7)}{ctrl_k.repeat(added.count("\n"))}www CNAME nope")
  Fs.files[path].extend("shop A 192.0.2.9\n")
  trial
}

const saved_zone = plain_zone.replace("2024031502", "2027030501") + "www CNAME nope"

test "on a short screen the dialog opens at its first line, and all of it can be reached" {
  var trial = clash("@ MX 10 ns1\n@ TXT \"v=spf1 mx -all\"\n", each(10, 11, 12))
  first = trial.press(ctrl_s)
  expect boxed_rows(first)[0].starts_with("Someone else has changed the file")

  pages = trial.page_through(page_down)
  for part in ["its last MX.", "its SPF record.", "has 1 error.", "- shop.example.com. 1h A"] {
    expect pages.any(page => page.contains(part))
  }

  expect pages.all(page => page.contains("y save anyway") and page.contains("Esc back"))
  expect trial.page_through(page_up).last() == first
  expect trial.press("y").contains("Saved.") and on_disk() == saved_zone
}

fn many_reasons(rows: Int) -> Trial {
  var trial = clash("a MX 10 ns1\nb MX 10 ns1\nc MX 10 ns1\nd MX 10 ns1\n", rows)
  _ = trial.press(retype(1, "$ORIGIN exmaple.com."))
  trial
}

test "y waits until every reason has been shown" {
  var trial = many_reasons(10)
  theirs = on_disk()
  shown = trial.press("{ctrl_s}yy\r")
  expect on_disk() == theirs and shown.contains("PgDn")

  _ = trial.page_through(page_down)
  expect trial.press("y").contains("Saved.")
    and on_disk() == saved_zone.replace("example", "exmaple")
}

test "y saves at once if the reasons fit" {
  expect many_reasons(each(14, 40)).press("{ctrl_s}y").contains("Saved.")
  expect on_disk() == saved_zone.replace("example", "exmaple")
}
