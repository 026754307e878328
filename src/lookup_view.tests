// The lookup panel, on screens that may be too short for its answer.
import clock { FakeClock }
import system { FakeDisk }
import /test/key_codes { ctrl_s, ctrl_t, page_down, page_up, paste }
import ./test_editor { DrawnSize, boxed_rows, open }
import ./test_zones { plain_zone }

with Clock = FakeClock.new(), Fs, Disk, FileInfo, FileControl = FakeDisk.new()

test "on a short screen a verdict comes with its warning, also when it's left open" {
  added = "$INCLUDE extra.inc\n@ MX 10 mail\n@ TXT \"v=spf1 mx -all\"\n"
  var editor = open(plain_zone() + added, (80, each(10, 11, 12)))
  for keys in ["{ctrl_t}@ from 192.0.2.2", "\r"] {
    shown = editor.press(keys)
    expect shown.contains("The verdict is fail") and shown.contains("This may be incomplete")
  }
}

test "on a short screen a mail record and its missing server can be reached" {
  var editor = open("{plain_zone()}@ MX 10 nope\n", (80, each(10, 11, 12)))
  _ = editor.press("{ctrl_t}@ MX")
  pages = editor.page_through(page_down).join("")
  expect pages.contains("example.com. 1h MX 10 nope.example.com.")
  expect pages.contains("nope.example.com. doesn't exist.")
}

// NAME is a name in the zone, which may take several rows.
table Asked    | question: Str {
  mail         | "NAME MX"
  everything   | "NAME"
  alias        | "www TXT"
  missing      | "x.NAME"
  outside      | "NAME.example.net."
  sender       | "@ from 192.0.2.2"
  bad_syntax   | "NAME from 192.0.2.2"
  bad_question | "@ from NAME.NAME"
}

// These two allow for a scrollbar, which makes a line wrap a column sooner.
fn shows_start(rows: [Text], line: Str) -> Bool {
  rows.any(row => row.starts_with(line.first_bytes(40)))
}

fn covers(rows: [Text], whole: [Text]) -> Bool {
  text = whole.join("").replace(" ", "")
  var was_shown = List.filled(text.size, false)
  for row in Set.of(rows.map(each_row => each_row.replace(" ", ""))) {
    for start in 0..text.size {
      if not text.bytes[start..].starts_with(row) { continue }
      for place in start..start + row.size { was_shown[place] = true }
    }
  }

  not was_shown.has(false)
}

// Returns the panel's rows below the question.
fn answer_rows(shown: Str) -> List<Text> {
  boxed_rows(shown)[1..].filter(row => not row.is_empty())
}

test "paging reaches all of an answer, whose first line never shows without its warning" (
  asked: Asked,
  long_labels: u8,
  is_complete: Bool,
  size: DrawnSize,
  later_size: DrawnSize,
) {
  set_time_limit(120s)
  var name = "n"
  for label in 0..long_labels % 4 { name.add(".{"{label}x".repeat(30)}") }
  var text = plain_zone() + if is_complete { "" } else { "$INCLUDE extra.inc\n" }
  text.add("{name} MX 1 ns1\n MX 2 a.{name}\n MX 3 b\n TXT \"v=spf1 {name}\"\nwww CNAME {name}\n")
  text.add("@ TXT \"v=spf1 include:www.example.com -all\"\n")

  // The first screen has room for all of the answer.
  var editor = open(text, (size.width.columns, 120))
  whole = answer_rows(editor.press(ctrl_t + paste(asked.question.replace("NAME", name))))
  warning = "This may be incomplete, since line 8 isn't understood."
  expect whole.has(warning) == (not is_complete and asked is not :bad_question)

  _ = editor.resize(size.value())
  var pages = editor.page_through(page_down).map(page => answer_rows(page))
  expect shows_start(pages[0], whole[0])
  expect covers(pages.flat_map(page => copy page), whole)

  pages.append(editor.page_through(page_up).map(page => answer_rows(page)))
  pages.push(answer_rows(editor.press("\r")))
  pages.push(answer_rows(editor.resize(later_size.value())))
  for page in pages {
    if shows_start(page, whole[0]) { expect page.has(warning) == whole.has(warning) }
  }

  // The ( spoils line 1. The refused save's message may leave the panel one row, ending in "…".
  rows = answer_rows(editor.press("({ctrl_s}"))
  has_warning = rows.any(row => row.starts_with(warning.replace("8", "1")))
  expect has_warning == (asked is not :bad_question)
}
