// The lookup panel: its answers, the doubts that it admits, and paging on a short screen.
import clock { FakeClock }
import system { FakeDisk }
import /test/key_codes { ctrl_s, ctrl_t, ctrl_u, end, escape, go_to, page_down, page_up, paste }
import ./test_editor { DrawnSize, boxed_rows, open }
import ./test_zones { mail_zone, plain_zone }

with Clock = FakeClock.new(), Fs, Disk, FileInfo, FileControl = FakeDisk.new()

const with_alias = mail_zone() + "www CNAME mail\n"  // The alias is on line 11.

// Returns the panel's rows below the question.
fn answer_rows(shown: Str) -> List<Text> {
  boxed_rows(shown)[1..].filter(row => not row.is_empty())
}

test "a lookup starts from the cursor's record, and follows a mail server to its address" {
  shown = open(mail_zone()).press(go_to(9) + ctrl_t)
  expect shown.contains("example.com. 1h MX 10 mail.example.com.  (line 9)")
  expect shown.contains("→ mail.example.com. is at 192.0.2.2")
}

test "a wildcard's records are shown as such, each with its server's addresses" {
  added = "* MX 10 ns1\nns1 AAAA 2001:db8::1\n* MX 20 txt\ntxt TXT \"t\"\n"
  expect answer_rows(open(plain_zone() + added).press("{ctrl_t}shop MX")) == [
    "Answered from this zone.",
    "shop.example.com. 1h MX 10 ns1.example.com.  (line 8, by wildcard)",
    "→ ns1.example.com. is at 192.0.2.1, 2001:db8::1",
    "shop.example.com. 1h MX 20 txt.example.com.  (line 10, by wildcard)",
    "→ txt.example.com. has no address.",
  ]
}

test "a question that can't be read gets only help" {
  var editor = open("{plain_zone()}* MX 10 ns1\n")
  expect answer_rows(editor.press("{ctrl_t}shop BOGUS")) == ["There's no type BOGUS."]
  expect answer_rows(editor.press("{ctrl_u}shop MX from 192.0.2.1")) == [
    "Type a name, and a type if you like, as in: www A",
    "To try a sender, type NAME from ADDRESS, as in: @ from 192.0.2.1",
  ]
}

test "a lookup that's left open answers from the unsaved text" {
  var editor = open(with_alias)
  expect editor.press("{ctrl_t}www a\r").contains("mail.example.com. 5m A 192.0.2.2  (line 10)")
  expect editor.press("{go_to(11)}{end}x").contains("mailx.example.com. doesn't exist.")
  expect editor.press(".net.").contains("Unchecked: mailx.net. is outside the zone.")
  expect editor.press("{ctrl_t}{ctrl_u}ns1 mx").contains("ns1.example.com. has no MX record.")
  expect not editor.press(escape).contains("Trial lookup")
  expect editor.press(" ; back").contains("mailx.net. ; back")
}

test "a lookup through an alias that hides a mail record says so" {
  expect open("{with_alias} MX 1 mail").press("{ctrl_t}www mx").contains("has MX on line 12.")
}

test "a lookup says when it takes a name with dots as relative" {
  var editor = open("{plain_zone()}shop A 192.0.2.2")
  shown = editor.press("{ctrl_t}acme.shop")
  expect shown.contains("acme.shop.example.com. doesn't exist.")
  expect shown.contains("The name was taken as relative. A final dot asks for it as typed.")

  for (question, outcome) in [
    ("acme.shop.", "Unchecked: acme.shop. is outside the zone."),
    ("shop", "Answered from this zone."),
    ("shop.example.com", "Answered from this zone."),
  ] {
    answer = editor.press(ctrl_u + question)
    expect answer.contains(outcome) and not answer.contains("relative")
  }
}

test "a name with dots is answered as it would be with a final one, or else the answer says so" {
  set_time_limit(120s)
  var editor = open("{plain_zone()}a.shop TXT t\na.loop CNAME a.loop\nsub NS ns1\n*.wild TXT t")
  name = "{each("a", "b.a")}.{each("SHOP", "loop", "sub", "wild", "net", "shop.example.com")}"
  kind = each("", "MX")
  as_typed = editor.look_up("{name}. {kind}")
  shown = editor.look_up("{name} {kind}")
  expect not as_typed.contains("taken as relative")
  expect shown.contains("taken as relative") == (shown != as_typed)
}

test "the panel's help shows how to try a sender, on one row of 80 columns" {
  expect open(mail_zone()).press(go_to(8) + ctrl_t).lines().last()
    == "Enter keep open  ^U clear  PgDn more  Esc close  NAME from ADDRESS try sender"
}

test "a lookup admits to lines that it couldn't use" {
  expect open("{plain_zone()}$INCLUDE more")
    .press("{ctrl_t}ftp")
    .contains("line 8 isn't understood")
}

test "a sender's answer has the same doubts as any lookup's" {
  shown = open(mail_zone() + each("$INCLUDE more", "a A x")).look_up("a.mail from ::1")
  expect shown.contains("may be incomplete, since line 11") and shown.contains("taken as relative")
}

test "on a short screen a verdict comes with its warning, also when it's left open" {
  added = "$INCLUDE extra.inc\n@ MX 10 mail\n@ TXT \"v=spf1 mx -all\"\n"
  var editor = open(plain_zone() + added, (80, each(10, 11, 12)))
  for keys in ["{ctrl_t}@ from 192.0.2.2", "\r"] {
    shown = editor.press(keys)
    expect shown.contains("The verdict is fail") and shown.contains("This may be incomplete")
  }
}

test "on a short screen a mail record and its missing server can be reached" {
  var editor = open("{plain_zone()}@ MX 10 nope\n", (80, each(10, 11, 12)))
  _ = editor.press("{ctrl_t}@ MX")
  pages = editor.page_through(page_down).join("")
  expect pages.contains("example.com. 1h MX 10 nope.example.com.")
  expect pages.contains("nope.example.com. doesn't exist.")
}

// NAME is a name in the zone, which may take several rows.
table Asked    | question: Str {
  mail         | "NAME MX"
  everything   | "NAME"
  alias        | "www TXT"
  missing      | "x.NAME"
  outside      | "NAME.example.net."
  sender       | "@ from 192.0.2.2"
  bad_syntax   | "NAME from 192.0.2.2"
  bad_question | "@ from NAME.NAME"
}

// These two allow for a scrollbar, which makes a line wrap a column sooner.
fn shows_start(rows: [Text], line: Str) -> Bool {
  rows.any(row => row.starts_with(line.first_bytes(40)))
}

fn covers(rows: [Text], whole: [Text]) -> Bool {
  text = whole.join("").replace(" ", "")
  var was_shown = List.filled(text.size, false)
  for row in Set.of(rows.map(each_row => each_row.replace(" ", ""))) {
    for start in 0..text.size {
      if not text.bytes[start..].starts_with(row) { continue }
      for place in start..start + row.size { was_shown[place] = true }
    }
  }

  not was_shown.has(false)
}

test "paging reaches all of an answer, whose first line never shows without its warning" (
  asked: Asked,
  long_labels: u8,
  is_complete: Bool,
  size: DrawnSize,
  later_size: DrawnSize,
) {
  set_time_limit(120s)
  var name = "n"
  for label in 0..long_labels % 4 { name.add(".{"{label}x".repeat(30)}") }
  var text = plain_zone() + if is_complete { "" } else { "$INCLUDE extra.inc\n" }
  text.add("{name} MX 1 ns1\n MX 2 a.{name}\n MX 3 b\n TXT \"v=spf1 {name}\"\nwww CNAME {name}\n")
  text.add("@ TXT \"v=spf1 include:www.example.com -all\"\n")

  // The first screen has room for all of the answer.
  var editor = open(text, (size.width.columns, 120))
  whole = answer_rows(editor.press(ctrl_t + paste(asked.question.replace("NAME", name))))
  warning = "This may be incomplete, since line 8 isn't understood."
  expect whole.has(warning) == (not is_complete and asked is not :bad_question)

  _ = editor.resize(size.value())
  var pages = editor.page_through(page_down).map(page => answer_rows(page))
  expect shows_start(pages[0], whole[0])
  expect covers(pages.flat_map(page => copy page), whole)

  pages.append(editor.page_through(page_up).map(page => answer_rows(page)))
  pages.push(answer_rows(editor.press("\r")))
  pages.push(answer_rows(editor.resize(later_size.value())))
  for page in pages {
    if shows_start(page, whole[0]) { expect page.has(warning) == whole.has(warning) }
  }

  // The ( spoils line 1. The refused save's message may leave the panel one row, ending in "…".
  rows = answer_rows(editor.press("({ctrl_s}"))
  has_warning = rows.any(row => row.starts_with(warning.replace("8", "1")))
  expect has_warning == (asked is not :bad_question)
}
