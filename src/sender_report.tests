// What the lookup panel says about a sender.
import clock { FakeClock }
import system { FakeDisk }
import /test/key_codes { ctrl_t, retype }
import ./test_editor { marks, open }
import ./test_zones { mail_zone }

with Clock = FakeClock.new(), Fs, Disk, FileInfo, FileControl = FakeDisk.new()

test "a sender's verdict comes with its term and its line" {
  var editor = open(mail_zone())
  expect marks(editor.press("")).is_empty()
  for (question, answer) in [
    ("@ from 192.0.2.2", "The verdict is pass, by mx on line 8."),
    ("@ from 192.0.2.9", "The verdict is fail, by -all on line 8."),
    ("Example.com FROM 2001:db8::1", "The verdict is fail, by -all on line 8."),
    ("mail from 192.0.2.2", "The verdict is none: mail.example.com. has no SPF record."),
    ("from from 192.0.2.2", "The verdict is none: from.example.com. has no SPF record."),
    ("example.net. from 192.0.2.2", "Unchecked: example.net. is outside the zone."),
    ("@ from 192.0.2", "192.0.2 isn't an address"),
    ("@ from", "type NAME from ADDRESS"),
    ("@ from 192.0.2.2 x", "type NAME from ADDRESS"),
  ] {
    shown = editor.look_up(question)
    expect shown.contains(answer) and shown.contains("verdict") == answer.contains("verdict")
    expect not shown.contains("incomplete") and not shown.contains("relative")
  }
}

test "a sender that's left open shows its includes, and follows an edit" {
  text = mail_zone().replace("mx -all", "include:spf.example.com ~all")
    + "spf CNAME x.pool.example.com.\n*.pool TXT \"v=spf1 -ip4:192.0.2.9 ip4:192.0.2.0/24 -all\"\n"
  var editor = open(text, (80, 40))
  before = editor.press("{ctrl_t}@ from 192.0.2.7\r")
  expect marks(before).is_empty() and before.contains("pass, by ip4:192.0.2.0/24 on line 12.")
  expect before.contains("Through include:spf.example.com on line 8.")

  after = editor.press(retype(12, `*.pool TXT "v=spf1 redirect=example.com"`))
  expect marks(after) == ["8 E", "12 E"] and after.contains("The verdict is error")
  expect after.contains("Through redirect=example.com on line 12.")
}

test "a trial that no term decides says why" {
  (terms, reason, row) = each(
    ("include:_spf.example.net", "Unchecked: _spf.example.net. is outside the zone.", true),
    ("ptr", "Unchecked: ptr depends on", true),
    (`exists:%{i}`, "Unchecked: this editor doesn't expand a macro.", true),
    ("redirect=mail.example.com", "error: mail.example.com. has no SPF record.", true),
    ("a:x.example.com", "error: x.example.com. leads into an alias loop.", true),
    ("oops", `error: the record on line 8 can't be used. The SPF term "oops"`, false),
    ("a\"\n TXT \"v=spf1", "error: one name has two SPF records, on lines 8 and 9.", false),
    ("a", "neutral: no term on line 8 matches.", false),
  )

  shown = open(mail_zone().replace("mx -all", terms) + "x CNAME x").look_up("@ from ::1")
  expect shown.contains(reason) and shown.contains("Stopped at {terms} on line 8.") == row
}
