import clock { FakeClock }
import system { FakeDisk }
import /test/key_codes { ctrl_s, retype }
import ./test_editor { on_disk, open }
import ./test_zones { guessed, mail_zone, mail_zone_with, marks_in, messages_in, plain_zone }

with Clock = FakeClock.new(), Fs, Disk, FileInfo, FileControl = FakeDisk.new()

fn marks(added: Str) -> Text { marks_in(mail_zone_with(added)) }

fn messages(added: Str) -> Text { messages_in(mail_zone_with(added)) }

expect marks("") == ""

test "two SPF records at one name are both marked" {
  expect marks(`@ TXT "V=SPF1 ip4:192.0.2.9 ~all"`) == "8 E, 11 E"
  expect marks(each(`@ TXT "v=spf1 MX -all"`, `@ TXT "v=spf1 mx" " -all"`)) == "8 E, 11 E"
  expect messages("@ TXT v=spf1\n@ TXT \"v=spf1 mx -all\"").lines() == [
    "E A name can have only one SPF record, and there's another on line 11.",
    "E A name can have only one SPF record, and there's another on line 8. "
      + "Are its straight quotes missing?",
    "E A name can have only one SPF record, and there's another on line 11.",
  ]
}

test "a repeat, or a record of another kind, isn't a second SPF record" {
  expect marks(each(`@ TXT "v=spf1 mx -all"`, `@ TXT v=spf1\ mx\032-all`)) == ""
  expect marks(each(`@ SPF "v=spf1 -all"`, `@ TXT "see v=spf1"`, `@ TXT "v=DKIM1; p="`)) == ""
}

test "a second SPF record takes a y to save, but a repeat doesn't" {
  second = `@ TXT "V=SPF1 ip4:192.0.2.9 ~all"`
  var editor = open(mail_zone(100))
  expect test_editor.marks(editor.press(retype(11, second))) == ["8 E", "11 E"]
  expect editor.press("{ctrl_s}\r").contains("2 errors") and on_disk() == mail_zone(100)
  _ = editor.press("y")
  expect on_disk() == "{mail_zone(101)}{second}\n"

  repeat = mail_zone().lines()[7]
  expect test_editor.marks(open(mail_zone(100)).press("{retype(11, repeat)}{ctrl_s}\r")).is_empty()
  expect on_disk() == "{mail_zone(100)}{repeat}\n"
}

test "a name may have one DMARC record, and any number of DKIM records" {
  dmarc = "_dmarc TXT \"v=DMARC1; p=none\"\n"
  expect marks(dmarc + dmarc) == ""
  expect marks(dmarc + dmarc.replace("none", "reject")) == "11 E, 12 E"
  expect marks("s TXT \"v=DKIM1; p=\"\n TXT \"v=DKIM1; p=QUJD\"") == ""
}

test "text that receivers would pass over is an error" {
  expect messages("news TXT v=spf1 mx -all")
    == `E "v=spf1mx-all" needs a space after v=spf1, or receivers ignore it. `
      + "Are its straight quotes missing?"
  expect messages("news TXT “v=spf1 mx -all”")
    == "E The text begins with a curly quote, so receivers ignore it. "
      + "Are its straight quotes missing?"
  expect messages("news TXT \"{each("“", "”", "‘", "’", "„")}V=DMARC1; p=none\"")
    == "E The text begins with a curly quote, so receivers ignore it."
  expect marks(each(`@ TXT " v=spf1 -all"`, `@ TXT "v=spf1\009-all"`)) == "11 E"
  expect marks(each("news TXT “hello”", "news TXT “", `news TXT ""`)) == ""
}

test "a record that's cut off at an unquoted semicolon asks about quotes" {
  expect messages("_dmarc TXT v=DMARC1; p=reject")
    == "E A DMARC record needs a p= of none, quarantine or reject. Are its straight quotes missing?"
  expect messages("s1._domainkey TXT v=DKIM1; p=QUJD")
    == "E A DKIM record needs a p= with its key. Are its straight quotes missing?"
}

test "only an error asks about quotes" {
  record = `@ TXT v=spf1 " include:nope.example.com -all mx"`
  lack = `"include:nope.example.com" needs an SPF record, and nope.example.com. has none.`
  unused = `W "mx" is never used, since it comes after "all".`
  expect messages_in(Zone.new(plain_zone() + record, guessed))
    == "E {lack} Are its straight quotes missing?\n{unused}"

  partial = "{plain_zone()}{record}\n$INCLUDE extra.inc"
  expect test_editor.marks(open(partial).press("")) == ["8 W", "9 ?"]
  expect messages_in(Zone.new(partial, guessed))
    .starts_with("{unused}\n? Unchecked: as far as this editor reads, {lack}\n")
}

test marks {
  `_dmarc TXT "v=DMARC1; p=reject"`                  => ""
  `_dmarc.a TXT "v=dmarc1;pct=5; P = Quarantine ;"`  => ""
  `_dmarc TXT "v=DMARC1; sp=reject"`                 => "11 E"
  `_dmarc TXT "v=DMARC1 p=reject"`                   => "11 E"
  `_dmarc TXT "v=DMARC1; p="`                        => "11 E"
  `acme.net._report._dmarc TXT "v=DMARC1"`           => ""
  `*._report._dmarc.a TXT "v=DMARC1"`                => ""
  `_report._dmarc TXT "v=DMARC1"`                    => "11 E"
  `a.x_report._dmarc TXT "v=DMARC1"`                 => "11 E"
  `s1._domainkey TXT "v=DKIM1; p=QU" "JD"`           => ""
  `s1._domainkey TXT "v=DKIM1; p="`                  => ""
  `s1._domainkey TXT "v=DKIM1; p = Q+/D QQ= =; t=y"` => ""
  `s1._domainkey TXT "v=DKIM1; p=QUJDR"`             => "11 E"
  `s1._domainkey TXT "v=DKIM1; p=QUI"`               => "11 E"
  `s1._domainkey TXT "v=DKIM1; p=Q==="`              => "11 E"
  `s1._domainkey TXT "v=DKIM1; p=QQ==QUJD"`          => "11 E"
  `s1._domainkey TXT "v=DKIM1; p=QU-_"`              => "11 E"
}

expect messages(`_dmarc TXT "v=DMARC1; p=rejected"`).ends_with(`but has "p=rejected".`)
expect messages(`s TXT "v=DKIM1; p=QUJDR"`) == `E The DKIM key "p=QUJDR" isn't valid base64.`
expect messages("s TXT \"v=DKIM1; p={"A".repeat(201)}\"").contains("\"p={"A".repeat(40)}…\"")

test "a DMARC record needs a _dmarc label, or an alias that leads to it" {
  policy = `TXT "v=DMARC1; p=none"`
  expect marks("{each("@", "dmarc", "x_dmarc", `a\._dmarc`, "*")} {policy}") == "11 W"
  aliases = "_dmarc CNAME b\nb CNAME a.pool.example.com."
  expect marks("{each("a.pool", "*.pool")} {policy}\n{aliases}") == ""
  expect marks("a {policy}\n_dmarc CNAME mail\nb PTR a") == "11 W"
}
