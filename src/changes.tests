fn rows_between(before: Str, after: Str) -> List<Row> {
  origin = records.guess_origin("x.com.zone")
  compare(records.read(before, origin), records.read(after, origin)).rows()
}

fn summary(before: Str, after: Str) -> List<Text> {
  rows_between(before, after).map(row => "{row.kind.sign} {row.text}")
}

const zone = "$TTL 1h\n@ SOA . . 1 2 3 4 5\n MX 10 mail\nmail AAAA 2001:db8::1\n TXT hi\n"

test "writing the same records another way changes nothing" {
  respelled = """
    ; a new comment
    $ORIGIN com.
    Mail.X 3600 IN txt "hi"
    mail.x.com. 60m AAAA 2001:DB8:0::1 ; and another
    x IN 1h MX ( 10
      MAIL.x )
    x 1h MX 10 mail.x
    x 1h SOA . . 99 2s 3 4 5
    """
  expect summary(zone, respelled).is_empty()
}

expect summary(zone, zone.replace("10 mail", "10 mail.net"))
  == ["- x.com. 1h MX 10 mail.x.com.", "+ x.com. 1h MX 10 mail.net.x.com."]

expect summary(zone, zone.replace("hi", "Hi")).size == 2
expect summary(zone, zone.replace("4 5", "4 6"))[1] == "+ x.com. 1h SOA . . (serial) 2 3 4 6"

test "a new line changes the records that inherit from it" {
  expect summary(zone, zone.replace(" MX", "ftp TXT a\n MX")) == [
    "+ ftp.x.com. 1h MX 10 mail.x.com.",
    `+ ftp.x.com. 1h TXT "a"`,
    "- x.com. 1h MX 10 mail.x.com.",
  ]
  expect summary(zone, zone.replace(" TXT", "$TTL 5m\n TXT")) == [`~ mail.x.com. 1h → 5m TXT "hi"`]
}

test "a line that isn't understood counts by its words and what it inherits" {
  expect summary("$INCLUDE a", "$INCLUDE   a ; note").is_empty()
  expect summary("$INCLUDE a", "$INCLUDE b")
    == ["- not understood: $INCLUDE a", "+ not understood: $INCLUDE b"]
  expect summary("$INCLUDE a", each("$ORIGIN y\n$INCLUDE a", "$TTL 1\n$INCLUDE a")).size == 2
  expect summary("a 1 NS .\nb NS .\n NEW 1", "b 1 NS .\na NS .\n NEW 1").size == 2
  expect summary("a 1 TXT \"b", "a 1 TXT \"b\" )").size == 2
}

test "every change is in exactly one row" (before: List<(Bool, u8)>, after: List<(Bool, u8)>) {
  rows = rows_between(lines(before), lines(after))
  (had, has) = (Set.of(lines(before).lines()), Set.of(lines(after).lines()))
  expect rows.count(row => row.kind is not :added) == had.difference(has).size
  expect rows.count(row => row.kind is not :removed) == has.difference(had).size
}

fn lines(choices: [(Bool, u8)]) -> Text {
  choices.map(((text, lifetime)) => "a {lifetime % 4} TXT {text}\n").join("")
}

expect tally([]) == "No records changed."

expect tally(rows_between(zone, zone.replace("1h", "2h") + "a NS ."))
  == "Records: 1 added, 4 with a new lifetime."
