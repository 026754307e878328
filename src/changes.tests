import ./drawn_zones { DrawnZone, Layout, Statement }

fn rows_between(before: Str, after: Str) -> List<Row> {
  origin = records.guess_origin("x.com.zone")
  compare(records.read(before, origin), records.read(after, origin)).rows()
}

fn summary(before: Str, after: Str) -> List<Text> {
  rows_between(before, after).map(row => "{row.kind.sign} {row.text}")
}

const zone = "$TTL 1h\n@ SOA . . 1 2 3 4 5\n MX 10 mail\nmail AAAA 2001:db8::1\n TXT hi\n"

test "writing the same records another way changes nothing" {
  respelled = """
    ; a new comment
    $ORIGIN com.
    Mail.X 3600 IN txt "hi"
    mail.x.com. 60m AAAA 2001:DB8:0::1 ; and another
    x IN 1h MX ( 10
      MAIL.x )
    x 1h MX 10 mail.x
    x 1h SOA . . 99 2s 3 4 5
    """
  expect summary(zone, respelled).is_empty()
}

expect summary(zone, zone.replace("10 mail", "10 mail.net"))
  == ["- x.com. 1h MX 10 mail.x.com.", "+ x.com. 1h MX 10 mail.net.x.com."]

expect summary(zone, zone.replace("hi", "Hi")).size == 2
expect summary(zone, zone.replace("4 5", "4 6"))[1] == "+ x.com. 1h SOA . . (serial) 2 3 4 6"

expect summary(`a 1 HTTPS 1 . alpn= "h2"`, `a 1 HTTPS 1 . alpn="h2"`).size == 2

test "a new line changes the records that inherit from it" {
  expect summary(zone, zone.replace(" MX", "ftp TXT a\n MX")) == [
    "+ ftp.x.com. 1h MX 10 mail.x.com.",
    `+ ftp.x.com. 1h TXT "a"`,
    "- x.com. 1h MX 10 mail.x.com.",
  ]
  expect summary(zone, zone.replace(" TXT", "$TTL 5m\n TXT")) == [`~ mail.x.com. 1h → 5m TXT "hi"`]
}

test "a line that isn't understood counts by its words and what it inherits" {
  expect summary("$INCLUDE a", "$INCLUDE   a ; note").is_empty()
  expect summary("$INCLUDE a", "$INCLUDE b")
    == ["- not understood: $INCLUDE a", "+ not understood: $INCLUDE b"]
  expect summary("$INCLUDE a", each("$ORIGIN y\n$INCLUDE a", "$TTL 1\n$INCLUDE a")).size == 2
  expect summary("a 1 NS .\nb NS .\n NEW 1", "b 1 NS .\na NS .\n NEW 1").size == 2
  expect summary("a 1 TXT \"b", "a 1 TXT \"b\" )").size == 2
}

test "an $INCLUDE changes when it's moved below another name" {
  expect summary("@ 1 NS .\n$INCLUDE mail\nftp NS .", "@ 1 NS .\nftp NS .\n$INCLUDE mail") == [
    "- not understood: $INCLUDE mail (origin x.com., name x.com., lifetime 1s)",
    "+ not understood: $INCLUDE mail (origin x.com., name ftp.x.com., lifetime 1s)",
  ]
}

test "every change is in exactly one row" (before: List<(Bool, u8)>, after: List<(Bool, u8)>) {
  rows = rows_between(lines(before), lines(after))
  (had, has) = (Set.of(lines(before).lines()), Set.of(lines(after).lines()))
  expect rows.count(row => row.kind is not :added) == had.difference(has).size
  expect rows.count(row => row.kind is not :removed) == has.difference(had).size
}

fn lines(choices: [(Bool, u8)]) -> Text {
  choices.map(((text, lifetime)) => "a {lifetime % 4} TXT {text}\n").join("")
}

expect tally([]) == "No records changed."

expect tally(rows_between(zone, zone.replace("1h", "2h") + "a NS ."))
  == "Records: 1 added, 4 with a new lifetime."

// Each row has some types, and two records' data that differ in every word.
const samples: List<(Text, Text, Text)> = [
  ("A", "192.0.2.1", "192.0.2.2"),
  ("AAAA", "::ffff:192.0.2.1", "::192.0.2.1"),
  ("CNAME DNAME NS PTR", "a", "a."),
  ("MX AFSDB KX RT", "1 a", "2 a."),
  ("SRV", "1 2 3 a", "4 5 6 a."),
  ("TXT SPF HINFO", "a b", `A ""`),
  ("CAA", "0 issue a", "128 iodef A"),
  ("URI", "1 2 a", "3 4 A"),
  ("RP", "a b", "a. b."),
  ("NAPTR", "1 2 u s r a", "3 4 s t R a."),
  ("HTTPS SVCB", "1 a alpn=h2 port=1", "2 a. alpn=H2 port=2"),
  ("SSHFP", "1 2 ab cd", "3 4 ac ce"),
  ("TLSA SMIMEA DS CDS", "1 2 3 ab cd", "4 5 6 ac ce"),
  ("DNSKEY CDNSKEY", "256 3 13 abcd efgh", "257 4 8 Abcd Efgh"),
  ("DHCID OPENPGPKEY", "abcd efgh", "Abcd Efgh"),
  ("RRSIG", "A 13 2 1h 20 10 7 a abcd", "MX 8 3 2h 21 11 8 a. Abcd"),
  ("NSEC", "a A MX", "a. NS TXT"),
  ("CERT CSYNC LOC NSEC3 NSEC3PARAM ZONEMD", "1 2 3 4", "5 6 7 8"),
]

test "every word of every type's data counts, and so do its name, lifetime and type" {
  for (kinds, first, second) in samples {
    for kind in kinds.words() {
      line = "a 1 {kind} {first}"
      var edited: List<Text> = ["b 1 {kind} {first}", `a 1 TYPE999 \# 0`]
      for other_kind in kinds.words() {
        if other_kind != kind { edited.push("a 1 {other_kind} {first}") }
      }

      for at, new_word in second.words().list() {
        var words = first.words().list()
        words[at] = new_word
        edited.push("a 1 {kind} {words.join(" ")}")
      }

      for other in edited {
        rows = summary(line, other)
        expect rows.size == 2 and not rows.any(row => row.contains("not understood"))
      }

      expect rows_between(line, "a 2 {kind} {first}").map(row => row.kind) == [:retimed]
    }
  }
}

// Each row has the ways to write one meaning, by RFC 9460 and RFC 3597.
const spellings: List<List<Text>> = [
  ["HTTPS 1 . alpn=h2", `HTTPS 1 . alpn="h2"`, `HTTPS 1 . (alpn=\1042)`],
  [`HTTPS 1 . alpn= "h2"`],
  ["HTTPS 1 . alpn=h2 port=1", `HTTPS 1 . port="1" alpn="h2"`],
  [`HTTPS 1 . alpn="h2 port=1"`, `HTTPS 1 . alpn=h2\ port=1`],
  ["SVCB 1 . key9", "SVCB 1 . key9=", `SVCB 1 . key9=""`],
  ["SVCB 1 ."],
  [`CAA \# 2 abcd`, `TYPE257 \# 02 AB cd`],
  [`CAA \# 2 abce`],
  [`CAA \# 0`, `CAA \# 00`],
]

test "parameters and raw data change just when their meaning does" {
  for one in spellings {
    for other in spellings {
      expect one.all(before => {
        other.all(after => summary("a 1 {before}", "a 1 {after}").is_empty() == (one == other))
      })
    }
  }
}

test "a type's number is another way to write it" {
  (number, record) = each(
    (1, "A 192.0.2.1"),
    (2, "NS b"),
    (5, "CNAME b"),
    (6, "SOA b c 1 2 3 4 5"),
    (12, "PTR b"),
    (15, "MX 1 b"),
    (28, "AAAA ::1"),
    (33, "SRV 1 2 3 b"),
    (39, "DNAME b"),
    (43, "DS 1 2 3 ab"),
    (46, "RRSIG A 13 2 1h 20 10 7 b abcd"),
    (47, "NSEC b A"),
  )
  expect summary("a 1 {record}", "a 1 TYPE{number}{record[record.find_or_end(' ')..]}").is_empty()
}

// Writes each record that a zone was drawn to have, as a summary would.
fn described(drawn: DrawnZone) -> Set<Text> {
  Set.of(
    drawn.meanings("(serial)").map(meant => "{meant.owner} {meant.lifetime.shown} {meant.content}")
  )
}

// Returns the old and the new records that the summary names.
fn summarized(before: DrawnZone, after: DrawnZone) -> (List<Text>, List<Text>) {
  origin = records.FirstOrigin.given(names.full(drawn_zones.first_origin))
  var old_records = List<Text>(), new_records = List<Text>()
  for row in compare(records.read(before.text(1), origin), records.read(after.text(2), origin))
      .rows() {
    if row.text.starts_with("not understood") { continue }
    match row.kind {
      :removed => old_records.push(row.text)
      :added => new_records.push(row.text)
      :retimed => {
        words = row.text.split(' ').list()
        old_records.push("{words[0]} {words[1]} {words[4..].join(" ")}")
        new_records.push("{words[0]} {words[3..].join(" ")}")
      }
    }
  }

  (old_records.sorted(), new_records.sorted())
}

type Edit = rewrite(Statement) | lay_out(Layout) | remove | swap_with_top | copy_over_top

test "the summary of edits to a drawn zone has just the records whose meaning changed" (
  before: DrawnZone,
  edits: [(u8, Edit); 2],
) {
  var after = before
  for (place, change) in edits {
    if after.entries.is_empty() { break }
    at = Int(place) % after.entries.size
    match change {
      :rewrite(statement) => after.entries[at].statement = statement
      :lay_out(layout) => after.entries[at].layout = layout
      :remove => _ = after.entries.remove(at)
      :swap_with_top => after.entries.swap(0, at)
      :copy_over_top => after.entries[0] = after.entries[at]
    }
  }

  (had, has) = (described(before), described(after))
  expect summarized(before, after)
    == (had.difference(has).keys().sorted(), has.difference(had).keys().sorted())
}

test "a line that isn't read changes whenever a record in its place would" (before: DrawnZone) {
  set_time_limit(120s)
  for at in 0..before.entries.size {
    var after = before
    _ = after.entries.remove(at)
    (had, has) = ("a 1 NS .\n{before.text(1)}\n", "a 1 NS .\n{after.text(1)}\n")
    if not summary("{had} PTR probe", "{has} PTR probe").any(row => row.contains("probe")) {
      continue
    }

    for line in ["$INCLUDE probe", " NEW probe"] {
      expect summary(had + line, has + line).any(row => row.contains("probe"))
    }
  }
}
