import ./drawn_zones { DrawnZone }

fn spelled(text: Str, origin: FirstOrigin = :unknown) -> List<Text> {
  read(text, origin).records.map(record => record.spelled_out())
}

fn mistakes(text: Str) -> List<(Size, Text)> {
  read(text, :unknown).unread.map(entry => (entry.line, entry.mistake else "not followed"))
}

test "the example in RFC 1035, section 5.3" {
  text = """
    @   IN  SOA     VENERA      Action\\.domains (
                                     20     ; SERIAL
                                     7200   ; REFRESH
                                     600    ; RETRY
                                     3600000; EXPIRE
                                     60)    ; MINIMUM

            NS      A.ISI.EDU.
            MX      10      VENERA

    VENERA  A       10.1.0.52
            A       128.9.0.32
    """
  expect spelled(text, :given(names.full("ISI.EDU"))) == [
    `isi.edu. 60 IN SOA venera.isi.edu. action\046domains.isi.edu. 20 7200 600 3600000 60`,
    "isi.edu. 60 IN NS a.isi.edu.",
    "isi.edu. 60 IN MX 10 venera.isi.edu.",
    "venera.isi.edu. 60 IN A 10.1.0.52",
    "venera.isi.edu. 60 IN A 128.9.0.32",
  ]
}

test "a lifetime comes from the record, or else $TTL, or else the last one written" {
  text = "a. 5 NS .\nb. NS .\n$TTL 1m\nc. in 7 NS .\nd. NS .\n$ttl 2m\n 9 IN NS .\n NS ."
  expect read(text, :unknown).records.map(record => (record.lifetime, record.lifetime_source)) == [
    (5, :written),
    (5, :earlier_record(0)),
    (7, :written),
    (60, :directive(2)),
    (9, :written),
    (120, :directive(5)),
  ]
}

test "a new origin changes relative names, but not an inherited one" {
  expect spelled("$ORIGIN x.\n$TTL 1\na NS b\n$ORIGIN sub\n; note\n NS b\n@ NS @")
    == ["a.x. 1 IN NS b.x.", "a.x. 1 IN NS b.sub.x.", "sub.x. 1 IN NS sub.x."]
}

test "an SOA's full name replaces a guessed origin, but not a stated one" {
  text = "real. 1 SOA . . 1 1 1 1 1\nwww NS ."
  expect spelled(text, each(:unknown, :guessed(names.full("x"))))[1] == "www.real. 1 IN NS ."
  expect spelled(text, :given(names.full("x")))[1] == "www.x. 1 IN NS ."
  expect spelled(text.replace("real.", "real"), :guessed(names.full("x")))[1] == "www.x. 1 IN NS ."
  expect spelled("$ORIGIN .\n{text}")[1] == "www. 1 IN NS ."
}

test "nothing is inherited past a line that can't be read" {
  expect spelled("a. 1 NS .\nb..c NS .\n NS .").size == 1
  expect spelled("$ORIGIN a.\n$ORIGIN b..\nwww 1 NS .").is_empty()
  expect spelled("$TTL 1\n$TTL soon\na. NS .").is_empty()
  expect spelled("a. 1 NS .\nb. 7x NS .\nc. NS .").size == 1
}

test "a mistyped $TTL isn't replaced by the SOA's minimum, or by another record's lifetime" {
  expect spelled("$TTL 1x\na. SOA . . 1 1 1 1 60\nb. 5 NS .\nc. NS .") == ["b. 5 IN NS ."]
}

expect mistakes("$TTL 1x\na. NS .")[1].1 == "The lifetime comes from line 1, which can't be read."

test "an SOA that can't be read still replaces a guessed origin" {
  soa = each("real. 1x SOA . . 1 1 1 1 1", "real. 1 SOA . . 1 1 1 1 1 )")
  expect spelled("{soa}\nwww 1 NS .", :guessed(names.full("x"))) == ["www.real. 1 IN NS ."]
}

test "a line whose data is wrong still hands down its name" {
  expect spelled("a. 1 NS .\nb. {each("A 1.2", "TXT \"open", "BOGUS")}\n NS .")[1] == "b. 1 IN NS ."
}

test "a line that can't be read still hands down its lifetime" {
  broken = each("b. 7 A 1.2", "b. 7 TXT \"open", "b. IN 7 NS . )", "b..c 7 NS .")
  expect spelled("a. 1 NS .\n{broken}\nc. NS .") == ["a. 1 IN NS .", "c. 7 IN NS ."]
}

test "a directive with a stray bracket still ends the one before it" {
  expect spelled("$ORIGIN a.\n$ORIGIN b. )\nwww 1 NS .") == ["www.b. 1 IN NS ."]
}

expect spelled("$ORIGIN x.\na 1 type5 b") == ["a.x. 1 IN CNAME b.x."]
expect mistakes("a. 1 TYPE999 b")[0].1.starts_with(`Expected \# and`)

expect mistakes("a. 1 NS .\n www A 192.0.2.1")
  == [(1, "Expected a type such as A or MX, but found www. A name can't be indented.")]

expect mistakes("a. NS .")[0].1.starts_with("This record has no lifetime.")
expect mistakes("www 1 NS .")[0].1.starts_with("The name www needs an origin")
expect mistakes("a. 1 CH NS .") == [(0, "Expected a type such as A or MX, but found CH.")]

expect mistakes("$INCLUDE a\n$FOO")
  == [(0, "not followed"), (1, "There's no directive called $FOO.")]

expect guess_origin(each("db.a.com", "a.com.zone", "a.com.db")) == :guessed(names.full("a.com"))
expect guess_origin(each("zone.txt", "my.zone", "db.192.0.2", "db.a..b")) == :unknown

test "every entry is accounted for, whatever the text" (text: Text) {
  listing = read(text, :given(names.root()))
  expect listing.records.size + listing.directives.size + listing.unread.size
    == entries.split(text).size
}

test "a drawn zone reads as what it was drawn to mean" (zone: DrawnZone, serial: u32) {
  listing = read(zone.text(serial), :given(names.full(drawn_zones.first_origin)))
  expect listing.records.map(record => "{record.line}-{record.last_line} {record.spelled_out()}")
    == zone.meanings("{serial}").map(meant => {
      "{meant.line}-{meant.last_line} {meant.owner} {meant.lifetime.seconds} IN {meant.content}"
    })
}

test "a slip in a name, a lifetime or data never gives another record a new meaning" (
  zone: DrawnZone,
) {
  set_time_limit(120s)
  (text, origin) = (zone.text(41), FirstOrigin.given(names.full(drawn_zones.first_origin)))
  meant = Set.of(read(text, origin).records.map(record => (record.line, record.spelled_out())))
  for entry in entries.split(text) {
    for word in entry.words {
      // There's no telling what a mistyped keyword was meant to be.
      if word.text.upper_ascii()[..] is "$TTL" | "$ORIGIN" | "IN" | "SOA" { continue }
      end = word.at + word.text.size
      for record in read("{text[..end]}..{text[end..]}", origin).records {
        expect record.line == entry.line or meant.has((record.line, record.spelled_out()))
      }
    }
  }
}
