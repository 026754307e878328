import clock { FakeClock }
import system { FakeDisk }
import ./drawn_zones { DrawnZone }
import ./test_editor { marks, open }
import ./test_zones { plain_zone }

with Clock = FakeClock.new(), Fs, Disk, FileInfo, FileControl = FakeDisk.new()

const top = "@ 1 SOA . . 1 1 1 1 1\n NS ns.net.\n"

fn findings(text: Str) -> List<Text> {
  zone = Zone.new(text, :guessed(names.full("x.com")))
  check(zone).map(problem => "{problem.line + 1} {problem.severity.mark} {problem.message}")
}

expect findings("{top}a MX 1 b\n MX 2 c\n 5 TXT t").is_empty()
expect findings("; nothing\na 1 TXT t") == ["2 E The zone has no SOA that can be read."]
expect findings("@ 1 SOA . . 1 1 1 1 1") == ["1 E The zone has no NS record at its own name."]
expect findings("{top}a SOA . . 1 1 1 1 1") == ["3 E An SOA belongs at the zone's name, x.com."]
expect findings("{top}mail. TXT t") == ["3 E mail. is outside the zone, so it's ignored."]

expect findings("{top}a CNAME b\na CNAME c")
  == ["4 E A name can have only one CNAME, and there's another on line 3."]

expect findings("{top}a CNAME b\na CNAME B.x.com.").is_empty()

expect findings("{top}a MX 1 b\n 5 MX 2 c")
  == ["4 W The MX on line 3 has another lifetime, and servers use just one."]

expect findings("{top}sub NS ns.sub\nns.sub A 192.0.2.1\nsub MX 1 a")
  == ["5 W This is hidden by the NS at sub.x.com."]

expect findings("{top}old DNAME new\na.old TXT t")
  == ["4 W This is hidden by the DNAME at old.x.com."]

test "a missing dot in the zone's own name is caught" {
  text = each("$ORIGIN x.com\n{top}", top.replace("@", "x.com"))
  expect findings(text)[0].contains("The zone's name is x.com.x.com. Is a final dot missing")
}

// A second SOA is left out, since a save needs one serial to raise.
test "a copy of a record that has no error has none either" (drawn: DrawnZone) {
  (text, origin) = (drawn.text(41), names.full(drawn_zones.first_origin))
  zone = Zone.new(text, :given(origin))
  errors = check(zone).filter(problem => problem.severity is :error)
  copies = zone.listing.records
    .filter(record => record.kind != "SOA" and not errors.any(error => error.line == record.line))
    .map(record => "\n{record.spelled_out()}")
  found = check(Zone.new(text + copies.join(""), :given(origin)))
  expect found.filter(problem => problem.severity is :error) == errors
}

test "the SOA's name is compared with the file's, unless --origin is given" {
  text = each("$ORIGIN y.com.\n{top}", top.replace("@", "\ny.com."))
  expect findings(text) == [
    "2 W The SOA is for y.com. but the file is named for x.com. "
      + "If the SOA is right, start with --origin y.com.",
  ]

  expect findings(text.replace("y.com", "X.COM")).is_empty()
  expect check(Zone.new(text, each(:unknown, :given(names.full("y.com"))))).is_empty()
  expect check(Zone.new(text, :given(names.full("x.com")))).all(found => found.severity is :error)
}

// By RFC 1034, section 4.2.1, and RFC 4035, section 2.
test "a delegation hides all but its own records and its servers' addresses" {
  (record, belongs_at_cut, is_address) = each(
    ("NS ns.net.", true, false),
    ("DS 1 13 2 ab", true, false),
    ("NSEC z NS DS", true, false),
    ("RRSIG DS 13 3 1 2 1 7 @ AA==", true, false),
    ("A 192.0.2.1", false, true),
    ("AAAA 2001:db8::1", false, true),
    ("MX 1 a", false, false),
    ("DNSKEY 257 3 13 AA==", false, false),
  )

  (server, owner) = (each("sub", "ns.sub"), each("sub", "ns.sub", "www.sub"))
  belongs = (belongs_at_cut and owner == "sub") or (is_address and owner == server)
  expect findings("{top}sub NS {server}\n{owner} {record}").join("\n")
    == if belongs { "" } else { "4 W This is hidden by the NS at sub.x.com." }
}

test "a signed delegation with IPv6 glue has no mark" {
  delegation = "sub NS ns.sub\nns.sub AAAA 2001:db8::1\nsub DS 1 13 2 {"ab".repeat(32)}"
  expect marks(open(plain_zone() + delegation).press("")).is_empty()
}

test "only a line that stands for other records excuses a missing NS" {
  soa = top.lines()[0]
  expect findings("{soa}\n{each("$INCLUDE servers", "$GENERATE 1-2 @ NS ns$")}").is_empty()
  expect findings("{soa}\n{each("$INCLUD servers", "; $INCLUDE servers", "sub NS ns.net.")}")
    == ["1 E The zone has no NS record at its own name."]
}

test "NS records that an $INCLUDE may supply aren't reported missing" {
  expect marks(open(plain_zone().replace("  NS ns1", "$INCLUDE servers")).press("")) == ["6 ?"]
}
