import ./questions

// Returns each row's name and data, the last name and how the lookup ended.
fn look_up(lines: Str, typed: Str) -> (List<Text>, Text, Ending) {
  zone = Zone.new("$TTL 1\n{lines}", :given(names.full("example")))
  question = questions.read(zone, typed)
  :records(kind) = question.topic else panic("it asks for records")
  found = answer(zone, question.name, kind)
  rows = found.rows.map(row => {
    "{row.name.text} {zone.listing.records[row.record].content.spelled_out()}"
  })

  (rows, found.last_name.text, found.ending)
}

const chain = "a CNAME B\nb CNAME c\nc A 192.0.2.1\n TXT t"

expect look_up(chain, "A a")
  == (
    ["a.example. b.example.", "b.example. c.example.", "c.example. 192.0.2.1"],
    "c.example.",
    :answered,
  )

expect look_up(chain, "a CNAME") == (["a.example. b.example."], "a.example.", :answered)
expect look_up(chain, each("c", "c any")).0 == ["c.example. 192.0.2.1", `c.example. "t"`]
expect look_up(chain, "a MX").2 == :no_records
expect look_up(chain, "d").2 == :no_such_name
expect look_up(chain, "c.google.com") == ([], "c.google.com.", :unchecked(:outside))

test "an alias's own NSEC and RRSIG answer, and not its target's" {
  lines = "a CNAME b\n NSEC b CNAME\n RRSIG CNAME 13 2 1 2 1 7 @ AA==\nb NSEC @ NSEC"
  (rows, last_name, ending) = look_up(lines, each("a NSEC", "a RRSIG"))
  expect rows.size == 1 and last_name == "a.example." and ending == :answered
}

expect look_up(`@ TYPE257 \# 8 000569737375653b`, "@ CAA").2 == :answered

// From IANA's registry. The checks need the plain data of the types that aren't here.
const numbered_types = """
  13=HINFO 16=TXT 17=RP 18=AFSDB 21=RT 29=LOC 35=NAPTR 36=KX 37=CERT 43=DS 44=SSHFP 46=RRSIG
  47=NSEC 48=DNSKEY 49=DHCID 50=NSEC3 51=NSEC3PARAM 52=TLSA 53=SMIMEA 59=CDS 60=CDNSKEY
  61=OPENPGPKEY 62=CSYNC 63=ZONEMD 64=SVCB 65=HTTPS 99=SPF 256=URI 257=CAA 65280=type065280
  """

test "a record is found by its type's name or number, whichever it's written with" {
  for pair in numbered_types.words() {
    spellings = "TYPE{pair}".split('=').map(word => "{word}")
    for written in spellings {
      for asked in spellings {
        expect look_up("a {written} \\# 1 00", "a {asked}").0 == [`a.example. \# 1 00`]
      }
    }
  }
}

expect look_up("a CNAME a", "a") == (["a.example. a.example."], "a.example.", :alias_loop)
expect look_up("a CNAME b\nb CNAME c\nc CNAME b", "a").2 == :alias_loop
expect look_up("* CNAME gone", "a").2 == :alias_loop

test "a name outside the zone is unchecked, even if the file has a record for it" {
  expect look_up("a CNAME b.net.\nb.net. A 192.0.2.1", "a")
    == (["a.example. b.net."], "b.net.", :unchecked(:outside))
}

test "a delegation hides all that's below it but its DS" {
  lines = "sub NS ns.sub\n DS 1 2 3 ab\nns.sub A 192.0.2.1\nx.sub NS ns"
  expect look_up(lines, each("sub A", "ns.sub A", "a.x.sub", "x.sub DS")).2
    == :unchecked(:delegated(names.full("sub.example")))
  expect look_up(lines, "sub DS").2 == :answered
}

expect look_up("old DNAME new", "a.old").2 == :unchecked(:renamed(names.full("old.example")))
expect look_up("old DNAME new", "old").2 == :answered

test "the wildcard examples in RFC 4592, section 2.2.1" {
  lines = """
    @ NS ns.example.com.
    * TXT "this is a wildcard"
    * MX 10 host1
    sub.* TXT "this is not a wildcard"
    host1 A 192.0.2.1
    _ssh._tcp.host1 SRV 0 0 22 host1
    _ssh._tcp.host2 SRV 0 0 22 host2
    subdel NS ns.example.com.
    """
  expect look_up(lines, "host3.example. MX").0 == ["host3.example. 10 host1.example."]
  expect look_up(lines, "host3.example. A").2 == :no_records
  expect look_up(lines, "foo.bar.example. TXT").2 == :answered
  expect look_up(lines, each("host1 MX", "sub.* MX", "host2 MX")).2 == :no_records
  expect look_up(lines, each("_telnet._tcp.host1 SRV", "ghost.* MX")).2 == :no_such_name
  expect look_up(lines, "host.subdel A").2 is :unchecked(:delegated(_))
}

test "the root zone can have a wildcard" {
  zone = Zone.new("* 1 TXT t", :given(names.root()))
  expect answer(zone, names.full("a.b")).ending == :answered
}
