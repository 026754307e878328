import ./drawn_mail { Host, Machine, Site, World }
import ./test_zones { mail_zone_with }

// Gives the verdict, and then each term that led to it, with its line.
fn ask(zone: Zone, name: Str, sender: Str) -> Text {
  address = addr.parse(sender) else panic("it's an address")
  outcome = try_sender(zone, names.resolve(name, zone.apex), address)
  var text: Text = outcome.ending.verdict()
  for step in outcome.path { text.add(" through {step.term} {step.line + 1}") }
  if outcome.last is some(step) { text.add(" by {step.term} {step.line + 1}") }
  text
}

fn tried(terms: Str, added: Str = "", sender: Str = "192.0.2.2") -> Text {
  ask(mail_zone_with(added, terms), "@", sender)
}

expect tried("mx -all", sender: each("192.0.2.2", "::ffff:192.0.2.2")) == "pass by mx 8"
expect tried("mx -all", sender: each("192.0.2.9", "2001:db8::1")) == "fail by -all 8"
expect ask(mail_zone_with(""), each("mail", "nope"), "192.0.2.2") == "none"

expect ask(mail_zone_with(`example.net. TXT "v=spf1 all"`), "example.net.", "192.0.2.2")
  == "unchecked"

expect ask(Zone.new(`lan. 1 TXT "v=spf1 all"`, :unknown), "@", "192.0.2.2") == "none"

expect tried("mx -all", `@ TXT "V=SPF1 ip4:192.0.2.9 ~all"`) == "error"
expect tried("mx -all", `@ TXT "v=spf1 mx -all"`) == "pass by mx 8"
expect tried("mx -all oops") == "error"

test "a term may be split between strings" {
  zone = mail_zone_with(`news TXT "v=spf1 ip4:192.0" ".2.8/31"`)
  expect ask(zone, "news", "192.0.2.9") == "pass by ip4:192.0.2.8/31 11"
  expect ask(zone, "news", "192.0.2.10") == "neutral"
}

test "a trial stops at a term that's unchecked, but not before" {
  term = each("include:_spf.example.net", "a:a.net", "mx:a.net", "exists:a.net", "ptr", `a:%{d}`)
  expect tried("mx {term} ip4:192.0.2.9 -all") == "pass by mx 8"
  expect tried("mx {term} ip4:192.0.2.9 -all", "", "192.0.2.9") == "unchecked by {term} 8"
}

test "mx matches if one server has the address, whatever the others are" {
  (outside, looping) = ("@ MX 5 mx.example.net.\n", "@ MX 5 loop\nloop CNAME loop\n")
  added = each(outside, looping, outside + looping, looping + outside)
  expect tried("mx -all", "{added}@ MX 9 ns1", each("192.0.2.1", "192.0.2.2")) == "pass by mx 8"
  expect tried("mx -all", added, "192.0.2.9")
    == if added == looping { "error by mx 8" } else { "unchecked by mx 8" }
}

expect tried("mx:mail.example.com -all", each("", "mail MX 0 .")) == "fail by -all 8"

test "each family has its own addresses and prefix lengths" {
  (added, sender) = ("mail AAAA 2001:db8::2", "2001:db8::3")
  expect tried("ip4:0.0.0.0/0 mx/0 ?mx/32//127", added, sender) == "neutral by ?mx/32//127 8"
  expect tried("ip6:::/0 mx//0 ~mx/31", added, "192.0.2.3") == "softfail by ~mx/31 8"
  expect tried("exists:six.example.com exists:ns1.example.com", "six AAAA ::1", sender)
    == "pass by exists:ns1.example.com 8"
}

test "an include matches only on a pass, through an alias and a wildcard" {
  (terms, alias) = ("include:spf.example.com ~all", "spf CNAME x.pool.example.com.\n")
  added = alias + `*.pool TXT "v=spf1 -ip4:192.0.2.9 ip4:192.0.2.0/24 -all"`
  expect tried(terms, added, "192.0.2.7")
    == "pass through include:spf.example.com 8 by ip4:192.0.2.0/24 12"
  expect tried("-{terms}", added, "192.0.2.7").starts_with("fail through -include")
  expect tried(terms, added, "192.0.2.9") == "softfail by ~all 8"
  expect tried(terms, alias + `*.pool TXT "v=spf1 redirect=example.com"`).starts_with("error")
}

test "a redirect comes last, and gives its record's verdict" {
  added = "a TXT \"v=spf1 redirect=b.example.com\"\nb TXT \"v=spf1 ~ip4:192.0.2.0/24\""
  path = "through redirect=a.example.com 8 through redirect=b.example.com 11"
  expect tried("redirect=a.example.com mx", added) == "pass by mx 8"
  expect tried("redirect=a.example.com", added) == "softfail {path} by ~ip4:192.0.2.0/24 12"
  expect tried("redirect=a.example.com", added, "::1") == "neutral {path}"
}

test "a name with no record to follow, or an alias loop, gives error" {
  term =
    each("include:mail", "redirect=no", "include:x", "a:x", "mx:x", "exists:x") + ".example.com"
  expect tried(term, "x CNAME x") == "error by {term} 8"
}

test "only an eleventh lookup that's reached gives error" {
  (twice, added) = ("include:b.example.com ".repeat(2), "b TXT \"v=spf1 a a a a\"\nb A 192.0.2.3")
  expect tried("{twice}-all", added) == "fail by -all 8"
  expect tried("mx {twice}-all", added) == "pass by mx 8"
  term = each("mx", "ptr", "include:example.net")
  expect tried("{twice}{term} -all", added) == "error by {term} 8"
}

test "a verdict is the model's, and stands whatever the name outside the zone holds" (
  world: World,
  outsides: [Site; 4],
) {
  zone = mail_zone_with(world.text())
  for host in Host.all {
    for sender in Machine.all {
      answer = ask(zone, names.full(host.name).text, sender.address)
      verdict = answer.cut(' ').0
      expect verdict == world.verdict(host, sender, none)
      if verdict == "unchecked" { continue }
      for outside in outsides { expect verdict == world.verdict(host, sender, outside) }
    }
  }
}
