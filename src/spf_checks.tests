import ./drawn_mail { Host, World }
import ./mail_checks
import ./test_zones { marks_in, messages_in, mail_zone_with }

fn messages(terms: Str, added: Str = "") -> Text { messages_in(mail_zone_with(added, terms)) }

test "a term that breaks the syntax is an error, which quotes it" {
  (strings, message) = each(
    (`"v=spf1 ipv4:192.0.2.9 -all"`, `"ipv4:192.0.2.9" isn't one that SPF has.`),
    (`"v=spf1 include:_spf -all"`, `"include:_spf" needs a full domain name.`),
    (
      `"v=spf1 ip4:192.0.2.8" "ip4:192.0.2.9 -all"`,
      `"ip4:192.0.2.8ip4:192.0.2.9" needs one IPv4 address.`,
    ),
    (`v=spf1\ mx -all`, `"mx-all" isn't one that SPF has. Are its straight quotes missing?`),
  )

  zone = mail_zone_with("news TXT {strings}")
  expect marks_in(zone) == "11 E" and messages_in(zone) == "E The SPF term {message}"
}

expect marks_in(mail_zone_with(`news TXT "v=spf1 ip4:192.0" ".2.8/31"`)) == ""

test "a term that all cuts off gets only a warning" {
  expect marks_in(mail_zone_with(`news TXT "v=spf1 -all include:mail.example.com"`)) == "11 W"
  term = each("include:example.com", "include:example.net", "ptr", "+all")
  expect messages("-all {term}") == "W \"{term}\" is never used, since it comes after \"all\"."
  expect messages("redirect=example.com -all")
    == `W "redirect=example.com" is never used, since the record has "all".`
}

test "an include or a redirect needs an SPF record, unless an $INCLUDE may supply it" {
  expect marks_in(mail_zone_with(`news TXT "v=spf1 include:mail.example.com -all"`)) == "11 E"

  name = "{each("mail", "nope", "alias")}.example.com"
  term = "{each("include:", "Redirect=")}{name}{each("", ".")}"
  expect messages(term, "alias CNAME mail")
    == "E \"{term}\" needs an SPF record, and {name}. has none."
  expect marks_in(mail_zone_with(each("$INCLUDE more", "$GENERATE 1-2 a$ TXT t"), term))
    == "8 ?, 11 ?"
}

test "an unchecked name, ptr and a macro each get a ?" {
  expect messages("mx include:_spf.example.net ip4:192.0.2.9 -all")
    == `? Unchecked: _spf.example.net. is outside the zone. The term is "include:_spf.example.net".`

  added = "sub NS ns1\nold DNAME mail\nalias CNAME example.net."
  name = each("example.net", "sub.example.com", "a.old.example.com", "alias.example.com", `%{d}`)
  term = each("include:", "redirect=", "a:", "mx:", "exists:") + name
  expect marks_in(mail_zone_with(added, term)) == "8 ?, 13 ?"
}

expect marks_in(mail_zone_with("", each("ptr", "ptr:example.com"))) == "8 ?"
expect messages(each("exp=example.net", `exp=%{i}.a.b`, "exp=no.example.com", `x=%{i}`)) == ""
expect marks_in(mail_zone_with("@ MX 5 mx.example.net.")) == "11 ?"
expect messages("a:nope.example.com exists:example.com") == ""

test "a loop is marked on each record that leads into it, through aliases and wildcards" {
  (terms, alias) = ("include:spf.example.com ~all", "spf CNAME x.pool.example.com.")
  sound = `*.pool TXT "v=spf1 -ip4:192.0.2.9 ip4:192.0.2.0/24 -all"`
  expect messages(terms, "{alias}\n{sound}") == ""

  back = `TXT "v=spf1 redirect=example.com"`
  zone = mail_zone_with("{alias}\n*.pool {back}\nnews {back}", terms)
  expect marks_in(zone) == "8 E, 12 E, 13 E"
  expect messages_in(zone).starts_with(`E "include:spf.example.com" leads into a loop of SPF`)
}

expect messages("include:a.example.com", "a CNAME a")
  .starts_with(`E "include:a.example.com" leads into an alias loop.`)

test "lookups count each time that they're reached" {
  (twice, added) = ("include:b.example.com ".repeat(2), "b TXT \"v=spf1 a a a a\"\nb A 192.0.2.3")
  expect messages("{twice}ip4:192.0.2.9 exp=example.com -all", added) == ""
  expect marks_in(mail_zone_with(added, "{twice}-all mx")) == "8 W"
  expect marks_in(mail_zone_with(added, each("{twice}mx -all", "mx {twice}-all"))) == "8 E"
  expect messages("{twice}mx a -all", added)
    == `E This needs more than ten lookups, which is SPF's limit. "mx" takes it over.`
}

test "each kind of lookup counts, even if it's unchecked" {
  term = each("a", "mx", "ptr", `exists:%{i}`, "include:example.net", "redirect=example.net")
  expect not messages("{"a ".repeat(9)}{term}").contains("ten lookups")
  expect messages("{"a ".repeat(10)}{term}").contains("ten lookups")
}

test "a count that doubles with each record doesn't overflow" {
  var added = "n0 TXT v=spf1\n"
  for number in 1..=100 {
    added.add("n{number} TXT \"v=spf1{" include:n{number - 1}.example.com".repeat(2)}\"\n")
  }

  expect marks_in(mail_zone_with(added)).count("E") == 98
}

test "loops and counts are those found by following every path" (world: World) {
  zone = mail_zone_with(world.text())
  found = mail_checks.check(zone)
  for host in Host.all {
    site = world.sites[Int(host)]
    if site.setup is :alias(_) | :two_records { continue }

    owner = names.resolve(host.owner, zone.apex)
    own = found.filter(problem => zone.listing.record_at(problem.line)?.owner == owner)
    count = world.count_lookups(site)
    expect own.any(problem => problem.message.contains("loop of SPF")) == (count is none)
    expect own.any(problem => problem.message.contains("ten lookups"))
      == (count is some(lookups) and lookups > 10)
  }
}
