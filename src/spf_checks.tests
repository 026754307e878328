import ./mail_zones { marks_in, messages_in, zone_with }

fn messages(terms: Str, added: Str = "") -> Text { messages_in(zone_with(added, terms)) }

test "a term that breaks the syntax is an error, which quotes it" {
  (strings, message) = each(
    (`"v=spf1 ipv4:192.0.2.9 -all"`, `"ipv4:192.0.2.9" isn't one that SPF has.`),
    (`"v=spf1 include:_spf -all"`, `"include:_spf" needs a full domain name.`),
    (
      `"v=spf1 ip4:192.0.2.8" "ip4:192.0.2.9 -all"`,
      `"ip4:192.0.2.8ip4:192.0.2.9" needs one IPv4 address.`,
    ),
    (`v=spf1\ mx -all`, `"mx-all" isn't one that SPF has. Are its straight quotes missing?`),
  )

  zone = zone_with("news TXT {strings}")
  expect marks_in(zone) == "9 E" and messages_in(zone) == "E The SPF term {message}"
}

expect marks_in(zone_with(`news TXT "v=spf1 ip4:192.0" ".2.8/31"`)) == ""

test "a term that all cuts off gets only a warning" {
  expect marks_in(zone_with(`news TXT "v=spf1 -all include:mail.example.com"`)) == "9 W"
  term = each("include:example.com", "include:example.net", "ptr", "+all")
  expect messages("-all {term}") == "W \"{term}\" is never used, since it comes after \"all\"."
  expect messages("redirect=example.com -all")
    == `W "redirect=example.com" is never used, since the record has "all".`
}
