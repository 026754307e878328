// The zone that the tests of mail start from.
import ./checks
import ./records
import ./zones { Zone }

pub const mail_zone = """
  $ORIGIN example.com.
  $TTL 1h
  @ SOA ns1 hostmaster 100 2h 1h 2w 5m
  @ NS ns1
    MX 10 mail
  @ TXT "v=spf1 mx -all"
  ns1 A 192.0.2.1
  mail A 192.0.2.2

  """

// `added` starts on line 9, and `terms` are for the SPF record on line 6.
pub fn zone_with(added: Str, terms: Str = "mx -all") -> Zone {
  Zone.new(mail_zone.replace("mx -all", terms) + added, records.guess_origin("example.com.zone"))
}

// Gives every mark, after its line's number.
pub fn marks_in(zone: Zone) -> Text {
  checks.check(zone).map(problem => "{problem.line + 1} {problem.severity.mark}").join(", ")
}

// Gives every mark with its message, each on a line.
pub fn messages_in(zone: Zone) -> Text {
  checks.check(zone).map(problem => "{problem.severity.mark} {problem.message}").join("\n")
}
