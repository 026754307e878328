// The zone that tests start from, and the same with mail.
import ./checks
import ./records
import ./zones { Zone }

pub const path = "example.com.zone"
pub const guessed = records.guess_origin(path)

const dated_serial = 2024031502

// A zone of seven lines, with no marks. Its serial is alone on line 4.
pub fn plain_zone(serial: Int = dated_serial) -> Text {
  """
    $ORIGIN example.com.
    $TTL 1h
    @ SOA ns1 hostmaster (
          {serial}
          2h 1h 2w 5m )
      NS ns1
    ns1 A 192.0.2.1

    """
}

// The plain zone, with mail on lines 8 to 10.
pub fn mail_zone(serial: Int = dated_serial) -> Text {
  plain_zone(serial) + """
    @ TXT "v=spf1 mx -all"
      MX 10 mail
    mail 300 A 192.0.2.2

    """
}

// `added` starts on line 11, and `terms` are for the SPF record on line 8.
pub fn mail_zone_with(added: Str, terms: Str = "mx -all") -> Zone {
  Zone.new(mail_zone().replace("mx -all", terms) + added, guessed)
}

// Gives every mark, after its line's number.
pub fn marks_in(zone: Zone) -> Text {
  checks.check(zone).map(problem => "{problem.line + 1} {problem.severity.mark}").join(", ")
}

// Gives every mark with its message, each on a line.
pub fn messages_in(zone: Zone) -> Text {
  checks.check(zone).map(problem => "{problem.severity.mark} {problem.message}").join("\n")
}
