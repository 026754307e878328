// Checks the terms of SPF records.
import ./problems { Problem }
import ./spf { Term }
import ./zones { Zone }

fn ignored_message(term: Term) -> Text {
  reason = if term.action is :lookup(:redirect, _) { "the record has" } else { "it comes after" }
  "\"{term.written}\" is never used, since {reason} \"all\"."
}

// `indexes` are those of all the zone's SPF records.
pub fn check(zone: Zone, indexes: [Size]) -> List<Problem> {
  var found = List<Problem>()
  for at in indexes {
    record = zone.listing.records[at]
    policy = spf.policy_of(record) catch e {
      found.push(problems.error(record.line, e.message))
      continue
    }

    found.append(policy.ignored.map(term => problems.warning(record.line, ignored_message(term))))
  }

  found
}
