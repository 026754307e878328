// Gathers all of a zone's problems.
import ./aliases
import ./chains
import ./mail_checks
import ./problems { Problem, has_error_on, has_fault_on, has_unchecked_on }
import ./records { Unread }
import ./structure
import ./targets
import ./zones { Zone }

fn unread_problem(entry: Unread) -> Problem {
  if entry.mistake is some(message) { return problems.error(entry.line, message) }
  message = "Unchecked: this editor doesn't read the records that this line stands for."
  problems.unchecked(entry.line, message)
}

pub fn check(zone: Zone) -> List<Problem> {
  claim problems.is_in_order(result)

  // An alias and an address or mail record of the same name are both flagged.
  claim every alias in zone.listing.records {
    every other in zone.listing.records {
      if alias.owner == other.owner
          and alias.kind == "CNAME"
          and (other.kind == "A" or other.kind == "AAAA" or other.kind == "MX") {
        has_error_on(result, alias.line) and has_error_on(result, other.line)
      }
    }
  }

  claim every at, alias in zone.listing.records {
    if chains.is_endless(aliases.links(zone), at) { has_error_on(result, alias.line) }
  }

  // A target outside the zone is marked unchecked, unless it's an address, which is an error.
  claim every record in zone.listing.records {
    if targets.points_outside(zone, record) {
      if targets.has_address_for_name(record) {
        has_error_on(result, record.line)
      } else {
        has_unchecked_on(result, record.line)
      }
    }
  }

  // Mail isn't broken quietly: a mail record has a mark unless its server has an address here.
  claim every record in zone.listing.records {
    if targets.lacks_mail_server(zone, record) {
      any problem in result { problem.line == record.line }
    }
  }

  // Nor does it go quietly to a wildcard's server.
  claim every record in zone.listing.records {
    if targets.borrows_mail_address(zone, record) { has_fault_on(result, record.line) }
  }

  // A target that has lost its final dot doesn't pass for one that's only unchecked.
  claim every record in zone.listing.records {
    if targets.seems_to_lack_dot(zone, record) { has_fault_on(result, record.line) }
  }

  // A file that's named for one zone doesn't hold another without a mark.
  claim if zone.first_origin is :guessed(name) and zone.listing.soa() is some(soa) {
    soa.owner == name or has_fault_on(result, soa.line)
  }

  // No line is left out of those checks without a mark.
  claim every entry in zone.listing.unread {
    if entry.mistake is none {
      has_unchecked_on(result, entry.line)
    } else {
      has_error_on(result, entry.line)
    }
  }

  var found = aliases.conflicts(zone.listing.records)
  found.append(aliases.loops(zone))
  found.append(zone.listing.unread.map(unread_problem))
  found.append(structure.check(zone))
  found.append(targets.check(zone))
  found.append(mail_checks.check(zone))
  found.sort_by(problem => (problem.line, Int(problem.severity)))
  found
}
