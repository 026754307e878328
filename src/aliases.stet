// The two rules for aliases: one can't share its name, and following one has to end.
import ./chains
import ./name_rules
import ./names { Name }
import ./problems { Problem, has_error_on }
import ./records { Record }
import ./zones { Zone }

// RFC 1034, section 3.6.2, with the exceptions for DNSSEC in RFC 4035.
pub spec fn displaces(alias: Record, other: Record) -> Bool {
  alias.kind == "CNAME"
    and alias.owner == other.owner
    and other.kind != "CNAME"
    and other.kind != "RRSIG"
    and other.kind != "NSEC"
}

pub spec fn is_in_conflict(records: [Record], record: Record) -> Bool {
  any other in records { displaces(record, other) or displaces(other, record) }
}

fn is_alias(record: Record) -> Bool { record.kind == "CNAME" }

fn excludes_alias(record: Record) -> Bool { record.kind[..] is not "CNAME" | "RRSIG" | "NSEC" }

// Returns, for each record, another that it can't share its name with.
fn find_rivals(records: [Record]) -> List<Size?> {
  claim result.size == records.size
  claim every at, record in records { (result[at] is not none) == is_in_conflict(records, record) }

  var aliases = Map<Name, Size>(), others = Map<Name, Size>()
  for at, record in records {
    invariant every name: Name {
      aliases.has(name) == any seen in records[..at] { seen.owner == name and is_alias(seen) }
    }

    invariant every name: Name {
      others.has(name) == any seen in records[..at] { seen.owner == name and excludes_alias(seen) }
    }

    if is_alias(record) { aliases[record.owner] = at }
    if excludes_alias(record) { others[record.owner] = at }
  }

  records.map(record => {
    if is_alias(record) { return others.get(record.owner) }
    if excludes_alias(record) { aliases.get(record.owner) } else { none }
  })
}

fn conflict_message(record: Record, rival: Record) -> Text {
  name = record.owner.text
  if is_alias(record) {
    "An alias can't share its name, and {name} has {rival.kind} on line {rival.line + 1}."
  } else {
    "{name} is an alias on line {rival.line + 1}, so it can't have {record.kind} too."
  }
}

// Flags both sides of each conflict.
pub fn conflicts(records: [Record]) -> List<Problem> {
  claim every record in records {
    if is_in_conflict(records, record) { has_error_on(result, record.line) }
  }

  claim every problem in result {
    any record in records {
      record.line == problem.line and is_in_conflict(records, record)
    }
  }

  rivals = find_rivals(records)
  var found = List<Problem>()
  for at, record in records {
    if rivals[at] is some(rival) {
      found.push(problems.error(record.line, conflict_message(record, records[rival])))
    }
  }

  found
}

// The alias that answers for this one's target.
pub spec fn next_alias(zone: Zone, record: Record) -> Int? {
  if record.kind != "CNAME" { return none }
  name_rules.first_alias_at(zone.listing.records, try zone.source(try record.content.target?.name))
}

// Returns, for each alias, the alias that a lookup of its target would follow next.
pub fn links(zone: Zone) -> List<Size?> {
  claim result.size == zone.listing.records.size
  claim every at, record in zone.listing.records { result[at] == next_alias(zone, record) }

  zone.listing.records.map(record => {
    if not is_alias(record) { return none }
    :found(owner) = zone.locate(try record.content.target?.name) else return none
    zone.found_node(owner).alias
  })
}

// How many names of a loop its message has room for.
const max_names_shown = 5

fn loop_message(records: [Record], next: [Size?], start: Size) -> Text {
  var path: List<Size> = [start], text = "Alias loop: {records[start].owner.text}"
  while path.size < max_names_shown {
    at = next[path[path.size - 1]] else panic("a loop has no end")
    text.add(" → {records[at].owner.text}")
    if path.has(at) { return text }
    path.push(at)
  }

  "{text} → …"
}

// Flags each alias that's in a loop or leads into one.
pub fn loops(zone: Zone) -> List<Problem> {
  claim every at, record in zone.listing.records {
    if chains.is_endless(links(zone), at) { has_error_on(result, record.line) }
  }

  claim every problem in result {
    any at, record in zone.listing.records {
      record.line == problem.line and chains.is_endless(links(zone), at)
    }
  }

  (records, next) = (zone.listing.records[..], links(zone))
  is_endless = chains.find_endless(next)
  var found = List<Problem>()
  for at, record in records {
    if is_endless[at] {
      found.push(problems.error(record.line, loop_message(records, next, at)))
    }
  }

  found
}
