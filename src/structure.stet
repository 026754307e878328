// Checks that the records fit together as one zone.
import ./names { Name }
import ./problems { Problem, has_fault_on }
import ./records { Record }
import ./zones { Zone }

// Returns true for example.com.example.com.
fn is_doubled(name: Name) -> Bool {
  half = name.text.first_bytes(name.text.size / 2)
  half.count(".") >= 2 and name.text == half.repeat(2)
}

fn check_top(zone: Zone, edit found: List<Problem>) {
  records = zone.listing.records
  soa = zone.listing.soa() else {
    found.push(
      problems.error(records.first()?.line else 0, "The zone has no SOA that can be read.")
    )
    return
  }

  if is_doubled(soa.owner) {
    message = "The zone's name is {soa.owner.text} Is a final dot missing, here or in $ORIGIN?"
    found.push(problems.warning(soa.line, message))
  }

  if zone.first_origin is :guessed(name) and name != soa.owner {
    message = "The SOA is for {soa.owner.text} but the file is named for {name.text} "
      + "If the SOA is right, start with --origin {soa.owner.text}"
    found.push(problems.warning(soa.line, message))
  }

  if zone.is_partial { return }
  if not records.any(record => record.kind == "NS" and record.owner == zone.apex) {
    found.push(problems.error(soa.line, "The zone has no NS record at its own name."))
  }
}

// Returns why no lookup would reach this record. `name_servers` are the targets of all NS records.
fn check_place(zone: Zone, record: Record, name_servers: Set<Name>) -> Problem? {
  (owner, kind) = (record.owner, record.kind[..])
  if kind == "SOA" and zone.apex is some(apex) and owner != apex {
    return problems.error(record.line, "An SOA belongs at the zone's name, {apex.text}")
  }

  :unchecked(reason) = zone.locate(owner) else return none
  match reason {
    :outside => problems.error(record.line, "{owner.text} is outside the zone, so it's ignored.")
    :delegated(cut) if cut == owner and kind is "NS" | "DS" | "NSEC" | "RRSIG" => none
    :delegated(_) if kind is "A" | "AAAA" and name_servers.has(owner) => none
    :delegated(cut) => problems.warning(record.line, "This is hidden by the NS at {cut.text}")
    :renamed(top) => problems.warning(record.line, "This is hidden by the DNAME at {top.text}")
  }
}

// Compares a record with the first of its name and type.
fn check_against_first(record: Record, first: Record) -> Problem? {
  line = first.line + 1
  is_copy = record.content.fields == first.content.fields
  if record.kind == "SOA" or (record.kind[..] is "CNAME" | "DNAME" and not is_copy) {
    message = "A name can have only one {record.kind}, and there's another on line {line}."
    return problems.error(record.line, message)
  }

  // Each RRSIG has the lifetime of the records that it signs.
  if record.lifetime == first.lifetime or record.kind == "RRSIG" { return none }
  message = "The {record.kind} on line {line} has another lifetime, and servers use just one."
  problems.warning(record.line, message)
}

pub fn check(zone: Zone) -> List<Problem> {
  claim if zone.first_origin is :guessed(name) and zone.listing.soa() is some(soa) {
    soa.owner == name or has_fault_on(result, soa.line)
  }

  records = zone.listing.records
  var found = List<Problem>()
  check_top(zone, edit found)

  name_servers = Set.of(records.filter_map(record => {
    if record.kind == "NS" { record.host() } else { none }
  }))

  var firsts = Map<(Name, Text), Size>()
  for at, record in records {
    if check_place(zone, record, name_servers) is some(problem) { found.push(problem) }
    first = firsts.get_or_insert((record.owner, record.kind), at)
    if first != at and check_against_first(record, records[first]) is some(problem) {
      found.push(problem)
    }
  }

  found
}
