// Checks the names that records point at, and looks for final dots that were left off.
import addr
import ./explain
import ./names { Name }
import ./problems { Problem, Severity }
import ./record_data { Target }
import ./records { Record }
import ./zones { Unchecked, Zone }

type Finding = (Severity, Text)

// Returns true for mail.example.com.example.com., which is what a missing dot usually makes.
fn repeats_zone(zone: Zone, name: Name) -> Bool {
  apex = zone.apex else return false
  front = name.text.strip_suffix(".{apex.text}") else return false
  ".{front}.".contains(".{apex.text}")
}

fn may_lack_dot(target: Target) -> Bool { target.is_relative and target.written.has('.') }

fn dot_hint(target: Target) -> Text {
  if may_lack_dot(target) { " Is the final dot missing from {target.written}?" } else { "" }
}

// Reports that the zone lacks something, unless it may be among the records that aren't read.
fn lacking(record: Record, message: Str, is_partial: Bool) -> Finding {
  if is_partial {
    return (:unchecked, "Unchecked: as far as this editor reads, {message}")
  }

  (if record.kind == "CNAME" or record.host() is not none { :error } else { :warning }, message)
}

fn check_elsewhere(zone: Zone, record: Record, name: Name, reason: Unchecked) -> Finding? {
  // A name server inside the zone that it serves can be found only by an address here: its glue.
  if record.kind == "NS" and reason is :delegated(_) and name.is_within(record.owner) {
    if zone.node(name)?.has_address == true { return none }
    return (:error, "{name.text} needs an address in this file, or nobody can find it.")
  }

  (:unchecked, explain.unchecked(name, reason))
}

fn check_found(
  zone: Zone,
  record: Record,
  target: Target,
  owner: Name,
  is_partial: Bool,
) -> Finding? {
  (name, node) = (target.name.text, zone.found_node(owner))
  if owner != target.name and may_lack_dot(target) {
    return (:warning, "Only a wildcard answers for {name}{dot_hint(target)}")
  }

  if node.records.is_empty() { return lacking(record, "{name} has no records.", is_partial) }
  if record.host() is none { return none }
  if node.alias is not none {
    return (:warning, "{name} is an alias, which the target of {record.kind} mustn't be.")
  }

  if node.has_address { none } else { lacking(record, "{name} has no address.", is_partial) }
}

fn check_target(zone: Zone, record: Record, is_partial: Bool) -> Finding? {
  target = try record.content.target
  if target.name.is_root() { return none }
  if addr.parse(target.written.trim_suffix(".")) is not none {
    return (:error, "{record.kind} takes a name, but {target.written} is an address.")
  }

  match zone.locate(target.name) {
    :unchecked(reason) => check_elsewhere(zone, record, target.name, reason)
    :missing => lacking(record, "{target.name.text} doesn't exist.{dot_hint(target)}", is_partial)
    :found(owner) => check_found(zone, record, target, owner, is_partial)
  }
}

pub fn check(zone: Zone) -> List<Problem> {
  is_partial = zone.listing.is_partial()
  var found = List<Problem>()
  for record in zone.listing.records {
    if repeats_zone(zone, record.owner) {
      message = "{record.owner.text} has the zone's name twice. Is a final dot missing?"
      found.push(problems.warning(record.line, message))
    }

    if check_target(zone, record, is_partial) is some((severity, message)) {
      found.push(Problem { line: record.line, severity, message })
    }
  }

  found
}
