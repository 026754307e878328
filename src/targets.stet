// Checks the names that records point at, and looks for final dots that were left off.
import addr
import ./explain
import ./name_rules { has_record }
import ./names { Name }
import ./problems { Problem, Severity, has_error_on, has_fault_on, has_unchecked_on }
import ./record_data { Target }
import ./records { Record }
import ./zones { Unchecked, Zone }

// For these types a lone dot isn't a name, but says that there's no other target.
pub spec fn points_at_nothing(record: Record, target: Target) -> Bool {
  kind = record.kind
  target.name.text == "."
    and (kind == "MX" or kind == "SRV" or kind == "NAPTR" or kind == "HTTPS" or kind == "SVCB")
}

pub spec fn points_outside(zone: Zone, record: Record) -> Bool {
  record.content.target is some(target)
    and zone.is_outside(target.name)
    and not points_at_nothing(record, target)
}

// The record names a mail server, and this zone gives that no address.
pub spec fn lacks_mail_server(zone: Zone, record: Record) -> Bool {
  target = record.content.target else return false
  if record.kind != "MX" or target.name.text == "." { return false }
  host = zone.source(target.name) else return true
  not has_record(zone.listing.records, host, "A")
    and not has_record(zone.listing.records, host, "AAAA")
}

// Mail goes to an address that was written for another name than its server's, which only a
// wildcard can bring about.
pub spec fn borrows_mail_address(zone: Zone, record: Record) -> Bool {
  target = record.content.target else return false
  host = zone.source(target.name) else return false
  record.kind == "MX"
    and host != target.name.text
    and (has_record(zone.listing.records, host, "A")
      or has_record(zone.listing.records, host, "AAAA"))
}

// The target is written like a full name but for its final dot, and adding the origin made a name
// that's up to this zone and isn't among its records.
pub spec fn seems_to_lack_dot(zone: Zone, record: Record) -> Bool {
  record.content.target is some(target)
    and target.is_relative
    and target.written.has('.')
    and not zone.is_unchecked(target.name)
    and zone.apex is some(apex)
    and not name_rules.exists(zone.listing.records, apex, target.name.text)
}

// Returns true for MX 10 192.0.2.1, with or without a final dot.
pub fn has_address_for_name(record: Record) -> Bool {
  record.content.target is some(target) and addr.parse(target.written.trim_suffix(".")) is not none
}

// Returns true for mail.example.com.example.com., which is what a missing dot usually makes.
fn repeats_zone(zone: Zone, name: Name) -> Bool {
  apex = zone.apex else return false
  front = name.text.strip_suffix(".{apex.text}") else return false
  ".{front}.".contains(".{apex.text}")
}

fn may_lack_dot(target: Target) -> Bool { target.is_relative and target.written.has('.') }

fn dot_hint(target: Target) -> Text {
  if may_lack_dot(target) { " Is the final dot missing from {target.written}?" } else { "" }
}

// A CNAME, an MX, an NS or an SRV is no use without its target, so for those it's an error.
fn lacking_target(zone: Zone, record: Record, take message: Text) -> Problem {
  is_needed = record.kind == "CNAME" or record.host() is not none
  severity: Severity = if is_needed { :error } else { :warning }
  problems.excuse_lack(zone, record.line, message)
    else Problem { line: record.line, severity, message }
}

fn check_missing(zone: Zone, record: Record, target: Target) -> Problem {
  message = "{target.name.text} doesn't exist.{dot_hint(target)}"

  // A lost dot is likelier than such a name in an included file, so Ctrl-N still has to stop here.
  if zone.is_partial and may_lack_dot(target) {
    return problems.warning(record.line, "As far as this editor reads, {message}")
  }

  lacking_target(zone, record, message)
}

fn check_elsewhere(zone: Zone, record: Record, name: Name, reason: Unchecked) -> Problem? {
  // A name server inside the zone that it serves can be found only by an address here: its glue.
  if record.kind == "NS" and reason == :delegated(record.owner) {
    if zone.node(name)?.has_address == true { return none }
    message = "{name.text} needs an address here, or nobody can find it."
    return lacking_target(zone, record, message)
  }

  problems.unchecked(record.line, explain.unchecked(name, reason))
}

// Checks that `owner`, which answers for the target, has what the record needs of it.
fn check_found(zone: Zone, record: Record, target: Target, owner: Name) -> Problem? {
  // A DNAME leads only to the names below its target.
  if record.kind == "DNAME" { return none }

  (name, node) = (target.name.text, zone.found_node(owner))
  if node.records.is_empty() {
    return lacking_target(zone, record, "{name} has no records.")
  }

  if record.host() is none { return none }
  if node.alias is not none {
    message = "{name} is an alias, which the target of {record.kind} mustn't be."
    return problems.warning(record.line, message)
  }

  if node.has_address { none } else { lacking_target(zone, record, "{name} has no address.") }
}

// A target gets only one mark. A lost dot comes first, since then the wildcard wasn't meant at all.
// The warning about mail comes last, since it's true only of a wildcard that has an address.
fn check_wildcard(zone: Zone, record: Record, target: Target, wildcard: Name) -> Problem? {
  if may_lack_dot(target) { return wildcard_warning(record, target, dot_hint(target)) }
  if check_found(zone, record, target, wildcard) is some(problem) { return problem }
  if record.kind != "MX" { return none }
  wildcard_warning(record, target, " Mail goes to the wildcard's address.")
}

fn wildcard_warning(record: Record, target: Target, detail: Str) -> Problem {
  problems.warning(record.line, "Only a wildcard answers for {target.name.text}{detail}")
}

fn check_target(zone: Zone, record: Record) -> Problem? {
  claim if result is some(problem) { problem.line == record.line }
  claim if points_outside(zone, record) {
    result?.severity is some(severity)
      and if has_address_for_name(record) { severity is :error } else { severity is :unchecked }
  }

  claim if lacks_mail_server(zone, record) { result is not none }
  claim if borrows_mail_address(zone, record) { result?.severity is some(:error | :warning) }
  claim if seems_to_lack_dot(zone, record) { result?.severity is some(:error | :warning) }

  // Whatever the zone seems to lack may be among the records that aren't read.
  claim if zone.is_partial and result?.severity == :error { has_address_for_name(record) }

  target = try record.content.target
  if target.name.is_root() and record.kind[..] is "MX" | "SRV" | "NAPTR" | "HTTPS" | "SVCB" {
    return none
  }

  if has_address_for_name(record) {
    message = "{record.kind} takes a name, but {target.written} is an address."
    return problems.error(record.line, message)
  }

  match zone.locate(target.name) {
    :unchecked(reason) => check_elsewhere(zone, record, target.name, reason)
    :missing => check_missing(zone, record, target)
    :found(owner) if owner == target.name => check_found(zone, record, target, owner)
    :found(wildcard) => check_wildcard(zone, record, target, wildcard)
  }
}

// An escaped dot is part of a person's name, as in john\.smith.
fn check_mailbox(record: Record) -> Problem? {
  mailbox = try record.content.mailbox
  if not mailbox.is_relative or not names.has_unescaped_dot(mailbox.written) { return none }
  problems.warning(record.line, "The mailbox is {mailbox.name.text}{dot_hint(mailbox)}")
}

pub fn check(zone: Zone) -> List<Problem> {
  claim every record in zone.listing.records {
    if points_outside(zone, record) {
      if has_address_for_name(record) {
        has_error_on(result, record.line)
      } else {
        has_unchecked_on(result, record.line)
      }
    }
  }

  claim every record in zone.listing.records {
    if lacks_mail_server(zone, record) {
      any problem in result { problem.line == record.line }
    }
  }

  claim every record in zone.listing.records {
    if seems_to_lack_dot(zone, record) { has_fault_on(result, record.line) }
  }

  claim every record in zone.listing.records {
    if borrows_mail_address(zone, record) { has_fault_on(result, record.line) }
  }

  var found = List<Problem>()
  for record in zone.listing.records {
    if repeats_zone(zone, record.owner) {
      message = "{record.owner.text} has the zone's name twice. Is a final dot missing?"
      found.push(problems.warning(record.line, message))
    }

    if check_target(zone, record) is some(problem) { found.push(problem) }
    if check_mailbox(record) is some(problem) { found.push(problem) }
  }

  found
}
