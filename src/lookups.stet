// Answers a trial lookup from a zone, and follows its aliases.
import ./name_rules
import ./names { Name }
import ./records { Record }
import ./zones { Place, Unchecked, Zone }

// A record that answers for `name`. Its own name differs if it's a wildcard.
pub data Row { name: Name, record: Size }

pub type Ending = answered | no_records | no_such_name | alias_loop | unchecked(Unchecked)

// `rows` has the aliases that were followed, and then the records at `last_name`.
pub data Answer { rows: List<Row>, last_name: Name, ending: Ending }

// A DS record is the one kind that stays with a delegation's parent.
pub spec fn is_unchecked(zone: Zone, name: Name, kind: Text?) -> Bool {
  zone.is_unchecked(name) and not (kind == "DS" and zone.is_cut(name))
}

pub spec fn source(zone: Zone, name: Name, kind: Text?) -> [u8]? {
  opaque
  if kind == "DS" and zone.is_cut(name) { name.text.bytes } else { zone.source(name) }
}

// An alias isn't followed for the types that may be at its own name (RFC 4035, section 2.5).
pub spec fn alias_to_follow(zone: Zone, name: Name, kind: Text?) -> Int? {
  if kind == "CNAME" or kind == "RRSIG" or kind == "NSEC" { return none }
  name_rules.first_alias_at(zone.listing.records, try source(zone, name, kind))
}

pub spec fn answers(zone: Zone, record: Record, name: Name, kind: Text?) -> Bool {
  source(zone, name, kind) == record.owner.text.bytes and (kind is none or kind == record.kind)
}

// The row is either the alias that leads on to `next`, or else part of the final answer.
pub spec fn is_step(zone: Zone, kind: Text?, row: Row, next: Name) -> Bool {
  record = zone.listing.records.get(row.record) else return false
  if alias_to_follow(zone, row.name, kind) is some(alias) {
    row.record == alias and record.content.target?.name == next
  } else {
    answers(zone, record, row.name, kind) and next == row.name
  }
}

pub spec fn is_path(zone: Zone, asked: Name, kind: Text?, rows: [Row], last_name: Name) -> Bool {
  last = rows.last() else return last_name == asked
  rows[0].name == asked
    and is_step(zone, kind, last, last_name)
    and every at in 1..rows.size { is_step(zone, kind, rows[at - 1], rows[at].name) }
}

// Finds where the answer is.
fn place_of(zone: Zone, name: Name, kind: Text?) -> Place {
  claim (result is :unchecked(:outside)) == zone.is_outside(name)
  claim (result is :unchecked(_)) == is_unchecked(zone, name, kind)
  claim if result is :found(owner) {
    source(zone, name, kind) == owner.text.bytes
  } else {
    source(zone, name, kind) is none
  }

  place = zone.locate(name)
  if kind == "DS" and place is :unchecked(:delegated(cut)) and cut == name { return :found(name) }
  place
}

// With no `kind`, this gives the records of every type.
pub fn answer(zone: Zone, asked: Name, kind: Text? = none) -> Answer {
  claim terminates

  // The rows start at the name that was asked, follow each alias in turn, and repeat nothing.
  claim is_path(zone, asked, kind, result.rows, result.last_name)
  claim every at, row in result.rows {
    every earlier in result.rows[..at] { earlier.record != row.record }
  }

  // It stops at an alias just when it has already followed that one. Otherwise it gives all that
  // the last name has of the type.
  claim if alias_to_follow(zone, result.last_name, kind) is some(alias) {
    result.ending is :alias_loop and any row in result.rows { row.record == alias }
  } else {
    result.ending is not :alias_loop
      and (result.ending is :answered)
        == (any record in zone.listing.records { answers(zone, record, result.last_name, kind) })
      and every at, record in zone.listing.records {
        if answers(zone, record, result.last_name, kind) {
          any row in result.rows { row.record == at }
        }
      }
  }

  claim (result.ending is :unchecked(:outside)) == zone.is_outside(result.last_name)
  claim (result.ending is :unchecked(_)) == is_unchecked(zone, result.last_name, kind)
  claim (result.ending is :no_such_name | :unchecked(_))
    == (source(zone, result.last_name, kind) is none)

  records = zone.listing.records
  follows_aliases = (kind else "")[..] is not "CNAME" | "RRSIG" | "NSEC"
  var rows = List<Row>(), name = asked, is_followed = List.filled(records.size, false)
  loop {
    decreases is_followed.count(is_done => not is_done)

    // So far the rows are the aliases that lead from `asked` to `name`.
    invariant is_path(zone, asked, kind, rows, name)
    invariant every at in 0..records.size {
      is_followed[at] == any row in rows { row.record == at }
    }

    invariant every row in rows {
      follows_aliases and row.record < records.size and records[row.record].kind == "CNAME"
    }

    invariant every at, row in rows {
      every earlier in rows[..at] { earlier.record != row.record }
    }

    node = match place_of(zone, name, kind) {
      :found(owner) => zone.found_node(owner)
      :missing => return Answer { rows, last_name: name, ending: :no_such_name }
      :unchecked(reason) => return Answer { rows, last_name: name, ending: :unchecked(reason) }
    }

    if node.alias is some(alias) and follows_aliases {
      if is_followed[alias] { return Answer { rows, last_name: name, ending: :alias_loop } }
      is_followed[alias] = true
      rows.push(Row { name, record: alias })
      name = records[alias].content.target?.name else panic("a CNAME has a target")
      continue
    }

    matches = node.records.filter(at => kind is none or kind == records[at].kind)
    rows.append(matches.map(record => Row { name, record }))
    ending: Ending = if matches.is_empty() { :no_records } else { :answered }
    return Answer { rows, last_name: name, ending }
  }
}
