// Answers a trial lookup from a zone, and follows its aliases.
import ./names { Name }
import ./record_types
import ./zones { Place, Unchecked, Zone }

// With no `kind`, it asks for records of every type.
pub data Question { name: Name, kind: Text? = none }

// A record that answers for `name`. Its own name differs if it's a wildcard.
pub data Row { name: Name, record: Size }

pub type Ending = answered | no_records | no_such_name | alias_loop | unchecked(Unchecked)

// `rows` has the aliases that were followed, and then the records at `last_name`.
pub data Answer { rows: List<Row>, last_name: Name, ending: Ending }

// Finds where the answer is. A DS record is the one kind that stays with a delegation's parent.
fn place_of(zone: Zone, name: Name, kind: Text?) -> Place {
  place = zone.locate(name)
  if kind == "DS" and place is :unchecked(:delegated(cut)) and cut == name { return :found(name) }
  place
}

pub fn answer(zone: Zone, question: Question) -> Answer {
  claim terminates
  claim (result.ending is :unchecked(:outside)) == not zone.contains(result.last_name)

  records = zone.listing.records
  var rows = List<Row>(), name = question.name, is_followed = List.filled(records.size, false)
  loop {
    decreases is_followed.count(is_done => not is_done)

    node = match place_of(zone, name, question.kind) {
      :found(owner) => zone.found_node(owner)
      :missing => return Answer { rows, last_name: name, ending: :no_such_name }
      :unchecked(reason) => return Answer { rows, last_name: name, ending: :unchecked(reason) }
    }

    if node.alias is some(alias) and question.kind != "CNAME" {
      if is_followed[alias] { return Answer { rows, last_name: name, ending: :alias_loop } }
      is_followed[alias] = true
      rows.push(Row { name, record: alias })
      name = records[alias].content.target?.name else panic("a CNAME has a target")
      continue
    }

    matches = node.records.filter(at => question.kind is none or question.kind == records[at].kind)
    for record in matches { rows.push(Row { name, record }) }
    ending: Ending = if matches.is_empty() { :no_records } else { :answered }
    return Answer { rows, last_name: name, ending }
  }
}

// People leave the final dot off a name that they look up, so this can't follow the file's rule. A
// word with dots is relative only if it doesn't end in the zone's name, and its last label is one
// that the zone has, as in _sip._tcp.
fn read_name(zone: Zone, word: Str) -> Name {
  as_full = names.full(word)
  if word != "@" and (not names.is_relative(word) or zone.contains(as_full)) { return as_full }
  if word.cut_last('.').1 is some(label) and zone.node(names.resolve(label, zone.apex)) is none {
    return as_full
  }

  names.resolve(word, zone.apex)
}

pub data BadQuestion { message: Text }

// Reads a name, which a type may follow.
pub fn read_question(zone: Zone, typed: Str) -> Question {
  words = typed.words().list()
  if words.size is not 1 | 2 {
    fail BadQuestion { message: "Type a name, and a type if you like, as in: www A" }
  }

  name = read_name(zone, words[0]) catch e {
    fail BadQuestion { message: "The name {words[0]} {e.message}." }
  }

  kind = record_types.usual_name(words.get(1) else "ANY")
  if kind == "ANY" { return Question { name } }
  if record_types.fields(kind) is none { fail BadQuestion { message: "There's no type {kind}." } }
  Question { name, kind }
}
