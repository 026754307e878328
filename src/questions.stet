// Reads what's typed in the lookup panel.
import addr { Addr }
import ./names { Name }
import ./record_types
import ./zones { Zone }

pub type Topic =
  | records(kind: Text?)  // The name's records of this type, or of every type.
  | sender(Addr)          // Whether this address may send the name's mail.

pub data Question {
  name: Name,
  topic: Topic,
  // The name was typed with dots, like a full one, but it's taken as relative.
  may_be_misread: Bool,
}

// People leave the final dot off a name that they look up, so this can't follow the file's rule. A
// word with dots is relative only if it doesn't end in the zone's name, and its last label is one
// that the zone has, as in _sip._tcp. Returns the name, and whether it's taken as relative.
fn read_name(zone: Zone, word: Str) -> (Name, Bool) {
  as_full = names.full(word)
  if word != "@" and (not names.is_relative(word) or zone.contains(as_full)) {
    return (as_full, false)
  }

  if word.cut_last('.').1 is some(label) and zone.node(names.resolve(label, zone.apex)) is none {
    return (as_full, false)
  }

  (names.resolve(word, zone.apex), true)
}

pub data BadQuestion { message: Text }

const forms = """
  Type a name, and a type if you like, as in: www A
  To try a sender, type NAME from ADDRESS, as in: @ from 192.0.2.1
  """

fn read_kind(word: Str) -> Text? {
  kind = record_types.usual_name(word)
  if kind == "ANY" { return none }
  if record_types.fields(kind) is none { fail BadQuestion { message: "There's no type {kind}." } }
  kind
}

fn read_sender(word: Str) -> Addr {
  addr.parse(word) else fail BadQuestion { message: "{word} isn't an address, in IPv4 or IPv6." }
}

// Reads a name, which a type or a sender may follow.
pub fn read(zone: Zone, typed: Str) -> Question {
  words = typed.words().list()
  has_sender = words.get(1) is some(word) and word.equals_no_case_ascii("from")
  is_complete = if has_sender { words.size == 3 } else { words.size is 1 | 2 }
  if not is_complete { fail BadQuestion { message: forms } }

  (name, is_relative) = read_name(zone, words[0]) catch e {
    fail BadQuestion { message: "The name {words[0]} {e.message}." }
  }

  topic: Topic = if has_sender {
    :sender(read_sender(words[2]))
  } else {
    :records(read_kind(words.get(1) else "ANY"))
  }

  Question { name, topic, may_be_misread: is_relative and words[0].has('.') }
}
