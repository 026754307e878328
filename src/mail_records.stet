// Tells which TXT records are about mail, and has what their checks share.
import ./names { Name }
import ./problems { Problem }
import ./record_data
import ./records { Record }

pub table Kind | title: Str {
  spf          | "SPF"
  dmarc        | "DMARC"
  dkim         | "DKIM"
}

pub const spf_version = "v=spf1"

// Returns a TXT's strings joined with nothing between, or none for any other record.
pub fn text_of(record: Record) -> Text? {
  if record.kind != "TXT" { return none }
  (try record_data.join_strings(try record.content.fields.first())).utf8_lossy()
}

pub fn begins(text: Str, prefix: Str) -> Bool {
  text.first_bytes(prefix.size).equals_no_case_ascii(prefix)
}

pub fn kind_of(text: Str) -> Kind? {
  if text.cut(' ').0.equals_no_case_ascii(spf_version) { return :spf }
  if begins(text, "v=DMARC1") { return :dmarc }
  if begins(text, "v=DKIM1") { :dkim } else { none }
}

pub fn kind_of_record(record: Record) -> Kind? { kind_of(try text_of(record)) }

// Makes any error on a TXT that's about mail. Missing quotes may be the cause, since outside them
// spaces are lost and a semicolon starts a comment.
pub fn error(record: Record, take message: Text) -> Problem {
  if record.content.has_unquoted_string { message.add(" Are its straight quotes missing?") }
  problems.error(record.line, message)
}

// A name server sends both of two records unless their strings are just the same.
pub fn is_repeat(record: Record, other: Record) -> Bool {
  record.content.fields == other.content.fields
}

// What a name has of one kind. `several` has the first two records that differ.
pub type Holding = one(Size) | several(Size, Size)

// Arranges the records that have these indexes by their names.
pub fn by_owner(records: [Record], indexes: [Size]) -> Map<Name, Holding> {
  var holdings = Map<Name, Holding>()
  for at in indexes {
    edit holding = holdings.get_or_insert(records[at].owner, :one(at))
    if holding is :one(first) and not is_repeat(records[at], records[first]) {
      holding = :several(first, at)
    }
  }

  holdings
}
