// What a zone has for a name, by RFC 1034 and RFC 4592. These rules are for claims. They look only
// at the plain list of records, and share no code with the index that a Zone keeps. A name is given
// by its text.
import ./names { Name, lies_within }
import ./records { Record }

// A name exists if there's a record at it or below it.
pub spec fn exists(records: [Record], apex: Name, name: [u8]) -> Bool {
  name == apex.text
    or (lies_within(name, apex.text)
      and any record in records { lies_within(record.owner.text, name) })
}

pub spec fn has_record(records: [Record], name: [u8], kind: [u8]) -> Bool {
  any record in records { record.owner.text == name and record.kind == kind }
}

pub spec fn first_alias_at(records: [Record], name: [u8]) -> Int? {
  records.find_where(record => record.owner.text == name and record.kind == "CNAME")
}

// An NS below the apex leaves its name, and all below that, to other servers. A DNAME takes just
// the names below it.
pub spec fn hides(record: Record, apex: Name, name: [u8]) -> Bool {
  lies_within(name, record.owner.text)
    and lies_within(record.owner.text, apex.text)
    and ((record.kind == "NS" and record.owner != apex)
      or (record.kind == "DNAME" and record.owner.text != name))
}

// The nearest name that exists, at this one or above it.
pub spec fn closest_encloser(records: [Record], apex: Name, name: [u8]) -> [u8] {
  decreases name.size

  if name.size <= 1 or exists(records, apex, name) { return name }
  closest_encloser(records, apex, names.without_first_label(name))
}

// The name whose records answer for this one, or none if there's no such name.
pub spec fn source(records: [Record], apex: Name, name: [u8]) -> [u8]? {
  if exists(records, apex, name) { return name }
  wildcard = names.wildcard_below(closest_encloser(records, apex, name))
  if exists(records, apex, wildcard) { wildcard } else { none }
}
