// Finds which records really differ between two versions of a zone. Comments, layout, order, the
// spelling of a name or a lifetime, and the serial don't count.
import ./lifetimes { Lifetime }
import ./names { Name }
import ./records { Listing, Record }

pub data Content { owner: Name, kind: Text, fields: List<Text> }

// One thing that a zone says. An entry that isn't understood may still mean something to a name
// server, so it's compared by its words and by what it would inherit.
pub type Fact = record(Content, Lifetime) | unread(words: Text, inherits: Text)

fn facts(listing: Listing) -> List<Fact> {
  claim every fact: Fact { result.has(fact) == states(listing, fact) }

  known = listing.records.map(record => {
    content = Content { owner: record.owner, kind: record.kind, fields: record.content.fields }
    Fact.record(content, record.lifetime)
  })

  known + listing.unread.map(entry => Fact.unread(entry.words, entry.inherits))
}

// These rules read the listings themselves. They mustn't use `facts`, which is what they judge.
pub spec fn is_same_record(one: Record, other: Record) -> Bool {
  one.owner == other.owner
    and one.lifetime == other.lifetime
    and one.kind == other.kind
    and one.content.fields == other.content.fields
}

pub spec fn includes(whole: Listing, portion: Listing) -> Bool {
  has_records = every record in portion.records {
    any other in whole.records { is_same_record(record, other) }
  }

  has_unread = every entry in portion.unread {
    any other in whole.unread {
      entry.words == other.words and entry.inherits == other.inherits
    }
  }

  has_records and has_unread
}

pub spec fn says_the_same(before: Listing, after: Listing) -> Bool {
  includes(before, after) and includes(after, before)
}

pub spec fn states(listing: Listing, fact: Fact) -> Bool {
  match fact {
    :record(content, lifetime) => any record in listing.records {
      record.owner == content.owner
        and record.lifetime == lifetime
        and record.kind == content.kind
        and record.content.fields == content.fields
    }
    :unread(words, inherits) => any entry in listing.unread {
      entry.words == words and entry.inherits == inherits
    }
  }
}

proof fn includes_each_fact(whole: Listing, portion: Listing) {
  claim includes(whole, portion) == every fact: Fact {
    if states(portion, fact) { states(whole, fact) }
  }

  prove every record in portion.records {
    states(
      portion,
      :record(
        Content { owner: record.owner, kind: record.kind, fields: record.content.fields },
        record.lifetime,
      ),
    )
  }

  prove every entry in portion.unread { states(portion, :unread(entry.words, entry.inherits)) }
}

pub data Changes { removed: List<Fact>, added: List<Fact> }

pub fn Changes.is_empty(self) -> Bool { @removed.is_empty() and @added.is_empty() }

pub fn compare(before: Listing, after: Listing) -> Changes {
  claim every fact: Fact {
    result.removed.has(fact) == (states(before, fact) and not states(after, fact))
  }

  claim every fact: Fact {
    result.added.has(fact) == (states(after, fact) and not states(before, fact))
  }

  claim result.is_empty() == says_the_same(before, after)

  proof includes_each_fact(before, after)
  proof includes_each_fact(after, before)
  (had, has) = (Set.of(facts(before)), Set.of(facts(after)))
  Changes { removed: had.difference(has).keys(), added: has.difference(had).keys() }
}

// This is much quicker than `compare`, but may say no if a line has only moved.
pub fn matches_in_order(one: Listing, other: Listing) -> Bool {
  claim if result { says_the_same(one, other) }

  if one.unread != other.unread or one.broken_soas != other.broken_soas { return false }
  if one.records.size != other.records.size { return false }
  for at, record in one.records {
    twin = other.records[at]
    if record.owner != twin.owner or record.lifetime != twin.lifetime { return false }
    if record.kind != twin.kind or record.content.fields != twin.content.fields { return false }
  }

  true
}

pub table Kind | sign: Str {
  removed      | "-"
  added        | "+"
  retimed      | "~"
}

// One row of a summary.
pub data Row { kind: Kind, text: Text }

fn describe(content: Content, lifetime: Str) -> Text {
  var fields = content.fields
  if content.kind == "SOA" { fields.insert(2, "(serial)") }
  "{content.owner.text} {lifetime} {content.kind} {fields.join(" ")}"
}

fn unread_words(changed: [Fact]) -> Set<Text> {
  Set.of(changed.filter_map(fact => if fact is :unread(words, _) { words } else { none }))
}

// `moved` has the words of the unread lines that differ only in what they inherit.
fn Fact.describe(self, moved: Set<Text>) -> Text {
  match self {
    :record(content, lifetime) => describe(content, lifetimes.format(lifetime))
    :unread(words, inherits) if moved.has(words) => "not understood: {words} ({inherits})"
    :unread(words, _) => "not understood: {words}"
  }
}

fn Fact.sort_key(self) -> Text {
  match self {
    :record(content, _) => "{content.owner.text} {content.kind}"
    :unread(..) => ""
  }
}

// Lists the changes by name and type, so that a record's old and new data are side by side. A
// record that only has a new lifetime takes one row.
pub fn Changes.rows(self) -> List<Row> {
  moved = unread_words(@removed).intersection(unread_words(@added))
  var old_lifetimes = Map<Content, Lifetime>(), paired = Set<Fact>(), rows = List<(Text, Row)>()
  for fact in @removed {
    if fact is :record(content, lifetime) { old_lifetimes[content] = lifetime }
  }

  for fact in @added {
    if fact is :record(content, lifetime) and old_lifetimes.swap_remove(content) is some(earlier) {
      _ = paired.add(:record(content, earlier))
      text = describe(content, "{lifetimes.format(earlier)} → {lifetimes.format(lifetime)}")
      rows.push((fact.sort_key(), Row { kind: :retimed, text }))
    } else {
      rows.push((fact.sort_key(), Row { kind: :added, text: fact.describe(moved) }))
    }
  }

  for fact in @removed {
    if not paired.has(fact) {
      rows.push((fact.sort_key(), Row { kind: :removed, text: fact.describe(moved) }))
    }
  }

  rows.sort_by(((key, row)) => (key[..], Int(row.kind)))
  rows.map(((_, row)) => row)
}

// Counts the rows of each kind, in a sentence.
pub fn tally(rows: [Row]) -> Text {
  if rows.is_empty() { return "No records changed." }
  labels: List<(Kind, Str)> = [
    (:added, "added"),
    (:removed, "removed"),
    (:retimed, "with a new lifetime"),
  ]
  parts = labels.filter_map(((kind, label)) => {
    count = rows.count(row => row.kind == kind)
    if count > 0 { "{count} {label}" } else { none }
  })

  "Records: {parts.join(", ")}."
}
