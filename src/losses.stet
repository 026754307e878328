// Finds the names that a save would leave without a kind of record that their mail needs.
import ./mail_records
import ./names { Name }
import ./records { Listing, Record }

pub table Lost | description: Str {
  mx           | "its last MX"
  spf          | "its SPF record"
  dmarc        | "its DMARC record"
}

pub data Loss { name: Name, lost: Lost }

// These rules mustn't use `stake`, which is what they judge.
pub spec fn is_of_kind(record: Record, lost: Lost) -> Bool {
  match lost {
    :mx => record.kind == "MX"
    :spf => mail_records.kind_of_record(record) == :spf
    :dmarc => mail_records.kind_of_record(record) == :dmarc
  }
}

pub spec fn has_own(listing: Listing, name: Name, lost: Lost) -> Bool {
  any record in listing.records { record.owner == name and is_of_kind(record, lost) }
}

// Each name that had an MX, an SPF record or a DMARC record still has one.
pub spec fn keeps_mail(before: Listing, after: Listing) -> Bool {
  every record in before.records {
    every lost: Lost {
      if is_of_kind(record, lost) { has_own(after, record.owner, lost) }
    }
  }
}

// Returns what would be lost if this record went, and its name had no other like it.
fn stake(record: Record) -> Loss? {
  claim every loss: Loss {
    (result == loss) == (record.owner == loss.name and is_of_kind(record, loss.lost))
  }

  if record.kind == "MX" { return Loss { name: record.owner, lost: :mx } }
  match try mail_records.kind_of_record(record) {
    :spf => Loss { name: record.owner, lost: :spf }
    :dmarc => Loss { name: record.owner, lost: :dmarc }
    :dkim => none
  }
}

// Lists each loss once, in the order of the file.
pub fn find(before: Listing, after: Listing) -> List<Loss> {
  claim every loss: Loss {
    result.has(loss)
      == (has_own(before, loss.name, loss.lost) and not has_own(after, loss.name, loss.lost))
  }

  claim if result.is_empty() { keeps_mail(before, after) }

  (had, has) = (Set.of(before.records.filter_map(stake)), Set.of(after.records.filter_map(stake)))
  had.difference(has).keys()
}

const max_listed = 3

// Gives each of the first few a line, and counts the rest.
pub fn describe(losses: [Loss]) -> Text {
  var lines = losses.first_items(max_listed)
    .map(loss => { "{loss.name.text} loses {loss.lost.description}." })

  rest = losses.size - max_listed
  if rest > 0 {
    lines.push("And {rest.with_noun("more loss", "more losses")}.")
  }

  lines.join("\n")
}
