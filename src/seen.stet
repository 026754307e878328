// Keeps track of how much of a wrapped text has been on the screen.
import extra/tui { Run }

// It goes by the places of bytes in the text, since a resize breaks that into other rows.
pub type Seen { places: Set<Int> }

pub fn Seen.new() -> Seen { Seen { places: Set() } }

fn byte_count(rows: [List<Run>]) -> Int { rows.sum(row => row.sum(run => run.text.size)) }

// `rows` is the whole text. Those from `first` up to `end` are in view, which may go past the last.
pub fn Seen.add(edit self, rows: [List<Run>], first: Size, end: Size) {
  for place in byte_count(rows.first_items(first))..byte_count(rows.first_items(end)) {
    @places.add(place)
  }
}

pub fn Seen.has_all(self, rows: [List<Run>]) -> Bool { @places.size == byte_count(rows) }
