// The editor's state. This module knows nothing about the screen or the disk.
import ./buffer { Buffer }
import ./checks
import ./problems { Problem }
import ./records { FirstOrigin, Listing }
import ./zones { Zone }

// What a text means. It's frozen in the App, which is copied for every key.
type Analysis { text: Text, zone: Zone, problems: List<Problem> }

pub type App {
  pub readonly file_name: Text,
  first_origin: FirstOrigin,
  pub readonly buffer: Buffer,
  analysis: Frozen<Analysis>,
  // What the file held when it was opened.
  pub readonly saved_text: Text,
}
  // Nothing that's shown comes from an older text.
  claim @analysis.text == @buffer.text

fn analyze(text: Str, first_origin: FirstOrigin) -> Frozen<Analysis> {
  zone = Zone.new(text, first_origin)
  found = checks.check(zone)
  Frozen.of(Analysis { text, zone, problems: found })
}

pub fn App.new(file_name: Str, text: Str, first_origin: FirstOrigin) -> App {
  buffer = Buffer.new(text)
  analysis = analyze(buffer.text, first_origin)
  App { file_name, first_origin, buffer, analysis, saved_text: text }
}

pub fn App.zone(self) -> read Zone { @analysis.zone }

pub fn App.listing(self) -> read Listing { @analysis.zone.listing }

pub fn App.problems(self) -> [Problem] { @analysis.problems }

pub fn App.has_unsaved_edits(self) -> Bool { @buffer.text != @saved_text }

// Every edit goes through here. Returns what `change` does.
pub fn App.edit_buffer<T: Plain>(edit self, change: fn(edit Buffer) -> T) -> T {
  outcome = change(edit @buffer)
  if @buffer.text != @analysis.text { @analysis = analyze(@buffer.text, @first_origin) }
  outcome
}

pub fn App.go_to_next_problem(edit self) {
  line = problems.next_line(@problems(), @buffer.cursor_line()) else return
  @edit_buffer((edit buffer) => buffer.move_to_line(line))
}
