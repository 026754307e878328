// The editor's state. This module knows nothing about the screen or the disk.
import time { Date }
import ./buffer { Buffer }
import ./changes
import ./checks
import ./losses
import ./problems { Problem }
import ./records { FirstOrigin, Listing }
import ./saving { Plan }
import ./zones { Zone }

// What a text means. It's frozen in the App, which is copied for every key.
type Analysis { text: Text, zone: Zone, problems: List<Problem> }

pub type App {
  pub readonly file_name: Text,
  pub readonly first_origin: FirstOrigin,
  pub readonly buffer: Buffer,
  analysis: Frozen<Analysis>,
  // What the file held when it was last opened or saved, and the serial in that.
  pub readonly saved_text: Text,
  pub readonly remembered_serial: u32?,
}
  // Nothing that's shown comes from an older text.
  claim @analysis.text == @buffer.text
  claim identical(@analysis.zone, Zone.new(@buffer.text, @first_origin))
  claim @analysis.problems == checks.check(@analysis.zone)
  claim problems.is_in_order(@analysis.problems)
  claim @remembered_serial == saving.serial_field(records.read(@saved_text, @first_origin))?.number

fn analyze(text: Str, first_origin: FirstOrigin) -> Frozen<Analysis> {
  zone = Zone.new(text, first_origin)
  found = checks.check(zone)
  Frozen.of(Analysis { text, zone, problems: found })
}

pub fn App.new(file_name: Str, text: Str, first_origin: FirstOrigin) -> App {
  claim result.buffer.text == text and result.saved_text == text
  claim result.first_origin == first_origin

  buffer = Buffer.new(text)
  analysis = analyze(buffer.text, first_origin)
  remembered_serial = saving.serial_field(analysis.zone.listing)?.number
  App { file_name, first_origin, buffer, analysis, saved_text: text, remembered_serial }
}

pub fn App.zone(self) -> read Zone {
  claim identical(result, Zone.new(@buffer.text, @first_origin))

  @analysis.zone
}

pub fn App.listing(self) -> read Listing {
  claim result == @zone().listing

  @analysis.zone.listing
}

pub fn App.problems(self) -> [Problem] {
  claim result == checks.check(@zone()) and problems.is_in_order(result)

  @analysis.problems
}

pub fn App.has_unsaved_edits(self) -> Bool { @buffer.text != @saved_text }

// Every edit goes through here. Returns what `change` does.
pub fn App.edit_buffer<T: Plain>(edit self, change: fn(edit Buffer) -> T) -> T {
  outcome = change(edit @buffer)
  if @buffer.text != @analysis.text { @analysis = analyze(@buffer.text, @first_origin) }
  outcome
}

pub fn App.go_to_next_problem(edit self) {
  line = problems.next_line(@problems(), @buffer.cursor_line()) else return
  @edit_buffer((edit buffer) => buffer.move_to_line(line))
}

// A save that the user has yet to confirm.
pub type Review {
  pub readonly on_disk: Text?,  // This is none if the file has gone.
  pub readonly plan: Plan,
  pub readonly rows: List<changes.Row>,
  // What the plan was made from.
  draft: Text,
  origin: FirstOrigin,
  remembered_serial: u32?,
}
  claim saving.writes_draft(@plan, @draft)
  claim @plan.serial?.next == saving.serial_field(records.read(@plan.text, @origin))?.number
  claim if @on_disk is some(text) and @plan.renaming is none {
    saving.keeps_zone(records.read(text, @origin), records.read(@plan.text, @origin))
  }
  claim if @on_disk is some(text) and @plan.losses.is_empty() {
    losses.keeps_mail(records.read(text, @origin), records.read(@plan.text, @origin))
  }
  claim if @on_disk is some(text) and @plan.serial is some(serial) {
    serial.earlier.is_unknown()
      or saving.shows_serial(records.read(text, @origin))
      or @remembered_serial is not none
  }

pub fn App.review(self, take on_disk: Text?, today: Date) -> Review {
  claim if succeeds {
    result.on_disk == old on_disk
      and @is_reviewed_by(result)
      and result.plan == saving.plan(
        result.on_disk else @saved_text,
        @buffer.text,
        @first_origin,
        @remembered_serial,
        today,
      )
  }

  plan =
    saving.plan(on_disk else @saved_text, @buffer.text, @first_origin, @remembered_serial, today)
  rows = plan.changes.rows()
  Review {
    on_disk,
    plan,
    rows,
    draft: @buffer.text,
    origin: @first_origin,
    remembered_serial: @remembered_serial,
  }
}

pub fn App.is_reviewed_by(self, review: Review) -> Bool {
  review.draft == @buffer.text
    and review.origin == @first_origin
    and review.remembered_serial == @remembered_serial
}

// Call this only once the plan's text is on the disk, so that a failed save doesn't use up a
// serial.
pub fn App.mark_saved(edit self, review: Review) {
  proved require @is_reviewed_by(review)
  claim @buffer.text == review.plan.text and @saved_text == review.plan.text

  plan = review.plan
  if plan.serial is some(serial) and serial.next != serial.typed.number {
    @edit_buffer((edit buffer) => {
      buffer.replace_in_place(serial.typed.start, serial.typed.end, "{serial.next}")
    })
  }

  // The buffer rounds a place to whole graphemes, which no proof here follows.
  if @buffer.text != plan.text { panic("the editor holds the text that was saved") }
  (@saved_text, @remembered_serial) = (plan.text, plan.serial?.next)
}
