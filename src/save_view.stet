// Saving takes two keys. The first shows what would change, and the second writes it.
import time
import extra/term_ui as ui
import extra/tui { Run, Style }
import ./app { App, Review }
import ./changes
import ./key_help
import ./losses
import ./problems
import ./records
import ./saving { Plan }
import ./seen { Seen }
import ./styles
import ./zone_file

// What a step of saving leaves on the screen. `Seen` has how much of the reasons for y was in view.
pub type Step = editing | reviewing(Frozen<Review>, Seen) | finished(Run)

// Each side of the dialog has a border and a blank, and its list has a scrollbar.
const columns_beside_list = 5

// A dialog leaves one row of the screen free. It has two borders, the serial and the keys.
const rows_outside_list = 5

// However tall the screen is, the dialog grows only this much for the changes.
const rows_for_changes = 12

fn failed(reason: Str) -> Step {
  :finished(Run { text: "Not saved: {reason}", style: styles.error })
}

// This compares with what the file holds now, since a colleague may have changed it.
pub fn start(app: App, path: Path) -> Step {
  today = time.date(Clock.now())
  on_disk = zone_file.read_again(path) catch e { return failed("{e}") }
  if on_disk == app.buffer.text and not app.has_unsaved_edits() {
    return :finished(Run { text: "There's nothing new to save." })
  }

  review = app.review(on_disk, today) catch e {
    return failed("the serial can't be raised, because {e.message}.")
  }

  :reviewing(Frozen.of(review), Seen.new())
}

fn describe_serial(plan: Plan) -> Text {
  serial = plan.serial else return "There's no serial."
  :readable(in_file) = serial.earlier.in_file else return "Serial {serial.next}."
  if in_file == serial.next {
    "The serial stays {in_file}."
  } else {
    "Serial {in_file} → {serial.next}."
  }
}

fn summary(review: Review) -> Text {
  "{changes.tally(review.rows)} {describe_serial(review.plan)}"
}

fn finish(edit app: App, review: Review, path: Path) -> Step {
  // The dialog takes every key, so the text can't have changed since it opened.
  require app.is_reviewed_by(review)

  claim before zone_file.replace(_, expected, text) {
    expected == review.on_disk
      and text == review.plan.text
      and saving.writes_draft(review.plan, (old app).buffer.text)
  }

  // The serial that's written is the review's, however long that has been open.
  claim before zone_file.replace(_, _, text) {
    saving.serial_field(records.read(text, (old app).first_origin))?.number
      == review.plan.serial?.next
  }

  // The editor then holds what the file does, or else it's as it was.
  claim every zone_file.replace(_, _, text) returned _ {
    app.buffer.text == text and app.saved_text == text
  }

  claim zone_file.replace returned _ or identical(app, old app)

  zone_file.replace(path, review.on_disk, review.plan.text) catch e {
    if e.reason is :changed {
      return failed("someone has just changed the file. Press ^S again.")
    }

    return failed("{e}")
  }

  app.mark_saved(review)
  :finished(Run { text: "Saved. {summary(review)}", style: styles.good })
}

// A habit of pressing Enter mustn't carry anyone past any of these.
fn reasons_for_y(app: App, review: Review) -> List<Text> {
  var found = List<Text>()
  if review.on_disk is none {
    found.push("The file has been removed since you opened it. Saving brings it back.")
  } else if review.on_disk != app.saved_text {
    found.push(
      "Someone else has changed the file, and saving throws their changes away. "
        + "This list is against their version."
    )
  }

  if review.plan.renaming is some(renaming) {
    found.push("Saving renames the zone from {renaming.from.text} to {renaming.to.text}")
  }

  if review.plan.serial is some(serial) and serial.earlier.is_unknown() {
    found.push(
      "The serial may be behind what secondaries hold, since none can be found in the file."
    )
  }

  if not review.plan.losses.is_empty() { found.push(losses.describe(review.plan.losses)) }

  errors = problems.count(app.problems(), :error)
  if errors > 0 {
    found.push("The zone has {errors.with_noun("error", "errors")}.")
  }

  found
}

fn row_style(kind: changes.Kind) -> Style {
  match kind {
    :removed => styles.removed
    :added => styles.good
    :retimed => styles.warning
  }
}

fn wrap(text: Str, style: Style, list_columns: Size) -> List<List<Run>> {
  tui.wrap([Run { text, style }], list_columns)
}

fn summary_rows(app: App, review: Review, list_columns: Size) -> List<List<Run>> {
  var rows = wrap(summary(review), styles.strong, list_columns)
  if review.plan.serial is some(serial)
      and serial.typed.number != serial.next
      and serial.typed.number != app.remembered_serial {
    message = "The serial in the text, {serial.typed.number}, is replaced."
    rows.append(wrap(message, styles.warning, list_columns))
  }

  rows
}

// The list's rows above the changes: the reasons for y, and then the summary.
data Heading { rows: List<List<Run>>, reasons_end: Size, summary_start: Size, summary_end: Size }

fn Heading.new(app: App, review: Review, reasons: [Text], list_columns: Size) -> Heading {
  var rows = reasons.flat_map(reason => wrap(reason, styles.error, list_columns))
  reasons_end = rows.size
  if not rows.is_empty() { rows.push([]) }

  summary_start = rows.size
  rows.append(summary_rows(app, review, list_columns))
  summary_end = rows.size
  if not review.rows.is_empty() { rows.push([]) }

  Heading { rows, reasons_end, summary_start, summary_end }
}

fn Heading.reason_rows(self) -> [List<Run>] { @rows[..@reasons_end] }

// The list's rows from `first` up to `end` are on the screen. `has_more` says that others aren't.
data InView { first: Size, end: Size, has_more: Bool }

// Draws the heading and the changes as one paged list.
fn show_review(review: Review, heading: Heading, screen_rows: Size) -> InView {
  // Each row of the heading is an item, since the list can tell only which items are in view.
  changes_start = heading.rows.size
  count = changes_start + review.rows.size
  height = min(screen_rows - rows_outside_list, changes_start + rows_for_changes)
  ui.scroll_list("review", count, height: :at_most(height), at => {
    if at < changes_start {
      ui.canvas(height: :fixed(1), (edit frame) => frame.put_row(0, 0, heading.rows[at]))
    } else {
      row = review.rows[at - changes_start]
      ui.text("{row.kind.sign} {row.text}", style: row_style(row.kind))
    }
  })

  // Just after a resize, `items_end` is still that of the old layout, so it can't say what's seen.
  (first, items_end) = ui.visible_items("review")
  InView { first, end: first + height, has_more: first > 0 or items_end < count }
}

// Whichever page a save is made from, its serial is on the screen.
fn repeat_serial(plan: Plan, heading: Heading, in_view: InView) {
  shows_summary = in_view.first <= heading.summary_start and heading.summary_end <= in_view.end
  ui.label(if shows_summary { "" } else { describe_serial(plan) }, style: styles.strong)
}

// Which keys may save.
type SaveKeys = enter_or_y | only_y | none_yet

fn save_keys(reasons: [Text], has_seen_reasons: Bool) -> SaveKeys {
  if reasons.is_empty() { :enter_or_y } else if has_seen_reasons { :only_y } else { :none_yet }
}

fn SaveKeys.is_pressed(self) -> Bool {
  match self {
    :enter_or_y => ui.is_pressed(:char('y')) or ui.is_pressed(:enter)
    :only_y => ui.is_pressed(:char('y'))
    :none_yet => false
  }
}

fn show_help(keys: SaveKeys, has_more: Bool) {
  save = if keys is :enter_or_y { ("Enter", "save") } else { ("y", "save anyway") }
  back = ("Esc", "back")
  if keys is :none_yet {
    key_help.show([("PgDn/PgUp", "see every warning, then"), save, back])
  } else if has_more {
    key_help.show([save, back, ("PgDn/PgUp", "more")])
  } else {
    key_help.show([save, back])
  }
}

// Returns the next step once the user has decided.
pub fn show(
  edit app: App,
  review: Review,
  edit seen_reasons: Seen,
  path: Path,
  screen_columns: Size,
  screen_rows: Size,
) -> Step? {
  // What's saved is the review that was shown, with all of any reasons for y.
  claim before finish(saver, confirmed, _) {
    show_review(review: confirmed) returned _
      and (Seen.has_all returned true or reasons_for_y(saver, confirmed).is_empty())
  }

  // It takes a y to save over someone else's changes, or to save errors.
  claim before finish(saver, confirmed, _) {
    ui.is_pressed(key: :char('y')) returned true
      or (confirmed.on_disk == saver.saved_text
        and not saver.problems().any(problem => problem.severity is :error))
  }

  // It takes a y to leave the file without its zone.
  claim before finish(saver, confirmed, _) {
    ui.is_pressed(key: :char('y')) returned true
      or if saver.is_reviewed_by(confirmed) {
        saving.keeps_zone(
          records.read(saver.saved_text, saver.first_origin),
          records.read(confirmed.plan.text, saver.first_origin),
        )
      }
  }

  // It takes a y to write a serial if the one before it is unknown.
  claim before finish(saver, confirmed, _) {
    ui.is_pressed(key: :char('y')) returned true
      or if saver.is_reviewed_by(confirmed) {
        saving.shows_serial(records.read(saver.saved_text, saver.first_origin))
          or saving.serial_field(records.read(confirmed.plan.text, saver.first_origin)) is none
      }
  }

  // It takes a y to save away a name's last MX, SPF or DMARC record.
  claim before finish(saver, confirmed, _) {
    ui.is_pressed(key: :char('y')) returned true
      or if saver.is_reviewed_by(confirmed) {
        losses.keeps_mail(
          records.read(saver.saved_text, saver.first_origin),
          records.read(confirmed.plan.text, saver.first_origin),
        )
      }
  }

  var next: Step? = none
  dialog_columns = screen_columns * 9 / 10
  ui.dialog("save", "Save {app.file_name}?", width: :fixed(dialog_columns), () => {
    reasons = reasons_for_y(app, review)
    heading = Heading.new(app, review, reasons, dialog_columns - columns_beside_list)
    in_view = show_review(review, heading, screen_rows)
    repeat_serial(review.plan, heading, in_view)

    seen_reasons.add(heading.reason_rows(), in_view.first, in_view.end)
    keys = save_keys(reasons, seen_reasons.has_all(heading.reason_rows()))
    show_help(keys, in_view.has_more)

    if keys.is_pressed() { next = finish(edit app, review, path) }
    if ui.is_pressed(:escape) or ui.is_pressed(:char('n')) { next = :editing }
  })

  next
}
