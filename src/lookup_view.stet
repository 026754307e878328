// The panel for trial lookups. It's answered again after every key, so it follows each edit.
import addr { Addr }
import extra/term_ui as ui
import extra/tui { Run }
import ./app { App }
import ./explain
import ./lifetimes
import ./lookups { Answer, Row }
import ./names { Name }
import ./problems
import ./questions { Question }
import ./sender_report
import ./senders
import ./styles
import ./zones { Zone }

// The name of the panel's input, for moving the focus.
pub const input = "question"

fn outcome(answer: Answer, wanted: Str) -> Run {
  name = answer.last_name.text
  match answer.ending {
    :answered => Run { text: "Answered from this zone.", style: styles.good }
    :no_records => Run { text: "{name} has no {wanted}.", style: styles.error }
    :no_such_name => Run { text: "{name} doesn't exist.", style: styles.error }
    :alias_loop => Run { text: "Alias loop: this comes back to {name}", style: styles.error }
    :unchecked(reason) => Run {
      text: explain.unchecked(answer.last_name, reason),
      style: styles.unchecked,
    }
  }
}

// Says which addresses a mail server or another host has.
fn follow_host(zone: Zone, host: Name) -> Run {
  answer = lookups.answer(zone, host)
  if answer.ending is not :answered { return outcome(answer, "address") }

  addresses = answer.rows.filter_map(row => {
    record = zone.listing.records[row.record]
    if record.kind[..] is "A" | "AAAA" { record.content.spelled_out() } else { none }
  })

  if addresses.is_empty() {
    return outcome(Answer { ..answer, ending: :no_records }, "address")
  }

  Run { text: "{host.text} is at {addresses.join(", ")}", style: styles.good }
}

fn show_row(app: App, row: Row) {
  record = app.listing().records[row.record]
  lifetime = lifetimes.format(record.lifetime)
  wildcard = if record.owner == row.name { "" } else { ", by wildcard" }
  ui.styled_text([
    Run { text: "{row.name.text} {lifetime} {record.kind} {record.content.spelled_out()}" },
    Run { text: "  (line {record.line + 1}{wildcard})", style: styles.muted },
  ])

  if record.host() is some(host) {
    ui.styled_text([Run { text: "  → " }, follow_host(app.zone(), host)])
  }

  // An alias hides the other records at its name, so the answer alone would look healthy.
  if record.kind == "CNAME" and app.zone().found_node(record.owner).records.size > 1 {
    for problem in problems.on_line(app.problems(), record.line) {
      if problem.severity is :error { ui.text("  {problem.message}", style: styles.error) }
    }
  }
}

// What comes before an answer's rows. `warning` says that the answer may be incomplete.
data Heading { lines: List<Run>, warning: Run? = none }

fn Heading.new(zone: Zone, question: Question, take headline: Run) -> Heading {
  var heading = Heading { lines: [headline] }
  if question.may_be_misread {
    text: Text = "The name was taken as relative. A final dot asks for it as typed."
    heading.lines.push(Run { text, style: styles.warning })
  }

  if zone.listing.unread.first() is some(entry) {
    text = "This may be incomplete, since line {entry.line + 1} isn't understood."
    heading.warning = Run { text, style: styles.warning }
  }

  heading
}

fn Heading.height(self, columns: Size) -> Int {
  warning_rows = if @warning is some(warning) { tui.wrap([warning], columns).size } else { 0 }
  @lines.sum(line => tui.wrap([line], columns).size) + warning_rows
}

// The part of the panel that's below the question.
data Room { columns: Size, rows: Size }

// The heading stays put above the `count` items if that leaves them a row. Otherwise its lines are
// paged with them. The warning always stays, so no part of the answer shows without it.
fn show_pages(room: Room, heading: Heading, count: Size, show_item: fn(Size)) {
  stays_put = heading.height(room.columns) + min(count, 1) <= room.rows
  if stays_put {
    for line in heading.lines { ui.styled_text([line]) }
  }

  if heading.warning is some(warning) { ui.styled_text([warning]) }
  paged_lines = if stays_put { 0 } else { heading.lines.size }
  if paged_lines + count == 0 { return }
  ui.scroll_list("answer", paged_lines + count, takes_focus: false, at => {
    if at < paged_lines { ui.styled_text([heading.lines[at]]) } else { show_item(at - paged_lines) }
  })
}

fn show_records(app: App, question: Question, kind: Text?, room: Room) {
  answer = lookups.answer(app.zone(), question.name, kind)
  wanted = if kind is some(asked) { "{asked} record" } else { "records" }
  heading = Heading.new(app.zone(), question, outcome(answer, wanted))
  show_pages(room, heading, answer.rows.size, at => show_row(app, answer.rows[at]))
}

fn show_sender(zone: Zone, question: Question, sender: Addr, room: Room) {
  tried = senders.try_sender(zone, question.name, sender)
  heading = Heading.new(zone, question, sender_report.headline(tried, question.name))
  rows = sender_report.rows(tried)
  show_pages(room, heading, rows.size, at => ui.text(rows[at]))
}

fn show_answer(app: App, typed: Str, room: Room) {
  question = questions.read(app.zone(), typed) catch e {
    show_pages(room, Heading { lines: [] }, 1, _ => ui.text(e.message, style: styles.muted))
    return
  }

  match question.topic {
    :records(kind) => show_records(app, question, kind, room)
    :sender(sender) => show_sender(app.zone(), question, sender, room)
  }
}

// Suggests looking up the record that the cursor is on.
pub fn first_question(app: App) -> Text {
  record = app.listing().record_at(app.buffer.cursor_line()) else return ""
  if record.kind == "CNAME" { record.owner.text } else { "{record.owner.text} {record.kind}" }
}

// Returns true when Enter is pressed.
pub fn show(app: App, edit typed: Text, height: Size) -> Bool {
  var is_entered = false
  ui.panel("Trial lookup", height: :fixed(height), () => {
    is_entered = ui.text_input(input, edit typed, placeholder: "name and type")
    ui.with_size((columns, rows) => {
      ui.component(typed, () => show_answer(app, typed, Room { columns, rows }))
    })
  })

  is_entered
}
