// The panel for trial lookups. It's answered again after every key, so it follows each edit.
import addr { Addr }
import extra/term_ui as ui
import extra/tui { Run }
import ./app { App }
import ./explain
import ./lifetimes
import ./lookups { Answer, Question, Row }
import ./names { Name }
import ./problems
import ./sender_view
import ./senders
import ./styles
import ./zones { Zone }

// The name of the panel's input, for moving the focus.
pub const input = "question"

fn outcome(answer: Answer, wanted: Str) -> Run {
  name = answer.last_name.text
  match answer.ending {
    :answered => Run { text: "Answered from this zone.", style: styles.good }
    :no_records => Run { text: "{name} has no {wanted}.", style: styles.error }
    :no_such_name => Run { text: "{name} doesn't exist.", style: styles.error }
    :alias_loop => Run { text: "Alias loop: this comes back to {name}", style: styles.error }
    :unchecked(reason) => Run {
      text: explain.unchecked(answer.last_name, reason),
      style: styles.unchecked,
    }
  }
}

// Says which addresses a mail server or another host has.
fn follow_host(zone: Zone, host: Name) -> Run {
  answer = lookups.answer(zone, Question { name: host })
  if answer.ending is not :answered { return outcome(answer, "address") }

  addresses = answer.rows.filter_map(row => {
    record = zone.listing.records[row.record]
    if record.kind[..] is "A" | "AAAA" { record.content.spelled_out() } else { none }
  })

  if addresses.is_empty() {
    return outcome(Answer { ..answer, ending: :no_records }, "address")
  }

  Run { text: "{host.text} is at {addresses.join(", ")}", style: styles.good }
}

fn show_row(app: App, row: Row) {
  record = app.listing().records[row.record]
  lifetime = lifetimes.format(record.lifetime)
  wildcard = if record.owner == row.name { "" } else { ", by wildcard" }
  ui.styled_text([
    Run { text: "{row.name.text} {lifetime} {record.kind} {record.content.spelled_out()}" },
    Run { text: "  (line {record.line + 1}{wildcard})", style: styles.muted },
  ])

  if record.host() is some(host) {
    ui.styled_text([Run { text: "  → " }, follow_host(app.zone(), host)])
  }

  // An alias hides the other records at its name, so the answer alone would look healthy.
  if record.kind == "CNAME" and app.zone().found_node(record.owner).records.size > 1 {
    for problem in problems.on_line(app.problems(), record.line) {
      if problem.severity is :error { ui.text("  {problem.message}", style: styles.error) }
    }
  }
}

fn show_doubts(zone: Zone, question: Question) {
  if question.may_be_misread {
    message = "The name was taken as relative. A final dot asks for it as typed."
    ui.text(message, style: styles.warning)
  }

  if not zone.listing.unread.is_empty() {
    line = zone.listing.unread[0].line + 1
    ui.text("This may be incomplete, since line {line} isn't understood.", style: styles.warning)
  }
}

fn show_records(app: App, question: Question) {
  answer = lookups.answer(app.zone(), question)
  wanted = if question.kind is some(kind) { "{kind} record" } else { "records" }
  ui.styled_text([outcome(answer, wanted)])
  show_doubts(app.zone(), question)
  ui.scroll_list("rows", answer.rows.size, takes_focus: false, at => show_row(app, answer.rows[at]))
}

fn show_sender(zone: Zone, question: Question, sender: Addr) {
  tried = senders.try_sender(zone, question.name, sender)
  ui.styled_text([sender_view.headline(tried, question.name)])
  show_doubts(zone, question)
  rows = sender_view.rows(tried)
  ui.scroll_list("steps", rows.size, takes_focus: false, at => ui.text(rows[at]))
}

fn show_answer(app: App, typed: Str) {
  question = lookups.read_question(app.zone(), typed) catch e {
    ui.text(e.message, style: styles.muted)
    return
  }

  if question.sender is some(sender) {
    show_sender(app.zone(), question, sender)
  } else {
    show_records(app, question)
  }
}

// Suggests looking up the record that the cursor is on.
pub fn first_question(app: App) -> Text {
  record = app.listing().record_at(app.buffer.cursor_line()) else return ""
  if record.kind == "CNAME" { record.owner.text } else { "{record.owner.text} {record.kind}" }
}

// Returns true when Enter is pressed.
pub fn show(app: App, edit typed: Text, rows: Size) -> Bool {
  var is_entered = false
  ui.panel("Trial lookup", height: :fixed(rows), () => {
    is_entered = ui.text_input(input, edit typed, placeholder: "name and type")
    ui.component(typed, () => show_answer(app, typed))
  })

  is_entered
}
