// Puts the outcome of trying a sender into words, for the lookup panel.
import extra/tui { Run, Style }
import ./explain
import ./names { Name }
import ./senders { Ending, Fault, Outcome, Step }
import ./styles

fn describe_step(step: Step) -> Text { "{step.term} on line {step.line + 1}" }

fn describe_fault(fault: Fault) -> Text {
  match fault {
    :several_records(line, other_line) =>
      "one name has two SPF records, on lines {line + 1} and {other_line + 1}."
    :bad_syntax(line, message) => "the record on line {line + 1} can't be used. {message}"
    :nothing_to_follow(name) => "{name.text} has no SPF record."
    :alias_loop(name) => "{name.text} leads into an alias loop."
    :too_many_lookups => "this takes an eleventh lookup, and SPF allows ten."
  }
}

fn style_of(ending: Ending) -> Style {
  match ending {
    :matched(:pass) => styles.good
    :matched(:hard_fail) | :error(_) => styles.error
    :matched(:soft_fail | :neutral) | :no_match(_) | :no_record | :one_label => styles.warning
    :unchecked(_) => styles.unchecked
  }
}

// Gives the verdict and its reason. `name` is the one that was asked about.
pub fn headline(outcome: Outcome, name: Name) -> Run {
  verdict = "The verdict is {outcome.ending.verdict()}"
  text = match outcome.ending {
    :matched(_) => "{verdict}, by {describe_step(outcome.last else panic("a match has a term"))}."
    :no_match(line) => "{verdict}: no term on line {line + 1} matches."
    :no_record => "{verdict}: {name.text} has no SPF record."
    :one_label => "{verdict}: SPF is only for names of several labels."
    :error(fault) => "{verdict}: {describe_fault(fault)}"
    :unchecked(cause) => explain.unknown(cause)
  }

  Run { text, style: style_of(outcome.ending) }
}

// Lists the terms that led to the headline.
pub fn rows(outcome: Outcome) -> List<Text> {
  var found = outcome.path.map(step => "Through {describe_step(step)}.")
  if outcome.ending is not :matched(_) and outcome.last is some(step) {
    // This is first, so that a long path doesn't push it out of sight.
    found.insert(0, "Stopped at {describe_step(step)}.")
  }

  found
}
