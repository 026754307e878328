import extra/tui { Style }
import ./problems { Severity }

pub const title = Style { reverse: true }
pub const strong = Style { bold: true }
pub const muted = Style { dim: true }

// What the margin adds to a line, and the parts of that which come from another line.
pub const meaning = Style { color: :cyan }
pub const inherited = Style { color: :cyan, italic: true, dim: true }

pub const good = Style { color: :green }
pub const removed = Style { color: :red }
pub const unchecked = Style { color: :magenta }
pub const warning = Style { color: :yellow }
pub const error = Style { color: :red, bold: true }

pub fn of_severity(severity: Severity) -> Style {
  match severity {
    :error => error
    :warning => warning
    :unchecked => unchecked
  }
}
