// What's marked in the margin.

// From the most serious to the least. An error stops the zone from loading, or a record from
// working. `unchecked` isn't a fault, but says what this file can't vouch for.
pub table Severity | mark: Str {
  error            | "E"
  warning          | "W"
  unchecked        | "?"
}

pub data Problem { line: Size, severity: Severity, message: Text }

pub fn error(line: Size, take message: Text) -> Problem {
  Problem { line, severity: :error, message }
}

pub spec fn has_error_on(problems: [Problem], line: Size) -> Bool {
  any problem in problems { problem.line == line and problem.severity is :error }
}
