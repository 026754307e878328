// What's marked in the margin.

// From the most serious to the least. An error stops the zone from loading, or a record from
// working. `unchecked` isn't a fault, but says what this file can't vouch for.
pub table Severity | mark: Str {
  error            | "E"
  warning          | "W"
  unchecked        | "?"
}

pub data Problem { line: Size, severity: Severity, message: Text }

pub fn error(line: Size, take message: Text) -> Problem {
  Problem { line, severity: :error, message }
}

pub fn warning(line: Size, take message: Text) -> Problem {
  Problem { line, severity: :warning, message }
}

pub spec fn has_error_on(problems: [Problem], line: Size) -> Bool {
  any problem in problems { problem.line == line and problem.severity is :error }
}

pub spec fn has_unchecked_on(problems: [Problem], line: Size) -> Bool {
  any problem in problems { problem.line == line and problem.severity is :unchecked }
}

// Returns one line's part of a list that's in the order of its lines.
pub fn on_line(problems: [Problem], line: Size) -> [Problem] {
  rest = problems[problems.partition_point(problem => problem.line < line)..]
  rest[..rest.partition_point(problem => problem.line == line)]
}

// Returns the next line that has an error or a warning, going on from the top after the last.
pub fn next_line(problems: [Problem], after: Size) -> Size? {
  lines =
    problems.filter(problem => problem.severity is not :unchecked).map(problem => problem.line)
  if lines.first_where(line => line > after) is some(line) { line } else { lines.first() }
}

pub fn count(problems: [Problem], severity: Severity) -> Int {
  problems.count(problem => problem.severity == severity)
}
