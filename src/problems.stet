// What's marked in the margin.
import ./zones { Zone }

// From the most serious to the least. An error stops the zone from loading, or a record from
// working. `unchecked` isn't a fault, but says what this file can't vouch for.
pub table Severity | mark: Str {
  error            | "E"
  warning          | "W"
  unchecked        | "?"
}

pub data Problem { line: Size, severity: Severity, message: Text }

pub fn error(line: Size, take message: Text) -> Problem {
  Problem { line, severity: :error, message }
}

pub fn warning(line: Size, take message: Text) -> Problem {
  Problem { line, severity: :warning, message }
}

pub fn unchecked(line: Size, take message: Text) -> Problem {
  Problem { line, severity: :unchecked, message }
}

// Something that the zone lacks is only unchecked if an $INCLUDE or a $GENERATE may supply it.
// Returns none if there's no such excuse.
pub fn excuse_lack(zone: Zone, line: Size, message: Str) -> Problem? {
  if not zone.is_partial { return none }
  unchecked(line, "Unchecked: as far as this editor reads, {message}")
}

pub spec fn has_error_on(problems: [Problem], line: Size) -> Bool {
  any problem in problems { problem.line == line and problem.severity is :error }
}

// An error or a warning, which Ctrl-N stops at.
pub spec fn has_fault_on(problems: [Problem], line: Size) -> Bool {
  any problem in problems { problem.line == line and problem.severity is not :unchecked }
}

pub spec fn has_unchecked_on(problems: [Problem], line: Size) -> Bool {
  any problem in problems { problem.line == line and problem.severity is :unchecked }
}

// They're in the order of their lines, and each line's most serious is first.
pub spec fn is_in_order(problems: [Problem]) -> Bool {
  every at, later in problems {
    every earlier in problems[..at] {
      earlier.line < later.line
        or (earlier.line == later.line and Int(earlier.severity) <= Int(later.severity))
    }
  }
}

pub fn on_line(problems: [Problem], line: Size) -> [Problem] {
  proved require is_in_order(problems)
  claim every problem: Problem {
    result.has(problem) == (problems.has(problem) and problem.line == line)
  }

  // The margin has room only for the first, so a lesser mark mustn't hide an error.
  claim if has_error_on(problems, line) { result.first()?.severity == :error }

  rest = problems[problems.partition_point(problem => problem.line < line)..]
  rest[..rest.partition_point(problem => problem.line == line)]
}

// Returns the next line that has an error or a warning, going on from the top after the last.
pub fn next_line(problems: [Problem], after: Size) -> Size? {
  lines =
    problems.filter(problem => problem.severity is not :unchecked).map(problem => problem.line)
  if lines.first_where(line => line > after) is some(line) { line } else { lines.first() }
}

pub fn count(problems: [Problem], severity: Severity) -> Int {
  problems.count(problem => problem.severity == severity)
}
