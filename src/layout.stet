// Shares out the screen's rows, so that nothing below the text can crowd it out.

// The smallest screen that the editor works on.
pub const min_columns = 80
pub const min_rows = 10

const title_and_help_rows = 2

// Two borders, the question, the answer's first line, its warning and one row to page through.
const min_lookup_rows = 6

// The most rows that each part below the text may take. The text gets the rest.
pub data Shares { details: Size, lookup: Size, message: Size }

// The details of the cursor's line give way first, since the other two were asked for.
pub fn share(rows: Size, has_lookup: Bool, message_rows: Size) -> Shares {
  require rows >= min_rows
  claim rows - title_and_help_rows - result.details - result.lookup - result.message >= rows / 4
  claim if has_lookup and message_rows == 0 { result.lookup >= min_lookup_rows }

  spare = rows - title_and_help_rows - rows / 4
  message = min(message_rows, spare)
  lookup = if has_lookup { min(max(rows * 2 / 5, min_lookup_rows), spare - message) } else { 0 }
  Shares { details: spare - message - lookup, lookup, message }
}
