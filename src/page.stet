// Draws the part of the text that's on the screen, with its margin.
import extra/tui { Frame, Style }
import ./app { App }

// The line and the column that are at the top left.
pub data Scroll { line: Size = 0, column: Size = 0 }

const muted = Style { dim: true }

fn margin_width(app: App) -> Size { "{app.buffer.line_count()}".size + 2 }

// Scrolls as little as it takes to show the cursor.
fn Scroll.follow_cursor(edit self, app: App, columns: Size, rows: Size) {
  line = app.buffer.cursor_line()
  @line = @line.clamp(max(line - rows + 1, 0), line)

  column = app.buffer.cursor_column()
  @column = if column < columns { 0 } else { @column.clamp(column - columns + 1, column) }
}

pub fn draw(edit frame: Frame, app: App, edit scroll: Scroll) {
  margin = margin_width(app)
  if frame.columns <= margin or frame.rows == 0 { return }
  var text = Frame.new((frame.columns - margin, frame.rows))
  scroll.follow_cursor(app, text.columns, text.rows)

  for line in scroll.line..min(scroll.line + frame.rows, app.buffer.line_count()) {
    row = line - scroll.line
    frame.put(0, row, "{line + 1} ".pad_start(margin - 1) + "│", muted)
    text.put(-scroll.column, row, app.buffer.line(line), Style {})
    if line == app.buffer.cursor_line() {
      frame.cursor = (margin + app.buffer.cursor_column() - scroll.column, row)
    }
  }

  frame.put_frame(margin, 0, text)
}
