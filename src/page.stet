// Draws the part of the text that's on the screen. Beside each record, the margin has its full name
// and its lifetime. A name that's too long for the margin goes on in the rows below.
import extra/tui { Frame, Style }
import ./app { App }
import ./lifetimes
import ./problems
import ./styles

// The line and the column that are at the top left.
pub data Scroll { line: Size = 0, column: Size = 0 }

// The widths of the margin's columns.
data Margin { number: Size, name: Int, lifetime: Size } where name >= 1

// Each column is as wide as the whole file needs, so that the text holds still while it scrolls.
fn Margin.new(app: App, screen_columns: Size) -> Margin {
  var name = 1, lifetime: Size = 0
  for record in app.listing().records {
    name = max(name, record.owner.text.size)
    lifetime = max(lifetime, lifetimes.format(record.lifetime).size)
  }

  Margin {
    number: "{app.buffer.line_count()}".size,
    name: min(name, max(screen_columns * 3 / 10, 1)),
    lifetime,
  }
}

fn Margin.name_column(self) -> Int { @number + 3 }
fn Margin.lifetime_column(self) -> Int { @name_column() + @name + 1 }
fn Margin.width(self) -> Int { @lifetime_column() + @lifetime + 2 }

fn Margin.rows_for_line(self, app: App, line: Size) -> Int {
  if app.listing().record_at(line) is some(record) and record.line == line {
    return record.owner.text.size.ceil_div(@name)
  }

  1
}

// These two scroll as little as it takes to show the cursor.
fn Scroll.follow_line(edit self, app: App, margin: Margin, rows: Size) {
  var first = app.buffer.cursor_line(), used = margin.rows_for_line(app, first)
  while first > @line {
    used += margin.rows_for_line(app, first - 1)
    if used > rows { break }
    first -= 1
  }

  @line = first
}

fn Scroll.follow_column(edit self, app: App, columns: Size) {
  column = app.buffer.cursor_column()
  @column = if column < columns { 0 } else { @column.clamp(column - columns + 1, column) }
}

// Moves the cursor to the nearest line that's off the screen, and starts the new page from there. A
// fixed count would skip lines, since some take several rows, and the page's height varies.
pub fn turn(edit app: App, edit scroll: Scroll, columns: Size, rows: Size, is_down: Bool) {
  margin = Margin.new(app, columns)
  scroll.follow_line(app, margin, rows)
  var line: Int = scroll.line
  if is_down {
    var used = margin.rows_for_line(app, line)
    while line < app.buffer.line_count() - 1 {
      line += 1
      used += margin.rows_for_line(app, line)
      if used > rows {
        scroll.line = line
        break
      }
    }
  } else {
    // Following the cursor down from the top puts it on the last row.
    (line, scroll.line) = (line - 1, 0)
  }

  app.edit_buffer((edit buffer) => buffer.move_by_lines(line - buffer.cursor_line()))
}

fn Margin.draw_line(self, edit frame: Frame, row: Int, app: App, line: Size) {
  frame.put(0, row, "{line + 1}".pad_start(@number), styles.muted)
  if problems.on_line(app.problems(), line).first() is some(worst) {
    frame.put(@number + 1, row, worst.severity.mark, styles.of_severity(worst.severity))
  }

  record = app.listing().record_at(line) else return
  if record.line != line { return }

  name = record.owner.text
  style = if record.owner_source is :inherited(_) { styles.inherited } else { styles.meaning }
  for start in 0..name.size by @name {
    frame.put(@name_column(), row + start / @name, name[start..].first_bytes(@name), style)
  }

  lifetime = lifetimes.format(record.lifetime).pad_start(@lifetime)
  is_own = record.lifetime_source is :written
  frame.put(
    @lifetime_column(),
    row,
    lifetime,
    if is_own { styles.meaning } else { styles.inherited },
  )
}

pub fn draw(edit frame: Frame, app: App, edit scroll: Scroll) {
  margin = Margin.new(app, frame.columns)

  // The last column is for the sign that a line goes on.
  columns = frame.columns - margin.width() - 1
  if columns <= 0 { return }
  scroll.follow_line(app, margin, frame.rows)
  scroll.follow_column(app, columns)

  var text = Frame.new((columns, frame.rows)), row = 0
  for line in scroll.line..app.buffer.line_count() {
    if row >= frame.rows { break }
    margin.draw_line(edit frame, row, app, line)
    content = app.buffer.line(line)
    text.put(-scroll.column, row, content, Style {})
    if tui.display_width(content) > scroll.column + columns {
      frame.put(frame.columns - 1, row, "›", styles.muted)
    }

    if line == app.buffer.cursor_line() {
      frame.cursor = (margin.width() + app.buffer.cursor_column() - scroll.column, row)
    }

    row += margin.rows_for_line(app, line)
  }

  edge = if scroll.column > 0 { "‹" } else { "│" }
  for each_row in 0..frame.rows { frame.put(margin.width() - 1, each_row, edge, styles.muted) }
  frame.put_frame(margin.width(), 0, text)
}
