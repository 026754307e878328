// The text that's being edited, and its cursor. It keeps every byte as it was given, including tabs
// and each line's own ending. Lines count from 0.
import unicode
import extra/tui

pub type Buffer {
  editor: tui.Editor,
  pub readonly text: Text,
  line_starts: List<Size>,
  // The column that moving up and down aims for, so that a short line doesn't lose it.
  goal_column: Size? = none,
  cut_lines: Text = "",
  // True right after a cut, so that the next one adds to `cut_lines`.
  is_cutting: Bool = false,
}
  claim @line_starts == find_line_starts(@text)

fn find_line_starts(text: Str) -> List<Size> {
  var starts: List<Size> = [0]
  for at, byte in text.bytes {
    if byte == '\n' { starts.push(at + 1) }
  }

  starts
}

pub fn Buffer.new(text: Str) -> Buffer {
  var editor = tui.Editor.with_text(text, [])
  editor.set_cursor(0)
  Buffer { editor, text, line_starts: find_line_starts(text) }
}

pub fn Buffer.line_count(self) -> Size { @line_starts.size }

// Returns a line without its ending.
pub fn Buffer.line(self, line: Size) -> Str {
  start = @line_starts[line]
  next = @line_starts.get(line + 1) else return @text[start..]
  @text[start..next - 1].trim_suffix("\r")
}

fn Buffer.cursor(self) -> Size { @editor.before_cursor.size }

pub fn Buffer.cursor_line(self) -> Size {
  @line_starts.partition_point(start => start <= @cursor()) - 1
}

// Returns the cursor's column on the screen, where a tab or a wide character takes several.
pub fn Buffer.cursor_column(self) -> Size {
  tui.display_width(@text[@line_starts[@cursor_line()]..@cursor()])
}

fn Buffer.move_to(edit self, offset: Int) {
  @editor.set_cursor(offset)
  (@goal_column, @is_cutting) = (none, false)
}

pub fn Buffer.move_left(edit self) { @move_to(max(@cursor() - 1, 0)) }

pub fn Buffer.move_right(edit self) {
  @move_to(@cursor() + unicode.first_graphemes(@editor.after_cursor, 1).size)
}

pub fn Buffer.move_to_line(edit self, line: Size) { @move_to(@line_starts[line]) }

pub fn Buffer.move_to_line_end(edit self) {
  line = @cursor_line()
  @move_to(@line_starts[line] + @line(line).size)
}

pub fn Buffer.move_to_end(edit self) { @move_to(@text.size) }

// Returns how many bytes of the line fit in this many columns.
fn bytes_before_column(line: Str, column: Size) -> Size {
  var size = 0, width = 0
  for grapheme in unicode.graphemes(line) {
    width += if grapheme == "\t" { 8 - width % 8 } else { tui.display_width(grapheme) }
    if width > column { break }
    size += grapheme.size
  }

  size
}

// Moves down, or up if `lines` is negative, and stops at the first or the last line.
pub fn Buffer.move_by_lines(edit self, lines: Int) {
  column = @goal_column else @cursor_column()
  line = (@cursor_line() + lines).clamp(0, @line_count() - 1)
  @move_to(@line_starts[line] + bytes_before_column(@line(line), column))
  @goal_column = column
}

// This has to follow every change to the editor's text.
fn Buffer.refresh(edit self) {
  @text = @editor.text()
  @line_starts = find_line_starts(@text)
  (@goal_column, @is_cutting) = (none, false)
}

// Replaces part of the text as one step for undo, and leaves the cursor after the new part.
fn Buffer.replace(edit self, from: Size, to: Size, replacement: Str) -> Text {
  @editor.end_undo_step()
  removed = @editor.replace(from, to, replacement)
  @editor.end_undo_step()
  @refresh()
  removed
}

// Replaces part of a line, and leaves the cursor by the text that it was on.
pub fn Buffer.replace_in_place(edit self, from: Size, to: Size, replacement: Str) {
  cursor = @cursor()
  _ = @replace(from, to, replacement)
  @move_to(if cursor >= to { cursor - (to - from) + replacement.size } else { min(cursor, from) })
}

// New lines end as the first line does.
fn Buffer.line_ending(self) -> Text {
  if @line_starts.get(1) is some(next) and @text[..next].ends_with("\r\n") { "\r\n" } else { "\n" }
}

// Handles a character, Backspace or Delete. A run of characters is undone together.
pub fn Buffer.type_key(edit self, key: tui.Key) {
  _ = @editor.handle_event(:key(key, :plain))
  @refresh()
}

// Inserts text at the cursor. Its lines may end in CR, as they do in a paste.
pub fn Buffer.insert(edit self, text: Str) {
  lines = text.replace("\r\n", "\n").replace("\r", "\n")
  _ = @replace(@cursor(), @cursor(), lines.replace("\n", @line_ending()))
}

pub fn Buffer.cut_line(edit self) {
  line = @cursor_line()
  (start, end) = (@line_starts[line], @line_starts.get(line + 1) else @text.size)
  if start == end { return }

  if not @is_cutting { @cut_lines.clear() }
  ending = @line_ending()
  removed = @replace(start, end, "")
  @cut_lines.add(removed)
  if not removed.ends_with("\n") { @cut_lines.add(ending) }
  @is_cutting = true
}

// Puts the lines that were last cut above the cursor's line.
pub fn Buffer.paste_lines(edit self) {
  start = @line_starts[@cursor_line()]
  _ = @replace(start, start, @cut_lines)
}

pub fn Buffer.undo(edit self) {
  if @editor.undo() { @refresh() }
}

pub fn Buffer.redo(edit self) {
  if @editor.redo() { @refresh() }
}
