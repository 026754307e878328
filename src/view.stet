// What the screen shows, and what each key does.
import extra/term_ui as ui
import extra/tui
import ./app { App }
import ./buffer { Buffer }
import ./explain
import ./key_help
import ./layout
import ./lookup_view
import ./page { Scroll }
import ./problems
import ./save_view
import ./styles

pub type Screen {
  pub app: App,
  scroll: Scroll = Scroll {},
  // What's typed in the lookup panel, while that's open.
  question: Text? = none,
  // The question has the focus. The widgets forget that while the screen is too small.
  is_asking: Bool = false,
  saving: save_view.Step = :editing,
  is_quitting: Bool = false,
}

pub fn Screen.new(take app: App) -> Screen { Screen { app } }

// Returns false if the event isn't a key that moves the cursor.
fn move_cursor(edit buffer: Buffer, event: tui.Event) -> Bool {
  match event {
    :key(:left, :plain) => buffer.move_left()
    :key(:right, :plain) => buffer.move_right()
    :key(:up, :plain) => buffer.move_by_lines(-1)
    :key(:down, :plain) => buffer.move_by_lines(1)
    :key(:home, :plain) => buffer.move_to_line(buffer.cursor_line())
    :key(:end, :plain) => buffer.move_to_line_end()
    :key(:home, :ctrl) => buffer.move_to_line(0)
    :key(:end, :ctrl) => buffer.move_to_end()
    else => return false
  }

  true
}

// Returns false if the event isn't one that changes the text.
fn change_text(edit buffer: Buffer, event: tui.Event) -> Bool {
  match event {
    :key(key, :plain) if key is :char(_) | :backspace | :delete => buffer.type_key(key)
    :key(:char('h'), :ctrl) => buffer.type_key(:backspace)
    :key(:enter, :plain) | :key(:char('j'), :ctrl) => buffer.insert("\n")
    :key(:tab, :plain) => buffer.insert("\t")
    :paste(text) => buffer.insert(text)
    :key(:char('k'), :ctrl) => buffer.cut_line()
    :key(:char('u'), :ctrl) => buffer.paste_lines()
    :key(:char('z'), :ctrl) => buffer.undo()
    :key(:char('y'), :ctrl) => buffer.redo()
    else => return false
  }

  true
}

fn show_title(app: App) {
  style = styles.title
  ui.row(gap: 2, style: style, () => {
    ui.label(" {app.file_name}", style: style)
    if app.has_unsaved_edits() { ui.label("[unsaved]", style: style) }
    ui.spacer()
    errors = problems.count(app.problems(), :error).with_noun("error", "errors")
    warnings = problems.count(app.problems(), :warning).with_noun("warning", "warnings")
    ui.label(
      "{errors}, {warnings}, {problems.count(app.problems(), :unchecked)} unchecked ",
      style: style,
    )
  })
}

fn show_text(edit screen: Screen) {
  ui.control("text", height: :fill, _ => ui.with_size((columns, rows) => {
    ui.on_event(event => {
      if event is :key(key, :plain) and key is :page_up | :page_down {
        page.turn(edit screen.app, edit screen.scroll, columns, rows, key is :page_down)
        return true
      }

      screen.app.edit_buffer((edit buffer) => {
        move_cursor(edit buffer, event) or change_text(edit buffer, event)
      })
    })

    ui.canvas((edit frame) => page.draw(edit frame, screen.app, edit screen.scroll))
  }))
}

fn show_meaning(app: App, line: Size) {
  for problem in problems.on_line(app.problems(), app.listing().entry_start(line)) {
    ui.text(problem.message, style: styles.of_severity(problem.severity))
  }

  if app.listing().record_at(line) is some(record) {
    ui.text(record.spelled_out(), style: styles.meaning)
    ui.text(explain.sources(record))
  }

  if app.listing().directives.first_where(directive => directive.line == line) is some(directive) {
    ui.text(explain.directive(directive))
  }
}

// Explains the cursor's line.
fn show_details(app: App, max_rows: Size) {
  has_separator = max_rows > 1
  if has_separator { ui.separator() }
  rows = if has_separator { max_rows - 1 } else { max_rows }
  ui.row(height: :at_most(min(rows, 10)), () => {
    // This props the row open, so that it's the same height for most lines.
    ui.column(width: :fixed(0), height: :fixed(min(rows, 4)), () => {})
    ui.column(width: :fill, () => show_meaning(app, app.buffer.cursor_line()))
  })
}

fn show_lookup(edit screen: Screen, rows: Size) {
  if ui.is_pressed(:char('t'), mods: :ctrl) {
    if screen.question is none { screen.question = lookup_view.first_question(screen.app) }
    ui.focus(lookup_view.input)
  }

  edit typed = screen.question else return
  if lookup_view.show(screen.app, edit typed, rows) { ui.focus("text") }
  if ui.is_pressed(:escape) { screen.question = none }
}

fn show_help() {
  if ui.has_focus(lookup_view.input) {
    key_help.show([
      ("Enter", "keep open"),
      ("^U", "clear"),
      ("PgDn", "more"),
      ("Esc", "close"),
      ("NAME from ADDRESS", "try sender"),
    ])
    return
  }

  key_help.show([
    ("^S", "save"),
    ("^T", "lookup"),
    ("^N", "problem"),
    ("^K/^U", "cut/paste"),
    ("^Z/^Y", "undo/redo"),
    ("^Q", "quit"),
  ])
}

fn show_quit_dialog(edit screen: Screen) {
  ui.dialog("quit", "Quit without saving?", gap: 1, () => {
    ui.text("Your edits will be lost.")
    key_help.show([("y", "quit"), ("Esc", "keep editing")])
    if ui.is_pressed(:char('y')) { ui.quit() }
    if ui.is_pressed(:escape) or ui.is_pressed(:char('n')) { screen.is_quitting = false }
  })
}

fn show_saving(edit screen: Screen, path: Path, columns: Size, rows: Size) {
  if ui.is_pressed(:char('s'), mods: :ctrl) { screen.saving = save_view.start(screen.app, path) }

  // A reason for y mustn't count as seen while another dialog covers it.
  if screen.is_quitting { return }
  if edit screen.saving is :reviewing(review, seen_reasons)
      and save_view.show(edit screen.app, review.value, edit seen_reasons, path, columns, rows)
        is some(next) {
    screen.saving = next
  }
}

// Sees every key first, even in a dialog. Returns true if it takes the key.
fn intercept(edit screen: Screen, event: tui.Event, is_in_text: Bool) -> Bool {
  if screen.saving is :finished(_) { screen.saving = :editing }
  match event {
    // Ctrl-C would otherwise quit without asking.
    :key(:char('q' | 'c'), :ctrl) => {
      if screen.app.has_unsaved_edits() { screen.is_quitting = true } else { ui.quit() }
      true
    }

    // Ctrl-Z means undo here, so it mustn't suspend the program from a dialog or the lookup.
    :key(:char('z'), :ctrl) => not is_in_text
    else => false
  }
}

fn show_editor(edit screen: Screen, path: Path, columns: Size, rows: Size) {
  if ui.is_pressed(:char('n'), mods: :ctrl) { screen.app.go_to_next_problem() }
  if screen.is_asking { ui.autofocus(lookup_view.input) }
  screen.is_asking = ui.has_focus(lookup_view.input)

  message_rows = if screen.saving is :finished(message) {
    tui.wrap([message], columns).size
  } else {
    0
  }

  shares = layout.share(rows, has_lookup: screen.question is not none, message_rows: message_rows)
  show_title(screen.app)
  show_text(edit screen)
  if not screen.is_asking { show_details(screen.app, shares.details) }
  show_lookup(edit screen, shares.lookup)
  show_saving(edit screen, path, columns, rows)
  if screen.saving is :finished(message) {
    ui.column(height: :fixed(shares.message), () => ui.styled_text([message]))
  }

  show_help()
}

fn show_too_small() {
  ui.text(
    "The screen is too small. Make it at least "
      + "{layout.min_columns} columns by {layout.min_rows} rows to go on.",
    style: styles.warning,
  )

  key_help.show([("^Q", "quit")])
}

// This runs again after every key, so it changes the app only inside a handler.
pub fn show(edit screen: Screen, path: Path) {
  is_in_text = ui.has_focus("text")
  ui.intercept_keys(event => intercept(edit screen, event, is_in_text))
  ui.with_size((columns, rows) => {
    if columns < layout.min_columns or rows < layout.min_rows {
      show_too_small()
    } else {
      show_editor(edit screen, path, columns, rows)
    }
  })

  if screen.is_quitting { show_quit_dialog(edit screen) }
}
