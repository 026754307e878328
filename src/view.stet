// What the screen shows, and what each key does.
import extra/term_ui as ui
import extra/tui { Style }
import ./app { App }
import ./buffer { Buffer }
import ./page { Scroll }

pub type Screen { pub app: App, scroll: Scroll = Scroll {} }

pub fn Screen.new(take app: App) -> Screen { Screen { app } }

// Returns false if the event isn't a key that moves the cursor.
fn move_cursor(edit buffer: Buffer, event: tui.Event, page_rows: Size) -> Bool {
  match event {
    :key(:left, :plain) => buffer.move_left()
    :key(:right, :plain) => buffer.move_right()
    :key(:up, :plain) => buffer.move_by_lines(-1)
    :key(:down, :plain) => buffer.move_by_lines(1)
    :key(:page_up, :plain) => buffer.move_by_lines(-page_rows)
    :key(:page_down, :plain) => buffer.move_by_lines(page_rows)
    :key(:home, :plain) => buffer.move_to_line(buffer.cursor_line())
    :key(:end, :plain) => buffer.move_to_line_end()
    :key(:home, :ctrl) => buffer.move_to_line(0)
    :key(:end, :ctrl) => buffer.move_to_end()
    else => return false
  }

  true
}

fn show_text(edit screen: Screen) {
  ui.control("text", height: :fill, _ => ui.with_size((_, rows) => {
    ui.on_event(event => move_cursor(edit screen.app.buffer, event, rows))
    ui.canvas((edit frame) => page.draw(edit frame, screen.app, edit screen.scroll))
  }))
}

// This runs again after every key, so it changes the app only inside a handler.
pub fn show(edit screen: Screen) {
  ui.row(style: Style { reverse: true }, () => {
    ui.label(" {screen.app.file_name}", style: Style { reverse: true })
  })

  show_text(edit screen)
  if ui.is_pressed(:char('q'), mods: :ctrl, help: "quit") { ui.quit() }
  ui.key_help()
}
