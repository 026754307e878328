// zoned FILE
//
// Edits a DNS zone file on the terminal.
import cli
import io
import screen_io { ScreenIo }
import terminal
import extra/term_ui as ui
import ./app { App }
import ./view { Screen }

// Edits a DNS zone file.
data Options { file: cli.File }

Options is cli.Cli { file as "FILE" }

// How long the program has to finish after a signal such as SIGTERM.
const time_to_stop = 5s

// Takes over the terminal, runs the view until it ends, and then puts the terminal back.
fn run_on_terminal(edit screen: Screen) -> ui.Ending {
  // With the mouse left to the terminal, staff can select a record and copy it into a ticket.
  options = ui.Options { uses_mouse: false }
  (ending, received) = terminal.full_screen(time_to_stop, tty => with ScreenIo = tty.io() {
    ui.run(edit screen, options, (edit draft, edit provider) => with ui.View = edit provider {
      view.show(edit draft)
    })
  })

  // If a signal stopped the program, it exits by that signal once main has returned.
  if received is some(signal) { Signals.exit_with_signal(signal) }
  ending
}

fn main() -> u8 {
  options = cli.read<Options>("zoned") catch e { return cli.report(e) }
  text = io.read_text(options.file.path()) catch e { return io.report(1, "zoned: {e}") }
  (before_slash, after_slash) = options.file.text().cut_last('/')
  var screen = Screen.new(App.new(after_slash else before_slash, text))
  ending = run_on_terminal(edit screen) catch e {
    return io.report(1, "zoned: can't use the terminal: {e}")
  }

  match ending {
    :quit => 0
    :interrupted if screen.app.has_unsaved_edits() =>
      io.report(1, "zoned: interrupted, and the edits weren't saved")
    :interrupted => 1
  }
}
