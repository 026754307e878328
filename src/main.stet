// zoned FILE [--origin ZONE]
//
// Edits a DNS zone file on the terminal.
import cli
import io
import screen_io { ScreenIo }
import terminal
import extra/term_ui as ui
import ./app { App }
import ./names
import ./records { FirstOrigin }
import ./save_view
import ./view { Screen }
import ./zone_file

// There's one way to write the file, so the claims on that cover every save.
claim never uses files except [files.read, zone_file.replace]
claim never uses zone_file.replace except [save_view.finish]
claim never uses save_view.finish except [save_view.show]

// Edits a DNS zone file.
data Options {
  file: cli.File,
  origin: Text?,  // the zone's name, if neither the file nor its name gives it
}

Options is cli.Cli { file as "FILE", origin as "--origin ZONE" }

// How long the program has to finish after a signal such as SIGTERM.
const time_to_stop = 5s

// Takes over the terminal, runs the view until it ends, and then puts the terminal back.
fn run_on_terminal(edit screen: Screen, path: Path) -> ui.Ending {
  // With the mouse left to the terminal, staff can select a record and copy it into a ticket.
  options = ui.Options { uses_mouse: false }
  (ending, received) = terminal.full_screen(time_to_stop, tty => with ScreenIo = tty.io() {
    ui.run(edit screen, options, (edit draft, edit provider) => with ui.View = edit provider {
      view.show(edit draft, path)
    })
  })

  // If a signal stopped the program, it exits by that signal once main has returned.
  if received is some(signal) { Signals.exit_with_signal(signal) }
  ending
}

fn file_name(file: cli.File) -> Text {
  (before_slash, after_slash) = file.text().cut_last('/')
  after_slash else before_slash
}

fn first_origin(options: Options) -> FirstOrigin {
  zone = options.origin else return records.guess_origin(file_name(options.file))
  :given(names.full(zone))
}

fn main() -> u8 {
  options = cli.read<Options>("zoned") catch e { return cli.report(e) }
  origin = first_origin(options) catch _ {
    return cli.report(cli.invalid("zoned", "--origin isn't a domain name"))
  }

  path = options.file.path()
  text = zone_file.open(path) catch e { return io.report(1, "zoned: {e}") }
  var screen = Screen.new(App.new(file_name(options.file), text, origin))
  ending = run_on_terminal(edit screen, path) catch e {
    return io.report(1, "zoned: can't use the terminal: {e}")
  }

  match ending {
    :quit => 0
    :interrupted if screen.app.has_unsaved_edits() =>
      io.report(1, "zoned: interrupted, and the edits weren't saved")
    :interrupted => 1
  }
}
