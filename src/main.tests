// These tests run the real main on a simulated machine.
import extra/tui
import server/scenarios { HostProcess, becomes_true, run_command, start_command, write_file }

const path = "example.com.zone"
const ctrl_q = "\x11"

const original = """
  $TTL 1h ; an hour
  @    SOA ns hostmaster ( 41 ; serial
           1d 2h 4w 1h )
       NS  ns
  ns   A   192.0.2.1

  """

fn with_machine(scene: fn()) {
  scenarios.run(main, autostart: false, files: [(path, original)], scene)
}

fn screen(editor: HostProcess) -> Text {
  var pane = tui.Pane.new(80, 24, 0)
  _ = pane.push(editor.terminal_output().bytes)
  pane.frame(0).text()
}

// Types the keys, and waits for the screen to show the text.
fn press(editor: HostProcess, keys: Str, expected: Str) {
  editor.type_text(keys)
  expect becomes_true(5s, () => screen(editor).contains(expected))
}

fn start_editor(arguments: Str = path) -> HostProcess {
  editor = start_command(arguments, has_terminal: true)
  press(editor, "", "quit")
  editor
}

test "it shows the file until Ctrl-Q" with scenarios {
  with_machine(() => {
    editor = start_editor()
    press(editor, "", "192.0.2.1")
    editor.type_text(ctrl_q)
    expect editor.wait_for_exit(1s) == 0
  })
}

test "the origin comes from the file's name, or from --origin" with scenarios {
  with_machine(() => {
    press(start_editor(), "", "ns.example.com.")
    press(start_editor("{path} --origin other.net"), "", "ns.other.net.")
    expect run_command("{path} --origin a..b").exit_code == 2
  })
}

test "it says why it can't start" with scenarios {
  with_machine(() => {
    write_file("binary", [0xff, 0xfe])
    for (arguments, reason) in [
      ("absent", "no such file"),
      ("binary", "UTF-8"),
      (path, "terminal"),
    ] {
      result = run_command(arguments)
      expect result.exit_code == 1 and result.stderr.contains(reason)
    }
  })
}
