// These tests run the real main on a simulated machine.
import extra/tui
import server/scenarios {
  HostProcess, becomes_true, power_loss, read_file, run_command, start_command, wait, write_file,
}
import /test/key_codes { ctrl_end, ctrl_q, ctrl_s }
import ./test_zones { path, plain_zone }

// With no $ORIGIN, the zone's name has to come from the command line.
fn unnamed_zone(serial: Int) -> Text { plain_zone(serial).replace("$ORIGIN", "; This is") }

fn with_machine(scene: fn()) {
  scenarios.run(main, autostart: false, files: [(path, unnamed_zone(41))], scene)
}

fn screen(editor: HostProcess) -> Text {
  var pane = tui.Pane.new(80, 24, 0)
  _ = pane.push(editor.terminal_output().bytes)
  pane.frame(0).text()
}

// Types the keys, and waits for the screen to show the text.
fn press(editor: HostProcess, keys: Str, expected: Str) {
  editor.type_text(keys)
  expect becomes_true(5s, () => screen(editor).contains(expected))
}

fn start_editor(arguments: Str = path) -> HostProcess {
  editor = start_command(arguments, has_terminal: true)
  press(editor, "", "quit")
  editor
}

test "it shows the file until Ctrl-Q" with scenarios {
  with_machine(() => {
    editor = start_editor()
    press(editor, "", "192.0.2.1")
    editor.type_text(ctrl_q)
    expect editor.wait_for_exit(1s) == 0
  })
}

test "the origin comes from the file's name, or from --origin" with scenarios {
  with_machine(() => {
    press(start_editor(), "", "ns1.example.com.")
    press(start_editor("{path} --origin other.net"), "", "ns1.other.net.")
    expect run_command("{path} --origin a..b").exit_code == 2
  })
}

test "it says why it can't start" with scenarios {
  with_machine(() => {
    write_file("binary", [0xff, 0xfe])
    for (arguments, reason) in [
      ("absent", "no such file"),
      ("binary", "UTF-8"),
      (path, "terminal"),
    ] {
      result = run_command(arguments)
      expect result.exit_code == 1 and result.stderr.contains(reason)
    }
  })
}

// Starts an editor, adds a line and stops at the review.
fn about_to_save(line: Str) -> HostProcess {
  editor = start_editor()
  press(editor, ctrl_end + line + ctrl_s, "Serial 41 → 42.")
  editor
}

test "a save that's reported survives a power cut" with scenarios {
  with_machine(() => {
    press(about_to_save("a TXT a"), "\r", "Saved.")
    power_loss()
    expect read_file(path) == unnamed_zone(42) + "a TXT a"
  })
}

test "whatever fails, the file is the old one or the new one" with scenarios {
  with_machine(() => {
    editor = about_to_save("a TXT a")
    simulate(() => {
      editor.type_text("\r")
      wait(1s)
    })

    is_reported = screen(editor).contains("Saved.")
    power_loss()
    expect read_file(path) == unnamed_zone(42) + "a TXT a"
      or (read_file(path) == unnamed_zone(41) and not is_reported)
  })
}

test "of two people who save at once, one wins and the other is told" with scenarios {
  with_machine(() => {
    (ann, bob) = (about_to_save("a TXT a"), about_to_save("b TXT b"))
    simulate(only: [], () => {
      ann.type_text("\r")
      bob.type_text("\r")
      wait(6s)
    })

    has_ann_won = screen(ann).contains("Saved.")
    (loser, won, lost) = if has_ann_won { (bob, "a", "b") } else { (ann, "b", "a") }
    expect screen(loser).contains("Not saved: someone has just changed the file.")
    expect read_file(path) == unnamed_zone(42) + "{won} TXT {won}"

    // Trying again shows what would be thrown away, and goes on from the winner's serial.
    press(loser, "{ctrl_s}\r", "Someone else has changed the file")
    expect screen(loser).contains("- {won}.example.com. 1h TXT")
    press(loser, "y", "Saved. Records: 1 added, 1 removed. Serial 42 → 43.")
    expect read_file(path) == unnamed_zone(43) + "{lost} TXT {lost}"
  })
}

test "two people who are shown the day's first serial don't both write it" with scenarios {
  with_machine(() => {
    // The simulated clock starts on 1 March 2027.
    write_file(path, unnamed_zone(2024031502))
    (ann, bob) = (start_editor(), start_editor())
    press(ann, "{ctrl_end}a TXT a{ctrl_s}", "Serial 2024031502 → 2027030101.")
    press(bob, "{ctrl_end}b TXT b{ctrl_s}", "Serial 2024031502 → 2027030101.")
    press(ann, "\r", "Saved.")
    press(bob, "\r", "Not saved")
    expect read_file(path) == unnamed_zone(2027030101) + "a TXT a"

    press(bob, ctrl_s, "Serial 2027030101 → 2027030102.")
    press(bob, "y", "Saved.")
    expect read_file(path) == unnamed_zone(2027030102) + "b TXT b"
  })
}

test "a signal never saves half-finished edits" with scenarios {
  with_machine(() => {
    editor = about_to_save("a TXT a")
    editor.signal(:term)
    expect editor.wait_for_exit(10s) is some(code) and code != 0
    expect read_file(path) == unnamed_zone(41)
  })
}
