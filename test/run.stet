// Edits very large zones with the built program, PROGRAM, on a terminal of its own, and checks
// what it draws and saves.
import exec
import io
import net
import settings
import tasks
import time
import extra/tui
import ./key_codes { ctrl_end, ctrl_k, ctrl_q, ctrl_s, ctrl_t, ctrl_u, left_arrow, paste, up }

// Plays the program's output on `screen`, which is a terminal emulator, until that shows `text`.
fn wait_for(terminal: net.Conn, edit screen: tui.Pane, text: Str) {
  while not screen.frame(0).text().contains(text) {
    output = tasks.limit_waits(30s, () => terminal.next()) catch _ { none }
    _ = screen.push(output else panic("it didn't show {text}, but {screen.frame(0).text()}"))
  }
}

const aliases = 100_000

// The aliases make one long loop.
fn large_zone(serial: Int) -> Text {
  var text =
    "$TTL 1h\r\n@\tSOA ns admin ( {serial} ; café\r\n 1d 2h 4w 1h )\r\n NS ns.example.net.\r\n"
  for number in 0..aliases { text.add("n{number}  CNAME n{(number + 1) % aliases}\r\n") }
  text
}

// Opens `text` in the program, lets `work` type at it, and then quits. `work` has to save its
// edits.
fn edit_zone<E>(text: Str, work: fn(net.Conn, edit tui.Pane) fails E) {
  program = settings.program("PROGRAM") else panic("PROGRAM isn't set")
  options = exec.Start {
    input: :terminal,
    output: :terminal,
    rows: 24,
    columns: 80,
    input_permit: exec.any_input(),
  }

  io.save("example.com.zone", text)
  :started(child) = exec.start("{program} example.com.zone", options) else panic("it didn't start")
  terminal = Exec.stream(child, :input) else panic("it has no terminal")
  var screen = tui.Pane.new(80, 24, 0)
  work(terminal, edit screen)
  terminal.add(ctrl_q)

  // Read to the end, since it can't end while the terminal's buffer is full.
  while tasks.limit_waits(10s, () => terminal.next()) is not none {}
  if not exec.wait_for_end(child) is :exited(0) { panic("it didn't end cleanly") }
}

fn break_alias_loop(terminal: net.Conn, edit screen: tui.Pane) {
  wait_for(terminal, edit screen, "100,000 errors")

  // Go to the end, and break the loop by putting an x before its last target.
  terminal.add("{ctrl_end}{left_arrow.repeat(3)}x")
  wait_for(terminal, edit screen, " 1 error,")
  terminal.add("{ctrl_t}{ctrl_u}n0\r")
  wait_for(terminal, edit screen, "n1.example.com. 1h CNAME n2.example.com.")
  terminal.add("{ctrl_s}y")
  wait_for(terminal, edit screen, "Saved. Records: 1 added, 1 removed. Serial 99 → 100.")
}

// Each SPF record includes the next twice, and the last includes the first. They all name the start
// of one long chain of aliases, as each MX does, and that ends at a name with many addresses.
fn tangled_zone() -> Text {
  var text =
    "$TTL 1h\n@ SOA a. b. 2024031502 1 1 1 1\n NS a.\n TXT \"v=spf1{" mx".repeat(10)} -all\"\n"
  count = 25_000
  for number in 0..count {
    text.add("@ MX {number} c0\nc{number} CNAME c{number + 1}\n")
    text.add("c{count} A 10.0.{number / 256}.{number % 256}\n")
    includes = " include:n{(number + 1) % count}.example.com".repeat(2)
    text.add("n{number} TXT \"v=spf1 a:c0.example.com{includes}\"\n")
  }

  text
}

fn break_include_loop(terminal: net.Conn, edit screen: tui.Pane) {
  wait_for(terminal, edit screen, "25,000 errors")
  terminal.add("{ctrl_t}{paste("@ from 192.0.2.1")}\r")
  wait_for(terminal, edit screen, "The verdict is fail, by -all on line 4.")

  // Cut the last record. The one before it then has two errors, and the one before that has none.
  terminal.add("{ctrl_end}{up}{ctrl_k}")
  wait_for(terminal, edit screen, "24,999 errors")
  terminal.add(ctrl_s)
  wait_for(terminal, edit screen, "n24999.example.com. loses its SPF record.")
  terminal.add("y")
  wait_for(terminal, edit screen, "Saved. Records: 1 removed.")
}

fn first_serial_today() -> Text { "{time.date(Clock.now())}01".replace("-", "") }

fn main() {
  edit_zone(large_zone(99), break_alias_loop)
  if io.read_text("example.com.zone") != large_zone(100).replace("CNAME n0\r", "CNAME xn0\r") {
    panic("it saved something else")
  }

  // Midnight may pass while it runs.
  at_start = first_serial_today()
  edit_zone(tangled_zone(), break_include_loop)
  (saved, at_end) = (io.read_text("example.com.zone"), first_serial_today())
  if not [at_start, at_end].any(serial => saved.contains("SOA a. b. {serial} ")) {
    panic("it didn't bring the serial up to today")
  }
}
