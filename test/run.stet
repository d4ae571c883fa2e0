// Types into the built program, PROGRAM, on a terminal of its own, and checks what it draws.
import exec
import net
import settings
import tasks
import extra/tui

// Plays the program's output on `screen`, which is a terminal emulator, until that shows `text`.
fn wait_for(terminal: net.Conn, edit screen: tui.Pane, text: Str) {
  while not screen.frame(0).text().contains(text) {
    // Each of hundreds of keys that are typed at once is synced to disk before the next frame.
    output = tasks.limit_waits(60s, () => terminal.next()) catch _ { none }
    _ = screen.push(output else panic("it didn't show {text}, but {screen.frame(0).text()}"))
  }
}

// Every run keeps the same logbook.
fn start() -> exec.Child {
  program = settings.text("PROGRAM") else panic("PROGRAM isn't set")
  options = exec.Start {
    input: :terminal,
    output: :terminal,
    rows: 24,
    columns: 80,
    input_permit: exec.any_input(),
  }

  :started(child) = exec.start("{program} --logbook year", options) else panic("it didn't start")
  child
}

fn play_a_year_until_killed() {
  child = start()
  terminal = Exec.stream(child, :input) else panic("it has no terminal")
  var screen = tui.Pane.new(80, 24, 0)
  wait_for(terminal, edit screen, "First rounds")
  terminal.add("b1a2\x1b[Ch3g4\r".bytes)
  wait_for(terminal, edit screen, "Pelican brings Baptiste home")
  terminal.add("\r".bytes)
  wait_for(terminal, edit screen, "★★★  65 of 65 points")

  // A route has no limit, so try one that's far longer than any day.
  terminal.add("n{"ea".repeat(150)}".bytes)
  wait_for(terminal, edit screen, "▸07:43 E→A")
  terminal.add("{"\x1b[A".repeat(299)}1".bytes)
  wait_for(terminal, edit screen, "1 not there")

  // Tern brings the ice back to Anselm 50 times, and w has to choose among them all.
  terminal.add("n\x1b[Ca{"e3a3".repeat(50)}\x1b[Dg34w".bytes)
  wait_for(terminal, edit screen, "▸17:26 A→G")

  // The advice has to try w on each of those flights, to find that the last leaves too soon.
  terminal.add("r\x1b[Ca{"e3a3".repeat(50)}eg3\x1b[D{"ea".repeat(55)}e3".bytes)
  wait_for(terminal, edit screen, "Tern leaves Esperance too soon for Ice.")

  // The built program makes up the same day as the tests do.
  terminal.add("r{"n".repeat(37)}".bytes)
  wait_for(terminal, edit screen, "Day 40: End of term")
  wait_for(terminal, edit screen, "9 Alleyne   ×1  95 E→G  15:30")

  // This fills the logbook, with a best and an answer for each of the other days.
  terminal.add("p".repeat(37).bytes)
  for number in 3..=365 {
    wait_for(terminal, edit screen, "Day {number}:")
    terminal.add("\r\rsn".bytes)
  }

  wait_for(terminal, edit screen, "First rounds ★★★")
  _ = Exec.signal(child, :kill, false)
  _ = exec.wait_for_end(child)
}

fn main() {
  play_a_year_until_killed()

  child = start()
  terminal = Exec.stream(child, :input) else panic("it has no terminal")
  var screen = tui.Pane.new(80, 24, 0)
  wait_for(terminal, edit screen, "First rounds ★★★")
  terminal.add("n".bytes)
  wait_for(terminal, edit screen, "1 not there")
  terminal.add("y".bytes)
  wait_for(terminal, edit screen, "3 of 1095 stars")
  wait_for(terminal, edit screen, "December  {"0*".repeat(31)}")
  terminal.add("q".bytes)

  // Read to the end, since it can't end while the terminal's buffer is full.
  while tasks.limit_waits(10s, () => terminal.next()) is not none {}
  if not exec.wait_for_end(child) is :exited(0) { panic("it didn't end cleanly") }
}
