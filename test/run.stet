// Types into the built program, PROGRAM, on a terminal of its own, and checks what it draws.
//
// It plays one short game to its end. Whole screens are tested with a ui.Session.
import exec
import net
import settings
import tasks
import extra/tui

// Plays the program's output on `screen`, which is a terminal emulator, until that shows `text`.
fn wait_for(terminal: net.Conn, edit screen: tui.Pane, text: Str) {
  while not screen.frame(0).text().contains(text) {
    output = tasks.limit_waits(10s, () => terminal.next()) catch _ { none }
    _ = screen.push(output else panic("it didn't show {text}, but {screen.frame(0).text()}"))
  }
}

fn resize(terminal: net.Conn, edit screen: tui.Pane, columns: tui.Dimension) {
  screen.resize(columns, 24)
  if Exec.resize(terminal, 24, columns) is not :done { panic("it can't be resized") }
}

fn main() {
  program = settings.program("PROGRAM") else panic("PROGRAM isn't set")
  options = exec.Start {
    input: :terminal,
    output: :terminal,
    rows: 24,
    columns: 80,
    settings: [exec.EnvVar { name: "XDG_STATE_HOME", value: "state" }],
    input_permit: exec.any_input(),
  }

  :started(child) = exec.start("{program} 1", options) else panic("it didn't start")
  terminal = Exec.stream(child, :input) else panic("it has no terminal")
  var screen = tui.Pane.new(80, 24, 0)
  wait_for(terminal, edit screen, "No. 1, turn 0")
  terminal.add("sss".bytes)
  wait_for(terminal, edit screen, "Space plants the green spore")

  // This N would deal another peach if the narrow window didn't drop it. Ctrl-L draws the request
  // again, which shows that the N has been read.
  resize(terminal, edit screen, 79)
  wait_for(terminal, edit screen, "Enlarge the window")
  screen = tui.Pane.new(79, 24, 0)
  terminal.add("N\x0c".bytes)
  wait_for(terminal, edit screen, "Enlarge the window")
  resize(terminal, edit screen, 80)
  wait_for(terminal, edit screen, "No. 1, turn 3")

  terminal.add(" \r".bytes)
  wait_for(terminal, edit screen, "Her roads reach 1 of 7 wells")
  terminal.add("q".bytes)

  // Read to the end, since it can't end while the terminal's buffer is full.
  while tasks.limit_waits(10s, () => terminal.next()) is not none {}
  if not exec.wait_for_end(child) is :exited(0) { panic("it didn't end cleanly") }
}
