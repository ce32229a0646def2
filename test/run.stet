// Types into the built program, PROGRAM, on a terminal of its own, and checks what it draws.
//
// With 1,000 peaches in the notebook, it plays one short game to its end, and comes back after a
// kill, to undo a restart. Whole screens are tested with a ui.Session.
import exec
import io
import net
import settings
import tasks
import extra/tui
import /src/app { App }
import /src/notebook { Notebook }
import /src/seal

// Plays the program's output on `screen`, which is a terminal emulator, until that shows `text`.
fn wait_for(terminal: net.Conn, edit screen: tui.Pane, text: Str) {
  while not screen.frame(0).text().contains(text) {
    output = tasks.limit_waits(10s, () => terminal.next()) catch _ { none }
    _ = screen.push(output else panic("it didn't show {text}, but {screen.frame(0).text()}"))
  }
}

fn resize(terminal: net.Conn, edit screen: tui.Pane, columns: tui.Dimension) {
  screen.resize(columns, 24)
  if Exec.resize(terminal, 24, columns) is not :done { panic("it can't be resized") }
}

// Starts it on peach 1, or with no number.
fn start(has_number: Bool) -> exec.Child {
  program = settings.program("PROGRAM") else panic("PROGRAM isn't set")
  options = exec.Start {
    input: :terminal,
    output: :terminal,
    rows: 24,
    columns: 80,
    settings: [exec.EnvVar { name: "XDG_STATE_HOME", value: "state" }],
    input_permit: exec.any_input(),
  }

  started = if has_number {
    exec.start("{program} 1", options)
  } else {
    exec.start("{program}", options)
  }

  :started(child) = take started else panic("it didn't start")
  child
}

fn main() {
  fill_the_notebook()
  play_to_the_end()
  come_back_after_a_kill()
}

// The pages are all copies of one, with a long game and a long cleared game, which passes since
// these peaches are never opened.
fn fill_the_notebook() {
  var app = App.new(77), notebook = Notebook { pages: Map() }
  for _ in 0..2 {
    app.restart()
    while not app.game.is_over() { app.wait() }
  }

  for index in 0..1000 {
    notebook.pages[u32(1000 + index)] = app.page(Moment.from_seconds(index))
  }

  io.make_folders("state/mite")
  io.save("state/mite/notebook", seal.encode(notebook))
}

fn expect_within_a_second(what: Str, since: MonotonicTime) {
  time = Clock.monotonic() - since
  if time >= 1s { panic("{what} took {time}") }
}

fn come_back_after_a_kill() {
  killed = start(has_number: true)
  first = Exec.stream(killed, :input) else panic("it has no terminal")
  var screen = tui.Pane.new(80, 24, 0)
  wait_for(first, edit screen, "Her roads reach 1 of 7 wells")
  first.add("Rsss".bytes)
  wait_for(first, edit screen, "No. 1, turn 3")
  _ = tasks.sleep(1s)
  _ = Exec.signal(killed, :kill, false)
  _ = exec.wait_for_end(killed)

  starting = Clock.monotonic()
  child = start(has_number: false)
  terminal = Exec.stream(child, :input) else panic("it has no terminal")
  screen = tui.Pane.new(80, 24, 0)
  wait_for(terminal, edit screen, "No. 1, turn 3")
  expect_within_a_second("starting", starting)
  wait_for(terminal, edit screen, "Space plants the green spore")
  wait_for(terminal, edit screen, "Best: 1 well")

  listing = Clock.monotonic()
  terminal.add("p".bytes)
  wait_for(terminal, edit screen, "1,001 peaches, 0 won in full")
  expect_within_a_second("the list", listing)

  terminal.add("puuu".bytes)
  wait_for(terminal, edit screen, "u brings back the game that you cleared")
  terminal.add("u".bytes)
  wait_for(terminal, edit screen, "Her roads reach 1 of 7 wells")
  _ = take child
}

fn play_to_the_end() {
  child = start(has_number: true)
  terminal = Exec.stream(child, :input) else panic("it has no terminal")
  var screen = tui.Pane.new(80, 24, 0)
  wait_for(terminal, edit screen, "No. 1, turn 0")
  terminal.add("sss".bytes)
  wait_for(terminal, edit screen, "Space plants the green spore")

  // This N would deal another peach if the narrow window didn't drop it. Ctrl-L draws the request
  // again, which shows that the N has been read.
  resize(terminal, edit screen, 79)
  wait_for(terminal, edit screen, "Enlarge the window")
  screen = tui.Pane.new(79, 24, 0)
  terminal.add("N\x0c".bytes)
  wait_for(terminal, edit screen, "Enlarge the window")
  resize(terminal, edit screen, 80)
  wait_for(terminal, edit screen, "No. 1, turn 3")

  terminal.add(" \r".bytes)
  wait_for(terminal, edit screen, "Her roads reach 1 of 7 wells")
  terminal.add("q".bytes)

  // Read to the end, since it can't end while the terminal's buffer is full.
  while tasks.limit_waits(10s, () => terminal.next()) is not none {}
  if not exec.wait_for_end(child) is :exited(0) { panic("it didn't end cleanly") }
}
