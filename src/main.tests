// These tests run the real main on a fake terminal. Time is simulated, so waiting takes no time.
import sockets { FakeSignals }
import system { FakeDisk, FakeLog, FakeStdin, FakeStdout }
import unix { FakeTerminal }
import extra/tui
import ./samples { at_home }

with Env = at_home(),
  Fs, Disk, FileInfo, FileControl = FakeDisk.new(),
  Log = FakeLog.new(),
  Signals = FakeSignals.new(),
  Stdin = FakeStdin { input: [], stays_open: true },
  Stdout, Console = FakeStdout.new(),
  Terminal = FakeTerminal.new()

test "q quits, and the terminal is put back" {
  // If the q were lost, the program would rightly keep running.
  run_as_written()
  Stdin.after(1s, ".")
  Stdin.after(2s, "q")
  expect main() == 0 and Terminal.mode is :normal
  expect Stdout.out.contains("MITE ON A PEACH")
}

test "it plays the peach whose number is given" {
  run_as_written()
  Env.arguments = ["77"]
  Stdin.after(1s, "q")
  expect main() == 0 and Stdout.out.contains("No. 77, turn 0")
}

test "with NO_COLOR, the first screen says which mold each spore grows" {
  run_as_written()
  Env.arguments = ["77"]
  Env.vars["NO_COLOR"] = "1"
  Stdin.after(1s, "q")
  expect main() == 0

  // Play the output on a terminal emulator, up to where the program leaves its screen.
  var pane = tui.Pane.new(80, 24, 0)
  _ = pane.push(Stdout.out.cut_bytes("\x1b[?1049l").0)
  frame = pane.frame(0)
  expect frame.runs().all(row => row.all(run => run.style.background == :usual))
  expect frame.text().contains("*1 grows %%  *2 grows &&")
  expect frame.text().contains("*3 grows @@  *4 grows XX")
}

test "Ctrl-C isn't a success" {
  run_as_written()
  Stdin.after(1s, "\x03")
  expect main() == 130
}

test "Ctrl-C works while the solution plays, and while the rules are shown" {
  run_as_written()
  Stdin.after(1s, each("V", "?"))
  Stdin.after(2s, "\x03")
  expect main() == 130
}

fn resize_after(time: Duration, columns: Int, rows: Int) {
  Terminal.after(time, columns, rows)
  Signals.after(time, :winch)
}

test "q quits in a small window, even if the rules were open" {
  run_as_written()
  Env.arguments = ["77"]
  Stdin.after(1s, "?")
  resize_after(2s, 60, 20)
  Stdin.after(3s, "q")
  Stdin.after(4s, "\x03")  // This ends it if the q didn't.
  expect main() == 0 and Terminal.mode is :normal
}

test "Ctrl-C works in a small window" {
  run_as_written()
  Stdin.after(1s, each(".", "V", "?"))
  resize_after(2s, 60, 20)
  Stdin.after(3s, "\x03")
  expect main() == 130 and Terminal.mode is :normal
}

test "Ctrl-L and Ctrl-Z draw the request for room again" {
  run_as_written()
  (key, times) = each(("s", 1), ("\x0c", 2), ("\x1a", 2))
  Terminal.columns = 79
  Stdin.after(1s, key)
  Stdin.after(2s, "q")
  expect main() == 0 and Stdout.out.utf8_lossy().count("Enlarge") == times
}

test "the terminal is put back after SIGTERM" {
  run_as_written()  // If the signal were lost, the program would rightly keep running.
  Signals.after(1s, :term)
  _ = main()
  expect Terminal.mode is :normal and Signals.exit_signal == :term
}

test "it says so if there's no terminal" {
  Terminal.attached = false
  expect main() == 1 and Log.lines.any(line => line.contains("can't use the terminal"))
}

test "a peach's number has to fit in 32 bits" {
  Env.arguments = [each("-1", "4294967296", "ripe")]
  expect main() == 2 and Terminal.mode is :normal
}
