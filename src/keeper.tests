// These tests run several copies of the real program, on a simulated machine with one disk.
import extra/tui
import server/scenarios { HostProcess, becomes_true, start_command }
import ./main
import ./samples { Sample, four, poor, quick, slow }

fn on_a_machine(story: fn()) {
  scenarios.run(main.main, autostart: false, settings: ["XDG_STATE_HOME=state"], story)
}

type Window { process: HostProcess }

fn Window.open(arguments: Str = "77") -> Window {
  window = Window { process: start_command(arguments, has_terminal: true) }
  window.expect_to_show("MITE ON A PEACH")
  window
}

fn Window.screen(self) -> Text {
  var pane = tui.Pane.new(80, 24, 0)
  _ = pane.push(@process.terminal_output().bytes)
  pane.frame(0).text()
}

fn Window.expect_to_show(self, text: Str) {
  if not becomes_true(1s, () => @screen().contains(text)) { panic("no {text} in\n{@screen()}") }
}

// Types the keys, and returns the screen well before the next save would have to be made.
fn Window.press(self, keys: Str) -> Text {
  @process.type_text(keys)
  scenarios.wait(100ms)
  @screen()
}

fn Window.play(self, sample: Sample) -> Text {
  _ = @press("{sample.keys}\r")
  scenarios.wait(10s)
  screen = @screen()
  expect sample.has_settled_on(screen)
  screen
}

// Returns what it wrote to standard error.
fn Window.quit(self) -> Text {
  @process.type_text("q")
  expect @process.wait_for_exit(5s) == 0
  @process.stderr()
}

test "a game comes back after q and after a kill, with its spore and its undo" with scenarios {
  on_a_machine(() => {
    first = Window.open()
    left = first.press("ssddd")
    expect first.quit() == ""

    second = Window.open("")
    expect second.screen() == left and left.contains("No. 77, turn 5")
    expect left.contains("Space plants the blue spore") and left.contains("blue x1       2 wells")
    _ = second.press(" s")
    scenarios.wait(900ms)
    second.process.signal(:kill)

    third = Window.open()
    expect ["No. 77, turn 6", "Wells: 2 of 7", "Best: none yet"].all(
      text => third.screen().contains(text)
    )
    expect third.press("uu") == left
    expect third.press("uuuuu").contains("No. 77, turn 0")
  })
}

test "however it's stopped, but for a kill, the very last key is kept" with scenarios {
  on_a_machine(() => {
    window = Window.open()
    _ = window.press("ssddd")
    ending = each("q", "\x03", "term", "hangup")
    window.process.type_text("1")
    match ending {
      "term" | "hangup" => {
        scenarios.wait(1ms)
        window.process.signal(if ending == "term" { :term } else { :hup })
      }
      else => window.process.type_text(ending)
    }

    expect window.process.wait_for_exit(5s) is not none and window.process.stderr() == ""
    screen = Window.open("").screen()
    expect screen.contains("No. 77, turn 5") and screen.contains("Press a spore's number")
  })
}

test "the last moves are saved even if the window is then too small" with scenarios {
  on_a_machine(() => {
    window = Window.open()
    _ = window.press("sss")
    window.process.resize(79, 24)
    scenarios.wait(900ms)
    window.process.signal(:kill)
    expect Window.open().screen().contains("No. 77, turn 3")
  })
}

test "the best outlasts worse games, undoing and quitting" with scenarios {
  set_time_limit(120s)
  on_a_machine(() => {
    window = Window.open()
    for index, sample in [poor, four, slow, quick, four, quick] {
      _ = window.press("R")
      expect window.play(sample).contains("new best") == (index < 4)
    }

    _ = window.press("u")
    expect window.quit() == ""
    screen = Window.open().screen()
    expect screen.contains("No. 77, turn 26") and quick.is_best_on(screen)
  })
}

test "the solution still doesn't count when I come back to it" with scenarios {
  on_a_machine(() => {
    first = Window.open()
    _ = first.press("V")
    scenarios.wait(30s)
    ended = first.screen()
    expect ["No. 77, turn 157", "reach 7 of 7", "Best: none yet", "This game doesn't count"].all(
      text => ended.contains(text)
    )
    expect first.quit() == ""

    second = Window.open()
    expect second.screen() == ended and second.press("u") != ended
    _ = second.press("\r")
    scenarios.wait(10s)
    expect second.screen() == ended
    _ = second.press("R")
    expect poor.is_best_on(second.play(poor))
  })
}

test "with no number, it opens the game that changed last, even if the clock went back"
    with scenarios {
  on_a_machine(() => {
    first = Window.open("78")
    _ = first.press("ww")
    expect first.quit() == ""
    scenarios.move_clock(each(0s, -scenarios.day))

    // Looking at a peach, and keys that do nothing, aren't changes.
    second = Window.open()
    _ = second.press("s")
    expect second.press("N").contains("No. 78, turn 2")
    _ = second.press("m1 BNRu")
    expect second.quit() == ""
    expect Window.open("").screen().contains("No. 77, turn 1")
  })
}

test "with no number, it picks at random if the last game has settled" with scenarios {
  on_a_machine(() => {
    first = Window.open("76")
    _ = first.press("sN")
    _ = first.play(poor)
    expect first.quit() == ""
    expect Window.open("").screen().contains(", turn 0")
  })
}
