// What each key does, and how it stops what's playing by itself.
// On peach 1, a green spore lies three steps below the nest.
import ./grid { spot_at }
import ./storage
import ./view
import ./window { Keystroke, Window, beat }

with view

test "arrows, wasd and hjkl all walk" {
  var window = Window.new(1)
  _ = window.press(each("\x1b[A\x1b[A\x1b[D\x1b[D\x1b[B\x1b[C", "wwaasd", "kkhhjl"))
  expect window.app.game.mite == spot_at(12, 9) and window.app.game.turn == 6
}

test "a spore that she picks up is in her hand, and Space plants it" {
  var window = Window.new(1)
  expect window.press("sss").contains("green x1") and window.app.play.in_hand == :green
  expect window.press(" s").contains("empty")
  expect window.app.game.peach.cells[spot_at(13, 13)] == :mold(:green)
}

test "a spore's number puts it away, and takes it out again" {
  var window = Window.new(1)
  expect window.press("sss2 ").contains("hold it first") and window.app.game.pouch == [:green]
  expect window.press("2").contains("Space plants the green spore")
  expect window.press("1").contains("hold it first") and window.app.play.in_hand == :green
}

test "u and Backspace undo, R restarts, and N deals the next peach" {
  var window = Window.new(1)
  expect window.press("dddu\x7f").contains("No. 1, turn 1")
  expect window.press("dR").contains("No. 1, turn 0")
  expect window.press("dN").contains("No. 2, turn 0")
}

test "Backspace undoes on a terminal that sends it as Ctrl-H" {
  var window = Window.new(1)
  expect window.press("dd\x08").contains("No. 1, turn 1")
}

// She has a green spore in her hand, and room to go each way.
fn in_play() -> Window {
  var window = Window.new(1)
  _ = window.press("sss")
  window
}

test "a key does its job, however a terminal sends it" {
  before = in_play()
  key = each(Keystroke.all)
  var expected = copy before.app
  match key {
    :up => expected.walk(:up)
    :down => expected.walk(:down)
    :left => expected.walk(:left)
    :right => expected.walk(:right)
    :hold => expected.choose(:blue)
    :plant => expected.plant()
    :wait => expected.wait()
    :undo => expected.undo()
    :settle => expected.let_settle()
    :restart => expected.restart()
    :solution => expected.show_solution()
    :best => expected.show_best()
    :map => expected.toggle_map()
    :rules => expected.shows_rules = true
    :quit => {}
  }

  var window = copy before
  _ = window.press(each(key.sent_as))
  expect window.app == expected and (window.app == before.app) == (key == :quit)
  expect window.session.has_quit() == (key == :quit)
}

test "? shows the rules, and the key that closes them does nothing else" {
  var window = Window.new(1)
  text = window.press("?")
  expect text.contains("Molds are taking over") and text.contains("Any key closes this")
  expect not window.press("d").contains("Molds are taking over") and window.app.game.turn == 0
}

test "Enter lets the peach settle" {
  var window = Window.new(1)
  _ = window.press("\r")
  window.wait(60s)
  expect window.frame().text().contains("reach 0 of 7 wells") and window.app.autoplay is none
}

test "V starts again, and plays a game that reaches every well" {
  var window = Window.new(1)
  _ = window.press("sss aV")
  window.wait(60s)
  expect window.frame().text().contains("reach 7 of 7 wells")
}

test "a key stops the settling, and doesn't move her" {
  var window = Window.new(1)
  _ = window.press("\r")
  window.wait(beat * 6)
  _ = window.press("d")
  window.wait(60s)
  expect window.app.autoplay is none
    and window.app.game.turn == 6
    and window.app.game.mite == window.app.game.nest
}

test "whichever key stops the settling or closes the rules does nothing else" {
  before = in_play()
  opening = each("\r", "?")
  for byte in 0..128 {
    // A terminal's Escape is only known to be a key once some time has passed.
    if byte == 27 { continue }
    var window = copy before
    _ = window.press("{opening}{Char(u8(byte))}")
    expect window.app == before.app
  }
}

test "q quits even while the peach is settling" {
  var window = Window.new(1)
  _ = window.press("\rq")
  expect window.session.has_quit()
}

test "Ctrl-Z saves first, whatever is on the screen" {
  var window = Window.new()
  _ = window.press("sss" + each("", "?", "\r"))
  _ = window.resize(each((80, 24), (79, 24)))
  _ = window.press("\x1a")
  expect storage.exchange([]).pages[77].bookmark == window.app.bookmark()
}
