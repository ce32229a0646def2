// Windows of every size. One that's too small pauses the game.
import ./window { Keystroke, Window, beat }

with view

test "a larger window has the same text in its middle, and nothing around it" {
  var usual = Window.new(), large = Window.new(size: (100, 30))
  expected = usual.press("ssddd").lines()
  lines = large.press("ssddd").lines()
  for row in 0..30 {
    shifted = if 3 <= row < 27 { " ".repeat(10) + expected[row - 3] } else { "" }
    expect (lines.get(row) else "").trim_end() == shifted.trim_end()
  }
}

test "a small window asks for more room" {
  var window = Window.new(1, size: each((79, 24), (80, 23)))
  expect window.press("").contains("Enlarge")
}

fn only_asks_for_room(text: Str) -> Bool {
  text.words().list().join(" ")
    == "The peach needs 80 columns and 24 rows. Enlarge the window, or press q to quit."
}

test "keys that are typed in a narrow window don't change the game" {
  var window = Window.new()
  before = window.press("sss")
  expect only_asks_for_room(window.resize((79, 24)))
  for key in "NRVud.m\r?".chars { expect only_asks_for_room(window.press("{key}")) }
  expect window.resize((80, 24)) == before and before.contains("No. 77, turn 3")
  expect window.press("u").contains("No. 77, turn 2")
}

test "a game that starts in a short window waits for room" {
  var window = Window.new(size: (80, 23))
  _ = window.press("sss")
  expect window.resize((80, 24)).contains("No. 77, turn 0")
  expect window.app.game.mite == window.app.game.nest
}

test "what plays by itself stands still in a small window, and then goes on" {
  (key, last_turn, wells) = each(("\r", 218, 0), ("V", 157, 7))
  var window = Window.new()
  _ = window.press(key)
  window.wait(1s)
  _ = window.resize((60, 20))
  window.wait(10s)
  _ = window.press("s")
  expect window.resize((80, 24)).contains("No. 77, turn 5")
  window.wait(60s)
  text = window.frame().text()
  expect text.contains("No. 77, turn {last_turn}") and text.contains("reach {wells} of 7 wells")
}

test "a small window hides the rules until there's room again" {
  var window = Window.new()
  before = window.press("?")
  expect only_asks_for_room(window.resize((60, 20)))
  _ = window.press("s")
  expect window.resize((80, 24)) == before and before.contains("Molds are taking over")
}

test "a small window pauses the list" {
  var window = Window.new()
  list = window.press("sssp")
  expect only_asks_for_room(window.resize((79, 24)))
  expect only_asks_for_room(window.press("\r")) and only_asks_for_room(window.escape())
  expect window.resize((80, 24)) == list and list.contains("NOTEBOOK")
  expect window.escape().contains("No. 77, turn 3")
}

// She's holding a spore, and then the keys open the rules, start it playing by itself, or neither.
test "in a small window, q quits, and no other key but Ctrl-C does anything" {
  var start = Window.new()
  before = start.press("ssddd" + each("", "?", "\r", "V"))
  var window = copy start
  _ = window.resize(each((79, 24), (80, 23)))
  var keys = List.filled_by(128, byte => "{Char(u8(byte))}")
  for key in Keystroke.all { keys.extend(key.sent_as) }

  for key in keys {
    var typed = copy window
    expect only_asks_for_room(typed.press(key)) and typed.app == start.app
    expect typed.session.has_quit() == (key is "q" | "\x03")

    // After Ctrl-Z, a Session waits for `ui.run` to suspend it, so main.tests goes on from there.
    if key is "q" | "\x03" | "\x1a" { continue }
    expect typed.resize((80, 24)) == before and typed.app == start.app
  }
}

test "q quits however small the window is" {
  var window = Window.new()
  _ = window.press("?")
  _ = window.resize(each((0, 0), (1, 1), (200, 1), (1, 200)))
  _ = window.press("q")
  expect window.session.has_quit()
}

test "any keys can be typed in a window of any size" (choices: List<u8>, width: u8, height: u8) {
  keys = "wasdwasdwasd1234 .um?\rRV"
  var window = Window.new(1, size: (width, height)), typed = ""
  for choice in choices.first_items(40) { typed.push(keys[choice % keys.size]) }
  _ = window.press(typed)

  // A small window drops them, so they're also typed in one that has room.
  if width < 80 or height < 24 {
    _ = window.resize((max(width, 80), max(height, 24)))
    _ = window.press(typed)
  }

  _ = window.resize((80, 24))
  expect window.press("xR").contains("No. 1, turn 0")
}

type AnyButQuit = Keystroke where it != :quit
type SmallSize = (u8, u8) where it.0 < 80 or it.1 < 24
type Beats = Int where 0 <= it <= 3

// A key and the time after it, and then a spell in a small window, with a key and a time of its
// own.
data Round {
  seen: AnyButQuit,
  beats: Beats,
  size: SmallSize,
  unseen: AnyButQuit,
  paused_beats: Beats,
}

type Rounds = List<Round> where it.size <= 8

test "a game goes just as it would if the window had never been small" (rounds: Rounds) {
  var steady = Window.new()
  _ = steady.press("ssddd")
  var shrunk = copy steady
  for round in rounds {
    expect shrunk.press(round.seen.typed()) == steady.press(round.seen.typed())
    shrunk.wait(beat * round.beats)
    steady.wait(beat * round.beats)

    _ = shrunk.resize((round.size.0, round.size.1))
    _ = shrunk.press(round.unseen.typed())
    shrunk.wait(beat * round.paused_beats)
    expect shrunk.app == steady.app

    _ = shrunk.resize((80, 24))
    expect shrunk.app == steady.app and shrunk.frame().runs() == steady.frame().runs()
  }
}
