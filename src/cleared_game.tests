// How undo brings back the game that R, V or B cleared.
import ./app { App }
import ./samples { Sample, poor, quick }
import ./screens { holds_blue_at_turn_5, offer_on }
import ./view
import ./window { Keystroke, Window }

with view

test "u brings back the game that R cleared, just once" {
  var window = Window.new()
  before = window.press("ssddd")
  restarted = window.press("R")
  expect restarted.contains("No. 77, turn 0") and offer_on(restarted) == 5
  expect window.press("u") == before and holds_blue_at_turn_5(before)
  start = window.press("uuuuu")
  expect start.contains("No. 77, turn 0") and window.press("u") == start
  expect offer_on(start) is none and window.app == App.new(77)
}

test "u or Backspace brings back a game with its spore put away, even after a second R" {
  var window = Window.new()
  _ = window.press("ssddd1RR")
  expect window.press(each(Keystroke.undo.sent_as)).contains("No. 77, turn 5")
  expect window.app.game.pouch == [:blue] and window.app.play.in_hand is none
}

test "I undo what I've played since, then the restart, and then the cleared game's own moves" {
  var window = Window.new()
  text = window.press("ssddd RwwB")
  expect text.contains("There's no best") and text.contains("No. 77, turn 2")
  expect window.press("uu").contains("No. 77, turn 0")
  planted = window.press("u")
  expect ["No. 77, turn 5", "Wells: 2 of 7", "empty"].all(part => planted.contains(part))
  expect holds_blue_at_turn_5(window.press("u"))
}

test "only the last game that was cleared is remembered" {
  var window = Window.new()
  expect offer_on(window.press("sssRwwR")) == 2
  expect window.press("u").contains("No. 77, turn 2")
  start = window.press("uu")
  expect start.contains("No. 77, turn 0") and offer_on(start) is none and window.press("u") == start
}

test "a settled game comes back settled, and is no new best" {
  var window = Window.new()
  expect window.play(quick).contains("new best")
  text = window.press("Ru")
  expect quick.has_settled_on(text) and quick.is_best_on(text) and not text.contains("new best")
  expect window.press("u").contains("No. 77, turn 26")
}

test "the game that B cleared is behind all of my best game" {
  var window = Window.new()
  _ = window.play(quick)
  _ = window.press("RssdddB")
  expect quick.has_settled_on(window.watch())
  expect window.press("u".repeat(30)).contains("No. 77, turn 0")
  expect holds_blue_at_turn_5(window.press("u"))
}

test "the game that V cleared is behind all of the solution, and still counts" {
  var window = Window.new()
  before = window.press("ssddd")
  _ = window.press("V")
  expect window.watch().contains("No. 77, turn 157")
  expect window.press("u".repeat(80)).contains("No. 77, turn 0")
  expect window.press("u") == before and window.app.autoplay is none
  expect holds_blue_at_turn_5(before)
  expect poor.is_best_on(window.play(Sample { ..poor, keys: " " }))
}

test "at turn 0, R, V and B leave the cleared game alone" {
  var window = Window.new()
  if each(false, true) { _ = window.play(poor) }
  before = window.press("Rssddd")
  expect window.press("R" + each("R", "Vx", "Bx") + "u") == before
}

test "while the peach plays by itself, u only stops it, even at turn 0" {
  var window = Window.new()
  _ = window.play(poor)
  before = window.press("Rssddd")
  expect window.press(each("V", "B", "R\r") + "u").contains("No. 77, turn 0")
  expect window.app.autoplay is none and window.press("u") == before
}

test "the cleared game stays with its peach, even with no notebook to write in" {
  if each(false, true) { Fs.files["home"] = [] }
  var window = Window.new()
  next = window.press("sssRNu")
  expect next.contains("No. 78, turn 0") and offer_on(next) is none and window.app == App.new(78)
  back = window.press("wwRps\r")
  expect back.contains("No. 77, turn 0") and offer_on(back) == 3
  expect window.press("u").contains("No. 77, turn 3")
  expect window.press("Nu").contains("No. 78, turn 2")
}
