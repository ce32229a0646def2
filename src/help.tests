// What the bottom line says, and which line comes first when several apply.
import ./orchard
import ./samples { keys_of, poor, quick }
import ./screens { board_of, bottom_line, offer_on, sidebar_of }
import ./view
import ./window { Window }

with view

test "the bottom line sends her after a spore until there are none left" {
  var window = Window.new()
  start = "Walk onto a spore, such as *1, to pick it up. Press ? for the rules."
  expect bottom_line(window.press("")) == start
  expect window.press("p").contains("A peach is entered here with her first step or wait on it.")
  expect bottom_line(window.press("p" + ".".repeat(189))) == start
  expect bottom_line(window.press(".")) == "There are no spores left. Enter lets the peach settle."
  expect bottom_line(window.press("V")) == "Here's one way to reach every well. Any key stops."
}

test "the advice says when she has won, and when she's stuck" {
  var window = Window.new(1)
  expect window.press(keys_of(orchard.pick(1).solution)).contains("will reach every well")
  expect window.press("Rsssss " + ".".repeat(45) + "s").contains("Mold has closed in on her")
}

test "a key that does nothing says why" {
  var window = Window.new(1)
  expect window.press("sssww ").contains("Nothing grows on a road")
  expect window.press("ss sw").contains("can't walk on mold")
}

test "with a second spore of one mold, she can't plant where she has just planted" {
  var window = Window.new()
  both = window.press("aaawaaaaaaaaa")
  expect both.contains("No. 77, turn 13") and sidebar_of(both).has("*4 gray x2       0 wells")
  one = window.press(" 4")
  expect one.contains("No. 77, turn 13") and sidebar_of(one).has("*4 gray x1         can't")
  expect bottom_line(one) == "There's mold here already."
}

test "she can't plant beside a rival, and keeps the spore" {
  var window = Window.new()
  text = window.press("ssdddsssssssaaa ")
  expect text.contains("No. 77, turn 15") and sidebar_of(text).has("*1 blue x1         can't")
  expect bottom_line(text) == "That's too close to a rival mold."
}

test "waiting until the peach settles shows the score" {
  var window = Window.new(1)
  expect window.press(".".repeat(300)).contains("reach 0 of 7 wells")
}

test "once the peach has settled, the bottom line gives the score and what to do next" {
  var window = Window.new()
  lost = window.play(poor)
  expect sidebar_of(lost).has("final score")
  expect bottom_line(lost)
    == "Settled. Her roads reach 2 of 7 wells. R tries again, and V shows a way."

  _ = window.press("R")
  expect bottom_line(window.play(quick))
    == "Settled. Her roads reach 7 of 7 wells. A feast! N picks a new peach."
  expect bottom_line(window.press("B")) == "Here's your best game. Any key takes over."
}

test "the offer gives the cleared game's turn, and is only made at turn 0" {
  var window = Window.new()
  (keys, turn) = each(("s", 1), ("ssddd ", 5), ("ssddd s..", 8), (".".repeat(300), 218))
  expect offer_on(window.press("{keys}R")) == turn
  expect offer_on(window.press(each("w", "."))) is none
  expect offer_on(window.press("u")) == turn
  expect window.press("u").contains("No. 77, turn {turn}")
}

test "the offer waits until nothing is playing by itself" {
  var window = Window.new()
  _ = window.play(poor)
  playing = window.press(each("V", "B", "R\r"))
  expect playing.contains("No. 77, turn 0") and playing.contains("Any key")
  expect offer_on(playing) is none and offer_on(window.press("x")) == 199
}

test "the reason for a refused key comes before the offer" {
  var window = Window.new()
  before = window.press("ssddd")
  (key, reason) = each((" ", "hold it first"), ("1", "hold it first"), ("B", "There's no best"))
  refused = window.press("R{key}")
  expect refused.contains(reason) and offer_on(refused) is none
  expect window.press("u") == before
}

// After `quick`'s keys, these take her to the violet spore, and lay the map flat.
const to_the_violet_spore = "wwwwdwwwwwwddddwwwwwm"

const all_reached = "The roads will reach every well! Enter lets the peach settle."
const planting_would_miss = "Planting here would miss a well, and without it all are reached."

fn missed_wells_on(text: Str) -> Int { board_of(text).sum(line => line.count("()")) }

test "if the spore in her hand would spoil a win, the bottom line says so" {
  var window = Window.new()
  holding = window.press(quick.keys + to_the_violet_spore)
  expect holding.contains("No. 77, turn 46") and window.app.play.in_hand == :violet
  expect missed_wells_on(holding) == 1 and bottom_line(holding) == planting_would_miss
  put_away = window.press("3")
  expect missed_wells_on(put_away) == 0 and bottom_line(put_away) == all_reached
}

// With every well in reach, she wanders with a spore, and holds it, puts it away or plants it.
test "the bottom line's word on the wells always agrees with the map and the sidebar" (
  choices: List<u8>,
) {
  keys = "wasdwasdwasd.u33 "
  var window = Window.new()
  _ = window.press(quick.keys + to_the_violet_spore)
  for choice in choices.first_items(30) {
    text = window.press("{Char(keys[choice % keys.size])}")
    if window.app.rebuff is not none { continue }
    (is_won, is_any_missed) = (text.contains("Wells: 7 of 7"), missed_wells_on(text) > 0)
    expect (bottom_line(text) == all_reached) == (is_won and not is_any_missed)
    expect (bottom_line(text) == planting_would_miss) == (is_won and is_any_missed)
  }
}

test "a refused key and the settling still have the bottom line, whatever the map previews" {
  var window = Window.new()
  (key, line) = each(
    ("1", "Pick up a spore and hold it first."),
    ("\r", "The peach is settling. Any key stops."),
  )

  text = window.press(quick.keys + to_the_violet_spore + key)
  expect missed_wells_on(text) == 1 and bottom_line(text) == line
}
