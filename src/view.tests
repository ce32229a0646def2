// On peach 1, a green spore lies three steps below the nest.
import ./game { Action }
import ./results { Finished }
import ./samples { Sample, poor, quick }
import ./screens { holds_blue_at_turn_5, offer_on }
import ./window { Keystroke, Spell, Window, beat }

with view

test "a small window asks for more room" {
  var window = Window.new(1, size: each((79, 24), (80, 23)))
  expect window.press("").contains("Enlarge")
}

test "any keys can be typed in a window of any size" (choices: List<u8>, width: u8, height: u8) {
  keys = "wasdwasdwasd1234 .um?\rRV"
  var window = Window.new(1, size: (width, height)), typed = ""
  for choice in choices.first_items(40) { typed.push(keys[choice % keys.size]) }
  _ = window.press(typed)

  // A small window drops them, so they're also typed in one that has room.
  if width < 80 or height < 24 {
    _ = window.resize((max(width, 80), max(height, 24)))
    _ = window.press(typed)
  }

  _ = window.resize((80, 24))
  expect window.press("xR").contains("No. 1, turn 0")
}

fn only_asks_for_room(text: Str) -> Bool {
  text.words().list().join(" ")
    == "The peach needs 80 columns and 24 rows. Enlarge the window, or press q to quit."
}

test "keys that are typed in a narrow window don't change the game" {
  var window = Window.new()
  before = window.press("sss")
  expect only_asks_for_room(window.resize((79, 24)))
  for key in "NRVud.m\r?".chars { expect only_asks_for_room(window.press("{key}")) }
  expect window.resize((80, 24)) == before and before.contains("No. 77, turn 3")
  expect window.press("u").contains("No. 77, turn 2")
}

test "a game that starts in a short window waits for room" {
  var window = Window.new(size: (80, 23))
  _ = window.press("sss")
  expect window.resize((80, 24)).contains("No. 77, turn 0")
  expect window.app.game.mite == window.app.game.nest
}

test "what plays by itself stands still in a small window, and then goes on" {
  (key, last_turn, wells) = each(("\r", 218, 0), ("V", 157, 7))
  var window = Window.new()
  _ = window.press(key)
  window.wait(1s)
  _ = window.resize((60, 20))
  window.wait(10s)
  _ = window.press("s")
  expect window.resize((80, 24)).contains("No. 77, turn 5")
  window.wait(60s)
  text = window.frame().text()
  expect text.contains("No. 77, turn {last_turn}") and text.contains("reach {wells} of 7 wells")
}

test "a small window hides the rules until there's room again" {
  var window = Window.new()
  before = window.press("?")
  expect only_asks_for_room(window.resize((60, 20)))
  _ = window.press("s")
  expect window.resize((80, 24)) == before and before.contains("Molds are taking over")
}

// She's holding a spore, and then the keys open the rules, start it playing by itself, or neither.
test "in a small window, q quits, and no other key but Ctrl-C does anything" {
  var start = Window.new()
  before = start.press("ssddd" + each("", "?", "\r", "V"))
  var window = copy start
  _ = window.resize(each((79, 24), (80, 23)))
  var keys = List.filled_by(128, byte => "{Char(u8(byte))}")
  for key in Keystroke.all { keys.extend(key.sent_as) }

  for key in keys {
    var typed = copy window
    expect only_asks_for_room(typed.press(key)) and typed.app == start.app
    expect typed.session.has_quit() == (key is "q" | "\x03")

    // After Ctrl-Z, a Session waits for `ui.run` to suspend it, so main.tests goes on from there.
    if key is "q" | "\x03" | "\x1a" { continue }
    expect typed.resize((80, 24)) == before and typed.app == start.app
  }
}

type AnyButQuit = Keystroke where it != :quit
type SmallSize = (u8, u8) where it.0 < 80 or it.1 < 24
type Beats = Int where 0 <= it <= 3

// A key and the time after it, and then a spell in a small window, with a key and a time of its
// own.
data Round {
  seen: AnyButQuit,
  beats: Beats,
  size: SmallSize,
  unseen: AnyButQuit,
  paused_beats: Beats,
}

type Rounds = List<Round> where it.size <= 8

test "a game goes just as it would if the window had never been small" (rounds: Rounds) {
  var steady = Window.new()
  _ = steady.press("ssddd")
  var shrunk = copy steady
  for round in rounds {
    expect shrunk.press(round.seen.typed()) == steady.press(round.seen.typed())
    shrunk.wait(beat * round.beats)
    steady.wait(beat * round.beats)

    _ = shrunk.resize((round.size.0, round.size.1))
    _ = shrunk.press(round.unseen.typed())
    shrunk.wait(beat * round.paused_beats)
    expect shrunk.app == steady.app

    _ = shrunk.resize((80, 24))
    expect shrunk.app == steady.app and shrunk.frame().runs() == steady.frame().runs()
  }
}

test "q quits however small the window is" {
  var window = Window.new()
  _ = window.press("?")
  _ = window.resize(each((0, 0), (1, 1), (200, 1), (1, 200)))
  _ = window.press("q")
  expect window.session.has_quit()
}

test "the solution sets no best, and nor does a game that keeps one of its moves, until I restart" {
  var window = Window.new()
  expect window.press("V").contains("This game doesn't count")
  window.wait(each(beat * 2, 3s, 60s))
  _ = window.press("x")
  match each(0..3) {
    0 => {}
    1 => _ = window.press("u")
    else => {
      // The solution's first step is also `quick`'s.
      while window.app.game.turn > 1 { _ = window.press("u") }
      _ = window.press(quick.keys[1..])
    }
  }

  _ = window.press("\r")
  text = window.watch()
  expect text.contains("Settled") and text.contains("This game doesn't count")
  expect text.contains("Best: none yet") and not text.contains("new best")

  expect not window.press("R").contains("doesn't count")
  expect poor.is_best_on(window.play(poor))
}

test "the solution doesn't replace a best that it beats" {
  var window = Window.new()
  _ = window.play(poor)
  _ = window.press("V")
  text = window.watch()
  expect text.contains("No. 77, turn 157") and text.contains("reach 7 of 7 wells")
  expect poor.is_best_on(text) and not text.contains("new best")
}

test "a small window pauses the list" {
  var window = Window.new()
  list = window.press("sssp")
  expect only_asks_for_room(window.resize((79, 24)))
  expect only_asks_for_room(window.press("\r")) and only_asks_for_room(window.escape())
  expect window.resize((80, 24)) == list and list.contains("NOTEBOOK")
  expect window.escape().contains("No. 77, turn 3")
}

test "u brings back the game that R cleared, just once" {
  var window = Window.new()
  before = window.press("ssddd")
  restarted = window.press("R")
  expect restarted.contains("No. 77, turn 0") and offer_on(restarted) == 5
  expect window.press("u") == before and holds_blue_at_turn_5(before)
  start = window.press("uuuuu")
  expect start.contains("No. 77, turn 0") and window.press("u") == start
  expect offer_on(start) is none and window.app == App.new(77)
}

test "Backspace brings it back too, with the spore that I'd put away, and after a second R" {
  var window = Window.new()
  _ = window.press("ssddd1RR")
  expect window.press(each(Keystroke.undo.sent_as)).contains("No. 77, turn 5")
  expect window.app.game.pouch == [:blue] and window.app.in_hand is none
}

test "I undo what I've played since, then the restart, and then the cleared game's own moves" {
  var window = Window.new()
  text = window.press("ssddd RwwB")
  expect text.contains("There's no best") and text.contains("No. 77, turn 2")
  expect window.press("uu").contains("No. 77, turn 0")
  planted = window.press("u")
  expect ["No. 77, turn 5", "Wells: 2 of 7", "empty"].all(part => planted.contains(part))
  expect holds_blue_at_turn_5(window.press("u"))
}

test "only the last game that was cleared is remembered" {
  var window = Window.new()
  expect offer_on(window.press("sssRwwR")) == 2
  expect window.press("u").contains("No. 77, turn 2")
  start = window.press("uu")
  expect start.contains("No. 77, turn 0") and offer_on(start) is none and window.press("u") == start
}

test "a settled game comes back settled, and is no new best" {
  var window = Window.new()
  expect window.play(quick).contains("new best")
  text = window.press("Ru")
  expect quick.has_settled_on(text) and quick.is_best_on(text) and not text.contains("new best")
  expect window.press("u").contains("No. 77, turn 26")
}

test "the game that B cleared is behind all of my best game" {
  var window = Window.new()
  _ = window.play(quick)
  _ = window.press("RssdddB")
  expect quick.has_settled_on(window.watch())
  expect window.press("u".repeat(30)).contains("No. 77, turn 0")
  expect holds_blue_at_turn_5(window.press("u"))
}

test "the game that V cleared is behind all of the solution, and still counts" {
  var window = Window.new()
  before = window.press("ssddd")
  _ = window.press("V")
  expect window.watch().contains("No. 77, turn 157")
  expect window.press("u".repeat(80)).contains("No. 77, turn 0")
  expect window.press("u") == before and window.app.autoplay is none
  expect holds_blue_at_turn_5(before)
  expect poor.is_best_on(window.play(Sample { ..poor, keys: " " }))
}

test "the solution can't be made to count by clearing it and bringing it back" {
  var window = Window.new()
  _ = window.press("V")
  _ = window.watch()
  expect window.press("uRu\r").contains("This game doesn't count")
  text = window.watch()
  expect text.contains("reach 7 of 7 wells") and text.contains("Best: none yet")
}

test "at turn 0, R, V and B leave the cleared game alone" {
  var window = Window.new()
  if each(false, true) { _ = window.play(poor) }
  before = window.press("Rssddd")
  expect window.press("R" + each("R", "Vx", "Bx") + "u") == before
}

test "while the peach plays by itself, u only stops it, even at turn 0" {
  var window = Window.new()
  _ = window.play(poor)
  before = window.press("Rssddd")
  expect window.press(each("V", "B", "R\r") + "u").contains("No. 77, turn 0")
  expect window.app.autoplay is none and window.press("u") == before
}

test "the cleared game stays with its peach, even with no notebook to write in" {
  if each(false, true) { Fs.files["home"] = [] }
  var window = Window.new()
  next = window.press("sssRNu")
  expect next.contains("No. 78, turn 0") and offer_on(next) is none and window.app == App.new(78)
  back = window.press("wwRps\r")
  expect back.contains("No. 77, turn 0") and offer_on(back) == 3
  expect window.press("u").contains("No. 77, turn 3")
  expect window.press("Nu").contains("No. 78, turn 2")
}

test "a slip on V doesn't cost me my game, even though it takes two Rs to clear it" {
  var window = Window.new()
  _ = window.press("ssdddV")
  window.wait(beat)
  expect window.app.game.turn == 1 and offer_on(window.press("RR")) == 5
  expect holds_blue_at_turn_5(window.press("u"))
}

test "nor does watching V or B to the end, even if I leave and come back" {
  var window = Window.new()
  (key, last_turn) = each(("V", 157), ("B", 184))
  if key == "B" { _ = window.play(quick) }
  _ = window.press("Rssddd{key}")
  expect window.watch().contains("No. 77, turn {last_turn}")
  if each(false, true) { window = Window.reopened() }
  expect offer_on(window.press("R")) == 5 and holds_blue_at_turn_5(window.press("u"))
}

test "one wait makes the solution mine to remember, but it still doesn't count" {
  var window = Window.new()
  _ = window.press("ssdddV")
  expect window.watch().contains("No. 77, turn 157")
  expect window.press("u.").contains("No. 77, turn 75") and offer_on(window.press("R")) == 75
  _ = window.press("u\r")
  text = window.watch()
  expect ["reach 7 of 7", "This game doesn't count", "Best: none yet"].all(
    part => text.contains(part)
  )
}

// One direction is enough here, and the map and the rules have no bearing on whose game it is.
type GameKey = Keystroke where it is not :up | :left | :right | :map | :rules

// A key that I press, and how long that goes on. What plays by itself is stopped after the spell,
// and over a long one, undo is held down until turn 0. After quitting, I come back to the peach.
data Doing { key: GameKey, spell: Spell = :no_time }

fn Doing.new(key: GameKey, spell: Spell = :no_time) -> Doing { Doing { key, spell } }

type Doings = List<Doing> where it.size <= 12

fn Window.carry_out(edit self, doing: Doing) {
  match doing.key {
    :settle | :solution | :best => @watch_for(doing.key.typed(), doing.spell)
    :undo if doing.spell is :a_while | :to_the_end and @app.game.turn > 0 => {
      while @app.game.turn > 0 { _ = @press("u") }
    }
    :quit => self = Window.reopened()
    else => _ = @press(doing.key.typed())
  }
}

// What a game is, to someone who has watched the keys.
data Account {
  moves: List<Action>,
  is_mine: Bool,
  moves_by_v: Size = 0,  // how many of them, from the first
}

// Follows the game on the screen and the remembered one. It takes only the moves from the program.
data Onlooker { game: Account, remembered: Account? }

fn Onlooker.see(edit self, key: GameKey, moves: [Action]) {
  match key {
    :down | :wait | :plant | :settle => if moves.size > @game.moves.size { @game.is_mine = true }
    :undo => if @game.moves.is_empty() and @remembered.take() is some(back) { @game = back }
    :restart | :solution | :best => {
      if not @game.moves.is_empty() and (@game.is_mine or @remembered is none) {
        @remembered = @game
      }

      @game.is_mine = false
      @game.moves_by_v = if key == :solution { moves.size } else { 0 }
    }
    else => {}
  }

  @game.moves = copy moves
  @game.moves_by_v = min(@game.moves_by_v, moves.size)
}

// Does these things on a peach with a best, and checks the window after each.
fn look_on(doings: [Doing], check: fn(edit Window, Onlooker)) {
  var window = Window.reopened()
  _ = window.press(poor.keys)
  best =
    Finished.of(window.app.layout(), window.app.bookmark().moves + List.filled(194, Action.wait))
  window.app.learn_best(best else panic("it has settled"))
  _ = window.press("Rssddd")
  var onlooker = Onlooker {
    game: Account { moves: window.app.bookmark().moves, is_mine: true },
    remembered: window.app.cleared.map(cleared => Account { moves: cleared.moves, is_mine: true }),
  }

  for doing in doings {
    window.carry_out(doing)
    onlooker.see(doing.key, window.app.bookmark().moves)
    check(edit window, onlooker)
  }
}

fn expect_to_remember(doings: [Doing]) {
  look_on(doings, (edit window, onlooker) => {
    expect window.app.cleared?.moves == onlooker.remembered?.moves
  })
}

test "whatever I do, the game that's remembered is only replaced by one that I played in" (
  doings: Doings,
) {
  set_time_limit(120s)
  expect_to_remember(doings)
}

const interludes = [
  Doing(:down),
  Doing(:wait),
  Doing(:plant),
  Doing(:settle, :no_time),
  Doing(:settle, :one_move),
  Doing(:hold),
  Doing(:undo),
  Doing(:quit),
]

test "that holds whichever one thing I do between watching a game and clearing it" {
  set_time_limit(120s)
  spell = each(Spell.a_while, Spell.to_the_end)
  watching = each(Doing(:solution, spell), Doing(:best, spell))
  expect_to_remember([watching, each(interludes), Doing(:restart)])
}

test "with nothing remembered, a game that I only watched is, and the next one doesn't replace it" {
  var window = Window.new()
  window.watch_for("V", :one_move)
  window.watch_for("V", :to_the_end)
  expect offer_on(window.press("R")) == 1
}

fn expect_to_count_unless_v_moved(doings: [Doing]) {
  var own_games = List<List<Action>>()
  look_on(doings, (edit window, onlooker) => {
    is_all_mine = onlooker.game.moves_by_v == 0
    text = window.frame().text()
    expect window.app.counts == is_all_mine and text.contains("doesn't count") != is_all_mine

    if is_all_mine { own_games.push(onlooker.game.moves) }
    expect poor.is_best_on(text) or own_games.any(moves => moves == window.app.best?.moves)
  })
}

test "whatever I do, a game counts just if V made none of its moves" (doings: Doings) {
  set_time_limit(120s)
  expect_to_count_unless_v_moved(doings)
}

test "that holds however much of V's game I take back, and if I leave or clear it" {
  set_time_limit(120s)
  watching = Doing(:solution, each(Spell.no_time, Spell.one_move, Spell.a_while))
  taking_back = each<List<Doing>>([], [Doing(:undo)], [Doing(:undo, :to_the_end)])
  leaving = each<List<Doing>>([], [Doing(:quit)], [Doing(:restart), Doing(:undo)])
  expect_to_count_unless_v_moved([watching] + taking_back + [Doing(:wait)] + leaving)
}

test "once I've undone all of V's steps, my own game counts" {
  var window = Window.new()
  _ = window.press("V")
  window.wait(beat)
  expect window.press("u").contains("This game doesn't count")
  start = window.press("u")
  expect start.contains("No. 77, turn 0") and not start.contains("count")
  text = window.play(quick)
  expect text.contains("new best") and quick.is_best_on(text)
}

test "a larger window has the same text in its middle, and nothing around it" {
  var usual = Window.new(), large = Window.new(size: (100, 30))
  expected = usual.press("ssddd").lines()
  lines = large.press("ssddd").lines()
  for row in 0..30 {
    shifted = if 3 <= row < 27 { " ".repeat(10) + expected[row - 3] } else { "" }
    expect (lines.get(row) else "").trim_end() == shifted.trim_end()
  }
}

test "a game stays mine to remember after I undo my own moves in it" {
  var window = Window.new()
  _ = window.press("ssdddV")
  expect window.watch().contains("No. 77, turn 157")
  expect window.press("u").contains("No. 77, turn 74")
  expect window.press(".u").contains("No. 77, turn 74")
  expect offer_on(window.press("R")) == 74
}
