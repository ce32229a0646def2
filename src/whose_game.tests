// Which games count, and which were only watched, so that they never replace the cleared game.
import ./game { Action }
import ./results { Finished }
import ./samples { poor, quick }
import ./screens { holds_blue_at_turn_5, offer_on }
import ./view
import ./window { Keystroke, Spell, Window, beat }

with view

test "a game that keeps any of the solution's moves sets no best, but a new one after R does" {
  var window = Window.new()
  expect window.press("V").contains("This game doesn't count")
  window.wait(each(beat * 2, 3s, 60s))
  _ = window.press("x")
  match each(0..3) {
    0 => {}
    1 => _ = window.press("u")
    else => {
      // The solution's first step is also `quick`'s.
      while window.app.game.turn > 1 { _ = window.press("u") }
      _ = window.press(quick.keys[1..])
    }
  }

  _ = window.press("\r")
  text = window.watch()
  expect text.contains("Settled") and text.contains("This game doesn't count")
  expect text.contains("Best: none yet") and not text.contains("new best")

  expect not window.press("R").contains("doesn't count")
  expect poor.is_best_on(window.play(poor))
}

test "the solution doesn't replace a best that it beats" {
  var window = Window.new()
  _ = window.play(poor)
  _ = window.press("V")
  text = window.watch()
  expect text.contains("No. 77, turn 157") and text.contains("reach 7 of 7 wells")
  expect poor.is_best_on(text) and not text.contains("new best")
}

test "the solution can't be made to count by clearing it and bringing it back" {
  var window = Window.new()
  _ = window.press("V")
  _ = window.watch()
  expect window.press("uRu\r").contains("This game doesn't count")
  text = window.watch()
  expect text.contains("reach 7 of 7 wells") and text.contains("Best: none yet")
}

test "once I've undone all of V's steps, my own game counts" {
  var window = Window.new()
  _ = window.press("V")
  window.wait(beat)
  expect window.press("u").contains("This game doesn't count")
  start = window.press("u")
  expect start.contains("No. 77, turn 0") and not start.contains("count")
  text = window.play(quick)
  expect text.contains("new best") and quick.is_best_on(text)
}

test "a slip on V doesn't cost me my game, even though it takes two Rs to clear it" {
  var window = Window.new()
  _ = window.press("ssdddV")
  window.wait(beat)
  expect window.app.game.turn == 1 and offer_on(window.press("RR")) == 5
  expect holds_blue_at_turn_5(window.press("u"))
}

test "watching V or B to the end doesn't cost me my game, even if I leave and come back" {
  var window = Window.new()
  (key, last_turn) = each(("V", 157), ("B", 184))
  if key == "B" { _ = window.play(quick) }
  _ = window.press("Rssddd{key}")
  expect window.watch().contains("No. 77, turn {last_turn}")
  if each(false, true) { window = Window.reopened() }
  expect offer_on(window.press("R")) == 5 and holds_blue_at_turn_5(window.press("u"))
}

test "with nothing remembered, a game that I only watched is, and the next one doesn't replace it" {
  var window = Window.new()
  window.watch_for("V", :one_move)
  window.watch_for("V", :to_the_end)
  expect offer_on(window.press("R")) == 1
}

test "one wait makes the solution mine to remember, but it still doesn't count" {
  var window = Window.new()
  _ = window.press("ssdddV")
  expect window.watch().contains("No. 77, turn 157")
  expect window.press("u.").contains("No. 77, turn 75") and offer_on(window.press("R")) == 75
  _ = window.press("u\r")
  text = window.watch()
  expect ["reach 7 of 7", "This game doesn't count", "Best: none yet"].all(
    part => text.contains(part)
  )
}

test "a game stays mine to remember after I undo my own moves in it" {
  var window = Window.new()
  _ = window.press("ssdddV")
  expect window.watch().contains("No. 77, turn 157")
  expect window.press("u").contains("No. 77, turn 74")
  expect window.press(".u").contains("No. 77, turn 74")
  expect offer_on(window.press("R")) == 74
}

// One direction is enough here, and the map and the rules have no bearing on whose game it is.
type GameKey = Keystroke where it is not :up | :left | :right | :map | :rules

// A key that I press, and how long that goes on. What plays by itself is stopped after the spell,
// and over a long one, undo is held down until turn 0. After quitting, I come back to the peach.
data Doing { key: GameKey, spell: Spell = :no_time }

fn Doing.new(key: GameKey, spell: Spell = :no_time) -> Doing { Doing { key, spell } }

type Doings = List<Doing> where it.size <= 12

fn Window.carry_out(edit self, doing: Doing) {
  match doing.key {
    :settle | :solution | :best => @watch_for(doing.key.typed(), doing.spell)
    :undo if doing.spell is :a_while | :to_the_end and @app.game.turn > 0 => {
      while @app.game.turn > 0 { _ = @press("u") }
    }
    :quit => self = Window.reopened()
    else => _ = @press(doing.key.typed())
  }
}

// What a game is, to someone who has watched the keys.
data Account {
  moves: List<Action>,
  is_mine: Bool,
  moves_by_v: Size = 0,  // how many of them, from the first
}

// Follows the game on the screen and the remembered one. It takes only the moves from the program.
data Onlooker { game: Account, remembered: Account? }

fn Onlooker.see(edit self, key: GameKey, moves: [Action]) {
  match key {
    :down | :wait | :plant | :settle => if moves.size > @game.moves.size { @game.is_mine = true }
    :undo => if @game.moves.is_empty() and @remembered.take() is some(back) { @game = back }
    :restart | :solution | :best => {
      if not @game.moves.is_empty() and (@game.is_mine or @remembered is none) {
        @remembered = @game
      }

      @game.is_mine = false
      @game.moves_by_v = if key == :solution { moves.size } else { 0 }
    }
    else => {}
  }

  @game.moves = copy moves
  @game.moves_by_v = min(@game.moves_by_v, moves.size)
}

// Does these things on a peach with a best, and checks the window after each.
fn look_on(doings: [Doing], check: fn(edit Window, Onlooker)) {
  var window = Window.reopened()
  _ = window.press(poor.keys)
  best = Finished.of(window.app.layout(), window.app.play.moves + List.filled(194, Action.wait))
  window.app.learn_best(best else panic("it has settled"))
  _ = window.press("Rssddd")
  var onlooker = Onlooker {
    game: Account { moves: window.app.play.moves, is_mine: true },
    remembered: window.app.cleared.map(cleared => Account { moves: cleared.moves, is_mine: true }),
  }

  for doing in doings {
    window.carry_out(doing)
    onlooker.see(doing.key, window.app.play.moves)
    check(edit window, onlooker)
  }
}

fn expect_to_remember(doings: [Doing]) {
  look_on(doings, (edit window, onlooker) => {
    expect window.app.cleared?.moves == onlooker.remembered?.moves
  })
}

test "whatever I do, the game that's remembered is only replaced by one that I played in" (
  doings: Doings,
) {
  set_time_limit(120s)
  expect_to_remember(doings)
}

const interludes = [
  Doing(:down),
  Doing(:wait),
  Doing(:plant),
  Doing(:settle, :no_time),
  Doing(:settle, :one_move),
  Doing(:hold),
  Doing(:undo),
  Doing(:quit),
]

test "whichever one thing I do to a watched game, only my own move lets it replace the cleared one" {
  set_time_limit(120s)
  spell = each(Spell.a_while, Spell.to_the_end)
  watching = each(Doing(:solution, spell), Doing(:best, spell))
  expect_to_remember([watching, each(interludes), Doing(:restart)])
}

fn expect_to_count_unless_v_moved(doings: [Doing]) {
  var own_games = List<List<Action>>()
  look_on(doings, (edit window, onlooker) => {
    is_all_mine = onlooker.game.moves_by_v == 0
    text = window.frame().text()
    expect window.app.play.counts == is_all_mine and text.contains("doesn't count") != is_all_mine

    if is_all_mine { own_games.push(onlooker.game.moves) }
    expect poor.is_best_on(text) or own_games.any(moves => moves == window.app.best?.moves)
  })
}

test "whatever I do, a game counts just if V made none of its moves" (doings: Doings) {
  set_time_limit(120s)
  expect_to_count_unless_v_moved(doings)
}

test "a game that V began counts only if I undid all its moves, even after I leave or clear it" {
  set_time_limit(120s)
  watching = Doing(:solution, each(Spell.no_time, Spell.one_move, Spell.a_while))
  taking_back = each<List<Doing>>([], [Doing(:undo)], [Doing(:undo, :to_the_end)])
  leaving = each<List<Doing>>([], [Doing(:quit)], [Doing(:restart), Doing(:undo)])
  expect_to_count_unless_v_moved([watching] + taking_back + [Doing(:wait)] + leaving)
}
