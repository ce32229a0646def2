// The round peach and the flat map.
// On peach 1, a green spore lies three steps below the nest.
import ./game { Game }
import ./grid { Spot, spot_at }
import ./orchard
import ./routes
import ./samples { keys_of }
import ./screens { board_of }
import ./view
import ./window { Window }

with view

test "the first screen has the mite in her nest" {
  var window = Window.new(1)
  text = window.press("")
  expect text.contains("##}\{##") and text.contains("No. 1, turn 0")
}

test "the round peach turns under the mite, and m lays it flat" {
  var window = Window.new(1)
  expect window.press("dddd").lines()[12].contains("######")
    and window.app.game.mite == spot_at(17, 10)
  expect window.press("d".repeat(9)).lines()[12].char_list()[26..28] == ['}', '{']
  expect window.press("m").lines()[11].starts_with(" }\{")
}

test "the round peach shows the same cells as the map, even across its edges" {
  var window = Window.new(1)
  round = window.press(each("", "sss", "d".repeat(13), "w".repeat(10))).lines()
  flat = board_of(window.press("m"))
  for south in -6..=6 {
    for east in -6..=6 {
      spot = grid.shifted(window.app.game.mite, east, south)
      (here, there) = (26 + 2 * east, 1 + 2 * (spot % 26))
      expect round[12 + south].pad_end(80).char_list()[here..here + 2]
        == flat[1 + spot / 26].char_list()[there..there + 2]
    }
  }
}

test "the board shows the roads of the spore in her hand, and planting keeps them" {
  var window = Window.new(1)
  previewed = board_of(window.press("msss"))
  expect board_of(window.press("2")) != previewed
  expect board_of(window.press("2 ")) == previewed
}

test "the wells that the roads will reach are marked and counted" {
  var window = Window.new(1)
  expect window.press("").contains("Wells: 0 of 7")
  text = window.press("m" + keys_of(orchard.pick(1).solution))
  expect text.contains("Wells: 7 of 7") and not board_of(text).any(line => line.contains("()"))
}

test "a settled peach shows every well" {
  var window = Window.new(1)
  expect board_of(window.press(".".repeat(300))).sum(line => line.count("()")) == 7
}

// Plays some of the solution, and compares the screen with a game that really waits to the end.
test "the map and the counts show what waiting really ends in" {
  (number, moves, waits) = each(
    (1, 0, 0),
    (1, 3, 0),
    (1, 10, 0),
    (1, 17, 0),
    (1, 30, 0),
    (1, 71, 0),  // the whole solution
    (1, 0, 300),
    (1, 20, 300),
    (1, 71, 300),
    (5, 0, 300),  // roads that miss the nest
  )
  var window = Window.new(u32(number))
  solution = orchard.pick(u32(number)).solution
  text = window.press("m" + keys_of(solution[..moves]) + ".".repeat(waits))
  expect text.contains("Wells: {waited_out(window.app.game).score()} of 7")

  var shown = copy window.app.game
  if window.app.play.in_hand is some(mold)
      and window.app.game.after(:plant(mold)) is some(planted) {
    shown = planted
    row = text.lines().first_where(line => line.contains("{mold.name} x")) else panic("no row")
    expect row.contains(" {waited_out(shown).score()} well")
  }

  end = waited_out(shown)
  from_nest = routes.distances(end.peach, end.nest)
  board = board_of(text)
  for spot in 0..grid.area {
    column = 1 + 2 * (spot % 26)
    expect board[1 + spot / 26][column..column + 2]
      == plain_marks(window.app.game, spot, end.peach.is_bare(spot), from_nest[spot] is not none)
  }
}

fn waited_out(start: Game) -> Game {
  var end = copy start
  while not end.is_over() { end.act(:wait) }
  end
}

fn plain_marks(now: Game, spot: Spot, ends_bare: Bool, is_joined: Bool) -> Text {
  if spot == now.mite { return "}\{" }
  if now.wells.has(spot) {
    return if is_joined { "<>" } else { "()" }
  }

  if grid.squared_distance(spot, now.nest) <= 2 { return "##" }
  if now.spores.first_where(spore => spore.spot == spot) is some(spore) {
    return "*{Int(spore.mold) + 1}"
  }

  if now.peach.cells[spot] is :mold(mold) { return ["%%", "&&", "@@", "XX"][Int(mold)] }
  if ends_bare {
    return if is_joined { "::" } else { ". " }
  }

  if now.peach.bruised[spot] { "~ " } else { "  " }
}
