import ./game { Action }
import ./orchard

test "a forecast comes true wherever she walks" (actions: List<Action>, walk: List<Action>) {
  puzzle = orchard.pick(3)
  var game = Game.replay(puzzle.layout, puzzle.solution[..30])
  for action in actions {
    game.act(action) catch _ {}
  }

  forecast = Forecast.of(game)

  for action in walk {
    if action is not :plant(_) {
      game.act(action) catch _ {}
    }
  }

  while not game.is_over() { game.act(:wait) }
  expect game.peach.cells == forecast.peach.cells and game.score() == forecast.score
}

test "a preview is the forecast that planting gives" {
  puzzle = orchard.pick(3)
  var game = Game.new(puzzle.layout)
  expect Forecast.after_planting(game, :blue) is none
  for action in puzzle.solution {
    preview = if action is :plant(mold) { Forecast.after_planting(game, mold) } else { none }
    game.act(action)
    if action is :plant(_) { expect preview == Forecast.of(game) }
  }
}
