// The proof that a forecast comes true. It's written as a game, which nothing has to run.
part of forecast

// She tries any steps and waits, and then waits until the game is over.
pub fn comes_true(start: Game, actions: [Action]) -> Bool {
  require actions.all(action => action is not :plant(_))
  claim succeeds and result

  forecast = Forecast.of(start)
  var game = copy start
  for action in actions {
    // Neither a step nor a wait changes the ending, and nor does one that's refused.
    invariant has_same_future(game, start)

    game.act(action) catch _ {}
  }

  while not game.is_over() {
    invariant has_same_future(game, start)

    game.act(:wait)
  }

  game.peach == forecast.peach and game.score() == forecast.score
}

spec fn has_same_future(game: Game, start: Game) -> Bool {
  ending(game.peach) == ending(start.peach)
    and game.nest == start.nest
    and game.wells == start.wells
}
