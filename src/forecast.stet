// Looks ahead to how a game will end. The molds take no notice of the mite, so a forecast holds
// wherever she walks, until she plants again.
part proofs/forecast

import ./game { Action, Game }
import ./grid { Spot }
import ./peach { Mold, Peach, ending }
import ./routes { Distances, distances, is_reachable }

pub data Forecast { peach: Peach, from_nest: Distances, score: Size }

pub fn Forecast.of(game: Game) -> Forecast {
  claim result.peach.is_settled()
  claim result.peach == ending(game.peach)
  claim if game.is_over() { result.peach == game.peach }
  claim result.score == game.wells.count(well => is_reachable(result.peach, game.nest, well))
  claim every spot: Spot {
    (result.from_nest[spot] is not none) == is_reachable(result.peach, game.nest, spot)
  }

  peach = game.peach.settled()
  from_nest = distances(peach, game.nest)
  Forecast { peach, from_nest, score: game.wells.count(well => from_nest[well] is not none) }
}

// Returns none if she can't plant this mold where she stands.
pub fn Forecast.after_planting(game: Game, mold: Mold) -> Forecast? {
  var trial = copy game
  trial.act(:plant(mold)) catch _ { return none }
  Forecast.of(trial)
}
