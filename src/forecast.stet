// Looks ahead to how a game will end. The molds take no notice of the mite, so a forecast holds
// wherever she walks, until she plants again.
part proofs/forecast

import ./game { Action, Game, is_allowed }
import ./grid { Spot }
import ./peach { Mold, Peach, ending, is_planted }
import ./routes { Distances, distances, is_reachable }

pub data Forecast { peach: Peach, from_nest: Distances, score: Size }

pub fn Forecast.of(game: Game) -> Forecast {
  claim terminates
  claim never panics
  claim result.peach.is_settled()
  claim result.peach == ending(game.peach)
  claim if game.is_over() { result.peach == game.peach }
  claim shows_its_routes(result, game)

  peach = game.peach.settled()
  from_nest = distances(peach, game.nest)
  Forecast { peach, from_nest, score: game.wells.count(well => from_nest[well] is not none) }
}

// Returns none if she can't plant this mold where she stands.
pub fn Forecast.after_planting(game: Game, mold: Mold) -> Forecast? {
  claim terminates
  claim never panics
  claim (result is not none) == is_allowed(game, :plant(mold))
  claim every planted: Peach {
    if result is some(preview) and is_planted(game.peach, game.mite, mold, planted) {
      preview.peach == ending(planted)
    }
  }

  claim if result is some(preview) { shows_its_routes(preview, game) }

  var trial = copy game
  trial.act(:plant(mold)) catch _ { return none }
  Forecast.of(trial)
}

// The score and the routes are those of the forecast's own peach.
spec fn shows_its_routes(forecast: Forecast, game: Game) -> Bool {
  forecast.score == game.wells.count(well => is_reachable(forecast.peach, game.nest, well))
    and every spot: Spot {
      (forecast.from_nest[spot] is not none) == is_reachable(forecast.peach, game.nest, spot)
    }
}
