// What a settled game is worth, and which of two games is the better.
import ./game { Action, Game, Layout, played }

pub data Result {
  wells: Size,
  plantings: Size,
  last_planting: Size,  // its turn, or 0 if there was none
}

pub fn Result.beats(self, other: Result) -> Bool {
  claim result
    == (@wells > other.wells
      or (@wells == other.wells and @plantings < other.plantings)
      or (@wells == other.wells
        and @plantings == other.plantings
        and @last_planting < other.last_planting))

  (-@wells, @plantings, @last_planting) < (-other.wells, other.plantings, other.last_planting)
}

// A game that was played to its end.
pub data Finished { moves: List<Action>, result: Result }

// Returns none if one of the moves is refused, or the peach hasn't settled after the last.
pub fn Finished.of(layout: Layout, moves: [Action]) -> Finished? {
  claim terminates
  claim never panics
  claim (result is not none) == (played(layout, moves) is some(game) and game.is_over())
  claim if result is some(finished) { finished.moves == moves and is_true(layout, finished) }

  game = Game.replay(layout, moves) catch _ { return none }
  if not game.is_over() { return none }

  last = moves.find_last_where(move => move is :plant(_)) else 0
  plantings = moves.count(move => move is :plant(_))
  result = Result { wells: game.score(), plantings, last_planting: turns_in(moves[..last]) }
  Finished { moves, result }
}

// Planting takes no turn.
pub fn turns_in(moves: [Action]) -> Size { moves.count(move => move is not :plant(_)) }

// The moves settle the peach, and the result is what they come to.
pub spec fn is_true(layout: Layout, finished: Finished) -> Bool {
  Finished { moves, result: stated } = finished
  played(layout, moves) is some(game)
    and game.is_over()
    and stated.wells == game.score()
    and stated.plantings == moves.count(move => move is :plant(_))
    and if moves.find_last_where(move => move is :plant(_)) is some(last) {
      stated.last_planting == moves[..last].count(move => move is not :plant(_))
    } else {
      stated.last_planting == 0
    }
}

// A tie keeps the old best.
pub fn Finished.improves_on(self, best: Finished?) -> Bool {
  if best is some(held) { @result.beats(held.result) } else { true }
}

// `after` is the same best as `before`, or a game that beats it.
pub spec fn is_kept_or_beaten(before: Finished?, after: Finished?) -> Bool {
  held = before else return true
  after is some(best) and (best == held or best.result.beats(held.result))
}
