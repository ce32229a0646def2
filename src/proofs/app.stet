// The proofs that a game comes back as it was left, or as it was cleared. They're written as
// visits, which nothing has to run.
part of app

pub fn comes_back(left: App, changed: Moment) -> Bool {
  claim result

  page = left.page(changed)
  var back = App.new(left.number)
  if not page.is_sound(back.layout()) { return false }
  back.resume(page)

  // The moves are what she can undo.
  back.game == left.game
    and back.play.moves == left.play.moves
    and back.play.in_hand == left.play.in_hand
    and back.play.counts == (left.play.counts or left.play.moves.is_empty())
    and back.play.is_watched == left.play.is_watched
    and back.cleared == left.cleared
    and back.best == left.best
    and back.autoplay is none
}

pub type ClearingKey = restart | solution | best

pub fn is_brought_back(before: App, key: ClearingKey) -> Bool {
  require before.game.turn > 0, key != :best or before.best is not none
  require before.cleared is none or not before.play.is_watched
  claim result

  var app = copy before
  match key {
    :restart => app.restart()
    :solution => app.show_solution()
    :best => app.show_best()
  }

  app.undo()
  app.number == before.number
    and app.game == before.game
    and app.play == before.play
    and app.best == before.best
    and app.autoplay is none
    and not app.is_new_best
}

// The claims on undo and restarting speak of having no moves, and the player sees turn 0.
pub proof fn turn_0_means_no_moves(app: App) {
  claim (app.game.turn == 0) == app.play.moves.is_empty()

  game.the_first_move_takes_a_turn(app.puzzle.layout, app.play.moves)
}
