// The proofs that a game comes back as it was left, or as it was cleared. They're written as
// visits, which nothing has to run.
part of app

pub fn comes_back(left: App, changed: Moment) -> Bool {
  claim result

  page = left.page(changed)
  var back = App.new(left.number)
  if not page.is_sound(back.layout()) { return false }
  back.resume(page)

  // The history is what she can undo.
  back.game == left.game
    and back.history == left.history
    and back.in_hand == left.in_hand
    and back.counts == (left.counts or left.history.is_empty())
    and back.is_watched == left.is_watched
    and back.cleared == left.cleared
    and back.best == left.best
    and back.autoplay is none
}

pub type ClearingKey = restart | solution | best

pub fn is_brought_back(before: App, key: ClearingKey) -> Bool {
  require before.game.turn > 0, key != :best or before.best is not none
  require before.cleared is none or not before.is_watched
  claim result

  var app = copy before
  match key {
    :restart => app.restart()
    :solution => app.show_solution()
    :best => app.show_best()
  }

  app.undo()
  app.number == before.number
    and app.game == before.game
    and app.history == before.history
    and app.in_hand == before.in_hand
    and app.counts == before.counts
    and app.is_watched == before.is_watched
    and app.best == before.best
    and app.autoplay is none
    and not app.is_new_best
}

// The claims on undo and restarting speak of having no moves, and the player sees turn 0.
pub proof fn turn_0_means_no_moves(app: App) {
  claim (app.game.turn == 0) == app.history.is_empty()

  game.the_first_move_takes_a_turn(app.puzzle.layout, app.history)
}
