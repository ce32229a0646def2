// The lemmas that let undo go back to any earlier moment of a game, and tell when it's at the
// start.
part of game

// If these actions can all be played, then so can the first few of them.
pub proof fn a_prefix_can_be_played(layout: Layout, actions: [Action], count: Int) {
  require 0 <= count <= actions.size
  decreases actions.size
  claim if played(layout, actions) is not none { played(layout, actions[..count]) is not none }

  if count < actions.size {
    a_prefix_can_be_played(layout, actions[..actions.size - 1], count)
  }
}

// Planting takes no turn, but she has nothing to plant until she has walked.
pub proof fn the_first_move_takes_a_turn(layout: Layout, actions: [Action]) {
  decreases actions.size
  claim if played(layout, actions) is some(game) { (game.turn == 0) == actions.is_empty() }

  if not actions.is_empty() {
    the_first_move_takes_a_turn(layout, actions[..actions.size - 1])
  }
}
