// The lemma that lets undo go back to any earlier moment of a game.
part of game

// If these actions can all be played, then so can the first few of them.
pub proof fn a_prefix_can_be_played(layout: Layout, actions: [Action], count: Int) {
  require 0 <= count <= actions.size
  decreases actions.size
  claim if played(layout, actions) is not none { played(layout, actions[..count]) is not none }

  if count < actions.size {
    a_prefix_can_be_played(layout, actions[..actions.size - 1], count)
  }
}
