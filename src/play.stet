// One game as the player has it: its moves, the spore in her hand, and whose game it is. The game
// on the screen and the cleared one are both a Play.
import bytes { Bytes }
import ./game { Action }
import ./peach { Mold }

// This is saved in the notebook, as a cleared game.
pub type Play {
  pub readonly moves: List<Action>,
  pub in_hand: Mold?,                     // the spore that she's ready to plant
  pub readonly counts: Bool,              // false while V plays, or any of its moves is kept
  pub readonly is_watched: Bool = false,  // V or B made its moves, and she has made none since
}

pub Play is Bytes

pub fn Play.new() -> Play { Play { moves: [], in_hand: none, counts: true } }

// The game that V is about to play.
pub fn Play.for_solution() -> Play { Play { ..Play.new(), counts: false } }

// A game as the notebook has it.
pub fn Play.kept(take moves: List<Action>, in_hand: Mold?, counts: Bool, is_watched: Bool) -> Play {
  Play { moves, in_hand, counts, is_watched }
}

// Whoever makes the latest move decides whether a game is only watched.
pub fn Play.add(edit self, action: Action, is_watched: Bool) {
  @moves.push(action)
  @is_watched = is_watched
  if action is :plant(_) { @in_hand = none }
}

// Takes back the last step or planting, or a whole run of waiting.
pub fn Play.take_back(edit self) {
  claim terminates
  claim never panics
  claim has_taken_back(old @moves, @moves)

  undone = @moves.pop()
  while undone == :wait and @moves.last() == :wait { _ = @moves.pop() }
  if undone is some(:plant(mold)) { @in_hand = mold }
  if @moves.is_empty() { @is_watched = false }
}

// Leaves the game to the player, with nothing playing it for her. At turn 0 it has none of V's
// moves, so it counts, however she got there.
pub fn Play.hand_over(edit self) {
  if @moves.is_empty() { @counts = true }
}

// The last step or planting is gone, or else all of the waiting at the end.
pub spec fn has_taken_back(before: [Action], after: [Action]) -> Bool {
  after.is_prefix_of(before)
    and if before.last() is some(last) and last is not :wait {
      after.size == before.size - 1
    } else {
      after.last() != :wait and every action in before[after.size..] { action == :wait }
    }
}
