// What's kept for each peach, and how two windows' pages are put together. It uses no files.
import ./game { Action, Game, Layout }
import ./peach { Mold }
import ./results { Finished, is_kept_or_beaten }

// A game as she left it.
pub data Bookmark {
  moves: List<Action>,
  in_hand: Mold?,
  counts: Bool,
  is_settled: Bool,  // kept, like a best's result, because the list has no time to deal each peach
}

pub data Page {
  bookmark: Bookmark,
  changed: Moment,
  best: Finished?,
  is_listed: Bool,  // false until her first step or wait, when a page only remembers V
}

// Says whether all that's on this page could have come from playing this peach.
pub fn Page.is_sound(self, layout: Layout) -> Bool {
  game = Game.replay(layout, @bookmark.moves) catch _ { return false }
  if @bookmark.in_hand is some(mold) and not game.pouch.has(mold) { return false }
  if @best is some(best) and Finished.of(layout, best.moves) != best { return false }
  @bookmark.is_settled == game.is_over()
}

// Returns a page with the later of the two games, and the better of the two bests.
pub fn Page.updated(self, other: Page) -> Page {
  claim result.bookmark == if other.changed < @changed { @bookmark } else { other.bookmark }
  claim result.changed == max(@changed, other.changed)
  claim result.best == @best or result.best == other.best
  claim is_kept_or_beaten(@best, result.best)
  claim if other.best is some(offered) {
    result.best is some(best) and not offered.result.beats(best.result)
  }

  latest = if other.changed < @changed { self } else { other }
  best = if other.best is some(offered) and offered.improves_on(@best) { other.best } else { @best }
  Page { ..latest, best, is_listed: @is_listed or other.is_listed }
}
