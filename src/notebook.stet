// What's kept for each peach, and how two windows' pages are put together. It uses no files.
import bytes { Bytes }
import ./game { Action, Game, Layout, played }
import ./peach { Mold }
import ./play { Play }
import ./results { Finished, is_kept_or_beaten, is_true }

// A game as she left it. It has a Play's fields laid flat, because that's how they're saved.
pub data Bookmark {
  moves: List<Action>,
  in_hand: Mold?,
  counts: Bool,
  is_settled: Bool,  // kept, like a best's result, because the list has no time to deal each peach
  cleared: Play? = none,
  is_watched: Bool? = none,  // none if it's from a notebook that didn't record this
}

pub fn Bookmark.of(play: Play, is_settled: Bool, cleared: Play?) -> Bookmark {
  Bookmark {
    moves: play.moves,
    in_hand: play.in_hand,
    counts: play.counts,
    is_settled,
    cleared,
    is_watched: play.is_watched,
  }
}

// The peach's solution is only needed for an older notebook.
pub fn Bookmark.play(self, solution: [Action]) -> Play {
  Play.kept(@moves, @in_hand, @counts, @is_watched else @could_be_watched_solution(solution))
}

// An older notebook doesn't say who played, so this says whether V could have made every move. If
// the game was really hers, V can make them again, so it's safe to take it as watched.
fn Bookmark.could_be_watched_solution(self, solution: [Action]) -> Bool {
  for index, action in @moves {
    if action != (solution.get(index) else :wait) { return false }
  }

  not @counts and not @moves.is_empty()
}

pub data Page {
  bookmark: Bookmark,
  changed: Moment,
  best: Finished?,
  // A page is made unlisted at turn 0, and `absorb` keeps a peach listed once it has been. An
  // unlisted page is still saved, since after a restart it has the cleared game, and has to replace
  // the game that was kept. V before its first move saves one too, just as any change does, though
  // that page opens as a new game.
  is_listed: Bool,
}

pub data Notebook { pages: Map<u32, Page> }

pub Notebook is Bytes { is_saved = true }

// A page that's waiting to be saved, with the peach that it was played on.
pub data Draft { number: u32, layout: Layout, page: Page }

// Returns none if the rules refuse one of the moves, or they don't leave her this spore to hold.
fn checked_game(layout: Layout, moves: [Action], in_hand: Mold?) -> Game? {
  game = Game.replay(layout, moves) catch _ { return none }
  if in_hand is some(mold) and not game.pouch.has(mold) { return none }
  game
}

// Says whether a restart could have cleared this game from this peach.
fn is_sound_as_cleared(layout: Layout, cleared: Play) -> Bool {
  claim result == could_be_cleared(layout, cleared)

  not cleared.moves.is_empty() and checked_game(layout, cleared.moves, cleared.in_hand) is not none
}

// It has moves, the rules allow them, and she has the spore that she's holding.
pub spec fn could_be_cleared(layout: Layout, cleared: Play) -> Bool {
  not cleared.moves.is_empty()
    and played(layout, cleared.moves) is some(game)
    and if cleared.in_hand is some(mold) { game.pouch.has(mold) }
}

// Says whether all that's on this page could have come from playing this peach.
pub fn Page.is_sound(self, layout: Layout) -> Bool {
  claim result
    == (played(layout, @bookmark.moves) is some(game)
      and @bookmark.is_settled == game.is_over()
      and (if @bookmark.in_hand is some(mold) { game.pouch.has(mold) })
      and (if @bookmark.cleared is some(cleared) { could_be_cleared(layout, cleared) })
      and (if @best is some(best) { is_true(layout, best) }))

  game = checked_game(layout, @bookmark.moves, @bookmark.in_hand) else return false
  if @bookmark.cleared is some(cleared) and not is_sound_as_cleared(layout, cleared) {
    return false
  }

  if @best is some(best) and Finished.of(layout, best.moves) != best { return false }
  @bookmark.is_settled == game.is_over()
}

// Keeps the later of the two games, and the better of the two bests.
pub fn Page.absorb(edit self, other: Page) {
  claim has_absorbed(old self, other, self)
  claim not @lacks(old self) and not @lacks(other)

  if @changed <= other.changed { (@bookmark, @changed) = (other.bookmark, other.changed) }
  if other.best is some(offered) and offered.improves_on(@best) { @best = offered }
  if other.is_listed { @is_listed = true }
}

// Says whether the other page has a later game, a better best, or a place in the list that this
// one hasn't.
pub fn Page.lacks(self, other: Page) -> Bool {
  @changed < other.changed
    or (other.best is some(offered) and offered.improves_on(@best))
    or (other.is_listed and not @is_listed)
}

spec fn has_absorbed(before: Page, other: Page, after: Page) -> Bool {
  after.bookmark == (if other.changed < before.changed { before.bookmark } else { other.bookmark })
    and after.changed == max(before.changed, other.changed)
    and after.is_listed == (before.is_listed or other.is_listed)
    and (after.best == before.best or after.best == other.best)
    and is_kept_or_beaten(before.best, after.best)
    and if other.best is some(offered) {
      after.best is some(best) and not offered.result.beats(best.result)
    }
}

// Adds a draft to its peach's page, but leaves a page that isn't sound as it is. The keeper holds
// back drafts for the pages that it has refused, but the file may have changed since it last
// looked.
pub fn Notebook.enter(edit self, draft: Draft) {
  claim every number: u32 {
    number == draft.number or @pages.get(number) == (old @pages).get(number)
  }

  claim if (old @pages).get(draft.number) is some(kept) {
    @pages.get(draft.number) is some(now)
      and if kept.is_sound(draft.layout) {
        has_absorbed(kept, draft.page, now)
      } else {
        now == kept
      }
  } else {
    @pages.get(draft.number) == draft.page
  }

  edit kept = @pages.get(draft.number) else {
    @pages[draft.number] = draft.page
    return
  }

  if kept.is_sound(draft.layout) { kept.absorb(draft.page) }
}
