// What's kept for each peach, and how two windows' pages are put together. It uses no files.
import bytes { Bytes }
import ./game { Action, Game, Layout, played }
import ./peach { Mold }
import ./results { Finished, is_kept_or_beaten, is_true }

// A game as it was just before a restart, which undo can bring back.
pub data Cleared { moves: List<Action>, in_hand: Mold?, counts: Bool, is_watched: Bool = false }

// A game as she left it.
pub data Bookmark {
  moves: List<Action>,
  in_hand: Mold?,
  counts: Bool,
  is_settled: Bool,  // kept, like a best's result, because the list has no time to deal each peach
  cleared: Cleared? = none,
  is_watched: Bool? = none,  // none if it's from a notebook that didn't record this
}

pub data Page {
  bookmark: Bookmark,
  changed: Moment,
  best: Finished?,
  // A page is made unlisted at turn 0, and `absorb` keeps a peach listed once it has been. An
  // unlisted page is still saved, since after a restart it has the cleared game, and has to replace
  // the game that was kept. V before its first move saves one too, just as any change does, though
  // that page opens as a new game.
  is_listed: Bool,
}

pub data Notebook { pages: Map<u32, Page> }

pub Notebook is Bytes { is_saved = true }

// A page that's waiting to be saved, with the peach that it was played on.
pub data Draft { number: u32, layout: Layout, page: Page }

// Says whether a restart could have cleared this game from this peach.
pub fn Cleared.is_sound(self, layout: Layout) -> Bool {
  claim result == could_be_cleared(layout, self)

  game = Game.replay(layout, @moves) catch _ { return false }
  if @in_hand is some(mold) and not game.pouch.has(mold) { return false }
  not @moves.is_empty()
}

// It has moves, the rules allow them, and she has the spore that she's holding.
pub spec fn could_be_cleared(layout: Layout, cleared: Cleared) -> Bool {
  not cleared.moves.is_empty()
    and played(layout, cleared.moves) is some(game)
    and if cleared.in_hand is some(mold) { game.pouch.has(mold) }
}

// Says whether all that's on this page could have come from playing this peach.
pub fn Page.is_sound(self, layout: Layout) -> Bool {
  claim result
    == (played(layout, @bookmark.moves) is some(game)
      and @bookmark.is_settled == game.is_over()
      and (if @bookmark.in_hand is some(mold) { game.pouch.has(mold) })
      and (if @bookmark.cleared is some(cleared) { could_be_cleared(layout, cleared) })
      and (if @best is some(best) { is_true(layout, best) }))

  game = Game.replay(layout, @bookmark.moves) catch _ { return false }
  if @bookmark.in_hand is some(mold) and not game.pouch.has(mold) { return false }
  if @bookmark.cleared is some(cleared) and not cleared.is_sound(layout) { return false }
  if @best is some(best) and Finished.of(layout, best.moves) != best { return false }
  @bookmark.is_settled == game.is_over()
}

// Keeps the later of the two games, and the better of the two bests.
pub fn Page.absorb(edit self, other: Page) {
  claim has_absorbed(old self, other, self)
  claim not @lacks(old self) and not @lacks(other)

  if @changed <= other.changed { (@bookmark, @changed) = (other.bookmark, other.changed) }
  if other.best is some(offered) and offered.improves_on(@best) { @best = offered }
  if other.is_listed { @is_listed = true }
}

// Says whether the other page has a later game, a better best, or a place in the list that this
// one hasn't.
pub fn Page.lacks(self, other: Page) -> Bool {
  @changed < other.changed
    or (other.best is some(offered) and offered.improves_on(@best))
    or (other.is_listed and not @is_listed)
}

spec fn has_absorbed(before: Page, other: Page, after: Page) -> Bool {
  after.bookmark == (if other.changed < before.changed { before.bookmark } else { other.bookmark })
    and after.changed == max(before.changed, other.changed)
    and after.is_listed == (before.is_listed or other.is_listed)
    and (after.best == before.best or after.best == other.best)
    and is_kept_or_beaten(before.best, after.best)
    and if other.best is some(offered) {
      after.best is some(best) and not offered.result.beats(best.result)
    }
}

// Adds a draft to its peach's page, but leaves a page that isn't sound as it is. The keeper holds
// back drafts for the pages that it has refused, but the file may have changed since it last
// looked.
pub fn Notebook.enter(edit self, draft: Draft) {
  claim every number: u32 {
    number == draft.number or @pages.get(number) == (old @pages).get(number)
  }

  claim if (old @pages).get(draft.number) is some(kept) {
    @pages.get(draft.number) is some(now)
      and if kept.is_sound(draft.layout) {
        has_absorbed(kept, draft.page, now)
      } else {
        now == kept
      }
  } else {
    @pages.get(draft.number) == draft.page
  }

  edit kept = @pages.get(draft.number) else {
    @pages[draft.number] = draft.page
    return
  }

  if kept.is_sound(draft.layout) { kept.absorb(draft.page) }
}
