// The state of the interface, and what the player can do to it. It knows nothing about the screen.
part proofs/app

import ./contents { Contents }
import ./forecast { Forecast }
import ./game { Action, Game, Layout, Refusal, is_allowed, played }
import ./grid { Direction }
import ./notebook { Bookmark, Page, could_be_cleared }
import ./orchard { Puzzle }
import ./peach { Mold }
import ./play { Play, has_taken_back }
import ./results { Finished, is_kept_or_beaten, is_true }

// The forecasts for one moment of a game, which are too slow to work out for every frame.
pub data Outlook {
  as_planted: Forecast,
  previews: Map<Mold, Forecast>,  // for each mold that she can plant where she stands
}

fn Outlook.of(game: Game) -> Outlook {
  claim result.as_planted == Forecast.of(game)
  claim every mold: Mold {
    result.previews.get(mold) == Forecast.after_planting(game, mold)
  }

  var previews = Map<Mold, Forecast>()
  for mold in Mold.all {
    if Forecast.after_planting(game, mold) is some(preview) { previews[mold] = preview }
  }

  Outlook { as_planted: Forecast.of(game), previews }
}

// What's being played for her, one action on each tick.
pub type Autoplay =
  | solving                  // follows the puzzle's solution, and then goes on to `finishing`
  | replaying(List<Action>)  // the same for her best game, as it was when she asked for it
  | finishing                // waits until the game that she's watching is over
  | settling                 // the same when she asks for it, so the waiting is her own

// Why a key did nothing.
pub type Rebuff = refused(Refusal) | no_best

pub type App {
  pub readonly number: u32,
  puzzle: Puzzle,
  pub readonly play: Play = Play.new(),
  pub readonly game: Game,
  pub readonly outlook: Outlook,
  is_peeled: Bool = false,
  pub shows_rules: Bool = false,
  pub list: Contents? = none,  // while it's open
  pub readonly autoplay: Autoplay? = none,
  pub readonly rebuff: Rebuff? = none,
  pub readonly best: Finished? = none,
  pub readonly is_new_best: Bool = false,  // whether her last move set it
  pub readonly cleared: Play? = none,      // the game that a restart cleared, for undo
}
  // She plays the peach that was dealt for this number, so all that `pick` claims is true of it.
  claim @puzzle == orchard.pick(@number)

  // Replaying the moves gives the game, which is what lets her undo.
  claim played(@puzzle.layout, @play.moves) == @game

  // The forecasts are never out of date.
  claim @outlook.as_planted == Forecast.of(@game)
  claim every mold: Mold {
    @outlook.previews.get(mold) == Forecast.after_planting(@game, mold)
  }

  // She only holds a spore that she has.
  claim if @play.in_hand is some(mold) { @game.pouch.has(mold) }

  // The cleared game is one of this peach's, and most commands leave it alone.
  claim if @cleared is some(cleared) { could_be_cleared(@puzzle.layout, cleared) }
  claim every method except [
    restart,  // These three clear a game, as `has_cleared` says.
    show_solution,
    show_best,
    undo,  // This uses it up.
    deal,  // These two open another peach, which has its own.
    resume,
  ] { @cleared == old @cleared }

  // Only watching a game never costs her the one that's remembered, even when she clears it. The
  // other three exceptions above still apply.
  claim every method except [undo, deal, resume] {
    if old @play.is_watched and old @cleared is not none { @cleared == old @cleared }
  }

  // A best is the true result of a game on this peach, and it never gets worse. `deal` starts on
  // another peach, with no best.
  claim if @best is some(best) { is_true(@puzzle.layout, best) }
  claim every method except [deal] { is_kept_or_beaten(old @best, @best) }

  // A new best is the game that she's playing, and that counts. `resume` and `learn_best` take one
  // from the notebook instead.
  claim every method except [deal, resume, learn_best] {
    @best == old @best or (old @play.counts and @best is some(best) and best.moves == @play.moves)
  }

  // The solution never counts, and at turn 0, with nothing playing by itself, a game always does.
  claim if @autoplay == :solving { not @play.counts }
  claim if @play.moves.is_empty() and @autoplay is none { @play.counts }

  // The last three claims follow one game. They leave out `take_up`, which swaps it for another,
  // and `undo` and `resume`, which call that and have claims of their own on whose game she then
  // has.

  // A game that she has only watched stays that way until it gains a move or loses them all.
  claim every method except [take_up, undo, resume] {
    if @play.moves == old @play.moves and not @play.moves.is_empty() {
      @play.is_watched == old @play.is_watched
    }
  }

  // A game that doesn't count only counts again once none of its moves is left.
  claim every method except [take_up, undo, resume] {
    old @play.counts or not @play.counts or @play.moves.is_empty()
  }

  // Only V, which is `show_solution`, stops a game counting.
  claim every method except [take_up, undo, resume, show_solution] {
    @play.counts or not old @play.counts
  }

pub fn App.new(number: u32) -> App {
  claim result.number == number and result.play.moves.is_empty()
  claim result.best is none and result.cleared is none

  puzzle = orchard.pick(number)
  game = replayed(puzzle, [])
  App { number, puzzle, outlook: Outlook.of(game), game }
}

// The forecast to draw, which counts the spore in her hand if she can plant it here.
pub fn App.forecast(self) -> read Forecast {
  claim if @play.in_hand is some(mold) and Forecast.after_planting(@game, mold) is some(preview) {
    result == preview
  } else {
    result == Forecast.of(@game)
  }

  if @play.in_hand is some(mold) and @outlook.previews.get(mold) is some(preview) { return preview }
  @outlook.as_planted
}

// The round peach hides its far side, so a finished one is always laid flat.
pub fn App.shows_whole_skin(self) -> Bool { @is_peeled or @game.is_over() }

pub fn App.toggle_map(edit self) {
  claim has_same_game(old self, self)

  @is_peeled = not @is_peeled
}

pub fn App.walk(edit self, direction: Direction) {
  claim terminates
  claim never panics
  claim has_tried(old self, :walk(direction), self)

  @act(:walk(direction))
}

pub fn App.wait(edit self) {
  claim terminates
  claim never panics
  claim has_tried(old self, :wait, self)

  @act(:wait)
}

pub fn App.plant(edit self) {
  claim terminates
  claim never panics
  claim if old @play.in_hand is some(mold) {
    has_tried(old self, :plant(mold), self)
  } else {
    has_same_game(old self, self)
  }

  if @play.in_hand is some(mold) { @act(:plant(mold)) } else { @rebuff = :refused(:no_spore) }
}

// Takes a spore of this mold in hand, or puts it away if it's there already.
pub fn App.choose(edit self, mold: Mold) {
  claim has_same_game(old self, self)

  if not @game.pouch.has(mold) {
    @rebuff = :refused(:no_spore)
    return
  }

  @rebuff = none
  @play.in_hand = if @play.in_hand == mold { none } else { mold }
}

pub fn App.let_settle(edit self) {
  claim has_same_game(old self, self) and (@autoplay == :settling or @game.is_over())

  if not @game.is_over() { @autoplay = :settling }
}

pub fn App.show_solution(edit self) {
  claim not @play.counts and has_cleared(old self, self) and @autoplay == :solving

  @restart()
  @play = Play.for_solution()
  @autoplay = :solving
}

pub fn App.show_best(edit self) {
  claim if old @best is none {
    has_same_game(old self, self) and @play.counts == old @play.counts and @cleared == old @cleared
  } else {
    has_cleared(old self, self) and @play.counts and @autoplay is some(:replaying(_))
  }

  best = @best else {
    @rebuff = :no_best
    return
  }

  // The waiting at its end is left to `finishing`, which is quicker.
  var moves = copy best.moves
  while moves.last() == :wait { _ = moves.pop() }
  @restart()
  @autoplay = :replaying(moves)
}

// Call this before anything else that the player does.
pub fn App.stop_autoplay(edit self) {
  claim has_same_game(old self, self)

  @autoplay = none
  @play.hand_over()
}

pub fn App.tick(edit self) {
  // The moves that V and B make are only watched, to the very end. Enter's waiting is her own.
  claim if @play.moves != old @play.moves { @play.is_watched == (old @autoplay != :settling) }
  claim if @autoplay == :settling { old @autoplay == :settling }

  if @next_scripted_action() is some(action) {
    // Taking a spore in hand gets a tick of its own, so that its roads show before it's planted.
    if action is :plant(mold) and @play.in_hand != mold {
      @choose(mold)
    } else {
      @act(action, is_watched: true)
    }
  } else if @autoplay == :settling {
    @wait()
  } else if @autoplay is not none {
    @act(:wait, is_watched: true)
    @autoplay = :finishing
  }

  if @game.is_over() { @stop_autoplay() }
}

fn App.next_scripted_action(self) -> Action? {
  match try @autoplay {
    :solving => @puzzle.solution.get(@play.moves.size)
    :replaying(moves) => moves.get(@play.moves.size)
    :finishing | :settling => none
  }
}

// Takes back her last step or planting, or a whole run of waiting. With none of those left, it
// brings back the game that was cleared.
pub fn App.undo(edit self) {
  claim terminates
  claim never panics
  claim @puzzle == old @puzzle and @number == old @number
  claim if (old @play.moves).is_empty() and old @cleared is some(cleared) {
    @play == cleared and @cleared is none and @autoplay is none and not @is_new_best
  } else {
    has_taken_back(old @play.moves, @play.moves)
      and @play.counts == (old @play.counts or (@play.moves.is_empty() and @autoplay is none))
      and @cleared == old @cleared
  }

  claim if not (old @play.moves).is_empty() and not @play.moves.is_empty() {
    @play.is_watched == old @play.is_watched
  }

  if @play.moves.is_empty() {
    if @cleared.take() is some(cleared) { @take_up(cleared) }
    return
  }

  var earlier = copy @play
  earlier.take_back()
  proof game.a_prefix_can_be_played(@puzzle.layout, @play.moves, earlier.moves.size)
  @take_up(earlier)
}

pub fn App.restart(edit self) {
  claim terminates
  claim never panics
  claim has_cleared(old self, self) and @play.counts

  if not @play.moves.is_empty() and (@cleared is none or not @play.is_watched) { @cleared = @play }
  proof game.a_prefix_can_be_played(@puzzle.layout, @play.moves, 0)
  @take_up(Play.new())
}

pub fn App.next_number(self) -> u32 {
  claim result == (Int(@number) + 1) % (1 << 32)

  @number +% 1
}

// Starts afresh on another peach. Only `keeper` calls this, and follows it with the kept game.
pub fn App.deal(edit self, number: u32) {
  claim @number == number and @play.moves.is_empty() and @cleared is none

  self = App { ..App.new(number), is_peeled: @is_peeled }
}

pub fn App.layout(self) -> read Layout { @puzzle.layout }

pub fn App.bookmark(self) -> Bookmark { Bookmark.of(@play, @game.is_over(), @cleared) }

pub fn App.page(self, changed: Moment) -> Page {
  Page { bookmark: @bookmark(), changed, best: @best, is_listed: not @play.moves.is_empty() }
}

// Takes up the game that the notebook has kept for this peach.
pub fn App.resume(edit self, page: Page) {
  require page.is_sound(@puzzle.layout)
  claim @bookmark() == Bookmark {
    ..page.bookmark,
    counts: page.bookmark.counts or page.bookmark.moves.is_empty(),
    is_watched: page.bookmark.is_watched else @play.is_watched,
  }

  claim @autoplay is none and @number == old @number
  claim if old @best is none { @best == page.best }

  @take_up(page.bookmark.play(@puzzle.solution))
  @cleared = page.bookmark.cleared
  if page.best is some(best) { @learn_best(best) }
}

// Takes a best from the notebook, if it's true and beats hers.
pub fn App.learn_best(edit self, kept: Finished) {
  claim has_same_game(old self, self) and @play.in_hand == old @play.in_hand
  claim @play.counts == old @play.counts and @autoplay == old @autoplay and @number == old @number
  claim @best
    == if kept.improves_on(old @best) and is_true(@puzzle.layout, kept) { kept } else { old @best }

  if not kept.improves_on(@best) or Finished.of(@puzzle.layout, kept.moves) != kept { return }
  @best = kept
  @is_new_best = false
  if @rebuff == :no_best { @rebuff = none }
}

// Puts another game of this peach on the screen, standing still. Undoing, restarting and resuming
// all come through here.
fn App.take_up(edit self, take play: Play) {
  play.hand_over()
  @game = replayed(@puzzle, play.moves)
  if play.in_hand is some(mold) and not @game.pouch.has(mold) { play.in_hand = none }
  @play = play
  @outlook = Outlook.of(@game)
  @autoplay = none
  @rebuff = none
  @is_new_best = false
}

fn replayed(puzzle: Puzzle, moves: [Action]) -> Game {
  Game.replay(puzzle.layout, moves) catch _ { panic("all of this has been played before") }
}

spec fn has_same_game(before: App, after: App) -> Bool {
  after.puzzle == before.puzzle and after.play.moves == before.play.moves
}

// She's back at the start, and the game that she had is remembered, unless it had no moves, or she
// only watched it and another is remembered.
spec fn has_cleared(before: App, after: App) -> Bool {
  after.puzzle == before.puzzle
    and after.play.moves.is_empty()
    and if before.play.moves.is_empty() or (before.play.is_watched and before.cleared is not none) {
      after.cleared == before.cleared
    } else {
      after.cleared == before.play
    }
}

// The action was played and recorded as her own if the rules allow it. Otherwise the game is as it
// was.
spec fn has_tried(before: App, action: Action, after: App) -> Bool {
  after.puzzle == before.puzzle
    and after.play.moves
      == if is_allowed(before.game, action) {
        before.play.moves + [action]
      } else {
        before.play.moves
      }
    and after.play.is_watched == (before.play.is_watched and not is_allowed(before.game, action))
}

fn App.act(edit self, action: Action, is_watched: Bool = false) {
  // Whoever is playing, what's planted is the spore that she's holding, whose roads are shown.
  proved require if action is :plant(mold) { @play.in_hand == mold }

  // A game that counts and settles becomes the best, unless it only ties or does worse.
  claim if old @play.counts
      and is_allowed(old @game, action)
      and Finished.of(@puzzle.layout, @play.moves) is some(finished) {
    @best
      == if old @best is some(held) and not finished.result.beats(held.result) {
        held
      } else {
        finished
      }
  }

  carried = @game.pouch.size
  @game.act(action) catch reason {
    @rebuff = :refused(reason)
    return
  }

  @rebuff = none
  @play.add(action, is_watched)
  @outlook = Outlook.of(@game)
  if @game.pouch.size > carried { @play.in_hand = @game.pouch.last() }
  if @game.is_over()
      and @play.counts
      and Finished.of(@puzzle.layout, @play.moves) is some(finished) {
    @is_new_best = finished.improves_on(@best)
    if @is_new_best { @best = finished }
  }
}
