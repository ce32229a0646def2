// The state of the interface, and what the player can do to it. It knows nothing about the screen.
part proofs/app

import ./contents { Contents }
import ./forecast { Forecast }
import ./game { Action, Game, Layout, Refusal, is_allowed, played }
import ./grid { Direction }
import ./notebook { Bookmark, Cleared, Page, could_be_cleared }
import ./orchard { Puzzle }
import ./peach { Mold }
import ./results { Finished, is_kept_or_beaten, is_true }

// The forecasts for one moment of a game, which are too slow to work out for every frame.
pub data Outlook {
  as_planted: Forecast,
  previews: Map<Mold, Forecast>,  // for each mold that she can plant where she stands
}

fn Outlook.of(game: Game) -> Outlook {
  claim result.as_planted == Forecast.of(game)
  claim every mold: Mold {
    result.previews.get(mold) == Forecast.after_planting(game, mold)
  }

  var previews = Map<Mold, Forecast>()
  for mold in Mold.all {
    if Forecast.after_planting(game, mold) is some(preview) { previews[mold] = preview }
  }

  Outlook { as_planted: Forecast.of(game), previews }
}

// What's being played for her, one action on each tick.
pub type Autoplay =
  | solving                  // follows the puzzle's solution, and then goes on to `finishing`
  | replaying(List<Action>)  // the same for her best game, as it was when she asked for it
  | finishing                // waits until the game that she's watching is over
  | settling                 // the same when she asks for it, so the waiting is her own

// Why a key did nothing.
pub type Rebuff = refused(Refusal) | no_best

pub type App {
  pub readonly number: u32,
  puzzle: Puzzle,
  history: List<Action> = [],
  pub readonly game: Game,
  pub readonly outlook: Outlook,
  is_peeled: Bool = false,
  pub shows_rules: Bool = false,
  pub list: Contents? = none,  // while it's open
  pub readonly autoplay: Autoplay? = none,
  pub readonly in_hand: Mold? = none,  // the spore that she's ready to plant
  pub readonly rebuff: Rebuff? = none,
  pub readonly best: Finished? = none,
  pub readonly is_new_best: Bool = false,  // whether her last move set it
  pub readonly counts: Bool = true,        // false while V plays, or any of its moves is kept
  is_watched: Bool = false,                // V or B made its moves, and she has made none since
  pub readonly cleared: Cleared? = none,   // the game that a restart cleared, for undo
}
  // She plays the peach that was dealt for this number, so all that `pick` claims is true of it.
  claim @puzzle == orchard.pick(@number)

  // Replaying the history gives the game, which is what lets her undo.
  claim played(@puzzle.layout, @history) == @game

  // The forecasts are never out of date.
  claim @outlook.as_planted == Forecast.of(@game)
  claim every mold: Mold {
    @outlook.previews.get(mold) == Forecast.after_planting(@game, mold)
  }

  // She only holds a spore that she has.
  claim if @in_hand is some(mold) { @game.pouch.has(mold) }

  // The cleared game is one of this peach's. Only a restart replaces it, and only undo uses it up.
  claim if @cleared is some(cleared) { could_be_cleared(@puzzle.layout, cleared) }
  claim every method except [restart, show_solution, show_best, undo, bring_back, deal, resume] {
    @cleared == old @cleared
  }

  // Only watching a game never costs her the one that's remembered.
  claim every method except [undo, bring_back, deal, resume] {
    if old @is_watched and old @cleared is not none { @cleared == old @cleared }
  }

  // A game that she has only watched stays that way until it gains a move or loses them all.
  claim every method except [undo, bring_back, resume] {
    if @history == old @history and not @history.is_empty() { @is_watched == old @is_watched }
  }

  // A best is the true result of a game on this peach, and it never gets worse.
  claim if @best is some(best) { is_true(@puzzle.layout, best) }
  claim every method except [deal] { is_kept_or_beaten(old @best, @best) }

  // Unless it comes from the notebook, a new best is the game that she's playing, and that counts.
  claim every method except [deal, resume, learn_best] {
    @best == old @best or (old @counts and @best is some(best) and best.moves == @history)
  }

  // The solution never counts, and nor does what she makes of it, until none of its moves is left
  // or undo brings back another game.
  claim if @autoplay == :solving { not @counts }
  claim every method except [undo, bring_back, resume] {
    old @counts or not @counts or @history.is_empty()
  }

  // At turn 0, with nothing playing by itself, play counts, and only V stops that.
  claim if @history.is_empty() and @autoplay is none { @counts }
  claim every method except [show_solution, undo, bring_back, resume] { @counts or not old @counts }

pub fn App.new(number: u32) -> App {
  claim result.number == number and result.history.is_empty()
  claim result.best is none and result.cleared is none

  puzzle = orchard.pick(number)
  game = replayed(puzzle, [])
  App { number, puzzle, outlook: Outlook.of(game), game }
}

// The forecast to draw, which counts the spore in her hand if she can plant it here.
pub fn App.forecast(self) -> read Forecast {
  claim if @in_hand is some(mold) and Forecast.after_planting(@game, mold) is some(preview) {
    result == preview
  } else {
    result == Forecast.of(@game)
  }

  if @in_hand is some(mold) and @outlook.previews.get(mold) is some(preview) { return preview }
  @outlook.as_planted
}

// The round peach hides its far side, so a finished one is always laid flat.
pub fn App.shows_whole_skin(self) -> Bool { @is_peeled or @game.is_over() }

pub fn App.toggle_map(edit self) {
  claim has_same_game(old self, self)

  @is_peeled = not @is_peeled
}

pub fn App.walk(edit self, direction: Direction) {
  claim terminates
  claim never panics
  claim has_tried(old self, :walk(direction), self)

  @act(:walk(direction))
}

pub fn App.wait(edit self) {
  claim terminates
  claim never panics
  claim has_tried(old self, :wait, self)

  @act(:wait)
}

pub fn App.plant(edit self) {
  claim terminates
  claim never panics
  claim if old @in_hand is some(mold) {
    has_tried(old self, :plant(mold), self)
  } else {
    has_same_game(old self, self)
  }

  if @in_hand is some(mold) { @act(:plant(mold)) } else { @rebuff = :refused(:no_spore) }
}

// Takes a spore of this mold in hand, or puts it away if it's there already.
pub fn App.choose(edit self, mold: Mold) {
  claim has_same_game(old self, self)

  if not @game.pouch.has(mold) {
    @rebuff = :refused(:no_spore)
    return
  }

  @rebuff = none
  @in_hand = if @in_hand == mold { none } else { mold }
}

pub fn App.let_settle(edit self) {
  claim has_same_game(old self, self) and (@autoplay == :settling or @game.is_over())

  if not @game.is_over() { @autoplay = :settling }
}

pub fn App.show_solution(edit self) {
  claim not @counts and has_cleared(old self, self) and @autoplay == :solving

  @restart()
  @counts = false
  @autoplay = :solving
}

pub fn App.show_best(edit self) {
  claim if old @best is none {
    has_same_game(old self, self) and @counts == old @counts and @cleared == old @cleared
  } else {
    has_cleared(old self, self) and @counts and @autoplay is some(:replaying(_))
  }

  best = @best else {
    @rebuff = :no_best
    return
  }

  // The waiting at its end is left to `finishing`, which is quicker.
  var moves = copy best.moves
  while moves.last() == :wait { _ = moves.pop() }
  @restart()
  @autoplay = :replaying(moves)
}

// Call this before anything else that the player does.
pub fn App.stop_autoplay(edit self) {
  claim has_same_game(old self, self)

  @autoplay = none
  if @history.is_empty() { @counts = true }
}

pub fn App.tick(edit self) {
  // The moves that V and B make are only watched, to the very end. Enter's waiting is her own.
  claim if @history != old @history { @is_watched == (old @autoplay != :settling) }
  claim if @autoplay == :settling { old @autoplay == :settling }

  if @next_scripted_action() is some(action) {
    // Taking a spore in hand gets a tick of its own, so that its roads show before it's planted.
    if action is :plant(mold) and @in_hand != mold {
      @choose(mold)
    } else {
      @act(action, is_watched: true)
    }
  } else if @autoplay == :settling {
    @wait()
  } else if @autoplay is not none {
    @act(:wait, is_watched: true)
    @autoplay = :finishing
  }

  if @game.is_over() { @stop_autoplay() }
}

fn App.next_scripted_action(self) -> Action? {
  match try @autoplay {
    :solving => @puzzle.solution.get(@history.size)
    :replaying(moves) => moves.get(@history.size)
    :finishing | :settling => none
  }
}

// Takes back her last step or planting, or a whole run of waiting. With none of those left, it
// brings back the game that was cleared.
pub fn App.undo(edit self) {
  claim terminates
  claim never panics
  claim @puzzle == old @puzzle and @number == old @number
  claim if (old @history).is_empty() and old @cleared is some(cleared) {
    is_playing(self, cleared) and @cleared is none and @autoplay is none and not @is_new_best
  } else {
    has_taken_back(old @history, @history)
      and @counts == (old @counts or (@history.is_empty() and @autoplay is none))
      and @cleared == old @cleared
  }

  claim if not (old @history).is_empty() and not @history.is_empty() {
    @is_watched == old @is_watched
  }

  undone = copy (@history.last() else return @bring_back())
  history = taken_back(@history)
  proof game.a_prefix_can_be_played(@puzzle.layout, @history, history.size)
  @go_back_to(history)
  if undone is :plant(mold) { @in_hand = mold }
}

fn taken_back(take history: List<Action>) -> List<Action> {
  claim terminates
  claim never panics
  claim has_taken_back(old history, result)

  undone = history.pop()
  while undone == :wait and history.last() == :wait { _ = history.pop() }
  history
}

fn App.bring_back(edit self) {
  cleared = @cleared.take() else return
  @stop_autoplay()
  @go_back_to(cleared.moves)
  @in_hand = cleared.in_hand
  @counts = cleared.counts
  @is_watched = cleared.is_watched
}

pub fn App.restart(edit self) {
  claim terminates
  claim never panics
  claim has_cleared(old self, self) and @counts

  if not @history.is_empty() and (@cleared is none or not @is_watched) {
    @cleared = Cleared {
      moves: @history,
      in_hand: @in_hand,
      counts: @counts,
      is_watched: @is_watched,
    }
  }

  proof game.a_prefix_can_be_played(@puzzle.layout, @history, 0)
  @go_back_to([])
  @stop_autoplay()
}

pub fn App.next_number(self) -> u32 {
  claim result == (Int(@number) + 1) % (1 << 32)

  @number +% 1
}

// Starts afresh on another peach. Only `keeper` calls this, and follows it with the kept game.
pub fn App.deal(edit self, number: u32) {
  claim @number == number and @history.is_empty() and @cleared is none

  self = App { ..App.new(number), is_peeled: @is_peeled }
}

pub fn App.layout(self) -> read Layout { @puzzle.layout }

pub fn App.bookmark(self) -> Bookmark {
  Bookmark {
    moves: @history,
    in_hand: @in_hand,
    counts: @counts,
    is_settled: @game.is_over(),
    cleared: @cleared,
    is_watched: @is_watched,
  }
}

pub fn App.page(self, changed: Moment) -> Page {
  Page { bookmark: @bookmark(), changed, best: @best, is_listed: not @history.is_empty() }
}

// Takes up the game that the notebook has kept for this peach.
pub fn App.resume(edit self, page: Page) {
  require page.is_sound(@puzzle.layout)
  claim @bookmark() == Bookmark {
    ..page.bookmark,
    counts: page.bookmark.counts or page.bookmark.moves.is_empty(),
    is_watched: page.bookmark.is_watched else @is_watched,
  }

  claim @autoplay is none and @number == old @number
  claim if old @best is none { @best == page.best }

  @stop_autoplay()
  @go_back_to(page.bookmark.moves)
  @in_hand = page.bookmark.in_hand
  @counts = page.bookmark.counts or @history.is_empty()
  @is_watched = page.bookmark.is_watched else @could_be_watched_solution()
  @cleared = page.bookmark.cleared
  if page.best is some(best) { @learn_best(best) }
}

// Says whether V could have made all of this game's moves. If it was really hers, V can make them
// again, so it's safe to take it as watched.
fn App.could_be_watched_solution(self) -> Bool {
  for index, action in @history {
    if action != (@puzzle.solution.get(index) else :wait) { return false }
  }

  not @counts
}

// Takes a best from the notebook, if it's true and beats hers.
pub fn App.learn_best(edit self, kept: Finished) {
  claim has_same_game(old self, self) and @in_hand == old @in_hand
  claim @counts == old @counts and @autoplay == old @autoplay and @number == old @number
  claim @best
    == if kept.improves_on(old @best) and is_true(@puzzle.layout, kept) { kept } else { old @best }

  if not kept.improves_on(@best) or Finished.of(@puzzle.layout, kept.moves) != kept { return }
  @best = kept
  @is_new_best = false
  if @rebuff == :no_best { @rebuff = none }
}

fn App.go_back_to(edit self, take history: List<Action>) {
  @history = history
  @game = replayed(@puzzle, @history)
  @outlook = Outlook.of(@game)
  @rebuff = none
  @is_new_best = false
  if @in_hand is some(mold) and not @game.pouch.has(mold) { @in_hand = none }
  if @history.is_empty() {
    @is_watched = false
    if @autoplay is none { @counts = true }
  }
}

fn replayed(puzzle: Puzzle, history: [Action]) -> Game {
  Game.replay(puzzle.layout, history) catch _ { panic("all of this has been played before") }
}

spec fn has_same_game(before: App, after: App) -> Bool {
  after.puzzle == before.puzzle and after.history == before.history
}

// She's back at the start, and the game that she had is remembered, unless it had no moves, or she
// only watched it and another is remembered.
spec fn has_cleared(before: App, after: App) -> Bool {
  after.puzzle == before.puzzle
    and after.history.is_empty()
    and if before.history.is_empty() or (before.is_watched and before.cleared is not none) {
      after.cleared == before.cleared
    } else {
      after.cleared is some(cleared) and is_playing(before, cleared)
    }
}

spec fn is_playing(app: App, game: Cleared) -> Bool {
  app.history == game.moves
    and app.in_hand == game.in_hand
    and app.counts == game.counts
    and app.is_watched == game.is_watched
}

// The last step or planting is gone, or else all of the waiting at the end.
spec fn has_taken_back(before: [Action], after: [Action]) -> Bool {
  after.is_prefix_of(before)
    and if before.last() is some(last) and last is not :wait {
      after.size == before.size - 1
    } else {
      after.last() != :wait and every action in before[after.size..] { action == :wait }
    }
}

// The action was played and recorded as her own if the rules allow it. Otherwise the game is as it
// was.
spec fn has_tried(before: App, action: Action, after: App) -> Bool {
  after.puzzle == before.puzzle
    and after.history
      == if is_allowed(before.game, action) { before.history + [action] } else { before.history }
    and after.is_watched == (before.is_watched and not is_allowed(before.game, action))
}

fn App.act(edit self, action: Action, is_watched: Bool = false) {
  // Whoever is playing, what's planted is the spore that she's holding, whose roads are shown.
  proved require if action is :plant(mold) { @in_hand == mold }

  // A game that counts and settles becomes the best, unless it only ties or does worse.
  claim if old @counts
      and is_allowed(old @game, action)
      and Finished.of(@puzzle.layout, @history) is some(finished) {
    @best
      == if old @best is some(held) and not finished.result.beats(held.result) {
        held
      } else {
        finished
      }
  }

  carried = @game.pouch.size
  @game.act(action) catch reason {
    @rebuff = :refused(reason)
    return
  }

  @rebuff = none
  @history.push(action)
  @is_watched = is_watched
  @outlook = Outlook.of(@game)
  if action is :plant(_) { @in_hand = none }
  if @game.pouch.size > carried { @in_hand = @game.pouch.last() }
  if @game.is_over() and @counts and Finished.of(@puzzle.layout, @history) is some(finished) {
    @is_new_best = finished.improves_on(@best)
    if @is_new_best { @best = finished }
  }
}
