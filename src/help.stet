// The words that teach the game: its rules, the line of advice below the peach, and the notices.
import ./app { App, Autoplay }
import ./game { Game, Refusal }
import ./grid { Direction }
import ./results { Result, turns_in }

pub const rules = """
  Molds are taking over this peach, and the mite can't cross them. But rival molds never touch, and the bare strip between them is a road.

  Pick up spores and plant them, so that the roads will join her nest to the juice wells. Colonies of one mold merge, and leave no road.

  The molds grow with each step, and twice as fast on a bruise. The dots show where the roads will be. While she holds a spore, they show what planting it here would do.

  Once nothing can grow, you score each well that can be reached from the nest. There's always a way to reach them all.
  """

// The bottom line. Several things may be worth saying at once, and the first here wins: what has
// just happened or is happening, then the cleared game, then how this game stands, and last what
// she could do next.
pub fn advice(app: App) -> Text {
  news(app) else offer(app) else prospects(app) else next_step(app)
}

fn news(app: App) -> Text? {
  // B works on a settled peach too, so the score wouldn't explain why it did nothing.
  if app.rebuff == :no_best {
    return "There's no best on this peach yet. Let a game of your own settle."
  }

  // The score does explain any other key that's refused on a settled peach.
  if app.game.is_over() { return verdict(app.game) }

  // A key that was refused before the playing began is old news.
  if app.autoplay is some(autoplay) { return commentary(autoplay) }

  // When every way is blocked, `prospects` has more to tell her than that this one is.
  if app.rebuff is some(:refused(reason)) and not is_stuck(app.game) { return explanation(reason) }
  none
}

// Nothing else on the screen shows that there's a game to bring back, so this outranks any hint.
fn offer(app: App) -> Text? {
  if app.game.turn > 0 { return none }
  cleared = try app.cleared
  "u brings back the game that you cleared at turn {turns_in(cleared.moves)}."
}

// Returns none while there's still something for her to do.
fn prospects(app: App) -> Text? {
  // A win comes first, since being stuck doesn't matter once the roads will reach every well.
  all_wells = app.game.wells.size
  if app.outlook.as_planted.score == all_wells {
    // The map previews the spore in her hand, and the line mustn't contradict it.
    if app.forecast().score < all_wells {
      return "Planting here would miss a well, and without it all are reached."
    }

    return "The roads will reach every well! Enter lets the peach settle."
  }

  if is_stuck(app.game) {
    return "Mold has closed in on her. Enter lets the peach settle, and u undoes."
  }

  none
}

// This works back from planting a spore, to holding one, to finding one.
fn next_step(app: App) -> Text {
  game = app.game
  if app.play.in_hand is some(mold) {
    if game.refusal(:plant(mold)) is some(reason) { return explanation(reason) }
    return "Space plants the {mold.name} spore. The dots are the roads that it would leave."
  }

  if not game.pouch.is_empty() { return "Press a spore's number to hold it." }
  if game.spores.is_empty() {
    return "There are no spores left. Enter lets the peach settle."
  }

  "Walk onto a spore, such as *1, to pick it up. Press ? for the rules."
}

const not_saving = "The notebook isn't saving"

// The list's notice, which is about no one game.
pub fn saving_notice(is_saving: Bool) -> Str {
  if is_saving { "" } else { not_saving }
}

// This has one row of the sidebar. A game that doesn't count is never a new best.
pub table notice(is_saving: Bool, counts: Bool, is_new_best: Bool) -> Str {
  true  | true  | false => ""
  true  | true  | true  => "That's a new best!"
  true  | false | _     => "This game doesn't count"
  false | true  | false => not_saving
  false | true  | true  => "A new best! Not saving"
  false | false | _     => "Doesn't count. Not saving"
}

pub fn wells(result: Result) -> Text { result.wells.with_noun("well", "wells") }

pub fn plantings(result: Result) -> Text {
  "{result.plantings.with_noun("planting", "plantings")} by turn {result.last_planting}"
}

fn is_stuck(game: Game) -> Bool {
  Direction.all.all(direction => game.refusal(:walk(direction)) == :blocked)
}

fn verdict(game: Game) -> Text {
  score = game.score()
  next = if score == game.wells.size {
    "A feast! N picks a new peach."
  } else {
    "R tries again, and V shows a way."
  }

  "Settled. Her roads reach {score} of {game.wells.size} wells. {next}"
}

table commentary(autoplay: Autoplay) -> Str {
  :solving                => "Here's one way to reach every well. Any key stops."
  :replaying(_)           => "Here's your best game. Any key takes over."
  :finishing or :settling => "The peach is settling. Any key stops."
}

table explanation(reason: Refusal) -> Str {
  :settled                    => "The peach has settled."
  :blocked                    => "She can't walk on mold."
  :no_spore                   => "Pick up a spore and hold it first."
  :unplantable(:on_mold)      => "There's mold here already."
  :unplantable(:on_road)      => "Nothing grows on a road, a well or the nest."
  :unplantable(:beside_rival) => "That's too close to a rival mold."
}
