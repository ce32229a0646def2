// The words that teach the game: its rules, the line of advice below the peach, and the notices.
import ./app { App }
import ./game { Game, Refusal }
import ./grid { Direction }
import ./results { Result, turns_in }

pub const rules = """
  Molds are taking over this peach, and the mite can't cross them. But rival molds never touch, and the bare strip between them is a road.

  Pick up spores and plant them, so that the roads will join her nest to the juice wells. Colonies of one mold merge, and leave no road.

  The molds grow with each step, and twice as fast on a bruise. The dots show where the roads will be. While she holds a spore, they show what planting it here would do.

  Once nothing can grow, you score each well that can be reached from the nest. There's always a way to reach them all.
  """

pub fn advice(app: App) -> Text {
  game = app.game
  if app.rebuff == :no_best {
    return "There's no best on this peach yet. Let a game of your own settle."
  }

  if game.is_over() { return verdict(game) }
  if app.autoplay == :solving { return "Here's one way to reach every well. Any key stops." }
  if app.autoplay is some(:replaying(_)) { return "Here's your best game. Any key takes over." }
  if app.autoplay is some(:finishing | :settling) { return "The peach is settling. Any key stops." }
  if app.rebuff is some(:refused(reason)) and not is_stuck(game) { return explanation(reason) }
  if game.turn == 0 and app.cleared is some(cleared) {
    return "u brings back the game that you cleared at turn {turns_in(cleared.moves)}."
  }

  if app.outlook.as_planted.score == game.wells.size {
    if app.forecast().score < game.wells.size {
      return "Planting here would miss a well, and without it all are reached."
    }

    return "The roads will reach every well! Enter lets the peach settle."
  }

  if is_stuck(game) {
    return "Mold has closed in on her. Enter lets the peach settle, and u undoes."
  }

  if app.in_hand is some(mold) {
    if game.refusal(:plant(mold)) is some(reason) { return explanation(reason) }
    return "Space plants the {mold.name} spore. The dots are the roads that it would leave."
  }

  if not game.pouch.is_empty() { return "Press a spore's number to hold it." }
  if game.spores.is_empty() {
    return "There are no spores left. Enter lets the peach settle."
  }

  "Walk onto a spore, such as *1, to pick it up. Press ? for the rules."
}

const not_saving = "The notebook isn't saving"

// The list's notice, which is about no one game.
pub fn saving_notice(is_saving: Bool) -> Str {
  if is_saving { "" } else { not_saving }
}

// This has one row of the sidebar. A game that doesn't count is never a new best.
pub table notice(is_saving: Bool, counts: Bool, is_new_best: Bool) -> Str {
  true  | true  | false => ""
  true  | true  | true  => "That's a new best!"
  true  | false | _     => "This game doesn't count"
  false | true  | false => not_saving
  false | true  | true  => "A new best! Not saving"
  false | false | _     => "Doesn't count. Not saving"
}

pub fn wells(result: Result) -> Text { result.wells.with_noun("well", "wells") }

pub fn plantings(result: Result) -> Text {
  "{result.plantings.with_noun("planting", "plantings")} by turn {result.last_planting}"
}

fn is_stuck(game: Game) -> Bool {
  Direction.all.all(direction => game.refusal(:walk(direction)) == :blocked)
}

fn verdict(game: Game) -> Text {
  score = game.score()
  next = if score == game.wells.size {
    "A feast! N picks a new peach."
  } else {
    "R tries again, and V shows a way."
  }

  "Settled. Her roads reach {score} of {game.wells.size} wells. {next}"
}

table explanation(reason: Refusal) -> Str {
  :settled                    => "The peach has settled."
  :blocked                    => "She can't walk on mold."
  :no_spore                   => "Pick up a spore and hold it first."
  :unplantable(:on_mold)      => "There's mold here already."
  :unplantable(:on_road)      => "Nothing grows on a road, a well or the nest."
  :unplantable(:beside_rival) => "That's too close to a rival mold."
}
