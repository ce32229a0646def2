// Makes peaches that can be won. Scouts play a peach that has no wells, planting at random, and
// then the wells are dug along the roads that one of them left. Her moves are the solution.
import random { Rng }
import ./forecast { Forecast }
import ./game { Action, Game, Layout, Spore }
import ./grid { Direction, Spot, area, spot_at, squared_distance, step }
import ./peach { Mold }
import ./routes { Distances, distances }

pub const well_count = 7

const nest: Spot = spot_at(grid.width / 2, grid.height / 2)
const bruise_count = 4
const colony_count = 3
const spore_count = 6
const scout_plantings = 5
const scout_count = 8

const all_spots = List.filled_by(area, index => Spot(index))

// Playing `solution` and then waiting reaches every well.
pub data Puzzle { layout: Layout, solution: List<Action> }

// The same number always gives the same peach.
pub fn pick(number: u32) -> Puzzle {
  claim is_fair(result)

  var rng = random.new(number)
  loop {
    if attempt(edit rng) is some(puzzle) and is_fair(puzzle) { return puzzle }
  }
}

// Says whether the solution reaches every well, while doing nothing reaches none.
fn is_fair(puzzle: Puzzle) -> Bool {
  puzzle.layout.wells.size == well_count
    and final_score(puzzle.layout, []) == 0
    and final_score(puzzle.layout, puzzle.solution) == well_count
}

// Returns none if the game refuses one of the actions.
fn final_score(layout: Layout, actions: [Action]) -> Size? {
  game = Game.replay(layout, actions) catch _ { return none }
  Forecast.of(game).score
}

fn attempt(edit rng: Rng) -> Puzzle? {
  layout = try layout_without_wells(edit rng)
  start = Game.new(layout) catch _ { panic("the colonies are spaced apart") }
  scouts = List.filled_by(scout_count, _ => Scout.play(start, edit rng))
  networks = scouts.map(scout => Forecast.of(scout.game).from_nest)
  idle = Forecast.of(start).from_nest
  occupied = layout.colonies.map(colony => colony.spot) + layout.spores.map(spore => spore.spot)

  // A well is only worth reaching if careless planting often misses it.
  remote = all_spots.filter(spot => {
    not passes(idle, spot)
      and networks.count(network => passes(network, spot)) <= scout_count / 2
      and is_apart(spot, [nest], 4)
      and is_apart(spot, occupied, 2)
  })

  for index, scout in scouts {
    sites = remote.filter(spot => networks[index][spot] is not none)
    if scatter(edit rng, sites, well_count, 5) is some(wells) {
      return Puzzle { layout: Layout { ..layout, wells }, solution: scout.actions }
    }
  }

  none
}

// Says whether these routes would reach a well at this spot.
fn passes(routes: Distances, spot: Spot) -> Bool {
  Direction.all.any(direction => routes[step(spot, direction)] is not none)
}

fn layout_without_wells(edit rng: Rng) -> Layout? {
  var bruises = List<Spot>()
  for center in try scatter(edit rng, all_spots, bruise_count, 7) {
    squared_radius = rng.between(4, 10)
    bruises += all_spots.filter(spot => squared_distance(spot, center) <= squared_radius)
  }

  far = all_spots.filter(spot => is_apart(spot, [nest], 7))
  colonies = try scatter(edit rng, far, colony_count, 8)

  // The first two spores are in sight of the nest, so that she has something to plant early.
  close = all_spots.filter(spot => 9 <= squared_distance(spot, nest) <= 16)
  first = try scatter(edit rng, close, 2, 3)
  taken = first + colonies + [nest]
  free = all_spots.filter(spot => is_apart(spot, taken, 4))
  spores = first + try scatter(edit rng, free, spore_count - 2, 4)

  Layout {
    nest,
    bruises,
    colonies: with_molds(edit rng, colonies),
    spores: with_molds(edit rng, spores),
  }
}

// Deals the molds out in turn, in a random order.
fn with_molds(edit rng: Rng, spots: [Spot]) -> List<Spore> {
  var molds = Mold.all
  rng.shuffle(edit molds)
  List.filled_by(spots.size, i => Spore { spot: spots[i], mold: molds[i % molds.size] })
}

// Chooses `count` of the sites, at least `gap` apart. Returns none if it runs out of room.
fn scatter(edit rng: Rng, sites: [Spot], count: Int, gap: Int) -> List<Spot>? {
  var chosen = List<Spot>()
  for _ in 0..count {
    site = try rng.choice(sites.filter(spot => is_apart(spot, chosen, gap)))
    chosen.push(site)
  }

  chosen
}

fn is_apart(spot: Spot, others: [Spot], gap: Int) -> Bool {
  others.all(other => squared_distance(spot, other) >= gap * gap)
}

type Scout { game: Game, actions: List<Action> = [] }

fn Scout.play(start: Game, edit rng: Rng) -> Scout {
  var scout = Scout { game: start }
  for _ in 0..scout_plantings { scout.fetch_and_plant(edit rng) }
  scout
}

// Picks up the nearest spore, and plants it a short walk away. Mold may stop her at any point.
fn Scout.fetch_and_plant(edit self, edit rng: Rng) {
  if @game.pouch.is_empty() { @walk_to(@nearest_spore() else return) }

  mold = rng.choice(@game.pouch) else return
  from_mite = distances(@game.peach, @game.mite)
  sites = all_spots.filter(
    spot => from_mite[spot] is some(2..=7) and @game.peach.refusal(spot, mold) is none
  )
  @walk_to(rng.choice(sites) else return)

  // She can't look for a route while she stands on mold, so she steps off what she has planted.
  if @attempt(:plant(mold)) {
    for direction in Direction.all {
      if @attempt(:walk(direction)) { return }
    }
  }
}

fn Scout.nearest_spore(self) -> Spot? {
  from_mite = distances(@game.peach, @game.mite)
  in_reach =
    @game.spores.filter_map(spore => from_mite[spore.spot].map(steps => (steps, spore.spot)))
  in_reach.min().map(nearest => nearest.1)
}

fn Scout.walk_to(edit self, goal: Spot) {
  from_goal = distances(@game.peach, goal)
  while from_goal[@game.mite] is some(steps) and steps > 0 {
    direction = Direction.all.first_where(way => from_goal[step(@game.mite, way)] == steps - 1)
      else panic("every spot but the goal has a neighbor that's closer")
    if not @attempt(:walk(direction)) { return }
  }
}

// Returns false if the game refuses the action.
fn Scout.attempt(edit self, action: Action) -> Bool {
  @game.act(action) catch _ { return false }
  @actions.push(action)
  true
}
