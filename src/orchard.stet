// Makes peaches that can be won. Scouts play a peach that has no wells, planting at random, and
// then the wells are dug along the roads that one of them left. Her moves are the solution.
part proofs/orchard

import random { Rng }
import ./forecast { Forecast }
import ./game { Action, Game, Layout, Spore, played }
import ./grid { Direction, Spot, area, spot_at, squared_distance, step, touches }
import ./peach { Mold, ending }
import ./routes { Distances, distances, is_reachable }

pub const well_count = 7

const nest: Spot = spot_at(grid.width / 2, grid.height / 2)
const bruise_count = 4
const colony_count = 3
const spore_count = 6
const scout_plantings = 5
const scout_count = 8

// The least distance between two things, in cells as the crow flies. Like everything that steers
// the random numbers, these can't change without changing every peach.
const bruise_gap = 7  // between their centers
const colony_gap = 8
const colony_to_nest = 7
const first_spore_gap = 3
const spore_gap = 4  // from each of the later spores to any spore, a colony or the nest
const well_gap = 5
const well_to_nest = 4
const well_to_colony_or_spore = 2

// The first spores are in sight of the nest, so that she has something to plant early.
const first_spore_count = 2
const first_spore_nearest = 3
const first_spore_farthest = 4

// How many steps a scout carries a spore.
const shortest_carry = 2
const longest_carry = 7

// A bruise is a disc, and these are the squares of its radius.
const smallest_bruise = 4
const largest_bruise = 10

const all_spots = List.filled_by(area, index => Spot(index))

// Playing `solution` and then waiting reaches every well.
pub data Puzzle { layout: Layout, solution: List<Action> }

// The same number always gives the same peach.
pub fn pick(number: u32) -> Puzzle {
  claim is_fair(result)
  claim is_stocked(result.layout) and has_its_wells(result.layout)

  // Every well is joined to the nest once the solution is played, and none is if she only waits.
  claim played(result.layout, result.solution) is some(game) and every well in result.layout.wells {
    is_reachable(ending(game.peach), result.layout.nest, well)
  }

  claim played(result.layout, []) is some(game) and every well in result.layout.wells {
    not is_reachable(ending(game.peach), result.layout.nest, well)
  }

  var rng = random.new(number)
  loop {
    if candidate(edit rng) is some(puzzle) and is_fair(puzzle) { return puzzle }
  }
}

// There are three colonies and six spores, as README.md promises, on different cells outside the
// nest.
spec fn is_stocked(layout: Layout) -> Bool {
  layout.colonies.size == 3
    and layout.spores.size == 6
    and (every i in 0..3, j in 0..i { layout.colonies[i].spot != layout.colonies[j].spot })
    and (every i in 0..6, j in 0..i { layout.spores[i].spot != layout.spores[j].spot })
    and (every colony in layout.colonies, spore in layout.spores { colony.spot != spore.spot })
    and (every colony in layout.colonies { is_outside_nest(layout, colony.spot) })
    and (every spore in layout.spores { is_outside_nest(layout, spore.spot) })
}

// There are seven wells, each on a cell of its own.
spec fn has_its_wells(layout: Layout) -> Bool {
  layout.wells.size == 7
    and (every i in 0..7, j in 0..i { layout.wells[i] != layout.wells[j] })
    and (every well in layout.wells { is_outside_nest(layout, well) })
    and (every well in layout.wells, colony in layout.colonies { well != colony.spot })
    and (every well in layout.wells, spore in layout.spores { well != spore.spot })
}

spec fn is_outside_nest(layout: Layout, spot: Spot) -> Bool {
  spot != layout.nest and not touches(layout.nest, spot)
}

// Says whether the solution reaches every well, while doing nothing reaches none.
fn is_fair(puzzle: Puzzle) -> Bool {
  puzzle.layout.wells.size == well_count
    and final_score(puzzle.layout, []) == 0
    and final_score(puzzle.layout, puzzle.solution) == well_count
}

// Returns none if the game refuses one of the actions.
fn final_score(layout: Layout, actions: [Action]) -> Size? {
  claim if result is some(score) {
    played(layout, actions) is some(game)
      and score == layout.wells.count(well => is_reachable(ending(game.peach), layout.nest, well))
  }

  game = Game.replay(layout, actions) catch _ { return none }
  Forecast.of(game).score
}

// Returns none if there was no room for something, or no scout left roads enough for the wells.
fn candidate(edit rng: Rng) -> Puzzle? {
  claim if result is some(puzzle) { is_stocked(puzzle.layout) and has_its_wells(puzzle.layout) }

  layout = try layout_without_wells(edit rng)
  start = Game.new(layout) catch _ { panic("the colonies are spaced apart") }
  scouts = List.filled_by(scout_count, _ => Scout.play(start, edit rng))
  networks = scouts.map(scout => Forecast.of(scout.game).from_nest)
  idle = Forecast.of(start).from_nest
  occupied = layout.colonies.map(colony => colony.spot) + layout.spores.map(spore => spore.spot)

  // A well is only worth reaching if careless planting often misses it.
  remote = all_spots.filter(spot => {
    not passes(idle, spot)
      and networks.count(network => passes(network, spot)) <= scout_count / 2
      and is_apart(spot, [nest], well_to_nest)
      and is_apart(spot, occupied, well_to_colony_or_spore)
  })

  prove every spot in remote { is_outside_nest(layout, spot) }
  prove every spot in remote { not occupied.has(spot) }
  prove every colony in layout.colonies { occupied.has(colony.spot) }
  prove every spore in layout.spores { occupied.has(spore.spot) }
  for index, scout in scouts {
    sites = remote.filter(spot => networks[index][spot] is not none)
    if scatter(edit rng, sites, well_count, well_gap) is some(wells) {
      prove every well in wells { remote.has(well) }
      return Puzzle { layout: Layout { ..layout, wells }, solution: scout.actions }
    }
  }

  none
}

// Says whether these routes would reach a well at this spot.
fn passes(routes: Distances, spot: Spot) -> Bool {
  Direction.all.any(direction => routes[step(spot, direction)] is not none)
}

fn layout_without_wells(edit rng: Rng) -> Layout? {
  claim if result is some(layout) { layout.nest == nest and is_stocked(layout) }

  var bruises = List<Spot>()
  for center in try scatter(edit rng, all_spots, bruise_count, bruise_gap) {
    squared_radius = rng.between(smallest_bruise, largest_bruise)
    bruises += all_spots.filter(spot => squared_distance(spot, center) <= squared_radius)
  }

  far = spots_apart_from([nest], colony_to_nest)
  colonies = try scatter(edit rng, far, colony_count, colony_gap)

  close = all_spots.filter(spot => is_in_sight(spot))
  first = try scatter(edit rng, close, first_spore_count, first_spore_gap)
  prove every spot in close { is_in_sight(spot) }
  prove every spot in first { close.has(spot) and is_in_sight(spot) }
  taken = first + colonies + [nest]
  free = spots_apart_from(taken, spore_gap)
  rest = try scatter(edit rng, free, spore_count - first_spore_count, spore_gap)
  prove every spot in rest, other in taken {
    free.has(spot) and squared_distance(spot, other) >= spore_gap * spore_gap
  }

  proof spores_are_apart(colonies, first, rest)
  spores = first + rest

  layout = Layout {
    nest,
    bruises,
    colonies: with_molds(edit rng, colonies),
    spores: with_molds(edit rng, spores),
  }

  proof spots_stock_a_layout(layout, colonies, spores)
  layout
}

fn is_in_sight(spot: Spot) -> Bool {
  first_spore_nearest * first_spore_nearest
    <= squared_distance(spot, nest)
    <= first_spore_farthest * first_spore_farthest
}

// Deals the molds out in turn, in a random order.
fn with_molds(edit rng: Rng, spots: [Spot]) -> List<Spore> {
  claim result.size == spots.size and every i in 0..spots.size { result[i].spot == spots[i] }

  var molds = Mold.all
  rng.shuffle(edit molds)
  List.filled_by(spots.size, i => Spore { spot: spots[i], mold: molds[i % molds.size] })
}

// Chooses `count` of the sites, at least `gap` apart. Returns none if it runs out of room.
fn scatter(edit rng: Rng, sites: [Spot], count: Size, gap: Int) -> List<Spot>? {
  claim if result is some(spots) {
    spots.size == count
      and (every spot in spots { sites.has(spot) })
      and (every i in 0..count, j in 0..i { squared_distance(spots[i], spots[j]) >= gap * gap })
      and (gap == 0 or are_distinct(spots))
  }

  var chosen = List<Spot>()
  for _ in 0..count {
    site = try rng.choice(sites.filter(spot => is_apart(spot, chosen, gap)))
    chosen.push(site)
  }

  chosen
}

fn spots_apart_from(others: [Spot], gap: Int) -> List<Spot> {
  claim every spot in result, other in others { squared_distance(spot, other) >= gap * gap }

  all_spots.filter(spot => is_apart(spot, others, gap))
}

fn is_apart(spot: Spot, others: [Spot], gap: Int) -> Bool {
  claim result == every other in others { squared_distance(spot, other) >= gap * gap }

  others.all(other => squared_distance(spot, other) >= gap * gap)
}

type Scout { game: Game, actions: List<Action> = [] }

fn Scout.play(start: Game, edit rng: Rng) -> Scout {
  var scout = Scout { game: start }
  for _ in 0..scout_plantings { scout.fetch_and_plant(edit rng) }
  scout
}

// Picks up the nearest spore, and plants it a short walk away. Mold may stop her at any point.
fn Scout.fetch_and_plant(edit self, edit rng: Rng) {
  if @game.pouch.is_empty() { @walk_to(@nearest_spore() else return) }

  mold = rng.choice(@game.pouch) else return
  from_mite = distances(@game.peach, @game.mite)
  sites = all_spots.filter(spot => {
    from_mite[spot] is some(steps)
      and shortest_carry <= steps <= longest_carry
      and @game.peach.refusal(spot, mold) is none
  })

  @walk_to(rng.choice(sites) else return)

  // She can't look for a route while she stands on mold, so she steps off what she has planted.
  if @try_action(:plant(mold)) {
    for direction in Direction.all {
      if @try_action(:walk(direction)) { return }
    }
  }
}

fn Scout.nearest_spore(self) -> Spot? {
  from_mite = distances(@game.peach, @game.mite)
  in_reach =
    @game.spores.filter_map(spore => from_mite[spore.spot].map(steps => (steps, spore.spot)))
  in_reach.min().map(nearest => nearest.1)
}

fn Scout.walk_to(edit self, goal: Spot) {
  from_goal = distances(@game.peach, goal)
  while from_goal[@game.mite] is some(steps) and steps > 0 {
    direction = Direction.all.first_where(way => from_goal[step(@game.mite, way)] == steps - 1)
      else panic("every spot but the goal has a neighbor that's closer")
    if not @try_action(:walk(direction)) { return }
  }
}

// Returns false if the game refuses the action.
fn Scout.try_action(edit self, action: Action) -> Bool {
  @game.act(action) catch _ { return false }
  @actions.push(action)
  true
}
