import ./grid { spot_at }

fn spore(column: Int, row: Int, mold: Mold) -> Spore { Spore { spot: spot_at(column, row), mold } }

// The mite starts at (5, 5), with a green spore two cells to her right.
fn garden(colonies: List<Spore> = [spore(5, 12, :blue)], wells: List<Spot> = []) -> Game {
  Game.new(Layout { nest: spot_at(5, 5), wells, colonies, spores: [spore(7, 5, :green)] })
}

fn Game.walk(edit self, direction: Direction, steps: Int) {
  for _ in 0..steps { @act(:walk(direction)) }
}

fn Game.wait_out(edit self) {
  while not @is_over() { @act(:wait) }
}

test "the molds grow once for each step and each wait" {
  var game = garden(), expected = copy game.peach
  game.act(each(Action.walk(:left), Action.wait))
  expected.grow()
  expect game.peach.cells == expected.cells and game.turn == 1
}

test "she picks up a spore by walking onto it, and can plant it once" {
  var game = garden()
  expect game.act(:plant(:green)) fails :no_spore
  game.walk(:right, 2)
  expect game.pouch == [:green] and game.spores.is_empty()
  game.act(:plant(:green))
  expect game.peach.cells[spot_at(7, 5)] == :mold(:green) and game.turn == 2
  game.walk(:right, 1)
  expect game.act(:plant(:green)) fails :no_spore
  expect game.act(:walk(:left)) fails :blocked
}

test "she keeps a spore that can't be planted" {
  var game = garden()
  game.walk(:right, 2)
  game.walk(:left, 1)
  expect game.act(:plant(:green)) fails :unplantable(:on_road)
  expect game.pouch == [:green]
}

test "mold stops her, and that costs no turn" {
  var game = garden()
  game.walk(:down, 6)
  expect game.act(:walk(:down)) fails :blocked
  expect game.mite == spot_at(5, 11) and game.turn == 6
}

test "a spore that's overgrown is lost" {
  var game = garden()
  game.wait_out()
  expect game.spores.is_empty() and game.pouch.is_empty()
}

test "nothing can be done once the peach has settled" {
  var game = garden()
  game.wait_out()
  expect game.act(each(Action.wait, Action.walk(:up))) fails :settled
}

test "only the wells on the nest's roads count" {
  // The colonies meet along column 5, and again around the back along column 18.
  wells = [spot_at(5, 15), spot_at(6, 12), spot_at(9, 5), spot_at(18, 5)]
  var game = garden([spore(1, 15, :blue), spore(9, 15, :gray)], wells)
  game.wait_out()
  expect game.score() == 2
}

test "a lone mold leaves no roads" {
  var game = garden(wells: [spot_at(5, 8)])
  game.wait_out()
  expect game.score() == 0
}

// Where the model thinks a spore is.
type Place = loose | carried | planted | lost

// Spores of all four molds lie all around the nest, so that most walks find several. The colonies
// are close by, and the bruises let them cover some within a short game.
const strewn = Layout {
  nest: spot_at(5, 5),
  bruises: List.filled_by(grid.area, index => Spot(index)),
  colonies: [spore(8, 5, :blue), spore(2, 4, :gray)],
  spores: List
    .filled_by(25, i => spore(3 + i % 5, 3 + i / 5, Mold.all[i % 4]))
    .filter(each => grid.squared_distance(each.spot, spot_at(5, 5)) > 0),
}

type Actions = List<Action> where it.size <= 100

test "each spore keeps its mold, and leaves the pouch only by being planted" (actions: Actions) {
  spores = strewn.spores
  var game = Game.new(strewn), places = List.filled(spores.size, Place.loose)
  for action in actions {
    game.act(action) catch _ { continue }
    if action is :plant(mold) {
      expect game.peach.cells[game.mite] == :mold(mold)
      index = spores_in(places, :carried).first_where(i => spores[i].mold == mold)
        else panic("she planted a spore that she didn't have")
      places[index] = :planted
    }

    for index in spores_in(places, :loose) {
      if spores[index].spot == game.mite {
        places[index] = :carried
      } else if game.peach.cells[spores[index].spot] is :mold(_) {
        places[index] = :lost
      }
    }

    expect game.spores == spores_in(places, :loose).map(i => spores[i])
    for mold in Mold.all {
      expect game.pouch.count(carried => carried == mold)
        == spores_in(places, :carried).count(i => spores[i].mold == mold)
    }
  }
}

fn spores_in(places: [Place], place: Place) -> List<Int> {
  List.filled_by(places.size, index => index).filter(index => places[index] == place)
}

test "she gets a spore that mold covers on the turn that she reaches it, and can step off" {
  var game = garden([spore(8, 5, :blue)])
  for _ in 0..38 { game.act(:wait) }
  game.walk(:right, 2)
  expect game.peach.cells[game.mite] == :mold(:blue) and game.pouch == [:green]
  expect game.act(:plant(:green)) fails :unplantable(:on_mold)
  game.walk(:left, 1)
  expect game.mite == spot_at(6, 5) and game.pouch == [:green]
}
