import ./grid { spot_at }

type Planting { spot: Spot, mold: Mold }

// Plants those that can be planted.
fn sown(plantings: [Planting], bruises: [Spot] = [], roads: [Spot] = []) -> Peach {
  var peach = Peach.new(bruises, roads)
  for planting in plantings {
    peach.plant(planting.spot, planting.mold) catch _ {}
  }

  peach
}

fn at(column: Int, row: Int, mold: Mold) -> Planting {
  Planting { spot: spot_at(column, row), mold }
}

fn Peach.after(self, turns: Int) -> Peach {
  var peach = copy self
  for _ in 0..turns { peach.grow() }
  peach
}

fn Peach.cell(self, column: Int, row: Int) -> Cell { @cells[spot_at(column, row)] }

test "a lone spore takes the cells at its sides on the 40th turn, even across the edges" {
  peach = sown([at(0, 0, :blue)])
  (column, row) = each((1, 0), (25, 0), (0, 1), (0, 19))
  expect peach.after(39).cell(column, row) == :skin(78)
  expect peach.after(40).cell(column, row) == :mold(:blue)
  expect peach.after(40).cell(1, 1) == :skin(40) and peach.after(40).cell(2, 0) == :skin(0)
}

test "a bruise gives way in half the time" {
  peach = sown([at(5, 5, :blue)], bruises: [spot_at(6, 5)])
  expect peach.after(19).is_bare(spot_at(6, 5))
  expect peach.after(20).cell(6, 5) == :mold(:blue) and peach.after(20).is_bare(spot_at(4, 5))
}

test "a cell that touches two molds becomes a road" {
  peach = sown([at(5, 5, :blue), at(7, 7, :green)]).after(1)
  expect peach.cell(6, 6) == :road and peach.cell(6, 5) == :skin(2)
}

test "rivals that claim neighboring cells on the same turn both go without" {
  peach = sown([at(5, 5, :blue), at(8, 5, :green)]).after(40)
  expect peach.cell(6, 5) == :road and peach.cell(7, 5) == :road
  expect peach.cell(4, 5) == :mold(:blue) and peach.cell(9, 5) == :mold(:green)
}

test "colonies of one mold merge" {
  peach = sown([at(5, 5, :blue), at(8, 5, :blue)]).after(40)
  expect peach.cell(6, 5) == :mold(:blue) and peach.cell(7, 5) == :mold(:blue)
}

test "a spore needs bare skin that no rival touches" {
  var peach = sown([at(5, 5, :blue)], roads: [spot_at(9, 9)])
  expect peach.plant(spot_at(5, 5), :blue) fails :on_mold
  expect peach.plant(spot_at(9, 9), :blue) fails :on_road
  expect peach.plant(spot_at(6, 6), :green) fails :beside_rival
  peach.plant(spot_at(6, 6), :blue)
  expect peach.cell(6, 6) == :mold(:blue)
}

// Moving, mirroring and renaming the colonies changes which of them any loop meets first.
test "no mold gains from its name or its place" (
  plantings: List<Planting>,
  bruises: List<Spot>,
  origin: Spot,
) {
  moved = plantings.map(p => Planting { spot: mirrored(p.spot, origin), mold: renamed(p.mold) })
  one = sown(plantings, bruises).after(100)
  other = sown(moved, bruises.map(spot => mirrored(spot, origin))).after(100)
  for spot in 0..area {
    expected = if one.cells[spot] is :mold(mold) {
      Cell.mold(renamed(mold))
    } else {
      one.cells[spot]
    }

    expect other.cells[mirrored(spot, origin)] == expected
  }
}

fn mirrored(spot: Spot, origin: Spot) -> Spot {
  grid.shifted(origin, -grid.column_of(spot), -grid.row_of(spot))
}

fn renamed(mold: Mold) -> Mold { Mold.all[3 - Int(mold)] }

test "one mold covers everything but the roads" {
  peach = sown([at(5, 5, :gray)], roads: [spot_at(9, 9)]).settled()
  expect peach.cells.count(cell => cell == :mold(:gray)) == area - 1 and peach.cell(9, 9) == :road
}

test "skin that roads seal off stays bare" {
  peach = sown([at(5, 5, :gray)], roads: copy around(spot_at(9, 9))[..]).settled()
  expect peach.cell(9, 9) == :skin(0) and peach.is_settled()
}

test "a peach with no mold is settled" { expect sown([]).is_settled() }

test "growth matches a plain model" (
  plantings: List<Planting>,
  bruises: List<Spot>,
  roads: List<Spot>,
) {
  var peach = sown(plantings, bruises, roads)
  for _ in 0..60 {
    expected = List.filled_by(area, spot => plain_next(peach, spot % 26, spot / 26))
    peach.grow()
    expect peach.cells[..] == expected[..]
  }
}

// The model lists the molds that claim each cell, and then applies the spec's words to those lists.
fn plain_next(peach: Peach, column: Int, row: Int) -> Cell {
  :skin(wear) = plain_cell(peach, column, row) else return plain_cell(peach, column, row)
  if plain_touching(peach, column, row).size > 1 { return :road }
  mold = plain_claim(peach, column, row) else return :skin(wear + plain_wear(peach, column, row))
  for x in column - 1..=column + 1 {
    for y in row - 1..=row + 1 {
      if plain_claim(peach, x, y) is some(other) and other != mold { return :road }
    }
  }

  :mold(mold)
}

fn plain_claim(peach: Peach, column: Int, row: Int) -> Mold? {
  :skin(wear) = plain_cell(peach, column, row) else return none
  [mold] = plain_touching(peach, column, row) else return none
  if wear + plain_wear(peach, column, row) >= 80 { mold } else { none }
}

fn plain_touching(peach: Peach, column: Int, row: Int) -> List<Mold> {
  var molds = List<Mold>()
  for x in column - 1..=column + 1 {
    for y in row - 1..=row + 1 {
      if plain_cell(peach, x, y) is :mold(mold) { _ = molds.push_unique(mold) }
    }
  }

  molds
}

fn plain_wear(peach: Peach, column: Int, row: Int) -> Int {
  var wear = 0
  for x in column - 1..=column + 1 {
    for y in row - 1..=row + 1 {
      if plain_cell(peach, x, y) is :mold(_) {
        wear += if x == column or y == row { 2 } else { 1 }
      }
    }
  }

  if peach.bruised[plain_index(column, row)] { 2 * wear } else { wear }
}

fn plain_cell(peach: Peach, column: Int, row: Int) -> Cell { peach.cells[plain_index(column, row)] }
fn plain_index(column: Int, row: Int) -> Int { (row + 20) % 20 * 26 + (column + 26) % 26 }
