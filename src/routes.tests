import ./grid { spot_at }

fn moldy(spots: [Spot]) -> Peach {
  var peach = Peach.new([], [])
  for spot in spots { peach.plant(spot, :blue) }
  peach
}

fn wall(column: Int) -> List<Spot> { List.filled_by(grid.height, row => spot_at(column, row)) }

test "the shortest way may cross an edge" {
  expect distances(moldy([]), spot_at(1, 1))[spot_at(24, 19)] == 5
}

test "one wall makes her go around the back, and two keep her out" {
  expect distances(moldy(wall(5)), spot_at(4, 0))[spot_at(6, 0)] == 24
  expect distances(moldy(wall(5) + wall(9)), spot_at(4, 0))[spot_at(6, 0)] is none
}

test "she can't slip between corners" {
  found = distances(moldy(grid.around(spot_at(3, 3))[..4]), spot_at(3, 3))
  expect found.count(steps => steps is not none) == 1
}

test "no walk starts on mold" { expect distances(moldy([7]), 7).all(steps => steps is none) }
