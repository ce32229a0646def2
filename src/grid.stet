// The shape of the peach's skin: a grid that wraps around from side to side and from top to bottom.

pub const width = 26
pub const height = 20
pub const area = width * height

// A cell's position, counted row by row.
pub type Spot = Int where 0 <= it < area

pub table Direction | east: Int | south: Int {
  up                | 0         | -1
  down              | 0         | 1
  left              | -1        | 0
  right             | 1         | 0
}

// Any column and row name a spot, since both wrap around.
pub fn spot_at(column: Int, row: Int) -> Spot {
  row.floor_mod(height) * width + column.floor_mod(width)
}

pub fn column_of(spot: Spot) -> Int { spot % width }
pub fn row_of(spot: Spot) -> Int { spot / width }

pub fn shifted(spot: Spot, east: Int, south: Int) -> Spot {
  spot_at(column_of(spot) + east, row_of(spot) + south)
}

pub fn step(spot: Spot, direction: Direction) -> Spot {
  claim is_step(spot, direction, result)

  shifted(spot, direction.east, direction.south)
}

// The eight cells that touch this one. The first four share a side with it, and the rest a corner.
pub fn around(spot: Spot) -> [Spot; 8] {
  claim every other: Spot { result.has(other) == touches(spot, other) }
  claim result[0] == shifted(spot, 0, -1) and result[1] == shifted(spot, 0, 1)
  claim result[2] == shifted(spot, -1, 0) and result[3] == shifted(spot, 1, 0)
  claim result[4] == shifted(spot, -1, -1) and result[5] == shifted(spot, 1, 1)
  claim result[6] == shifted(spot, 1, -1) and result[7] == shifted(spot, -1, 1)

  // Forecasts spend most of their time here, so this avoids the divisions in `shifted`.
  column = column_of(spot)
  up = if spot < width { area - width } else { -width }
  down = if spot >= area - width { width - area } else { width }
  left = if column == 0 { width - 1 } else { -1 }
  right = if column == width - 1 { 1 - width } else { 1 }
  [
    spot + up,
    spot + down,
    spot + left,
    spot + right,
    spot + up + left,
    spot + down + right,
    spot + up + right,
    spot + down + left,
  ]
}

// The square of the straight distance between two spots, the shorter way around.
pub fn squared_distance(a: Spot, b: Spot) -> Int {
  claim (result == 0) == (a == b)
  claim if touches(b, a) { result <= 2 }

  columns = (column_of(a) - column_of(b)).abs()
  rows = (row_of(a) - row_of(b)).abs()
  min(columns, width - columns).pow(2) + min(rows, height - rows).pow(2)
}

// Says whether two different cells share a side or a corner. It doesn't use `around`, so that the
// rules about touching don't rest on that list being complete.
pub spec fn touches(a: Spot, b: Spot) -> Bool {
  columns = (a % width - b % width).abs()
  rows = (a / width - b / width).abs()
  a != b and (columns <= 1 or columns == width - 1) and (rows <= 1 or rows == height - 1)
}

pub spec fn shares_side(a: Spot, b: Spot) -> Bool {
  touches(a, b) and (a % width == b % width or a / width == b / width)
}

// Says whether `to` is the next cell in this direction. It doesn't use the offsets in Direction's
// table, so that it can check them.
pub spec fn is_step(from: Spot, direction: Direction, to: Spot) -> Bool {
  match direction {
    :up => to % width == from % width and (to / width + 1) % height == from / width
    :down => to % width == from % width and to / width == (from / width + 1) % height
    :left => to / width == from / width and (to % width + 1) % width == from % width
    :right => to / width == from / width and to % width == (from % width + 1) % width
  }
}

pub proof fn steps_cross_every_side(a: Spot, b: Spot) {
  claim shares_side(a, b)
    == (b == step(a, :up) or b == step(a, :down) or b == step(a, :left) or b == step(a, :right))
}

// A way to lay the skin over itself: mirrored in either direction or both, and then slid along
// until its first cell is at `origin`.
pub data Placement { origin: Spot, mirrors_columns: Bool, mirrors_rows: Bool }

pub spec fn placed(spot: Spot, how: Placement) -> Spot {
  opaque
  shifted(
    how.origin,
    mirrored_if(how.mirrors_columns, column_of(spot)),
    mirrored_if(how.mirrors_rows, row_of(spot)),
  )
}

// Returns the spot that `placed` takes to this one.
pub spec fn unplaced(spot: Spot, how: Placement) -> Spot {
  opaque

  claim placed(result, how) == spot

  spot_at(
    mirrored_if(how.mirrors_columns, column_of(spot) - column_of(how.origin)),
    mirrored_if(how.mirrors_rows, row_of(spot) - row_of(how.origin)),
  )
}

pub spec fn mirrored_if(is_mirrored: Bool, offset: Int) -> Int {
  if is_mirrored { -offset } else { offset }
}

pub proof fn placing_keeps_touching(a: Spot, b: Spot, how: Placement) {
  claim touches(placed(a, how), placed(b, how)) == touches(a, b)
}

pub proof fn placing_keeps_neighbors(spot: Spot, east: Int, south: Int, how: Placement) {
  require -1 <= east <= 1, -1 <= south <= 1
  claim placed(shifted(spot, east, south), how) == shifted(
    placed(spot, how),
    mirrored_if(how.mirrors_columns, east),
    mirrored_if(how.mirrors_rows, south),
  )
}

expect step(spot_at(0, 0), :left) == spot_at(25, 0)
expect step(spot_at(25, 7), :right) == spot_at(0, 7)
expect step(spot_at(3, 0), :up) == spot_at(3, 19)
expect step(spot_at(3, 19), :down) == spot_at(3, 0)
expect around(spot_at(0, 0)).has(spot_at(25, 19))
expect squared_distance(spot_at(1, 1), spot_at(24, 17)) == 25
