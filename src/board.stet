// Draws the peach, either round or laid flat.
import extra/tui
import ./app { App }
import ./grid
import ./tiles { Tile, rgb }

pub const columns = 2 * grid.width + 2
pub const rows = grid.height + 3

// On the round peach, the mite stays in the cell that starts here, and the skin turns under her.
const mite_column = columns / 2 - 1
const mite_row = 12

// The round peach's half width and half height, in cells.
const half_width = 12.4
const half_height = 10.4

const shadow = rgb(96, 20, 36)
const stem = tui.Style { color: :rgb(128, 84, 44) }
const leaf = tui.Style { color: :rgb(96, 164, 64) }

pub fn draw(edit frame: tui.Frame, app: App) {
  if app.shows_whole_skin() { draw_flat(edit frame, app) } else { draw_round(edit frame, app) }
}

fn draw_flat(edit frame: tui.Frame, app: App) {
  for row in 0..grid.height {
    for column in 0..grid.width {
      tile = tiles.tile_at(app.game, app.forecast(), grid.spot_at(column, row))
      frame.put(1 + 2 * column, 1 + row, tile.marks, tile.style())
    }
  }
}

fn draw_round(edit frame: tui.Frame, app: App) {
  for row in 0..rows {
    for column in 0..columns {
      across = column - mite_column
      spot = grid.shifted(app.game.mite, across.floor_div(2), row - mite_row)
      tile = tiles.tile_at(app.game, app.forecast(), spot)

      // The middle of this character, in cells from the middle of the mite.
      x = (F64(across) - 0.5) / 2.0
      y = F64(row - mite_row)
      lit = shaded(tile, x, y)
      rim = tui.Style { color: lit.paper.on_terminal() }
      half = across.floor_mod(2)
      match (is_on_peach(x, y - 0.25), is_on_peach(x, y + 0.25)) {
        (true, true) => frame.put(column, row, tile.marks[half..half + 1], lit.style())
        (true, false) => frame.put(column, row, "▀", rim)
        (false, true) => frame.put(column, row, "▄", rim)
        (false, false) => {}
      }
    }
  }

  frame.put(mite_column, 2, "██", stem)
  frame.put(mite_column, 1, "▄█▀", stem)
  frame.put(mite_column + 5, 0, "▄▄████▄▄▄", leaf)
  frame.put(mite_column + 3, 1, "▀▀████▀▀", leaf)
}

// The outline is an ellipse, with a dimple for the stem.
fn is_on_peach(x: F64, y: F64) -> Bool {
  dimple = if y < 0.0 { 0.1 * (-x * x / 5.0).exp() } else { 0.0 }
  radius(x, y) <= 1.0 - dimple
}

// It's 0 in the middle of the peach, and 1 on its outline.
fn radius(x: F64, y: F64) -> F64 {
  ((x / half_width).powi(2) + (y / half_height).powi(2)).sqrt()
}

// The light comes from the upper left.
fn shaded(tile: Tile, x: F64, y: F64) -> Tile {
  darkness = 0.42 * (radius(x + 2.5, y + 2.0) / 1.28).powi(4)
  Tile { ..tile, paper: tile.paper.toward(shadow, darkness) }
}
