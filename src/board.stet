// Draws the peach.
import extra/tui
import ./app { App }
import ./grid
import ./tiles

pub const columns = 2 * grid.width + 2
pub const rows = grid.height + 3

// Shows the whole skin, peeled and laid flat.
pub fn draw_flat(edit frame: tui.Frame, app: App) {
  for row in 0..grid.height {
    for column in 0..grid.width {
      tile = tiles.tile_at(app.game, app.forecast(), grid.spot_at(column, row))
      frame.put(1 + 2 * column, 1 + row, tile.marks, tile.style())
    }
  }
}
