// How each cell looks. Every kind of cell has its own marks, so the game works without color too.
import extra/tui
import ./forecast { Forecast }
import ./game { Game }
import ./grid { Spot }
import ./peach { Mold, toughness }

pub data Color { red: u8, green: u8, blue: u8 }

pub fn rgb(red: u8, green: u8, blue: u8) -> Color { Color { red, green, blue } }

// Moves this color toward another, by a share from 0 to 1.
pub fn Color.toward(self, other: Color, share: F64) -> Color {
  rgb(mix(@red, other.red, share), mix(@green, other.green, share), mix(@blue, other.blue, share))
}

fn mix(from: u8, to: u8, share: F64) -> u8 {
  u8((F64(from) + (F64(to) - F64(from)) * share).to_int_clamped(0, 255))
}

pub fn Color.on_terminal(self) -> tui.Color { :rgb(@red, @green, @blue) }

const white = rgb(255, 255, 255)
const unripe = rgb(250, 204, 112)
const ripe = rgb(244, 108, 88)
const bruise = rgb(170, 98, 62)
const flesh = rgb(255, 236, 196)

// These inks are nearly gray, so that with only 16 colors they don't turn into their paper's hue.
const bark = rgb(40, 30, 26)
const fuzz = rgb(184, 184, 184)

// The skin goes on reddening for this many turns.
const ripening_turns = 120

// A cell is two characters wide, which makes it about square.
pub data Tile { marks: Text, ink: Color, paper: Color }

// Many terminals brighten what's bold, which could turn a dark ink into the color of its paper.
pub fn Tile.style(self) -> tui.Style {
  tui.Style { color: @ink.on_terminal(), background: @paper.on_terminal(), bold: @ink == white }
}

pub const mite = Tile { marks: "}\{", ink: white, paper: rgb(214, 0, 32) }
pub const nest = Tile { marks: "##", ink: rgb(140, 90, 30), paper: white }
pub const missed_well = Tile { marks: "()", ink: white, paper: rgb(48, 24, 16) }
pub const reached_well = Tile { marks: "<>", ink: bark, paper: rgb(255, 232, 0) }
pub const road = Tile { marks: "::", ink: bark, paper: flesh }
pub const cut_off_road = Tile { marks: ". ", ink: bark, paper: rgb(204, 176, 144) }
pub const bruised_skin = Tile { marks: "~ ", ink: bark, paper: bruise }

table mold_color(mold: Mold) -> Color {
  :blue   => rgb(28, 104, 180)
  :green  => rgb(28, 128, 84)
  :violet => rgb(124, 72, 156)
  :gray   => rgb(84, 88, 96)
}

table mold_marks(mold: Mold) -> Str {
  :blue   => "%%"
  :green  => "&&"
  :violet => "@@"
  :gray   => "XX"
}

// The key that takes a spore of this mold in hand.
pub table key_of(mold: Mold) -> Char {
  :blue   => '1'
  :green  => '2'
  :violet => '3'
  :gray   => '4'
}

pub fn colony(mold: Mold) -> Tile {
  Tile { marks: mold_marks(mold), ink: fuzz, paper: mold_color(mold) }
}

pub fn spore(mold: Mold) -> Tile {
  Tile { marks: "*{key_of(mold)}", ink: white, paper: mold_color(mold).toward(white, 0.12) }
}

pub fn tile_at(game: Game, forecast: Forecast, spot: Spot) -> Tile {
  if spot == game.mite { return mite }
  is_reached = forecast.from_nest[spot] is not none
  if game.wells.has(spot) {
    return if is_reached { reached_well } else { missed_well }
  }

  if spot == game.nest or grid.around(game.nest).has(spot) { return nest }
  if game.spores.first_where(found => found.spot == spot) is some(found) {
    return spore(found.mold)
  }

  match game.peach.cells[spot] {
    :mold(mold) => colony(mold)
    :road => if is_reached { road } else { cut_off_road }
    :skin(wear) if forecast.peach.is_bare(spot) => future_road(skin(game, spot, wear), is_reached)
    :skin(wear) => skin(game, spot, wear)
  }
}

fn future_road(ground: Tile, is_reached: Bool) -> Tile {
  if is_reached {
    Tile { ..road, paper: ground.paper.toward(flesh, 0.5) }
  } else {
    Tile { ..cut_off_road, paper: ground.paper.toward(flesh, 0.3) }
  }
}

// Skin takes on the color of the mold beside it as it wears, so each turn's growth shows.
fn skin(game: Game, spot: Spot, wear: Int) -> Tile {
  ripeness = F64(min(game.turn, ripening_turns)) / F64(ripening_turns)
  var tile = if game.peach.bruised[spot] {
    bruised_skin
  } else {
    Tile { marks: "  ", ink: bark, paper: unripe.toward(ripe, 0.4 * ripeness + 0.6 * blush(spot)) }
  }

  if peach.mold_beside(game.peach.cells, spot) is some(mold) {
    tile.paper = tile.paper.toward(mold_color(mold), 0.55 * F64(wear) / F64(toughness))
  }

  tile
}

// Runs from 0 on the peach's pale side to 1 on its red one.
fn blush(spot: Spot) -> F64 {
  farthest = grid.squared_distance(0, grid.spot_at(grid.width / 2, grid.height / 2))
  (F64(grid.squared_distance(spot, grid.spot_at(8, 6))) / F64(farthest)).sqrt()
}
