// What the sidebar shows, and that it all fits.
import ./board
import ./orchard
import ./samples { fills_the_pouch, keys_of, quick }
import ./screens { cell_at, cell_on_map, paired_in, sidebar_of }
import ./view
import ./window { Window }
import ./grid

with view

test "the first screen says which mold each spore grows, with no need for color" {
  var window = Window.new()
  pair = each("*1 grows %%", "*2 grows &&", "*3 grows @@", "*4 grows XX")
  expect sidebar_of(window.press("")).any(line => line.contains(pair))
}

// That a spore grows its own mold is proved, so this only has to compare the sidebar with the map.
test "the sidebar always pairs each spore with its colony, just as they look on the map" (
  number: u32,
  moves: u8,
  waits: u8,
) {
  var window = Window.new(number)
  solution = orchard.pick(number).solution
  _ = window.press(keys_of(solution[..moves % (solution.size + 1)]) + ".".repeat(waits))
  round = window.frame()
  _ = window.press("m")
  (flat, game) = (window.frame(), window.app.game)
  expect Mold.all.all(mold => paired_in(flat, mold) is not none)

  pairs = Mold.all.filter_map(mold => paired_in(flat, mold))
  expect pairs == Mold.all.filter_map(mold => paired_in(round, mold))
  expect Set.of(pairs.map(pair => pair.colony.text)).size == 4
  for spore in game.spores {
    expect cell_on_map(flat, spore.spot) == pairs[Int(spore.mold)].spore
  }

  for spot in 0..grid.area {
    if spot != game.mite and game.peach.cells[spot] is :mold(mold) {
      expect cell_on_map(flat, spot) == pairs[Int(mold)].colony
    }
  }
}

test "a spore in the pouch has the color that the sidebar pairs with its colony" {
  var window = Window.new()
  lines = window.press(fills_the_pouch).lines()
  mold = each(Mold.all)
  row = lines.find_where(line => line.contains("{mold.name} x1")) else panic("no row")
  frame = window.frame()
  expect paired_in(frame, mold)?.spore == cell_at(frame, board.columns + 1, row)
}

test "the whole sidebar fits in 80 by 24 with a full pouch" {
  var window = Window.new()
  expect sidebar_of(window.press(fills_the_pouch)).filter(line => not line.is_empty()) == [
    "MITE ON A PEACH   ? rules",
    "No. 77, turn 30",
    "Wells: 0 of 7",
    "if she plants no more",
    "Best: none yet   B replay",
    "Pouch    if planted here",
    "*1 blue x1       4 wells",
    "*2 green x1      4 wells",
    "*3 violet x1     2 wells",
    "*4 gray x1       0 wells",
    "}\{ mite   ## nest",
    "<> well   () missed well",
    ":: road   .  cut off",
    "%% mold   ~  bruise",
    "*1 grows %%  *2 grows &&",
    "*3 grows @@  *4 grows XX",
    "arrows walk  space plant",
    "1-4 hold  . wait  u undo",
    "enter settle  V solution",
    "R restart   N next peach",
    "m map   p list    q quit",
  ]
}

test "the whole sidebar still fits with a best and both notices" {
  Fs.files["home"] = []
  var window = Window.new()
  _ = window.play(quick)
  window.watch_for("V", :one_move)  // which is the first of `fills_the_pouch`
  sidebar = sidebar_of(window.press(fills_the_pouch[1..]))
  expect sidebar[..7] == [
    "MITE ON A PEACH   ? rules",
    "No. 77, turn 30",
    "Doesn't count. Not saving",
    "Wells: 0 of 7",
    "if she plants no more",
    "Best: 7 wells    B replay",
    "3 plantings by turn 26",
  ]

  expect sidebar[7..] == sidebar_of(window.press("R{fills_the_pouch}"))[7..]
  expect sidebar.last() == "m map   p list    q quit"
}
