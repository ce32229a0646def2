test "a peach can be won with its solution, and not by waiting" (number: u32) {
  puzzle = pick(number)
  expect Set.of(puzzle.layout.wells).size == 7
  expect_full_stock(puzzle.layout)
  var idle = Game.new(puzzle.layout), solved = Game.new(puzzle.layout)
  for action in puzzle.solution { solved.act(action) }
  while not idle.is_over() { idle.act(:wait) }
  while not solved.is_over() { solved.act(:wait) }
  expect idle.score() == 0 and solved.score() == 7
}

fn expect_full_stock(layout: Layout) {
  expect layout.wells.size == 7 and layout.colonies.size == 3 and layout.spores.size == 6

  // The nest's nine cells, the wells, the colonies and the spores never share a cell.
  var taken = Set.of(layout.wells + [layout.nest])
  taken.extend(grid.around(layout.nest))
  taken.extend((layout.colonies + layout.spores).map(spore => spore.spot))
  expect taken.size == 9 + 7 + 3 + 6

  // The wild colonies are all rivals, and there's a spore of each of the four molds.
  expect Set.of(layout.colonies.map(colony => colony.mold)).size == 3
  expect Set.of(layout.spores.map(spore => spore.mold)).size == 4

  // Four bruises that don't overlap, each a disc of 13 to 37 cells.
  expect Set.of(layout.bruises).size == layout.bruises.size
    and 4 * 13 <= layout.bruises.size <= 4 * 37
}

test "a number always gives the same peach, and the next number another" {
  expect pick(7) == pick(7) and pick(7).layout != pick(8).layout
}
