test "a peach can be won with its solution, and not by waiting" (number: u32) {
  puzzle = pick(number)
  expect Set.of(puzzle.layout.wells).size == 7
  var idle = Game.new(puzzle.layout), solved = Game.new(puzzle.layout)
  for action in puzzle.solution { solved.act(action) }
  while not idle.is_over() { idle.act(:wait) }
  while not solved.is_over() { solved.act(:wait) }
  expect idle.score() == 0 and solved.score() == 7
}

test "a number always gives the same peach, and the next number another" {
  expect pick(7) == pick(7) and pick(7).layout != pick(8).layout
}
