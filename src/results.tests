import ./orchard

fn result(wells: Size, plantings: Size, last_planting: Size) -> Result {
  Result { wells, plantings, last_planting }
}

test "more wells is better, then fewer plantings, then the earlier turn, and a tie isn't" {
  rising = [
    result(0, 1, 3),
    result(0, 0, 0),
    result(2, 1, 5),
    result(7, 4, 20),
    result(7, 3, 44),
    result(7, 3, 26),
  ]

  for rank, one in rising {
    for other_rank, other in rising { expect one.beats(other) == (rank > other_rank) }
  }
}

test "a game only has a result if its last move settles the peach" {
  layout = orchard.pick(77).layout
  moves: List<Action> = [:walk(:down)] + List.filled(218, Action.wait)
  expect Finished.of(layout, moves[..217]) is none
  expect Finished.of(layout, moves[..218])?.result == result(0, 0, 0)
  expect Finished.of(layout, moves) is none
}
