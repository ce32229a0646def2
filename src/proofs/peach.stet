// Lemmas about growth: that it stops for good, and that it's fair.
part of peach

pub proof fn a_settled_peach_stays_as_it_is(peach: Peach, spot: Spot) {
  require peach.is_settled()
  claim peach.grown().cells[spot] == peach.cells[spot]
}

// If two molds trade places before a turn, they have just traded places after it.
pub proof fn no_mold_is_favored(peach: Peach, traded: Peach, one: Mold, other: Mold, spot: Spot) {
  require traded.bruised == peach.bruised
  require every each: Spot { traded.cells[each] == trade(peach.cells[each], one, other) }
  claim traded.grown().cells[spot] == trade(peach.grown().cells[spot], one, other)

  spec before = peach.proposals()
  spec after = traded.proposals()
  prove every near: Spot { after[near] == trade(before[near], one, other) } by {
    proposals_trade(peach.cells, traded.cells, one, other, near, peach.bruised[near])
  }

  outcomes_trade(before, after, one, other, spot, peach.cells[spot])
}

proof fn outcomes_trade(
  proposed: Cells,
  traded: Cells,
  one: Mold,
  other: Mold,
  spot: Spot,
  cell: Cell,
) {
  require every each: Spot { traded[each] == trade(proposed[each], one, other) }
  claim outcome(trade(cell, one, other), traded, spot)
    == trade(outcome(cell, proposed, spot), one, other)
}

proof fn proposals_trade(
  cells: Cells,
  traded: Cells,
  one: Mold,
  other: Mold,
  spot: Spot,
  is_bruised: Bool,
) {
  require every each: Spot { traded[each] == trade(cells[each], one, other) }
  claim proposal(traded, spot, is_bruised) == trade(proposal(cells, spot, is_bruised), one, other)

  prove pressure(traded, spot) == pressure(cells, spot)
}

spec fn trade(cell: Cell, one: Mold, other: Mold) -> Cell {
  if cell == :mold(one) { :mold(other) } else if cell == :mold(other) { :mold(one) } else { cell }
}
