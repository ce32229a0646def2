// Lemmas about growth: that it follows the rules, that it stops for good, and that it's fair.
part of peach

spec fn is_proposed_by_the_rules(peach: Peach, spot: Spot, cell: Cell) -> Bool {
  :skin(before) = peach.cells[spot] else return cell == peach.cells[spot]
  (cell == :road) == touches_two_molds(peach.cells, spot)
    and (every mold: Mold { (cell == :mold(mold)) == claims(peach, spot, mold) })
    and (if cell is :skin(after) { after == before + wear_gained(peach, spot) } else { true })
}

spec fn is_next(peach: Peach, spot: Spot, cell: Cell) -> Bool {
  :skin(before) = peach.cells[spot] else return cell == peach.cells[spot]
  (cell == :road) == (touches_two_molds(peach.cells, spot) or is_tied(peach, spot))
    and (every mold: Mold {
      (cell == :mold(mold)) == (claims(peach, spot, mold) and not is_tied(peach, spot))
    })
    and (if cell is :skin(after) { after == before + wear_gained(peach, spot) } else { true })
}

proof fn pressure_is_wear(peach: Peach, spot: Spot) {
  claim wear_gained(peach, spot)
    == pressure(peach.cells, spot) * if peach.bruised[spot] { 2 } else { 1 }
}

proof fn a_proposal_follows_the_rules(peach: Peach, spot: Spot) {
  claim is_proposed_by_the_rules(peach, spot, proposal(peach.cells, spot, peach.bruised[spot]))

  pressure_is_wear(peach, spot)
  prove if mold_beside(peach.cells, spot) is none { pressure(peach.cells, spot) == 0 }
}

proof fn an_outcome_follows_the_rules(peach: Peach, proposed: Cells, spot: Spot) {
  require every each: Spot { is_proposed_by_the_rules(peach, each, proposed[each]) }
  claim is_next(peach, spot, outcome(peach.cells[spot], proposed, spot))
}

pub proof fn a_settled_peach_stays_as_it_is(peach: Peach, spot: Spot) {
  require peach.is_settled()
  claim peach.grown().cells[spot] == peach.cells[spot]
}

// If two molds trade places before a turn, they have just traded places after it.
pub proof fn no_mold_is_favored(peach: Peach, traded: Peach, one: Mold, other: Mold, spot: Spot) {
  require traded.bruised == peach.bruised
  require every each: Spot { traded.cells[each] == trade(peach.cells[each], one, other) }
  claim traded.grown().cells[spot] == trade(peach.grown().cells[spot], one, other)

  spec before = peach.proposals()
  spec after = traded.proposals()
  prove every near: Spot { after[near] == trade(before[near], one, other) } by {
    proposals_trade(peach.cells, traded.cells, one, other, near, peach.bruised[near])
  }

  outcomes_trade(before, after, one, other, spot, peach.cells[spot])
}

// The same holds for a whole run of waiting.
pub proof fn no_mold_is_favored_in_the_end(peach: Peach, traded: Peach, one: Mold, other: Mold) {
  require traded.bruised == peach.bruised
  require every each: Spot { traded.cells[each] == trade(peach.cells[each], one, other) }
  decreases peach.life()
  claim every spot: Spot {
    ending(traded).cells[spot] == trade(ending(peach).cells[spot], one, other)
  }

  prove traded.is_settled() == peach.is_settled()

  if not peach.is_settled() {
    prove every spot: Spot {
      traded.grown().cells[spot] == trade(peach.grown().cells[spot], one, other)
    } by {
      no_mold_is_favored(peach, traded, one, other, spot)
    }

    no_mold_is_favored_in_the_end(peach.grown(), traded.grown(), one, other)
  }
}

proof fn outcomes_trade(
  proposed: Cells,
  traded: Cells,
  one: Mold,
  other: Mold,
  spot: Spot,
  cell: Cell,
) {
  require every each: Spot { traded[each] == trade(proposed[each], one, other) }
  claim outcome(trade(cell, one, other), traded, spot)
    == trade(outcome(cell, proposed, spot), one, other)
}

proof fn proposals_trade(
  cells: Cells,
  traded: Cells,
  one: Mold,
  other: Mold,
  spot: Spot,
  is_bruised: Bool,
) {
  require every each: Spot { traded[each] == trade(cells[each], one, other) }
  claim proposal(traded, spot, is_bruised) == trade(proposal(cells, spot, is_bruised), one, other)

  prove pressure(traded, spot) == pressure(cells, spot)
}

spec fn trade(cell: Cell, one: Mold, other: Mold) -> Cell {
  if cell == :mold(one) { :mold(other) } else if cell == :mold(other) { :mold(one) } else { cell }
}
