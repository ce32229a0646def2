// Lemmas that show that no colony gains from its place on the grid. Sliding or mirroring the skin
// changes which cells any loop meets first, so nor does one gain from being processed first.
part of peach

// Says whether `moved` is the same peach, laid out another way.
spec fn is_placed(peach: Peach, moved: Peach, how: Placement) -> Bool {
  every spot: Spot {
    moved.cells[placed(spot, how)] == peach.cells[spot]
      and moved.bruised[placed(spot, how)] == peach.bruised[spot]
  }
}

// Sliding or mirroring a peach before a turn is the same as doing so after it.
pub proof fn no_place_is_favored(peach: Peach, moved: Peach, how: Placement) {
  require is_placed(peach, moved, how)
  claim is_placed(peach.grown(), moved.grown(), how)

  prove every spot: Spot {
    moved.grown().cells[placed(spot, how)] == peach.grown().cells[spot]
  } by {
    touching_moves(peach, moved, how, spot)
    wear_moves(peach, moved, how, spot)
    claims_move(peach, moved, how, spot)
    ties_move(peach, moved, how, spot)
  }
}

proof fn touching_moves(peach: Peach, moved: Peach, how: Placement, spot: Spot) {
  require is_placed(peach, moved, how)
  claim every mold: Mold {
    touches_mold(moved.cells, placed(spot, how), mold) == touches_mold(peach.cells, spot, mold)
  }

  claim touches_two_molds(moved.cells, placed(spot, how)) == touches_two_molds(peach.cells, spot)

  prove every near: Spot, mold: Mold {
    if touches(placed(spot, how), near) and moved.cells[near] == :mold(mold) {
      touches_mold(peach.cells, spot, mold)
    }
  } by {
    grid.placing_keeps_touching(spot, grid.unplaced(near, how), how)
  }
}

proof fn wear_moves(peach: Peach, moved: Peach, how: Placement, spot: Spot) {
  require is_placed(peach, moved, how)
  claim wear_gained(moved, placed(spot, how)) == wear_gained(peach, spot)

  grid.placing_keeps_neighbors(spot, 0, -1, how)
  grid.placing_keeps_neighbors(spot, 0, 1, how)
  grid.placing_keeps_neighbors(spot, -1, 0, how)
  grid.placing_keeps_neighbors(spot, 1, 0, how)
  grid.placing_keeps_neighbors(spot, -1, -1, how)
  grid.placing_keeps_neighbors(spot, 1, 1, how)
  grid.placing_keeps_neighbors(spot, 1, -1, how)
  grid.placing_keeps_neighbors(spot, -1, 1, how)
}

proof fn claims_move(peach: Peach, moved: Peach, how: Placement, spot: Spot) {
  require is_placed(peach, moved, how)
  claim every mold: Mold {
    claims(moved, placed(spot, how), mold) == claims(peach, spot, mold)
  }

  touching_moves(peach, moved, how, spot)
  wear_moves(peach, moved, how, spot)
}

proof fn ties_move(peach: Peach, moved: Peach, how: Placement, spot: Spot) {
  require is_placed(peach, moved, how)
  claim is_tied(moved, placed(spot, how)) == is_tied(peach, spot)

  claims_move(peach, moved, how, spot)
  prove every near: Spot, one: Mold, other: Mold {
    if touches(spot, near)
        and one != other
        and claims(peach, spot, one)
        and claims(peach, near, other) {
      is_tied(moved, placed(spot, how))
    }
  } by {
    claims_move(peach, moved, how, near)
  }

  prove every near: Spot, one: Mold, other: Mold {
    if touches(placed(spot, how), near)
        and one != other
        and claims(moved, placed(spot, how), one)
        and claims(moved, near, other) {
      is_tied(peach, spot)
    }
  } by {
    grid.placing_keeps_touching(spot, grid.unplaced(near, how), how)
    claims_move(peach, moved, how, grid.unplaced(near, how))
  }
}

// The same holds for a whole run of waiting.
pub proof fn no_place_is_favored_in_the_end(peach: Peach, moved: Peach, how: Placement) {
  require is_placed(peach, moved, how)
  decreases peach.life()
  claim is_placed(ending(peach), ending(moved), how)

  settling_moves(peach, moved, how)
  if not peach.is_settled() {
    no_place_is_favored(peach, moved, how)
    no_place_is_favored_in_the_end(peach.grown(), moved.grown(), how)
  }
}

proof fn settling_moves(peach: Peach, moved: Peach, how: Placement) {
  require is_placed(peach, moved, how)
  claim moved.is_settled() == peach.is_settled()

  prove every spot: Spot {
    is_wearing(moved.cells, placed(spot, how)) == is_wearing(peach.cells, spot)
  } by {
    touching_moves(peach, moved, how, spot)
  }

  prove every spot: Spot {
    is_wearing(moved.cells, spot) == is_wearing(peach.cells, grid.unplaced(spot, how))
  }
}
