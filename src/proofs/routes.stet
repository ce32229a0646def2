// Lemmas that show that the search finds every reachable spot, and no other.
part of routes

spec fn is_dealt_with(peach: Peach, found: Distances, spot: Spot) -> Bool {
  peach.cells[spot] is :mold(_) or found[spot] is not none
}

spec fn has_no_way_out(peach: Peach, found: Distances, spot: Spot) -> Bool {
  is_dealt_with(peach, found, step(spot, :up))
    and is_dealt_with(peach, found, step(spot, :down))
    and is_dealt_with(peach, found, step(spot, :left))
    and is_dealt_with(peach, found, step(spot, :right))
}

// The queue holds just the spots that were found, all of which are reachable, and the first `done`
// of them lead nowhere new.
spec fn is_searched(peach: Peach, from: Spot, found: Distances, queue: [Spot], done: Int) -> Bool {
  0 <= done <= queue.size
    and is_dealt_with(peach, found, from)
    and (every spot: Spot { (found[spot] is not none) == queue.has(spot) })
    and (every spot in queue { is_reachable(peach, from, spot) })
    and (every i in 0..done { has_no_way_out(peach, found, queue[i]) })
}

// No spot is queued twice, so neither the queue nor any distance can outgrow the skin.
spec fn is_counted(found: Distances, queue: [Spot]) -> Bool {
  queue.size == found.count(steps => steps is not none) and every spot: Spot {
    if found[spot] is some(steps) { steps < queue.size }
  }
}

proof fn one_more_step(peach: Peach, from: Spot, here: Spot, direction: Direction) {
  require is_reachable(peach, from, here), peach.is_bare(step(here, direction))
  claim is_reachable(peach, from, step(here, direction))

  spec near = step(here, direction)
  prove shares_side(here, near)
  prove every walk: Walk {
    if is_walk(peach, walk.spots, from, here) { is_reachable(peach, from, near) }
  } by {
    a_walk_reaches(peach, Walk { spots: walk.spots + [near] }, from, near)
  }
}

proof fn a_walk_reaches(peach: Peach, walk: Walk, from: Spot, to: Spot) {
  require is_walk(peach, walk.spots, from, to)
  claim is_reachable(peach, from, to)
}

proof fn nothing_is_missed(peach: Peach, found: Distances, from: Spot) {
  require is_dealt_with(peach, found, from)
  require every spot: Spot {
    if found[spot] is not none { has_no_way_out(peach, found, spot) }
  }

  claim every to: Spot {
    if is_reachable(peach, from, to) { found[to] is not none }
  }

  prove every to: Spot, walk: Walk {
    if is_walk(peach, walk.spots, from, to) { found[to] is not none }
  } by {
    walk_is_found(peach, found, walk, from, to, walk.spots.size - 1)
  }
}

proof fn walk_is_found(
  peach: Peach,
  found: Distances,
  walk: Walk,
  from: Spot,
  to: Spot,
  index: Int,
) {
  require is_dealt_with(peach, found, from)
  require every spot: Spot {
    if found[spot] is not none { has_no_way_out(peach, found, spot) }
  }

  require is_walk(peach, walk.spots, from, to), 0 <= index < walk.spots.size
  claim found[walk.spots[index]] is not none

  if index > 0 { walk_is_found(peach, found, walk, from, to, index - 1) }
}
