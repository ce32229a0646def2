// Where a mite can walk on a peach.
part proofs/routes

import ./grid { Direction, Spot, area, shares_side, step }
import ./peach { Peach }

pub spec data Walk { spots: [Spot] }

// A walk stays on bare cells, and each of its steps crosses a side and never a corner.
pub spec fn is_walk(peach: Peach, walk: [Spot], from: Spot, to: Spot) -> Bool {
  walk.size > 0
    and walk[0] == from
    and walk[walk.size - 1] == to
    and (every spot in walk { peach.cells[spot] is not :mold(_) })
    and (every i in 1..walk.size { shares_side(walk[i - 1], walk[i]) })
}

pub spec fn is_reachable(peach: Peach, from: Spot, to: Spot) -> Bool {
  any walk: Walk { is_walk(peach, walk.spots, from, to) }
}

// For each spot, how many steps it takes to get there, or none if there's no way.
pub type Distances = [Int?; area]

pub fn distances(peach: Peach, from: Spot) -> Distances {
  claim terminates
  claim never panics
  claim every to: Spot { (result[to] is not none) == is_reachable(peach, from, to) }

  var found: Distances = [none; area], queue = List<Spot>(), done = 0
  if peach.is_bare(from) {
    found[from] = 0
    queue.push(from)
    proof a_walk_reaches(peach, Walk { spots: [from] }, from, from)
  }

  while done < queue.size {
    invariant is_searched(peach, from, found, queue, done)
    invariant is_counted(found, queue)
    decreases area - done

    here = queue[done]
    steps = found[here] else panic("a spot has its distance before it's queued")
    for index, direction in Direction.all {
      invariant done < queue.size and queue[done] == here
      invariant is_searched(peach, from, found, queue, done)
      invariant is_counted(found, queue)
      invariant every i in 0..index { is_dealt_with(peach, found, step(here, Direction.all[i])) }

      near = step(here, direction)
      if peach.is_bare(near) and found[near] is none {
        proof one_more_step(peach, from, here, direction)
        found[near] = steps + 1
        queue.push(near)
      }
    }

    done += 1
  }

  proof nothing_is_missed(peach, found, from)
  found
}
