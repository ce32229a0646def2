// Lemmas that show that the colonies and the spores lie on different cells.
part of orchard

spec fn are_distinct(spots: [Spot]) -> Bool {
  every i in 0..spots.size, j in 0..i { spots[i] != spots[j] }
}

spec fn are_outside_nest(spots: [Spot]) -> Bool {
  every spot in spots { spot != nest and not touches(nest, spot) }
}

proof fn spores_are_apart(colonies: [Spot], first: [Spot], rest: [Spot]) {
  require are_distinct(first), are_distinct(rest)
  require every spot in colonies {
    squared_distance(spot, nest) >= colony_to_nest * colony_to_nest
  }

  require every spot in first { is_in_sight(spot) }
  require every spot in rest, other in first + colonies + [nest] {
    squared_distance(spot, other) >= spore_gap * spore_gap
  }

  claim are_distinct(first + rest)
  claim every spot in first + rest { not colonies.has(spot) }
  claim are_outside_nest(colonies) and are_outside_nest(first + rest)
}

proof fn spots_stock_a_layout(layout: Layout, colonies: [Spot], spores: [Spot]) {
  require layout.nest == nest, colonies.size == 3, spores.size == 6
  require layout.colonies.size == 3, every i in 0..3 { layout.colonies[i].spot == colonies[i] }
  require layout.spores.size == 6, every i in 0..6 { layout.spores[i].spot == spores[i] }
  require are_distinct(colonies),
    are_distinct(spores),
    every spot in spores { not colonies.has(spot) }
  require are_outside_nest(colonies), are_outside_nest(spores)
  claim is_stocked(layout)
}
