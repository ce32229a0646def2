import ./orchard
import ./results { Result }

fn page(turns: Size, changed: Int, wells: Size? = none) -> Page {
  Page {
    bookmark: Bookmark {
      moves: List.filled(turns, Action.wait),
      in_hand: none,
      counts: true,
      is_settled: false,
    },
    changed: Moment.from_seconds(changed),
    best: wells.map(count => Finished {
      moves: List.filled(turns, Action.wait),
      result: Result { wells: count, plantings: 0, last_planting: 0 },
    }),
    is_listed: turns > 0,
  }
}

fn joined(take first: Page, second: Page) -> Page {
  first.absorb(second)
  first
}

test "whichever page is written first, the later game and the better best are kept" {
  (earlier, later) = (page(5, changed: 1, wells: 7), page(0, changed: 2, wells: each(none, 2)))
  merged = each(joined(earlier, later), joined(later, earlier))
  expect merged == Page { ..later, best: earlier.best, is_listed: true }
}

test "a tie keeps the old best" {
  (first, second) = (page(5, changed: 1, wells: 2), page(6, changed: 2, wells: 2))
  expect joined(first, second).best == first.best
}

test "a page isn't sound if any part of it goes against the rules" {
  layout = orchard.pick(77).layout
  var kept = page(218, changed: 1, wells: 0)
  kept.bookmark.is_settled = true
  expect kept.is_sound(layout)

  edit best = kept.best else panic("it has one")
  match each(0..6) {
    0 => best.result.wells = 7
    1 => best.moves.truncate(217)
    2 => kept.bookmark.moves.push(:wait)
    3 => kept.bookmark.moves[0] = :plant(:blue)
    4 => kept.bookmark.in_hand = :blue
    else => kept.bookmark.is_settled = false
  }

  expect not kept.is_sound(layout)
}

test "a page isn't sound if its cleared game goes against the rules" {
  layout = orchard.pick(77).layout
  var kept = page(0, changed: 1)
  moves: List<Action> = [:walk(:down), :walk(:down), :walk(:right), :walk(:right), :walk(:right)]
  kept.bookmark.cleared = cleared(moves, :blue)
  expect kept.is_sound(layout)

  kept.bookmark.cleared = each(
    cleared([Action.plant(:blue)] + moves[1..], :blue),
    cleared(moves, :green),
    cleared([], none),
  )

  expect not kept.is_sound(layout)
}

fn cleared(moves: [Action], in_hand: Mold?) -> Play {
  Play.kept(moves, in_hand, counts: true, is_watched: false)
}

test "a draft joins its own peach's page, unless that isn't sound" {
  layout = orchard.pick(77).layout
  (sound, refused, mine) = (page(3, changed: 1), page(300, changed: 1), page(4, changed: 2))
  var notebook = Notebook { pages: Map.of_pairs([(1, sound), (2, refused), (3, sound)]) }
  for number in [u32(1), 2, 4] { notebook.enter(Draft { number, layout, page: mine }) }
  expect notebook.pages == Map.of_pairs([(1, mine), (2, refused), (3, sound), (4, mine)])
}
