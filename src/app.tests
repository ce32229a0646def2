import ./grid { Spot, step }

// On peach 1, a green spore lies three steps below the nest.
fn holding_green() -> App {
  var app = App.new(1)
  for _ in 0..3 { app.walk(:down) }
  app
}

test "undoing a planting puts the spore back in her hand" {
  var app = holding_green()
  app.plant()
  app.undo()
  expect app.game == holding_green().game and app.play.in_hand == :green
}

test "undoing a step puts back the spore that she found" {
  var app = holding_green()
  app.undo()
  expect app.game.turn == 2 and app.play.in_hand is none and app.game.spores.size == 6
}

test "one undo takes back a whole run of waiting, even after the end" {
  var app = holding_green()
  while not app.game.is_over() { app.wait() }
  app.undo()
  expect app.game == holding_green().game
}

test "restarting gives the same peach, and undo takes that back" {
  var app = holding_green()
  app.restart()
  expect App { ..app, cleared: none } == App.new(1)
  app.undo()
  expect app == holding_green()
}

test "with nothing cleared, undo at turn 0 does nothing" {
  var app = App.new(1)
  app.restart()
  app.undo()
  expect app == App.new(1)
}

test "the next peach has the next number, and the last is followed by the first" {
  (number, next) = each((1, 2), (4_294_967_295, 0))
  var app = App.new(u32(number))
  app.deal(app.next_number())
  expect app == App.new(u32(next))
}

type Command = walk(Direction) | wait | plant | choose(Mold) | undo | restart

type Commands = List<Command> where it.size <= 30

test "whatever she does, the forecast is fresh and every spore is accounted for" (
  commands: Commands,
) {
  var app = holding_green()
  for command in commands { obey_and_check(edit app, command) }
}

type FewCommands = List<Command> where it.size <= 8

// Random steps seldom find a second spore, so this follows the solution for a while first.
test "every spore is accounted for later in a game too" (moves: u8, commands: FewCommands) {
  var app = App.new(1)
  solution = app.puzzle.solution
  app.take_up(
    Play.kept(solution[..moves % (solution.size + 1)], none, counts: true, is_watched: false)
  )
  for command in commands { obey_and_check(edit app, command) }
}

fn obey_and_check(edit app: App, command: Command) {
  match command {
    :walk(direction) => app.walk(direction)
    :wait => app.wait()
    :plant => app.plant()
    :choose(mold) => app.choose(mold)
    :undo => app.undo()
    :restart => app.restart()
  }

  game = app.game
  expect game == Game.replay(app.puzzle.layout, app.play.moves) and app.outlook == Outlook.of(game)
  expect game.spores.size + game.pouch.size + app.play.moves.count(done => done is :plant(_)) <= 6
  if app.play.in_hand is some(mold) { expect game.pouch.has(mold) }

  // She can't step onto mold, so she has picked up just the spores that lay on her trail.
  dealt = app.puzzle.layout.spores
  visited = trail(game.nest, app.play.moves)
  expect game.spores
    == dealt.filter(spore => not visited.has(spore.spot) and game.peach.is_bare(spore.spot))
  for mold in Mold.all {
    picked = dealt.count(spore => spore.mold == mold and visited.has(spore.spot))
    planted = app.play.moves.count(done => done == :plant(mold))
    expect game.pouch.count(carried => carried == mold) == picked - planted
  }
}

fn trail(start: Spot, history: [Action]) -> List<Spot> {
  var spots = List<Spot>(), here = start
  for action in history {
    if action is :walk(direction) {
      here = step(here, direction)
      spots.push(here)
    }
  }

  spots
}

// On these peaches, the solution picks up a second spore before it plants the first.
test "the solution plants the spore that she's holding, and still reaches every well" {
  var app = App.new(each(0, 14, 23))
  app.show_solution()
  for _ in 0..1000 {
    (held, moves) = (app.play.in_hand, app.play.moves.size)
    app.tick()
    if app.play.moves.get(moves) is some(:plant(mold)) { expect held == mold }
  }

  expect app.autoplay is none and app.game.is_over() and app.game.score() == 7
}

test "a game comes back just as it was left, and undoes in the same way" (commands: FewCommands) {
  var left = holding_green()
  for command in commands { obey_and_check(edit left, command) }
  expect comes_back(left, Moment.epoch())

  var back = App.new(1)
  back.resume(left.page(Moment.epoch()))
  while not left.play.moves.is_empty() or left.cleared is not none {
    left.undo()
    back.undo()
    expect back == left
  }
}

fn settled(take app: App) -> App {
  while not app.game.is_over() { app.wait() }
  app
}

test "a settled game comes back with its best, which is no longer news" {
  left = settled(holding_green())
  var back = App.new(1)
  back.resume(left.page(Moment.epoch()))
  expect left.is_new_best and back == App { ..left, is_new_best: false }
}

test "the solution comes back standing still, and still doesn't count" {
  var left = App.new(1), back = App.new(1)
  left.show_solution()
  for _ in 0..each(1, 10) { left.tick() }
  back.resume(left.page(Moment.epoch()))
  expect back == App { ..left, autoplay: none } and settled(back).best is none
}

test "if she left before the solution's first step, she comes back to a game that counts" {
  var left = App.new(1), back = App.new(1)
  left.show_solution()
  back.resume(left.page(Moment.epoch()))
  expect back == App.new(1) and settled(back).best is not none
}

test "a best from the notebook is only believed if its moves give its result" {
  var app = App.new(1), best = settled(holding_green()).best else panic("it has settled")
  best.result.wells += 1
  app.learn_best(best)
  expect app.best is none
  best.result.wells -= 1
  app.learn_best(best)
  expect app.best == best
}

test "if an older notebook doesn't say who played, a game that V could have is taken as watched" {
  (ticks, steps, is_watched) = each((2, 0, true), (1000, 0, true), (2, 1, false))
  var left = holding_green(), back = App.new(1)
  left.show_solution()
  for _ in 0..ticks { left.tick() }
  left.stop_autoplay()
  for _ in 0..steps { left.walk(:up) }

  var page = left.page(Moment.epoch())
  page.bookmark.is_watched = none
  back.resume(page)
  back.restart()
  expect back.cleared?.moves
    == if is_watched { holding_green().play.moves } else { left.play.moves }
}
