// On peach 1, a green spore lies three steps below the nest.
fn holding_green() -> App {
  var app = App.new(1)
  for _ in 0..3 { app.walk(:down) }
  app
}

test "undoing a planting puts the spore back in her hand" {
  var app = holding_green()
  app.plant()
  app.undo()
  expect app.game == holding_green().game and app.in_hand == :green
}

test "undoing a step puts back the spore that she found" {
  var app = holding_green()
  app.undo()
  expect app.game.turn == 2 and app.in_hand is none and app.game.spores.size == 6
}

test "one undo takes back a whole run of waiting, even after the end" {
  var app = holding_green()
  while not app.game.is_over() { app.wait() }
  app.undo()
  expect app.game == holding_green().game
}

test "restarting gives the same peach, with nothing to undo" {
  var app = holding_green()
  app.restart()
  app.undo()
  expect app == App.new(1)
}

test "the next peach has the next number, and the last is followed by the first" {
  (number, next) = each((1, 2), (4_294_967_295, 0))
  var app = App.new(u32(number))
  app.next_peach()
  expect app == App.new(u32(next))
}

type Command = walk(Direction) | wait | plant | choose(Mold) | undo | restart

test "whatever she does, the forecast is fresh and no spore comes from nowhere" (
  commands: List<Command>,
) {
  var app = holding_green()
  for command in commands.first_items(30) {
    match command {
      :walk(direction) => app.walk(direction)
      :wait => app.wait()
      :plant => app.plant()
      :choose(mold) => app.choose(mold)
      :undo => app.undo()
      :restart => app.restart()
    }

    game = app.game
    expect game == Game.replay(app.puzzle.layout, app.history) and app.outlook == Outlook.of(game)
    expect game.spores.size + game.pouch.size + app.history.count(done => done is :plant(_)) <= 6
    if app.in_hand is some(mold) { expect game.pouch.has(mold) }
  }
}
