// What the screen shows, and what each key does.
import extra/term_ui as ui
import extra/tui
import ./app { App, Autoplay }
import ./board
import ./game { Refusal }
import ./grid { Direction }
import ./peach { Mold }
import ./tiles { Tile }

const columns = 80
const rows = 24

const bold = tui.Style { bold: true }
const dim = tui.Style { dim: true }

// This runs again after every key or timer, so change the state only inside a handler, such as
// `if ui.is_pressed(…)` or `if ui.every(…)`.
pub fn show(edit app: App) {
  run_autoplay(edit app)
  handle_keys(edit app)
  ui.with_size((width, height) => {
    if width < columns or height < rows {
      ui.text(
        "The peach needs {columns} columns and {rows} rows. Enlarge the window, or press q to quit."
      )
    } else {
      ui.column(padding: ((width - columns) / 2, (height - rows) / 2), () => screen(app))
    }
  })
}

table tick_period(autoplay: Autoplay) -> Duration {
  :solving  => 180ms
  :settling => 30ms
}

fn run_autoplay(edit app: App) {
  autoplay = app.autoplay else return
  if ui.every("autoplay", tick_period(autoplay)) { app.tick() }

  // Any key stops it and does nothing more, except for those that leave the program.
  ui.intercept_keys(event => {
    app.stop_autoplay()
    event is not (:key(:char('q'), :plain) | :key(_, :ctrl))
  })
}

table keys_for(direction: Direction) -> [tui.Key; 3] {
  :up    => [:up, :char('w'), :char('k')]
  :down  => [:down, :char('s'), :char('j')]
  :left  => [:left, :char('a'), :char('h')]
  :right => [:right, :char('d'), :char('l')]
}

fn handle_keys(edit app: App) {
  for direction in Direction.all {
    for key in keys_for(direction) {
      if ui.is_pressed(key) { app.walk(direction) }
    }
  }

  for mold in Mold.all {
    if ui.is_pressed(:char(tiles.key_of(mold))) { app.choose(mold) }
  }

  if ui.is_pressed(:char(' ')) { app.plant() }
  if ui.is_pressed(:char('.')) { app.wait() }
  if ui.is_pressed(:char('u')) or ui.is_pressed(:backspace) { app.undo() }
  if ui.is_pressed(:enter) { app.let_settle() }
  if ui.is_pressed(:char('V')) { app.show_solution() }
  if ui.is_pressed(:char('R')) { app.restart() }
  if ui.is_pressed(:char('N')) { app.next_peach() }
  if ui.is_pressed(:char('m')) { app.toggle_map() }
  if ui.is_pressed(:char('q')) { ui.quit() }
}

fn screen(app: App) {
  ui.row(height: :fixed(board.rows), gap: 1, () => {
    ui.canvas(width: :fixed(board.columns), draw: (edit frame) => board.draw(edit frame, app))
    ui.column(width: :fill, () => sidebar(app))
  })

  ui.label(" {advice(app)}", style: bold)
}

fn sidebar(app: App) {
  ui.label("MITE ON A PEACH", style: bold)
  ui.label("No. {app.number}, turn {app.game.turn}", style: dim)
  ui.label("")
  ui.label("Wells: {app.outlook.as_planted.score} of {app.game.wells.size}", style: bold)
  ui.label(if app.game.is_over() { "final score" } else { "if she plants no more" }, style: dim)
  ui.label("")
  pouch(app)
  ui.spacer()
  ui.text(
    "arrows walk   . wait\n1-4 hold   space plant\nu undo   R restart\nenter settle   V solve\nm map   N next   q quit",
    style: dim,
  )
}

fn pouch(app: App) {
  ui.label("Pouch    if planted here", style: bold)
  for mold in Mold.all {
    count = app.game.pouch.count(carried => carried == mold)
    if count == 0 { continue }
    preview = app.outlook.previews.get(mold)
    wells = if preview is some(forecast) {
      forecast.score.with_noun("well", "wells")
    } else {
      "can't"
    }

    name = "{mold.name} x{count}"
    beside(tiles.spore(mold), name.pad_end(13) + wells.pad_start(8), tui.Style {
      reverse: app.in_hand == mold,
    })
  }

  if app.game.pouch.is_empty() { ui.label("empty", style: dim) }
}

fn beside(tile: Tile, text: Str, style: tui.Style = tui.Style {}) {
  runs = [
    tui.Run { text: tile.marks, style: tile.style() },
    tui.Run { text: " " },
    tui.Run { text, style },
  ]
  ui.styled_text(runs, wraps: false)
}

fn advice(app: App) -> Text {
  game = app.game
  if game.is_over() {
    "The peach has settled. Her roads reach {game.score()} of {game.wells.size} wells."
  } else if app.autoplay is some(autoplay) {
    doing = if autoplay is :solving {
      "Here's one way to reach every well."
    } else {
      "The peach is settling."
    }

    "{doing} Any key stops."
  } else if app.refusal is some(reason) {
    explanation(reason)
  } else if app.in_hand is some(mold) {
    if game.refusal(:plant(mold)) is some(reason) {
      explanation(reason)
    } else {
      "Space plants the {mold.name} spore. The dots are the roads that it would leave."
    }
  } else if not game.pouch.is_empty() {
    "Press a spore's number to hold it."
  } else {
    "Walk onto a spore, such as *1, to pick it up."
  }
}

table explanation(reason: Refusal) -> Str {
  :settled                    => "The peach has settled."
  :blocked                    => "She can't walk on mold."
  :no_spore                   => "Pick up a spore and hold it first."
  :unplantable(:on_mold)      => "There's mold here already."
  :unplantable(:on_road)      => "Nothing grows on a road, a well or the nest."
  :unplantable(:beside_rival) => "That's too close to a rival mold."
}
