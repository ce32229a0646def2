// What the screen shows, and what each key does.
import extra/term_ui as ui
import extra/tui
import ./app { App, Autoplay }
import ./board
import ./contents { Contents, Row }
import ./grid { Direction }
import ./help
import ./keeper
import ./peach { Mold }
import ./results { Result }
import ./tiles { Tile }

const columns = 80
const rows = 24

const bold = tui.Style { bold: true }
const dim = tui.Style { dim: true }
const standing_out = tui.Style { bold: true, reverse: true }

const key_summary = """
  arrows walk  space plant
  1-4 hold  . wait  u undo
  enter settle  V solution
  R restart   N next peach
  m map   p list    q quit
  """

// This runs again after every key or timer, so change the state only inside a handler, such as
// `if ui.is_pressed(…)` or `if ui.every(…)`.
pub fn show(edit app: App) {
  // A suspended program can't save, and mustn't be halfway through a save that others wait for.
  ui.intercept_keys(event => {
    if event is :key(:char('z'), :ctrl) { keeper.sync() }
    false
  })

  ui.with_size((width, height) => {
    // Keys and timers only count while the view asks for them, so a small window pauses the game.
    if width < columns or height < rows {
      ask_for_room()
      return
    }

    // This beat also keeps the notice about saving up to date.
    if ui.every("notebook", keeper.period) { keeper.catch_up(edit app) }
    if app.list is none { play(edit app) } else { browse(edit app) }
    ui.column(padding: ((width - columns) / 2, (height - rows) / 2), () => {
      if app.list is some(list) {
        list_screen(list, keeper.is_saving(app.number))
      } else {
        screen(app)
      }
    })

    if app.shows_rules { rules_dialog(edit app) }
  })
}

fn play(edit app: App) {
  keeper.noting_changes(edit app, (edit played) => {
    run_autoplay(edit played)
    handle_keys(edit played)
  })

  if ui.is_pressed(:char('p')) { app.list = keeper.contents() }
  if ui.is_pressed(:char('N')) {
    app.next_peach()
    keeper.resume(edit app)
  }
}

fn browse(edit app: App) {
  edit list = app.list else return
  if is_walk_pressed(:up) { list.go_up() }
  if is_walk_pressed(:down) { list.go_down() }
  if ui.is_pressed(:enter) and list.choice()?.number is some(number) {
    app.deal(number)
    keeper.resume(edit app)
  }

  if ui.is_pressed(:char('p')) or ui.is_pressed(:escape) { app.list = none }
  if ui.is_pressed(:char('q')) { ui.quit() }
}

fn ask_for_room() {
  ui.text(
    "The peach needs {columns} columns and {rows} rows. Enlarge the window, or press q to quit."
  )
  if ui.is_pressed(:char('q')) { ui.quit() }
}

fn rules_dialog(edit app: App) {
  ui.dialog("rules", "Mite on a Peach", width: :fixed(64), () => {
    ui.column(gap: 1, padding: (1, 0), () => {
      ui.text(help.rules)
      ui.label("Any key closes this.", style: dim)
    })
  })

  ui.intercept_keys(event => {
    app.shows_rules = false
    not is_for_terminal(event)
  })
}

table tick_period(autoplay: Autoplay) -> Duration {
  :solving or :replaying(_) => 180ms
  :finishing or :settling   => 30ms
}

fn run_autoplay(edit app: App) {
  autoplay = app.autoplay else return
  if ui.every("autoplay", tick_period(autoplay)) { app.tick() }

  // Any key stops it and does nothing more to the game.
  ui.intercept_keys(event => {
    app.stop_autoplay()
    not is_for_terminal(event) and event is not :key(:char('q'), :plain)
  })
}

// `ui.run` quits, suspends and redraws at these keys, so they always have to reach it.
fn is_for_terminal(event: tui.Event) -> Bool { event is :key(:char('c' | 'z' | 'l'), :ctrl) }

table keys_for(direction: Direction) -> [tui.Key; 3] {
  :up    => [:up, :char('w'), :char('k')]
  :down  => [:down, :char('s'), :char('j')]
  :left  => [:left, :char('a'), :char('h')]
  :right => [:right, :char('d'), :char('l')]
}

fn handle_keys(edit app: App) {
  for direction in Direction.all {
    if is_walk_pressed(direction) { app.walk(direction) }
  }

  for mold in Mold.all {
    if ui.is_pressed(:char(tiles.key_of(mold))) { app.choose(mold) }
  }

  if ui.is_pressed(:char(' ')) { app.plant() }
  if ui.is_pressed(:char('.')) { app.wait() }
  if ui.is_pressed(:char('u')) or is_backspace_pressed() { app.undo() }
  if ui.is_pressed(:enter) { app.let_settle() }
  if ui.is_pressed(:char('V')) { app.show_solution() }
  if ui.is_pressed(:char('B')) { app.show_best() }
  if ui.is_pressed(:char('R')) { app.restart() }
  if ui.is_pressed(:char('?')) { app.shows_rules = true }
  if ui.is_pressed(:char('m')) { app.toggle_map() }
  if ui.is_pressed(:char('q')) { ui.quit() }
}

fn is_walk_pressed(direction: Direction) -> Bool {
  keys_for(direction).any(key => ui.is_pressed(key))
}

// Some terminals send Backspace as Ctrl-H.
fn is_backspace_pressed() -> Bool {
  ui.is_pressed(:backspace) or ui.is_pressed(:char('h'), mods: :ctrl)
}

fn screen(app: App) {
  ui.row(height: :fixed(board.rows), gap: 1, () => {
    ui.canvas(width: :fixed(board.columns), draw: (edit frame) => board.draw(edit frame, app))
    ui.column(width: :fill, () => sidebar(app))
  })

  ui.label(" {help.advice(app)}", style: bold)
}

// With a full pouch, this takes every row that's beside the peach.
fn sidebar(app: App) {
  with_key("MITE ON A PEACH", "? rules")
  ui.label("No. {app.number}, turn {app.game.turn}", style: dim)
  notice = help.notice(keeper.is_saving(app.number), app.counts, app.is_new_best)
  ui.label(notice, style: standing_out, width: :fit)
  ui.label("Wells: {app.outlook.as_planted.score} of {app.game.wells.size}", style: bold)
  ui.label(if app.game.is_over() { "final score" } else { "if she plants no more" }, style: dim)
  best(app.best?.result)
  pouch(app)
  ui.spacer()
  legend()
  what_spores_grow()
  ui.text(key_summary, style: dim)
}

// A heading, with a key that has no room in the summary at the end of its row.
fn with_key(heading: Str, key: Str) {
  ui.row(() => {
    ui.label(heading, style: bold, width: :fill)
    ui.label(key, style: dim)
  })
}

fn best(result: Result?) {
  with_key("Best: {if result is some(held) { help.wells(held) } else { "none yet" }}", "B replay")
  ui.label(if result is some(held) { help.plantings(held) } else { "" }, style: dim)
}

fn pouch(app: App) {
  ui.label("Pouch    if planted here", style: bold)
  for mold in Mold.all {
    count = app.game.pouch.count(carried => carried == mold)
    if count == 0 { continue }
    preview = app.outlook.previews.get(mold)
    wells = if preview is some(forecast) {
      forecast.score.with_noun("well", "wells")
    } else {
      "can't"
    }

    name = "{mold.name} x{count}"
    beside(tiles.spore(mold), name.pad_end(13) + wells.pad_start(8), tui.Style {
      reverse: app.in_hand == mold,
    })
  }

  if app.game.pouch.is_empty() { ui.label("empty", style: dim) }
}

fn legend() {
  pairs = [
    ((tiles.mite, "mite"), (tiles.nest, "nest")),
    ((tiles.reached_well, "well"), (tiles.missed_well, "missed well")),
    ((tiles.road, "road"), (tiles.cut_off_road, "cut off")),
    ((tiles.colony(:blue), "mold"), (tiles.bruised_skin, "bruise")),
  ]

  for (left, right) in pairs {
    ui.row(() => {
      ui.column(width: :fixed(10), () => beside(left.0, left.1))
      beside(right.0, right.1)
    })
  }
}

fn what_spores_grow() {
  for molds in Mold.all.chunks(2) {
    ui.row(gap: 2, () => {
      for mold in molds {
        runs = [run_of(tiles.spore(mold)), tui.Run { text: " grows " }, run_of(tiles.colony(mold))]
        ui.styled_text(runs, wraps: false)
      }
    })
  }
}

fn run_of(tile: Tile) -> tui.Run { tui.Run { text: tile.marks, style: tile.style() } }

fn beside(tile: Tile, text: Str, style: tui.Style = tui.Style {}) {
  runs = [run_of(tile), tui.Run { text: " " }, tui.Run { text, style }]
  ui.styled_text(runs, wraps: false)
}

fn list_screen(list: Contents, is_saving: Bool) {
  ui.column(width: :fixed(columns), height: :fixed(rows), padding: (1, 0), () => {
    count = list.rows.size.with_noun("peach", "peaches")
    ui.label("NOTEBOOK: {count}, {list.won_in_full()} won in full", style: bold)
    ui.label(help.notice(is_saving, true, false), style: standing_out, width: :fit)
    ui.label(in_columns(" ", "Peach", "Best", "Game"), style: dim)
    for index in list.top..min(list.top + contents.height, list.rows.size) {
      list_row(list.rows[index], index == list.chosen)
    }

    if list.rows.is_empty() {
      ui.label("  A peach is entered here with her first step or wait on it.")
    }

    ui.spacer()
    ui.label("up/down choose   enter open   p or esc close   q quit", style: dim)
  })
}

fn list_row(row: Row, is_chosen: Bool) {
  result = if row.best is some(held) {
    "{help.wells(held)}, {help.plantings(held)}"
  } else {
    "no best"
  }

  progress = if row.progress is :at_turn(turn) { "turn {turn}" } else { "settled" }
  line = in_columns(if is_chosen { ">" } else { " " }, "No. {row.number}", result, progress)
  ui.label(line, style: tui.Style { reverse: is_chosen })
}

fn in_columns(mark: Str, peach: Str, result: Str, progress: Str) -> Text {
  "{mark} {peach.pad_end(16)}{result.pad_end(38)}{progress}"
}
