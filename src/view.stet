// What the screen shows, and what each key does.
import extra/term_ui as ui
import extra/tui
import ./app { App, Autoplay }
import ./board
import ./grid { Direction }
import ./help
import ./keeper
import ./list_screen
import ./peach { Mold }
import ./sidebar
import ./styles { bold, dim }
import ./tiles

const columns = 80
const rows = 24

// This runs again after every key or timer, so change the state only inside a handler, such as
// `if ui.is_pressed(…)` or `if ui.every(…)`.
pub fn show(edit app: App) {
  // A suspended program can't save, and mustn't be halfway through a save that others wait for.
  ui.intercept_keys(event => {
    if event is :key(:char('z'), :ctrl) { keeper.sync() }
    false
  })

  ui.with_size((width, height) => {
    // Keys and timers only count while the view asks for them, so a small window pauses the game.
    if width < columns or height < rows {
      ask_for_room()
      return
    }

    // This beat also keeps the notice about saving up to date.
    if ui.every("notebook", keeper.period) { keeper.catch_up(edit app) }
    if app.list is none { play(edit app) } else { browse(edit app) }
    is_saving = keeper.is_saving(app.number)
    ui.column(padding: ((width - columns) / 2, (height - rows) / 2), () => {
      if app.list is some(list) {
        ui.column(width: :fixed(columns), height: :fixed(rows), padding: (1, 0), () => {
          list_screen.draw(list, is_saving)
        })
      } else {
        game_screen(app, is_saving)
      }
    })

    if app.shows_rules { rules_dialog(edit app) }
  })
}

fn play(edit app: App) {
  keeper.noting_changes(edit app, (edit played) => {
    run_autoplay(edit played)
    handle_keys(edit played)
  })

  if ui.is_pressed(:char('p')) { app.list = keeper.contents() }
  if ui.is_pressed(:char('N')) {
    app.next_peach()
    keeper.resume(edit app)
  }
}

fn browse(edit app: App) {
  edit list = app.list else return
  if is_walk_pressed(:up) { list.go_up() }
  if is_walk_pressed(:down) { list.go_down() }
  if ui.is_pressed(:enter) and list.choice()?.number is some(number) {
    app.deal(number)
    keeper.resume(edit app)
  }

  if ui.is_pressed(:char('p')) or ui.is_pressed(:escape) { app.list = none }
  if ui.is_pressed(:char('q')) { ui.quit() }
}

fn ask_for_room() {
  ui.text(
    "The peach needs {columns} columns and {rows} rows. Enlarge the window, or press q to quit."
  )
  if ui.is_pressed(:char('q')) { ui.quit() }
}

fn rules_dialog(edit app: App) {
  ui.dialog("rules", "Mite on a Peach", width: :fixed(64), () => {
    ui.column(gap: 1, padding: (1, 0), () => {
      ui.text(help.rules)
      ui.label("Any key closes this.", style: dim)
    })
  })

  ui.intercept_keys(event => {
    app.shows_rules = false
    not is_for_terminal(event)
  })
}

table tick_period(autoplay: Autoplay) -> Duration {
  :solving or :replaying(_) => 180ms
  :finishing or :settling   => 30ms
}

fn run_autoplay(edit app: App) {
  autoplay = app.autoplay else return
  if ui.every("autoplay", tick_period(autoplay)) { app.tick() }

  // Any key stops it and does nothing more to the game.
  ui.intercept_keys(event => {
    app.stop_autoplay()
    not is_for_terminal(event) and event is not :key(:char('q'), :plain)
  })
}

// `ui.run` quits, suspends and redraws at these keys, so they always have to reach it.
fn is_for_terminal(event: tui.Event) -> Bool { event is :key(:char('c' | 'z' | 'l'), :ctrl) }

table keys_for(direction: Direction) -> [tui.Key; 3] {
  :up    => [:up, :char('w'), :char('k')]
  :down  => [:down, :char('s'), :char('j')]
  :left  => [:left, :char('a'), :char('h')]
  :right => [:right, :char('d'), :char('l')]
}

fn handle_keys(edit app: App) {
  for direction in Direction.all {
    if is_walk_pressed(direction) { app.walk(direction) }
  }

  for mold in Mold.all {
    if ui.is_pressed(:char(tiles.key_of(mold))) { app.choose(mold) }
  }

  if ui.is_pressed(:char(' ')) { app.plant() }
  if ui.is_pressed(:char('.')) { app.wait() }
  if ui.is_pressed(:char('u')) or is_backspace_pressed() { app.undo() }
  if ui.is_pressed(:enter) { app.let_settle() }
  if ui.is_pressed(:char('V')) { app.show_solution() }
  if ui.is_pressed(:char('B')) { app.show_best() }
  if ui.is_pressed(:char('R')) { app.restart() }
  if ui.is_pressed(:char('?')) { app.shows_rules = true }
  if ui.is_pressed(:char('m')) { app.toggle_map() }
  if ui.is_pressed(:char('q')) { ui.quit() }
}

fn is_walk_pressed(direction: Direction) -> Bool {
  keys_for(direction).any(key => ui.is_pressed(key))
}

// Some terminals send Backspace as Ctrl-H.
fn is_backspace_pressed() -> Bool {
  ui.is_pressed(:backspace) or ui.is_pressed(:char('h'), mods: :ctrl)
}

fn game_screen(app: App, is_saving: Bool) {
  ui.row(height: :fixed(board.rows), gap: 1, () => {
    ui.canvas(width: :fixed(board.columns), draw: (edit frame) => board.draw(edit frame, app))
    ui.column(width: :fill, () => sidebar.draw(app, is_saving))
  })

  ui.label(" {help.advice(app)}", style: bold)
}
