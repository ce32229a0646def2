// What each key does. A key only counts while the view calls the function that handles it.
import extra/term_ui as ui
import extra/tui
import ./app { App }
import ./grid { Direction }
import ./keeper
import ./peach { Mold }
import ./tiles

pub fn handle_game(edit app: App) {
  for direction in Direction.all {
    if is_walk_pressed(direction) { app.walk(direction) }
  }

  for mold in Mold.all {
    if ui.is_pressed(:char(tiles.key_of(mold))) { app.choose(mold) }
  }

  if ui.is_pressed(:char(' ')) { app.plant() }
  if ui.is_pressed(:char('.')) { app.wait() }
  if ui.is_pressed(:char('u')) or is_backspace_pressed() { app.undo() }
  if ui.is_pressed(:enter) { app.let_settle() }
  if ui.is_pressed(:char('V')) { app.show_solution() }
  if ui.is_pressed(:char('B')) { app.show_best() }
  if ui.is_pressed(:char('R')) { app.restart() }
  if ui.is_pressed(:char('?')) { app.shows_rules = true }
  if ui.is_pressed(:char('m')) { app.toggle_map() }
  handle_quitting()
}

// The keys that leave this game, for the list or the next peach.
pub fn handle_leaving(edit app: App) {
  if ui.is_pressed(:char('p')) { app.list = keeper.contents() }
  if ui.is_pressed(:char('N')) { keeper.go_to(edit app, app.next_number()) }
}

pub fn handle_list(edit app: App) {
  edit list = app.list else return
  if is_walk_pressed(:up) { list.go_up() }
  if is_walk_pressed(:down) { list.go_down() }
  if ui.is_pressed(:enter) and list.choice()?.number is some(number) {
    keeper.go_to(edit app, number)
  }

  if ui.is_pressed(:char('p')) or ui.is_pressed(:escape) { app.list = none }
  handle_quitting()
}

pub fn handle_quitting() {
  if ui.is_pressed(:char('q')) { ui.quit() }
}

// Any key stops what's playing by itself, and does nothing more to the game.
pub fn handle_autoplay(edit app: App) {
  ui.intercept_keys(event => {
    app.stop_autoplay()
    not is_for_terminal(event) and event is not :key(:char('q'), :plain)
  })
}

// Any key closes the rules, and does nothing more to the game.
pub fn handle_rules(edit app: App) {
  ui.intercept_keys(event => {
    app.shows_rules = false
    not is_for_terminal(event)
  })
}

// A suspended program can't save, and mustn't be halfway through a save that others wait for.
pub fn save_before_suspending() {
  ui.intercept_keys(event => {
    if event is :key(:char('z'), :ctrl) { keeper.sync() }
    false
  })
}

// `ui.run` quits, suspends and redraws at these keys, so they always have to reach it.
fn is_for_terminal(event: tui.Event) -> Bool { event is :key(:char('c' | 'z' | 'l'), :ctrl) }

table keys_for(direction: Direction) -> [tui.Key; 3] {
  :up    => [:up, :char('w'), :char('k')]
  :down  => [:down, :char('s'), :char('j')]
  :left  => [:left, :char('a'), :char('h')]
  :right => [:right, :char('d'), :char('l')]
}

fn is_walk_pressed(direction: Direction) -> Bool {
  keys_for(direction).any(key => ui.is_pressed(key))
}

// Some terminals send Backspace as Ctrl-H.
fn is_backspace_pressed() -> Bool {
  ui.is_pressed(:backspace) or ui.is_pressed(:char('h'), mods: :ctrl)
}
