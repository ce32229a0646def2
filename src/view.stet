// Puts the screen together, and decides which keys and timers count at each moment.
import extra/term_ui as ui
import ./app { App }
import ./board
import ./contents { Contents }
import ./help
import ./keeper
import ./keys
import ./list_screen
import ./sidebar
import ./styles { bold, dim }
import ./timers

const columns = 80
const rows = 24

// This runs again after every key or timer, so change the state only inside a handler, such as
// `if ui.is_pressed(…)` or `if ui.every(…)`.
pub fn show(edit app: App) {
  keys.save_before_suspending()
  ui.with_size((width, height) => {
    // Keys and timers only count while the view asks for them, so a small window pauses the game.
    if width < columns or height < rows {
      ask_for_room()
      keys.handle_quitting()
      return
    }

    timers.follow_notebook(edit app)
    if app.list is none { play(edit app) } else { keys.handle_list(edit app) }

    is_saving = keeper.is_saving(app.number)
    ui.column(padding: ((width - columns) / 2, (height - rows) / 2), () => {
      if app.list is some(list) { draw_list(list, is_saving) } else { draw_game(app, is_saving) }
    })

    if app.shows_rules {
      draw_rules()
      keys.handle_rules(edit app)
    }
  })
}

fn play(edit app: App) {
  keeper.noting_changes(edit app, (edit played) => {
    if played.autoplay is some(autoplay) {
      timers.run_autoplay(edit played, autoplay)
      keys.handle_autoplay(edit played)
    }

    keys.handle_game(edit played)
  })

  // Leaving a game doesn't change it, so there's nothing to note.
  keys.handle_leaving(edit app)
}

fn ask_for_room() {
  ui.text(
    "The peach needs {columns} columns and {rows} rows. Enlarge the window, or press q to quit."
  )
}

fn draw_game(app: App, is_saving: Bool) {
  ui.row(height: :fixed(board.rows), gap: 1, () => {
    ui.canvas(width: :fixed(board.columns), draw: (edit frame) => board.draw(edit frame, app))
    ui.column(width: :fill, () => sidebar.draw(app, is_saving))
  })

  ui.label(" {help.advice(app)}", style: bold)
}

fn draw_list(list: Contents, is_saving: Bool) {
  ui.column(width: :fixed(columns), height: :fixed(rows), padding: (1, 0), () => {
    list_screen.draw(list, is_saving)
  })
}

fn draw_rules() {
  ui.dialog("rules", "Mite on a Peach", width: :fixed(64), () => {
    ui.column(gap: 1, padding: (1, 0), () => {
      ui.text(help.rules)
      ui.label("Any key closes this.", style: dim)
    })
  })
}
