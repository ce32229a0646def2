// Draws what's beside the peach: the score, the best, the pouch, the legend and the keys.
import extra/term_ui as ui
import extra/tui
import ./app { App }
import ./help
import ./peach { Mold }
import ./results { Result }
import ./styles { bold, dim, standing_out }
import ./tiles { Tile }

const key_summary = """
  arrows walk  space plant
  1-4 hold  . wait  u undo
  enter settle  V solution
  R restart   N next peach
  m map   p list    q quit
  """

// With a full pouch, this takes every row that's beside the peach.
pub fn draw(app: App, is_saving: Bool) {
  with_key("MITE ON A PEACH", "? rules")
  ui.label("No. {app.number}, turn {app.game.turn}", style: dim)
  notice = help.notice(is_saving, app.play.counts, app.is_new_best)
  ui.label(notice, style: standing_out, width: :fit)
  ui.label("Wells: {app.outlook.as_planted.score} of {app.game.wells.size}", style: bold)
  ui.label(if app.game.is_over() { "final score" } else { "if she plants no more" }, style: dim)
  best(app.best?.result)
  pouch(app)
  ui.spacer()
  legend()
  what_spores_grow()
  ui.text(key_summary, style: dim)
}

// A heading, with a key that has no room in the summary at the end of its row.
fn with_key(heading: Str, key: Str) {
  ui.row(() => {
    ui.label(heading, style: bold, width: :fill)
    ui.label(key, style: dim)
  })
}

fn best(result: Result?) {
  with_key("Best: {if result is some(held) { help.wells(held) } else { "none yet" }}", "B replay")
  ui.label(if result is some(held) { help.plantings(held) } else { "" }, style: dim)
}

fn pouch(app: App) {
  ui.label("Pouch    if planted here", style: bold)
  for mold in Mold.all {
    count = app.game.pouch.count(carried => carried == mold)
    if count == 0 { continue }
    preview = app.outlook.previews.get(mold)
    wells = if preview is some(forecast) {
      forecast.score.with_noun("well", "wells")
    } else {
      "can't"
    }

    name = "{mold.name} x{count}"
    beside(tiles.spore(mold), name.pad_end(13) + wells.pad_start(8), tui.Style {
      reverse: app.play.in_hand == mold,
    })
  }

  if app.game.pouch.is_empty() { ui.label("empty", style: dim) }
}

fn legend() {
  pairs = [
    ((tiles.mite, "mite"), (tiles.nest, "nest")),
    ((tiles.reached_well, "well"), (tiles.missed_well, "missed well")),
    ((tiles.road, "road"), (tiles.cut_off_road, "cut off")),
    ((tiles.colony(:blue), "mold"), (tiles.bruised_skin, "bruise")),
  ]

  for (left, right) in pairs {
    ui.row(() => {
      ui.column(width: :fixed(10), () => beside(left.0, left.1))
      beside(right.0, right.1)
    })
  }
}

fn what_spores_grow() {
  for molds in Mold.all.chunks(2) {
    ui.row(gap: 2, () => {
      for mold in molds {
        runs = [run_of(tiles.spore(mold)), tui.Run { text: " grows " }, run_of(tiles.colony(mold))]
        ui.styled_text(runs, wraps: false)
      }
    })
  }
}

fn run_of(tile: Tile) -> tui.Run { tui.Run { text: tile.marks, style: tile.style() } }

fn beside(tile: Tile, text: Str, style: tui.Style = tui.Style {}) {
  runs = [run_of(tile), tui.Run { text: " " }, tui.Run { text, style }]
  ui.styled_text(runs, wraps: false)
}
