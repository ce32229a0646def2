// Draws the list of the notebook's peaches.
import extra/term_ui as ui
import extra/tui
import ./contents { Contents, Row }
import ./help
import ./styles { bold, dim, standing_out }

pub fn draw(list: Contents, is_saving: Bool) {
  count = list.rows.size.with_noun("peach", "peaches")
  ui.label("NOTEBOOK: {count}, {list.won_in_full()} won in full", style: bold)
  ui.label(help.saving_notice(is_saving), style: standing_out, width: :fit)
  ui.label(in_columns(" ", "Peach", "Best", "Game"), style: dim)
  for index in list.top..min(list.top + contents.height, list.rows.size) {
    draw_row(list.rows[index], index == list.chosen)
  }

  if list.rows.is_empty() {
    ui.label("  A peach is entered here with her first step or wait on it.")
  }

  ui.spacer()
  ui.label("up/down choose   enter open   p or esc close   q quit", style: dim)
}

fn draw_row(row: Row, is_chosen: Bool) {
  result = if row.best is some(held) {
    "{help.wells(held)}, {help.plantings(held)}"
  } else {
    "no best"
  }

  progress = if row.progress is :at_turn(turn) { "turn {turn}" } else { "settled" }
  line = in_columns(if is_chosen { ">" } else { " " }, "No. {row.number}", result, progress)
  ui.label(line, style: tui.Style { reverse: is_chosen })
}

fn in_columns(mark: Str, peach: Str, result: Str, progress: Str) -> Text {
  "{mark} {peach.pad_end(16)}{result.pad_end(38)}{progress}"
}
