// Reads the parts of a screen, as a player would.
import extra/tui
import ./board
import ./grid { Spot }
import ./peach { Mold }

pub fn board_of(text: Str) -> List<Text> {
  text.lines()[..board.rows].map(line => line.pad_end(80).first_bytes(board.columns))
}

// Returns the text that's beside the peach, a line for each row.
pub fn sidebar_of(text: Str) -> List<Text> {
  text.lines()[..board.rows].map(line => {
    var rest = ""
    for letter in line.pad_end(80).char_list()[board.columns..] { rest.push_char(letter) }
    rest.trim()
  })
}

pub fn bottom_line(text: Str) -> Text { text.lines()[board.rows].trim() }

// The turn of the game that the bottom line offers to bring back.
pub fn offer_on(text: Str) -> Int? {
  line = (try text.lines().last()).trim()
  turn = try line.strip_prefix("u brings back the game that you cleared at turn ")
  turn.trim_suffix(".").to_int()
}

pub fn holds_blue_at_turn_5(text: Str) -> Bool {
  ["No. 77, turn 5", "Space plants the blue spore", "blue x1       2 wells"].all(
    part => text.contains(part)
  )
}

// Returns the two marks that start here, in the style of the first.
pub fn cell_at(frame: tui.Frame, column: Int, row: Int) -> tui.Run {
  letters = frame.runs()[row].flat_map(run => run.text.char_list().map(c => (c, run.style)))
  tui.Run { text: "{letters[column].0}{letters[column + 1].0}", style: letters[column].1 }
}

pub fn cell_on_map(frame: tui.Frame, spot: Spot) -> tui.Run {
  cell_at(frame, 1 + 2 * (spot % 26), 1 + spot / 26)
}

// How a mold's spore and its colony look.
pub data Looks { spore: tui.Run, colony: tui.Run }

// Reads them from the sidebar, as a player would.
pub fn paired_in(frame: tui.Frame, mold: Mold) -> Looks? {
  for row, line in frame.text().lines() {
    (left, some(_)) = line.cut_text("*{Int(mold) + 1} grows ") else continue
    column = left.char_count()
    return Looks { spore: cell_at(frame, column, row), colony: cell_at(frame, column + 9, row) }
  }

  none
}
