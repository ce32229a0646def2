// The list of the notebook's peaches, and the row that's chosen in it.
import ./notebook { Page }
import ./orchard { well_count }
import ./results { Result, turns_in }

pub type Progress = at_turn(Size) | settled

pub data Row { number: u32, best: Result?, progress: Progress, changed: Moment }

// Returns none if the peach hasn't entered the notebook.
pub fn Row.of(number: u32, page: Page) -> Row? {
  if not page.is_listed { return none }
  progress: Progress = if page.bookmark.is_settled {
    :settled
  } else {
    :at_turn(turns_in(page.bookmark.moves))
  }

  Row { number, best: page.best?.result, progress, changed: page.changed }
}

// How many rows are in view at once.
pub const height = 18

pub type Contents {
  pub readonly rows: List<Row>,  // from the game that changed last
  pub readonly chosen: Size = 0,
  pub readonly top: Size = 0,  // the first row that's in view
}
  // The chosen row is a real one, and is in view.
  claim @chosen < @rows.size or @chosen == 0
  claim @top <= @chosen < @top + height

pub fn Contents.new(take rows: List<Row>) -> Contents {
  rows.sort_by(row => (-row.changed.micros(), row.number))
  Contents { rows }
}

pub fn Contents.choice(self) -> read Row? { @rows.get(@chosen) }

pub fn Contents.go_up(edit self) {
  if @chosen > 0 { @chosen -= 1 }
  if @chosen < @top { @top -= 1 }
}

pub fn Contents.go_down(edit self) {
  if @chosen + 1 < @rows.size { @chosen += 1 }
  if @chosen == @top + height { @top += 1 }
}

pub fn Contents.won_in_full(self) -> Size { @rows.count(row => row.best?.wells == well_count) }
