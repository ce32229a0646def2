// The notebook's file, which is all that the game writes.
import bytes
import io
import settings
import ./notebook { Draft, Notebook }

// Where the notebook couldn't be read or written, and why.
pub data Trouble { message: Text }

// How long to wait for another window to finish saving.
const patience = 2s

// What the file holds, and which drafts were left out because their peaches' pages aren't sound.
pub data Stored { notebook: Notebook, refused: List<u32> = [] }

// Adds the drafts to whatever the file holds by now. With no drafts, this only reads.
pub fn exchange(drafts: [Draft]) -> Stored fails Trouble {
  place = folder() catch e { fail Trouble { message: "{e}" } }
  {
    // Reading a pipe would wait for ever.
    if io.stat(file_in(place))?.kind == :pipe { fail io.error(file_in(place), :not_file) }
    if drafts.is_empty() { load(place) } else { save(place, drafts) }
  } catch io.Error(e) {
    fail Trouble { message: e.unquoted() }
  }
}

fn folder() -> Path {
  settings.path("XDG_STATE_HOME/mite")
    else settings.path("HOME/.local/state/mite")
    else fail settings.invalid("HOME", "it isn't set, and nor is XDG_STATE_HOME")
}

fn file_in(place: Path) -> Path { "{place}/notebook" }

// This says where to look, even though the file itself can be read.
pub fn trouble_with_peach(number: u32) -> Trouble {
  place = folder() catch e { return Trouble { message: "{e}" } }
  Trouble { message: "{file_in(place).display()}: what's kept for peach {number} breaks the rules" }
}

fn load(place: Path) -> Stored {
  contents = io.read(file_in(place)) catch io.Error { reason: :missing, .. } {
    return Stored { notebook: decoded(place, none) }
  }

  Stored { notebook: decoded(place, contents) }
}

fn save(place: Path, drafts: [Draft]) -> Stored {
  if not io.exists(place) { io.make_folders(place) }

  var stored: Stored? = none
  io.update(file_in(place), wait: patience, contents => {
    var notebook = decoded(place, contents), refused = List<u32>()
    for draft in drafts {
      if not notebook.enter(draft) { refused.push(draft.number) }
    }

    encoded = bytes.encode(notebook)
    stored = Stored { notebook, refused }
    encoded
  })

  stored else panic("an update calls its function")
}

// Only a missing file counts as an empty notebook, since saving one would erase what's there.
fn decoded(place: Path, contents: [u8]?) -> Notebook {
  saved = contents else return Notebook { pages: Map() }
  bytes.try_decode<Notebook>(saved)
    else fail Trouble { message: "{file_in(place).display()}: it's damaged, or isn't a notebook" }
}
