// The notebook's file, which is all that the game writes.
import io
import settings
import ./notebook { Draft, Notebook }
import ./seal

// Where the notebook couldn't be read or written, and why.
pub data Trouble { message: Text }

// How long to wait for another window to finish saving.
const patience = 2s

// Adds the drafts to whatever the file holds by now, and returns that. With no drafts, this only
// reads. A draft is left out if its peach's page isn't sound, which the keeper finds when it
// reviews the notebook that's returned.
pub fn exchange(drafts: [Draft]) -> Notebook fails Trouble {
  place = folder() catch e { fail Trouble { message: "{e}" } }
  {
    // Reading a pipe would wait for ever.
    if io.stat(file_in(place))?.kind == :pipe { fail io.error(file_in(place), :not_file) }
    if drafts.is_empty() { load(place) } else { save(place, drafts) }
  } catch io.Error(e) {
    fail Trouble { message: e.unquoted() }
  }
}

fn folder() -> Path {
  settings.path("XDG_STATE_HOME/mite")
    else settings.path("HOME/.local/state/mite")
    else fail settings.invalid("HOME", "it isn't set, and nor is XDG_STATE_HOME")
}

fn file_in(place: Path) -> Path { "{place}/notebook" }

// This says where to look, even though the file itself can be read.
pub fn trouble_with_peach(number: u32) -> Trouble {
  place = folder() catch e { return Trouble { message: "{e}" } }
  Trouble { message: "{file_in(place).display()}: what's kept for peach {number} breaks the rules" }
}

fn load(place: Path) -> Notebook {
  contents = io.read(file_in(place)) catch io.Error { reason: :missing, .. } {
    return decoded(place, none)
  }

  decoded(place, contents)
}

fn save(place: Path, drafts: [Draft]) -> Notebook {
  if not io.exists(place) { io.make_folders(place) }

  var stored: Notebook? = none
  io.update(file_in(place), wait: patience, contents => {
    var notebook = decoded(place, contents)
    for draft in drafts { notebook.enter(draft) }
    encoded = seal.encode(notebook)
    stored = notebook
    encoded
  })

  stored else panic("an update calls its function")
}

// Only a missing file counts as an empty notebook, since saving one would erase what's there.
fn decoded(place: Path, contents: [u8]?) -> Notebook {
  saved = contents else return Notebook { pages: Map() }
  seal.decode(saved)
    else fail Trouble { message: "{file_in(place).display()}: it's damaged, or isn't a notebook" }
}
