// A window that runs the view with no terminal, for the tests of the keys and the screen.
import extra/term_ui as ui
import extra/tui
import ./app { App }
import ./keeper
import ./samples { Sample }
import ./view

// The keys that act on a game, with each way that a terminal can send them.
pub table Keystroke | sent_as: List<Text> {
  up                | ["w", "k", "\x1b[A", "\x1bOA"]
  down              | ["s", "j", "\x1b[B", "\x1bOB"]
  left              | ["a", "h", "\x1b[D", "\x1bOD"]
  right             | ["d", "l", "\x1b[C", "\x1bOC"]
  hold              | ["1"]
  plant             | [" "]
  wait              | ["."]
  undo              | ["u", "\x7f", "\x08"]
  settle            | ["\r", "\x1bOM"]
  restart           | ["R"]
  solution          | ["V"]
  best              | ["B"]
  map               | ["m"]
  rules             | ["?"]
  quit              | ["q"]
}

pub fn Keystroke.typed(self) -> Text { @sent_as[0] }

pub data Window { app: App, session: ui.Session }

// Deals a peach afresh, whatever the notebook has.
pub fn Window.new(number: u32 = 77, size: (Int, Int) = (80, 24)) -> Window {
  Window { app: App.new(number), session: ui.Session.new(size) }
}

// Opens peach 77 in a new window, as the notebook has it.
pub fn Window.reopened() -> Window {
  Window { app: keeper.start_on(77), session: ui.Session.new((80, 24)) }
}

pub fn Window.frame(edit self) -> tui.Frame {
  @session.render((edit provider) => with ui.View = edit provider { view.show(edit @app) })
}

// Types the keys, and returns the text on the screen.
pub fn Window.press(edit self, keys: Str) -> Text {
  @session.send_keys(keys)
  @frame().text()
}

// Esc can't be typed as a byte, since that's only known to be a key once some time has passed.
pub fn Window.escape(edit self) -> Text {
  @session.send_event(:key(:escape, :plain))
  @frame().text()
}

// Like `ui.run`, this draws as soon as the size changes.
pub fn Window.resize(edit self, size: (Int, Int)) -> Text {
  @session.resize(size)
  @frame().text()
}

// Whatever plays by itself takes one step in each beat.
pub const beat = 180ms

pub fn Window.wait(edit self, time: Duration) {
  for _ in 0..time.ms() / beat.ms() {
    @session.advance(beat)
    _ = @frame()
  }
}

// Lets whatever is playing by itself finish.
pub fn Window.watch(edit self) -> Text {
  while @app.autoplay is not none { @wait(beat) }
  @frame().text()
}

pub table Spell | beats: Int {
  no_time       | 0
  one_move      | 1
  a_while       | 20
  to_the_end    | 300
}

// Presses a key that starts the peach playing by itself, and stops that after a spell.
pub fn Window.watch_for(edit self, key: Str, spell: Spell) {
  _ = @press(key)
  for _ in 0..spell.beats {
    if @app.autoplay is not none { @wait(beat) }
  }

  _ = @press("x")
}

// Plays one of the sample games, and lets it settle.
pub fn Window.play(edit self, sample: Sample) -> Text {
  _ = @press("{sample.keys}\r")
  text = @watch()
  expect sample.has_settled_on(text)
  text
}
