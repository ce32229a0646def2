// The list of the notebook's peaches, and opening a game from it.
import ./notebook { Draft }
import ./samples { fills_the_pouch, poor, quick }
import ./storage
import ./view
import ./window { Window }

with view

// The lines that have anything on them, with one space between words.
fn lines_of(text: Str) -> List<Text> {
  text.lines().map(line => line.words().list().join(" ")).filter(line => not line.is_empty())
}

test "the list has the peaches that I've played, from the latest, and Enter opens one" {
  var window = Window.new()
  _ = window.play(quick)
  list = window.press("NwwNp")
  expect lines_of(list) == [
    "NOTEBOOK: 2 peaches, 1 won in full",
    "Peach Best Game",
    "> No. 78 no best turn 2",
    "No. 77 7 wells, 3 plantings by turn 26 settled",
    "up/down choose enter open p or esc close q quit",
  ]

  expect window.press("R") == list
  text = window.press("s\r")
  expect quick.has_settled_on(text) and quick.is_best_on(text) and not text.contains("new best")
  expect window.press("N").contains("No. 78, turn 2")
}

test "a peach stays in the list after a restart, and only a best of seven wells is won in full" {
  var window = Window.new()
  _ = window.play(poor)
  expect lines_of(window.press("Rp"))[..3] == [
    "NOTEBOOK: 1 peach, 0 won in full",
    "Peach Best Game",
    "> No. 77 2 wells, 1 planting by turn 5 turn 0",
  ]
}

test "one step or wait puts a peach in the list, even if it's undone at once" {
  var window = Window.new()
  expect window.press(each("s", ".") + "up").contains("1 peach, 0 won in full")
}

test "V alone doesn't put a peach in the list, and the game still counts" {
  var window = Window.new()
  list = window.press("Vxp")
  expect list.contains("0 peaches, 0 won in full") and window.press("sw\r") == list
  expect Window.reopened().app.play.counts
}

test "in the list, p and Esc close it, q quits, and no key but Enter touches the game" {
  var window = Window.new()
  before = window.press("ssddd")
  app = copy window.app
  list = window.press("p")
  for byte in 0..128 {
    key = "{Char(u8(byte))}"
    if key is "\x03" | "\x1a" | "\x1b" | "\r" | "\n" { continue }
    var typed = copy window
    expect typed.press(key) == if key == "p" { before } else { list }
    expect typed.session.has_quit() == (key == "q")
    typed.app.list = none
    expect typed.app == app
  }

  expect window.escape() == before and window.app == app
}

test "the list scrolls with the keys that walk, and stops at each end" {
  var window = Window.new()
  _ = window.press("s")
  _ = storage.exchange(List.filled_by(40, age => Draft {
    number: u32(4_294_967_295 - age),
    layout: window.app.layout(),
    page: window.app.page(Moment.from_seconds(40 - age)),
  }))

  (up, down) = each(("w", "s"), ("k", "j"), ("\x1b[A", "\x1b[B"))
  top = window.press("p")
  expect top.contains("41 peaches") and window.press(up) == top and top.contains("> No. 77 ")
  for age in 0..40 {
    expect window.press(down).contains("> No. {4_294_967_295 - age} ")
  }

  bottom = window.frame().text()
  expect window.press(down) == bottom and bottom.count("No. ") == 18 and bottom.contains("q quit")
  _ = window.resize((60, 20))
  expect window.resize((80, 24)) == bottom
  expect window.press(up.repeat(40)) == top
}

test "a game comes back from the list as I left it, with the map as I have it" {
  var window = Window.new()
  keys = each("ssddd", "ssddd1", "ssddd s", "ssddd..", "ss", fills_the_pouch + "2")
  if keys == "ss" { window.watch_for("V", :one_move) }
  left = window.press("m{keys}")
  app = copy window.app
  expect window.press("Nwps\r") == left and window.app == app
}

test "with no notebook to write in, games still last until I quit" {
  Fs.files["home"] = []
  var window = Window.new()
  _ = window.play(poor)
  list = window.press("Nwp")
  expect list.contains("2 peaches") and list.contains("The notebook isn't saving")
  text = window.press("s\r")
  expect poor.has_settled_on(text) and poor.is_best_on(text)
}
