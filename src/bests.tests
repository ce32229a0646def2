// Which game becomes the best, and how B plays it again.
import ./samples { Sample, four, poor, quick, slow }
import ./view
import ./window { Window, beat }

with view

test "a better game is announced and shown, and a worse one or a tie isn't" {
  var window = Window.new()
  for sample in [poor, four, slow, quick] {
    text = window.play(sample)
    expect text.contains("new best") and sample.is_best_on(text)
    expect not window.press("R").contains("new best")
  }

  for sample in [four, quick] {
    text = window.play(sample)
    expect not text.contains("new best") and quick.is_best_on(text)
    _ = window.press("R")
  }
}

test "a game has no result until it settles, and then undoing and restarting leave the best" {
  var window = Window.new()
  expect window.press(poor.keys + ".".repeat(193)).contains("Best: none yet")
  expect window.press(".").contains("new best")
  for key in "uuR".chars {
    text = window.press("{key}")
    expect poor.is_best_on(text) and not text.contains("new best")
  }

  expect window.press("N").contains("Best: none yet")
}

test "doing nothing is a result too" {
  var window = Window.new()
  text = window.press(".".repeat(218))
  expect text.contains("Best: 0 wells") and text.contains("0 plantings by turn 0")
}

test "with no best, B only says so" {
  var window = Window.new()
  (counts, keys) = each((true, "ss"), (true, "ssddd"), (false, "ss"), (false, ".".repeat(218)))
  if not counts { window.watch_for("V", :one_move) }
  _ = window.press(keys)
  before = copy window.app
  expect window.press("B").contains("There's no best")
  window.wait(1s)
  app = window.app
  expect app.game == before.game
    and app.play.in_hand == before.play.in_hand
    and app.play.counts == before.play.counts
  expect not window.press("u").contains("There's no best")
}

test "B restarts and plays my best game, which is no new best" {
  var window = Window.new()
  sample = each(quick, four)
  _ = window.play(sample)
  best = copy window.app.game
  if each(false, true) { window.watch_for("V", :one_move) } else { _ = window.press("Rss") }
  expect window.press("B").contains("No. 77, turn 0")
  text = window.watch()
  expect sample.has_settled_on(text) and window.app.game == best
  expect sample.is_best_on(text) and not text.contains("new best") and not text.contains("count")
}

test "if I take over from my best game, it's my own, even after V" {
  var window = Window.new()
  _ = window.play(poor)
  window.watch_for("V", :one_move)
  _ = window.press("B")
  window.wait(beat * 5)
  expect window.press("s").contains("No. 77, turn 5") and window.app.autoplay is none
  text = window.play(Sample { ..four, keys: four.keys[5..] })
  expect text.contains("new best") and four.is_best_on(text)
}
