// The proof that a game comes back as it was left. It's written as a visit, which nothing has to
// run.
part of app

pub fn comes_back(left: App, changed: Moment) -> Bool {
  claim result

  page = left.page(changed)
  var back = App.new(left.number)
  if not page.is_sound(back.layout()) { return false }
  back.resume(page)

  // The history is what she can undo.
  back.game == left.game
    and back.history == left.history
    and back.in_hand == left.in_hand
    and back.counts == left.counts
    and back.best == left.best
    and back.autoplay is none
}
