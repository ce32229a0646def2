import system { FakeDisk }
import ./app { App }
import ./notebook { Page }
import ./old_notebooks
import ./samples { at_home }

with Env = at_home(), Fs, Disk, FileInfo, FileControl = FakeDisk.new()

const file = "home/.local/state/mite/notebook"

fn draft(number: u32, turns: Int) -> Draft {
  var app = App.new(number)
  for _ in 0..turns { app.wait() }
  Draft { number, layout: app.layout(), page: app.page(Moment.from_seconds(turns)) }
}

test "the notebook is under XDG_STATE_HOME, or else under the home folder, and nothing else is" {
  (state, expected) =
    each<(Text?, Text)>((none, file), ("", file), ("state", "state/mite/notebook"))
  if state is some(name) { Env.vars["XDG_STATE_HOME"] = name }
  expect exchange([]).pages.is_empty() and Fs.files.is_empty()
  _ = exchange([draft(1, 3)])
  expect Fs.files.keys() == [expected]
}

test "what's saved is read back, beside what was there" {
  (first, second) = (draft(1, 3), draft(77, 218))
  _ = exchange([first])
  saved = exchange([second])
  expect saved.pages == Map.of_pairs([(1, first.page), (77, second.page)])
  expect exchange([]) == saved
}

test "a notebook from before there were cleared games still opens, and can be added to" {
  Fs.files[file] = old_notebooks.with_no_cleared_games()
  pages = exchange([]).pages
  var app = App.new(77)
  app.resume(pages[77])
  expect app.game.turn == 5 and app.play.in_hand == :blue and pages[77].bookmark.cleared is none
  expect not pages[78].bookmark.counts

  added = draft(1, 3)
  _ = exchange([added])
  expect exchange([]).pages == Map.of_pairs([(77, pages[77]), (78, pages[78]), (1, added.page)])
}

test "a file that can't be read is never overwritten" {
  _ = exchange([draft(1, 3)])
  whole = copy Fs.files[file]
  drafts = [draft(1, 4)]
  for damaged in [copy "junk".bytes, whole + [0]]
      + List.filled_by(whole.size, n => copy whole[..n]) {
    Fs.files[file] = damaged
    expect exchange([]) fails Trouble { message: "{file}: it's damaged, or isn't a notebook" }
    expect exchange(drafts) fails Trouble { .. }
    expect Fs.files.keys() == [file] and Fs.files[file] == damaged
  }
}

type Pages = List<(u32, Page)> where it.size <= 3

fn expect_every_changed_bit_to_show(drafts: [Draft]) {
  whole = copy Fs.files[file]
  for at in 0..whole.size {
    for bit in 0..8 {
      var damaged = copy whole
      damaged[at] ^= 1 << bit
      Fs.files[file] = damaged
      expect exchange(drafts) fails Trouble { message: "{file}: it's damaged, or isn't a notebook" }
      expect Fs.files[file] == damaged
    }
  }
}

test "whatever has been saved, any one changed bit makes the notebook damaged" (pages: Pages) {
  first = draft(77, 2)
  _ = exchange([first] + pages.map(((number, page)) => Draft { ..first, number, page }))
  expect_every_changed_bit_to_show([])
}

test "an older notebook is left as it is until it's saved, and then any changed bit shows" {
  older = old_notebooks.with_no_cleared_games()
  Fs.files[file] = older
  _ = exchange([])
  expect Fs.files[file] == older
  _ = exchange([draft(1, 3)])
  expect_every_changed_bit_to_show([draft(1, 4)])
}

test "a power cut during a save leaves the old notebook or the new" {
  before = exchange([draft(1, 3), draft(5, 3)])
  newer = draft(1, 4)
  var after = copy before
  after.pages[1] = newer.page

  Disk.power_loss_after = each(0..12)
  _ = exchange([newer]) catch _ {}
  Disk.restart(each(0..4))
  expect [before, after].has(exchange([]))
  expect exchange([newer]) == after
}

test "it says so if there's no home" {
  Env.vars.clear()
  _ = exchange([]) catch trouble {
    expect trouble.message.contains("HOME")
    return
  }

  expect false
}
