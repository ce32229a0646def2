// Keeps the notebook in step with play. A change is noted in memory at once, and a task saves it
// soon afterward, so that walking never waits for the disk. If the file loses any of an opened
// peach's page, that's saved again.
import semaphore { Semaphore }
import tasks
import ./app { App }
import ./contents { Contents, Row }
import ./game { Layout }
import ./notebook { Draft, Notebook, Page }
import ./storage { Trouble }

// How often drafts are saved, and other windows' changes are read. Being killed should lose less
// than a second of play, and this leaves the rest of that second for the disk.
pub const period = 250ms

// What this window knows of the notebook.
type Knowledge {
  stored: Notebook = Notebook { pages: Map() },  // as the file last was
  opened: Map<u32, Layout> = Map(),              // the peaches whose pages it looks after
  drafts: Map<u32, Draft> = Map(),               // what the file doesn't have
  refused: Set<u32> = Set(),                     // peaches whose pages in the file aren't sound
  trouble: Trouble? = none,                      // why the last exchange failed
  was_read: Bool = false,
}

shared port Known = Knowledge {
  note,
  page,
  open,
  rows,
  unsaved,
  update,
  report,
  has_given_up,
  is_saving,
  trouble_so_far,
}

default Known = Knowledge {}

// Exchanges take turns, so that an older answer can't replace a newer one.
pub shared port Turns = Semaphore

fn Knowledge.note(edit self, take draft: Draft) {
  // A change is later than all that came before it, even if the clock has been set back.
  for _, page in @stored.pages {
    draft.page.changed = max(draft.page.changed, page.changed + 1us)
  }

  for _, other in @drafts {
    draft.page.changed = max(draft.page.changed, other.page.changed + 1us)
  }

  if edit @drafts.get(draft.number) is some(earlier) {
    earlier.page.absorb(draft.page)
  } else {
    @drafts[draft.number] = draft
  }
}

fn Knowledge.page(self, number: u32) -> Page? {
  draft = @drafts.get(number)
  if @refused.has(number) { return draft?.page }
  var page = copy (@stored.pages.get(number) else return draft?.page)
  if draft is some(unsaved) { page.absorb(unsaved.page) }
  page
}

// A page can only be judged once its peach has been dealt.
fn Knowledge.open(edit self, number: u32, layout: Layout) -> Page? {
  @opened[number] = layout
  @judge(number, copy @stored.pages.get(number))
  @page(number)
}

// Refuses an opened peach if this page of the file's breaks the rules, and otherwise forgives it.
// Playing a page through is slow, so that's skipped if it's one that's `trusted` already.
fn Knowledge.judge(edit self, number: u32, page: read Page?, trusted: Page? = none) {
  if page is some(kept) and kept != trusted and not kept.is_sound(@opened[number]) {
    @refused.add(number)
  } else {
    _ = @refused.swap_remove(number)
  }
}

fn Knowledge.rows(self) -> List<Row> {
  numbers = Set.of(@stored.pages.keys() + @drafts.keys())
  numbers.filter_map(number => Row.of(number, try @page(number)))
}

fn Knowledge.unsaved(self) -> List<Draft> {
  @drafts.values().filter(draft => not @refused.has(draft.number))
}

// Takes in what the file holds now. Returns true if there's something to put back.
fn Knowledge.update(edit self, saved: [Draft], take stored: Notebook) -> Bool {
  var must_put_back = false
  for number in @opened.keys() {
    if @review(number, stored) { must_put_back = true }
  }

  @stored = stored
  @was_read = true
  if not must_put_back { @trouble = none }

  // She may have played on during the save.
  for draft in saved {
    if @drafts.get(draft.number) == draft and not @refused.has(draft.number) {
      _ = @drafts.swap_remove(draft.number)
    }
  }

  must_put_back
}

// Looks at what has become of an opened peach's page. Returns true if it has to be put back.
fn Knowledge.review(edit self, number: u32, stored: Notebook) -> Bool {
  before: read Page? = @stored.pages.get(number)
  now: read Page? = stored.pages.get(number)
  if now == before { return false }
  is_lost = has_lost(before, now)

  // Judging can change both of these, so they come first.
  (known, was_refused) = (@page(number), @refused.has(number))
  @judge(number, now, trusted: known)
  page = known else return false

  // While a peach is refused, a draft is all that holds its game. That's saved once it's forgiven.
  must_put_back = is_lost or @refused.has(number) or was_refused

  // This doesn't go through `note`, since the game has to keep the time that it had.
  if must_put_back {
    @drafts[number] = Draft { number, layout: @opened[number], page }
  }

  must_put_back
}

// Says whether the file has lost some or all of a page that it had.
fn has_lost(before: read Page?, now: read Page?) -> Bool {
  earlier = before else return false
  page = now else return true
  page.lacks(earlier)
}

fn Knowledge.report(edit self, take trouble: Trouble) { @trouble = trouble }

// If the notebook couldn't be read at the start, every peach starts afresh. Should it turn out to
// be readable later, saving those games would overwrite ones that she never saw.
fn Knowledge.has_given_up(self) -> Bool { @trouble is not none and not @was_read }

fn Knowledge.is_saving(self, number: u32) -> Bool { @trouble is none and not @refused.has(number) }

fn Knowledge.trouble_so_far(self) -> (Trouble?, u32?) { (@trouble, @refused.keys().min()) }

// Saves what hasn't been saved, and reads what other windows have.
pub fn sync() {
  if Known.has_given_up() { return }
  semaphore.with_permit(Turns, () => {
    // What the first exchange finds missing, the second puts back.
    for _ in 0..2 {
      drafts = Known.unsaved()
      stored = storage.exchange(drafts) catch trouble { return Known.report(trouble) }
      if not Known.update(drafts, stored) { return }
    }
  }) catch _ {}  // The program is ending, and main syncs once more.
}

pub fn keep_syncing() {
  while tasks.sleep(period) is :woke { sync() }
}

// Runs something that she does to this peach, and notes the game if that changes it. That includes
// a game at turn 0, whose page isn't listed (see `Page.is_listed`).
pub fn noting_changes(edit app: App, play: fn(edit App)) {
  before = app.bookmark()
  play(edit app)
  if app.bookmark() == before { return }
  Known.note(Draft { number: app.number, layout: app.layout(), page: app.page(Clock.now()) })

  // Another window may have just done better, so find out before this is announced.
  if app.is_new_best {
    sync()
    catch_up(edit app)
  }
}

// Takes up a best that another window has set on this peach.
pub fn catch_up(edit app: App) {
  if Known.page(app.number)?.best is some(best) { app.learn_best(best) }
}

// Deals the window's first peach, with the game that the notebook has kept for it.
pub fn start_on(number: u32) -> App {
  var app = App.new(number)
  resume(edit app)
  app
}

// Goes to another peach, and takes up the game that the notebook has kept for it.
pub fn go_to(edit app: App, number: u32) {
  app.deal(number)
  resume(edit app)
}

fn resume(edit app: App) {
  sync()

  // allow(slow-guard): It replays the page's game, its cleared game and its best, but only when a
  // peach is opened.
  if Known.open(app.number, app.layout()) is some(page) { app.resume(page) }
}

pub fn contents() -> Contents {
  sync()
  Contents.new(Known.rows())
}

// The peach whose game changed last, unless that has settled.
pub fn unfinished() -> u32? {
  latest = try contents().rows.first()
  if latest.progress == :settled { none } else { latest.number }
}

pub fn is_saving(number: u32) -> Bool { Known.is_saving(number) }

// Says where and why something isn't being saved.
pub fn trouble() -> Trouble? {
  (failure, refused) = Known.trouble_so_far()
  failure else refused.map(number => storage.trouble_with_peach(number))
}
