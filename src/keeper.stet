// Keeps the notebook in step with play. A change is noted in memory at once, and a task saves it
// soon afterward, so that walking never waits for the disk.
import semaphore { Semaphore }
import tasks
import ./app { App }
import ./contents { Contents, Row }
import ./game { Layout }
import ./notebook { Draft, Notebook, Page }
import ./storage { Stored, Trouble }

// How often drafts are saved, and other windows' changes are read. Being killed may lose a second
// of play at most, which has to cover the time that saving takes too.
pub const period = 250ms

// What this window knows of the notebook.
type Knowledge {
  stored: Notebook = Notebook { pages: Map() },  // as the file last was
  drafts: Map<u32, Draft> = Map(),               // what the file doesn't have yet
  refused: Set<u32> = Set(),                     // peaches whose pages in the file aren't sound
  trouble: Trouble? = none,                      // why the last exchange failed
  was_read: Bool = false,
}

shared port Known = Knowledge {
  note,
  page,
  open,
  rows,
  unsaved,
  update,
  report,
  has_given_up,
  is_saving,
  trouble_so_far,
}

default Known = Knowledge {}

// Exchanges take turns, so that an older answer can't replace a newer one.
pub shared port Turns = Semaphore

fn Knowledge.note(edit self, take draft: Draft) {
  // A change is later than all that came before it, even if the clock has been set back.
  for _, page in @stored.pages {
    draft.page.changed = max(draft.page.changed, page.changed + 1us)
  }

  for _, other in @drafts {
    draft.page.changed = max(draft.page.changed, other.page.changed + 1us)
  }

  if edit @drafts.get(draft.number) is some(earlier) {
    earlier.page.absorb(draft.page)
  } else {
    @drafts[draft.number] = draft
  }
}

fn Knowledge.page(self, number: u32) -> Page? {
  draft = @drafts.get(number)
  if @refused.has(number) { return draft?.page }
  var page = copy (@stored.pages.get(number) else return draft?.page)
  if draft is some(unsaved) { page.absorb(unsaved.page) }
  page
}

// A page can only be checked once its peach has been dealt.
fn Knowledge.open(edit self, number: u32, layout: Layout) -> Page? {
  if @stored.pages.get(number) is some(page) and not page.is_sound(layout) { @refused.add(number) }
  @page(number)
}

fn Knowledge.rows(self) -> List<Row> {
  numbers = Set.of(@stored.pages.keys() + @drafts.keys())
  numbers.filter_map(number => Row.of(number, try @page(number)))
}

fn Knowledge.unsaved(self) -> List<Draft> {
  @drafts.values().filter(draft => not @refused.has(draft.number))
}

fn Knowledge.update(edit self, saved: [Draft], take stored: Stored) {
  @refused.extend(stored.refused)
  @stored = take stored.notebook
  @trouble = none
  @was_read = true

  // She may have played on during the save.
  for draft in saved {
    if @drafts.get(draft.number) == draft and not @refused.has(draft.number) {
      _ = @drafts.swap_remove(draft.number)
    }
  }
}

fn Knowledge.report(edit self, take trouble: Trouble) { @trouble = trouble }

// If the notebook couldn't be read at the start, every peach starts afresh. Should it turn out to
// be readable later, saving those games would overwrite ones that she never saw.
fn Knowledge.has_given_up(self) -> Bool { @trouble is not none and not @was_read }

fn Knowledge.is_saving(self, number: u32) -> Bool { @trouble is none and not @refused.has(number) }

fn Knowledge.trouble_so_far(self) -> (Trouble?, u32?) { (@trouble, @refused.keys().min()) }

// Saves what hasn't been saved, and reads what other windows have.
pub fn sync() {
  if Known.has_given_up() { return }
  semaphore.with_permit(Turns, () => {
    drafts = Known.unsaved()
    stored = storage.exchange(drafts) catch trouble { return Known.report(trouble) }
    Known.update(drafts, stored)
  }) catch _ {}  // The program is ending, and main syncs once more.
}

pub fn keep_syncing() {
  while tasks.sleep(period) is :woke { sync() }
}

// Runs something that she does to this peach, and notes the game if that changes it.
pub fn noting_changes(edit app: App, play: fn(edit App)) {
  before = app.bookmark()
  play(edit app)
  if app.bookmark() == before { return }
  Known.note(Draft { number: app.number, layout: app.layout(), page: app.page(Clock.now()) })

  // Another window may have just done better, so find out before this is announced.
  if app.is_new_best {
    sync()
    catch_up(edit app)
  }
}

// Takes up a best that another window has set on this peach.
pub fn catch_up(edit app: App) {
  if Known.page(app.number)?.best is some(best) { app.learn_best(best) }
}

// Brings back the game on a peach that has just been dealt.
pub fn resume(edit app: App) {
  sync()

  // allow(slow-guard): It replays two games, once for each peach that's opened.
  if Known.open(app.number, app.layout()) is some(page) { app.resume(page) }
}

pub fn contents() -> Contents {
  sync()
  Contents.new(Known.rows())
}

// The peach whose game changed last, unless that has settled.
pub fn unfinished() -> u32? {
  latest = try contents().rows.first()
  if latest.progress == :settled { none } else { latest.number }
}

pub fn is_saving(number: u32) -> Bool { Known.is_saving(number) }

// Says where and why something isn't being saved.
pub fn trouble() -> Trouble? {
  (failure, refused) = Known.trouble_so_far()
  failure else refused.map(number => storage.trouble_with_peach(number))
}
