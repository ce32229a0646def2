// These tests run several copies of the real program, on a simulated machine with one disk.
import file_details
import io
import sim
import extra/tui
import server/scenarios { HostProcess, becomes_true, start_command }
import ./game { Action }
import ./main
import ./notebook { Bookmark }
import ./old_notebooks
import ./samples { Sample, four, poor, quick, slow }
import ./seal

fn on_a_machine(story: fn()) {
  scenarios.run(main.main, autostart: false, settings: ["XDG_STATE_HOME=state"], story)
}

// One running copy of the game, on a terminal of its own. To the player, that's a window.
type Program { process: HostProcess }

fn Program.start(arguments: Str = "77") -> Program {
  program = Program { process: start_command(arguments, has_terminal: true) }
  program.expect_to_show("MITE ON A PEACH")
  program
}

fn Program.screen(self) -> Text {
  var pane = tui.Pane.new(80, 24, 0)
  _ = pane.push(@process.terminal_output().bytes)
  pane.frame(0).text()
}

fn Program.expect_to_show(self, text: Str) {
  if not becomes_true(1s, () => @screen().contains(text)) { panic("no {text} in\n{@screen()}") }
}

// Types the keys, and returns the screen well before the next save would have to be made.
fn Program.press(self, keys: Str) -> Text {
  @process.type_text(keys)
  scenarios.wait(100ms)
  @screen()
}

fn Program.play(self, sample: Sample) -> Text {
  _ = @press("{sample.keys}\r")
  scenarios.wait(10s)
  screen = @screen()
  expect sample.has_settled_on(screen)
  screen
}

// Returns what it wrote to standard error.
fn Program.quit(self) -> Text {
  @process.type_text("q")
  expect @process.wait_for_exit(5s) == 0
  @process.stderr()
}

test "a game comes back after q and after a kill, with its spore and its undo" with scenarios {
  on_a_machine(() => {
    first = Program.start()
    left = first.press("ssddd")
    expect first.quit() == ""

    second = Program.start("")
    expect second.screen() == left and left.contains("No. 77, turn 5")
    expect left.contains("Space plants the blue spore") and left.contains("blue x1       2 wells")
    _ = second.press(" s")
    scenarios.wait(900ms)
    second.process.signal(:kill)

    third = Program.start()
    expect ["No. 77, turn 6", "Wells: 2 of 7", "Best: none yet"].all(
      text => third.screen().contains(text)
    )
    expect third.press("uu") == left
    expect third.press("uuuuu").contains("No. 77, turn 0")
  })
}

test "a cleared game outlasts q and a kill, until it has been brought back" with scenarios {
  on_a_machine(() => {
    first = Program.start()
    left = first.press("ssddd")
    _ = first.press("Rw")
    if each(true, false) {
      expect first.quit() == ""
    } else {
      scenarios.wait(900ms)
      first.process.signal(:kill)
    }

    second = Program.start("")
    expect second.press("uu") == left and second.quit() == ""

    third = Program.start()
    start = third.press("uuuuu")
    expect start.contains("No. 77, turn 0") and not start.contains("brings back")
    expect third.press("u") == start
  })
}

test "however it's stopped, but for a kill, the very last key is kept" with scenarios {
  on_a_machine(() => {
    program = Program.start()
    _ = program.press("ssddd")
    ending = each("q", "\x03", "term", "hangup")
    program.process.type_text("1")
    match ending {
      "term" | "hangup" => {
        scenarios.wait(1ms)
        program.process.signal(if ending == "term" { :term } else { :hup })
      }
      else => program.process.type_text(ending)
    }

    expect program.process.wait_for_exit(5s) is not none and program.process.stderr() == ""
    screen = Program.start("").screen()
    expect screen.contains("No. 77, turn 5") and screen.contains("Press a spore's number")
  })
}

test "the last moves are saved even if the window is then too small" with scenarios {
  on_a_machine(() => {
    program = Program.start()
    _ = program.press("sss")
    program.process.resize(79, 24)
    scenarios.wait(900ms)
    program.process.signal(:kill)
    expect Program.start().screen().contains("No. 77, turn 3")
  })
}

test "the best outlasts worse games, undoing and quitting" with scenarios {
  set_time_limit(120s)
  on_a_machine(() => {
    program = Program.start()
    for index, sample in [poor, four, slow, quick, four, quick] {
      _ = program.press("R")
      expect program.play(sample).contains("new best") == (index < 4)
    }

    _ = program.press("u")
    expect program.quit() == ""
    screen = Program.start().screen()
    expect screen.contains("No. 77, turn 26") and quick.is_best_on(screen)
  })
}

test "the solution still doesn't count when I come back to it" with scenarios {
  on_a_machine(() => {
    first = Program.start()
    _ = first.press("V")
    scenarios.wait(30s)
    ended = first.screen()
    expect ["No. 77, turn 157", "reach 7 of 7", "Best: none yet", "This game doesn't count"].all(
      text => ended.contains(text)
    )
    expect first.quit() == ""

    second = Program.start()
    expect second.screen() == ended and second.press("u") != ended
    _ = second.press("\r")
    scenarios.wait(10s)
    expect second.screen() == ended
    _ = second.press("R")
    expect poor.is_best_on(second.play(poor))
  })
}

test "with no number, it opens the game that changed last, even if the clock went back"
    with scenarios {
  on_a_machine(() => {
    first = Program.start("78")
    _ = first.press("ww")
    expect first.quit() == ""
    scenarios.move_clock(each(0s, -scenarios.day))

    // Looking at a peach, and keys that do nothing, aren't changes.
    second = Program.start()
    _ = second.press("s")
    expect second.press("N").contains("No. 78, turn 2")
    _ = second.press("m1 BNRu")
    expect second.quit() == ""
    expect Program.start("").screen().contains("No. 77, turn 1")
  })
}

test "with no number, it picks at random if the last game has settled" with scenarios {
  on_a_machine(() => {
    first = Program.start("76")
    _ = first.press("sN")
    _ = first.play(poor)
    expect first.quit() == ""
    expect Program.start("").screen().contains(", turn 0")
  })
}

const file = "state/mite/notebook"

// Junk in the notebook's file, or a plain file in place of the folder that it's under.
test "if the notebook can't be read, I can still play, it says so, and the file is left"
    with scenarios {
  on_a_machine(() => {
    (damaged, why) = each(
      (file, "{file}: it's damaged, or isn't a notebook"),
      ("state", "{file}: it isn't a folder"),
    )
    if damaged == file {
      first = Program.start()
      _ = first.play(poor)
      expect first.quit() == ""
    }

    scenarios.write_file(damaged, "junk")
    program = Program.start()
    expect program.screen().contains("No. 77, turn 0")
      and program.screen().contains("The notebook isn't saving")
    screen = program.play(quick)
    expect screen.contains("A new best! Not saving") and quick.is_best_on(screen)
    expect program.press("V").contains("Doesn't count. Not saving")
    expect program.quit() == "mite: the notebook isn't saving: {why}\n"
    expect scenarios.read_file(damaged) == "junk"
  })
}

test "a named pipe in the notebook's place is left there, and I can still play" with scenarios {
  on_a_machine(() => {
    io.make_folders("state/mite")
    file_details.make_pipe("state/mite/notebook", 0x180)
    program = Program.start()
    screen = program.press("ss")
    expect screen.contains("No. 77, turn 2") and screen.contains("The notebook isn't saving")

    message = program.quit()
    expect message.lines().size == 1
    expect message.starts_with("mite: the notebook isn't saving: {file}")
    expect io.stat("state/mite/notebook")?.kind == :pipe
  })
}

test "a game that couldn't be read at the start isn't overwritten once it can be" with scenarios {
  on_a_machine(() => {
    first = Program.start()
    _ = first.press("sss")
    expect first.quit() == ""
    whole = seal.encode(saved())

    scenarios.write_file(file, "junk")
    second = Program.start()
    scenarios.write_file(file, whole)
    _ = second.press("w")
    scenarios.wait(1s)
    expect second.screen().contains("The notebook isn't saving") and second.quit().lines().size == 1
    expect Program.start().screen().contains("No. 77, turn 3")
  })
}

test "a notebook that's damaged during play is left as it is" with scenarios {
  on_a_machine(() => {
    program = Program.start()
    _ = program.press("sss")
    scenarios.write_file(file, "junk")
    _ = program.press("s")
    program.expect_to_show("The notebook isn't saving")
    expect program.quit().lines().size == 1 and scenarios.read_file(file) == "junk"
  })
}

test "while the disk is full it says so, and nothing is lost if there's room in time"
    with scenarios {
  on_a_machine(() => {
    program = Program.start()
    _ = program.press("s")
    scenarios.wait(1s)
    scenarios.set_disk_fault(:full)
    _ = program.press("sN")
    expect program.press("www").contains("No. 78, turn 3")
    program.expect_to_show("The notebook isn't saving")

    if each(true, false) {
      scenarios.set_disk_fault(:ok)
      scenarios.wait(1s)
      expect not program.screen().contains("saving") and program.quit() == ""
      expect Program.start().screen().contains("No. 77, turn 2")
      expect Program.start("").screen().contains("No. 78, turn 3")
    } else {
      message = program.quit()
      expect message.lines().size == 1 and message.contains(file)
      scenarios.set_disk_fault(:ok)
      expect Program.start("").screen().contains("No. 77, turn 1")
    }
  })
}

fn saved_bytes() -> List<u8> {
  scenarios.read_file_bytes(file) else panic("there's no notebook")
}

fn saved() -> Notebook {
  seal.decode(saved_bytes()) else panic("the notebook is damaged")
}

test "a kept game that the rules refuse is left alone, and other peaches are saved" with scenarios {
  on_a_machine(() => {
    first = Program.start()
    _ = first.press("sss")
    expect first.quit() == ""

    // The window finds out as it opens the peach, or only when it comes to save.
    early = if each(true, false) { some(Program.start()) } else { none }
    var spoiled = saved()
    spoiled.pages[77].bookmark.moves[1] = :plant(:blue)
    scenarios.write_file(file, seal.encode(spoiled))
    program = early else Program.start()

    expect program.press("Rd").contains("No. 77, turn 1")
    program.expect_to_show("The notebook isn't saving")
    expect not program.press("Nww").contains("saving")
    expect program.quit()
      == "mite: the notebook isn't saving: {file}: what's kept for peach 77 breaks the rules\n"
    expect saved().pages[77] == spoiled.pages[77] and saved().pages[78].bookmark.moves.size == 2
  })
}

test "two windows keep each other's bests and games, and the later game on a peach" with scenarios {
  on_a_machine(() => {
    (first, second) = (Program.start(), Program.start())
    _ = first.play(quick)
    expect quick.is_best_on(second.screen()) and second.screen().contains("No. 77, turn 0")
    screen = second.play(poor)
    expect quick.is_best_on(screen) and not screen.contains("new best")
    _ = second.press("Nww")
    expect second.quit() == "" and first.quit() == ""

    third = Program.start()
    expect quick.is_best_on(third.screen()) and poor.has_settled_on(third.screen())
    expect third.press("N").contains("No. 78, turn 2")
  })
}

test "of two windows' cleared games, the one that goes with the later game is kept" with scenarios {
  on_a_machine(() => {
    (first, second) = (Program.start(), Program.start())
    _ = first.press("sssR")
    _ = second.press("wwR")
    _ = first.press("d")
    scenarios.wait(1s)
    expect first.quit() == ""
    expect Program.start().press("uu").contains("No. 77, turn 3")
    expect second.press("u").contains("No. 77, turn 2")
  })
}

test "a window opens a peach as the other has left it" with scenarios {
  on_a_machine(() => {
    (first, second) = (Program.start(), Program.start("78"))
    _ = second.press("ww")
    expect second.quit() == ""
    expect first.press("N").contains("No. 78, turn 2")
  })
}

test "the game that changed last is kept, even if the other is saved after it" with scenarios {
  on_a_machine(() => {
    (first, second) = (Program.start(), Program.start())
    scenarios.wait(1ms * each(0, 60, 120, 180))
    first.process.type_text("sss")
    scenarios.wait(5ms)
    second.process.type_text("w")
    expect second.quit() == "" and first.quit() == ""
    expect Program.start().screen().contains("No. 77, turn 1")
  })
}

test "a result isn't announced if the other window has only just beaten it" with scenarios {
  on_a_machine(() => {
    (first, second) = (Program.start(), Program.start())
    _ = first.press(quick.keys + ".".repeat(157))
    _ = second.press(poor.keys + ".".repeat(193))
    scenarios.wait(1s)
    first.process.type_text(".")
    scenarios.wait(20ms)
    screen = second.press(".")
    expect poor.has_settled_on(screen) and quick.is_best_on(screen)
    expect not second.process.terminal_output().contains("new best")
  })
}

test "windows that save at the same time lose nothing, in whatever order they go" with scenarios {
  set_time_limit(120s)
  on_a_machine(() => {
    // Peach 77 is one wait from settling. One window finishes that game, and one undoes it.
    bookmark = Bookmark {
      moves: List.filled(217, Action.wait),
      in_hand: none,
      counts: true,
      is_settled: false,
    }

    page = Page { bookmark, changed: Moment.epoch(), best: none, is_listed: true }
    scenarios.write_file(file, seal.encode(Notebook { pages: Map.of_pairs([(77, page)]) }))
    programs = [Program.start("1"), Program.start("77"), Program.start("77")]
    keys = ["ww", ".", "us"]
    _ = simulate(only: [], () => {
      sim.set_max_delay(100ms)
      tasks.map_index(3, index => {
        programs[index].process.type_text("{keys[index]}q")
        expect programs[index].process.wait_for_exit(60s) == 0
      })
    })

    pages = saved().pages
    expect pages[1].bookmark.moves.size == 2 and pages[77].best?.moves.size == 218
    expect pages[77].bookmark.moves.size is 1 | 218
  })
}

test "whatever stops it as it saves, the notebook can be read and has all that it had"
    with scenarios {
  set_time_limit(120s)
  on_a_machine(() => {
    first = Program.start()
    _ = first.press("sssNww")
    expect first.quit() == ""
    before = saved()

    second = Program.start()
    _ = simulate(() => {
      second.process.type_text("dq")
      second.process.wait_for_exit(60s)
    })

    pages = saved().pages
    expect pages[78] == before.pages[78]
    expect pages[77] == before.pages[77] or pages[77].bookmark.moves.size == 4
  })
}

test "once a damaged notebook is moved away, my games and bests are put in a new one"
    with scenarios {
  on_a_machine(() => {
    program = Program.start()
    _ = program.play(quick)
    _ = program.press("Nww")
    scenarios.wait(1s)
    scenarios.write_file(file, "junk")
    program.expect_to_show("The notebook isn't saving")
    scenarios.remove_file(file)
    scenarios.wait(1s)
    expect not program.screen().contains("saving")

    rows = program.press("p").lines().filter(line => line.contains("No. "))
    expect rows.size == 2 and rows[0].contains("No. 78") and rows[1].contains("No. 77")
    expect rows[1].contains("7 wells, {quick.plantings}")
    _ = program.press("p")
    expect program.quit() == ""

    back = Program.start()
    expect quick.has_settled_on(back.screen()) and quick.is_best_on(back.screen())
    expect back.press("N").contains("No. 78, turn 2")
  })
}

test "quitting just after an older copy has replaced the notebook loses nothing" with scenarios {
  on_a_machine(() => {
    program = Program.start()
    _ = program.press("ss")
    scenarios.wait(1s)
    older = saved_bytes()
    _ = program.press("R")
    _ = program.play(quick)
    scenarios.write_file(file, older)
    expect program.quit() == ""
    screen = Program.start().screen()
    expect quick.has_settled_on(screen) and quick.is_best_on(screen)
  })
}

type Side = Int where 0 <= it <= 1
type Deed = wait | settle | restart | next_peach
type Meddling = move_away | back_up | put_back | damage
type Event = play(Side, Deed) | meddle(Meddling) | pause
type Events = List<Event> where it.size <= 10

// With no planting, every game on a peach has the same result.
data Entry { number: u32, turn: Int, has_best: Bool }

// Reads it from the sidebar.
fn Program.entry(self) -> Entry {
  screen = @screen()
  (number, some(rest)) = (screen.cut_text("No. ").1 else "").cut_text(", turn ")
    else panic("there's no game in\n{screen}")

  Entry {
    number: u32(number.to_int() else panic("it's a number")),
    turn: rest.cut('\n').0.trim().to_int() else panic("it's a number"),
    has_best: not screen.contains("Best: none yet"),
  }
}

table keys_for(deed: Deed) -> Text {
  :wait       => "."
  :settle     => ".".repeat(300)
  :restart    => "R"
  :next_peach => "N"
}

// The windows start on neighboring peaches, so they often share one.
test "whatever becomes of the file, it ends up with each peach's latest game and best, in order" (
  events: Events,
  is_killed: Bool,
) with scenarios {
  set_time_limit(120s)
  on_a_machine(() => {
    programs = [Program.start("77"), Program.start("78")]
    var expected = List<Entry>(), backup: List<u8>? = none
    for event in [Event.play(0, :wait), :play(1, :wait), :pause] + events {
      match event {
        :play(side, deed) => {
          before = programs[side].entry()
          _ = programs[side].press(keys_for(deed))
          var now = programs[side].entry()
          if deed == :next_peach or now == before { continue }
          if expected.find_where(entry => entry.number == now.number) is some(at) {
            if expected.remove(at).has_best { now.has_best = true }
          }

          expected.insert(0, now)
        }
        :meddle(:move_away) => scenarios.remove_file(file)
        :meddle(:back_up) => backup = scenarios.read_file_bytes(file)
        :meddle(:put_back) => if backup is some(older) { scenarios.write_file(file, older) }
        :meddle(:damage) => scenarios.write_file(file, "junk")
        :pause => scenarios.wait(1s)
      }
    }

    if scenarios.read_file(file) == "junk" {
      scenarios.wait(1s)
      expect programs.all(program => program.screen().contains("saving"))
      scenarios.remove_file(file)
    }

    if is_killed { scenarios.wait(1s) }
    for program in programs {
      if is_killed { program.process.signal(:kill) } else { expect program.quit() == "" }
    }

    pages = saved().pages.entry_list().sorted_by(page => -page.value.changed.micros())
    expect expected == pages.map(page => Entry {
      number: page.key,
      turn: page.value.bookmark.moves.size,
      has_best: page.value.best is not none,
    })
  })
}

test "a peach that I only looked at is put back, and one that I never opened isn't" with scenarios {
  on_a_machine(() => {
    first = Program.start()
    _ = first.press("sssRNwwNd")
    expect first.quit() == ""
    before = saved()

    second = Program.start()
    _ = second.press("Np")
    scenarios.remove_file(file)
    scenarios.wait(1s)
    expect saved().pages == Map.of_pairs([(77, before.pages[77]), (78, before.pages[78])])
  })
}

test "until a game can be put back, it warns, and the peach stays in the list" with scenarios {
  on_a_machine(() => {
    program = Program.start()
    _ = program.press("sssN")
    scenarios.remove_file(file)
    scenarios.set_disk_fault(:full)
    program.expect_to_show("The notebook isn't saving")
    expect program.press("p").contains("No. 77")

    if each(true, false) {
      scenarios.set_disk_fault(:ok)
      expect program.quit() == "" and saved().pages[77].bookmark.moves.size == 3
    } else {
      expect program.quit().starts_with("mite: the notebook isn't saving")
    }
  })
}

test "a page that breaks the rules is never put back, and my game is once that has gone"
    with scenarios {
  on_a_machine(() => {
    first = Program.start()
    _ = first.press("sss")
    scenarios.wait(1s)
    var spoiled = saved()
    spoiled.pages[77].bookmark.moves[1] = :plant(:blue)
    scenarios.write_file(file, seal.encode(spoiled))
    first.expect_to_show("The notebook isn't saving")

    // A window that opens it now has only the game that it starts afresh.
    (program, turn) = if each(true, false) {
      (first, 3)
    } else {
      expect first.quit().contains("breaks the rules")
      second = Program.start()
      _ = second.press("d")
      (second, 1)
    }

    expect saved() == spoiled
    scenarios.remove_file(file)
    expect program.quit() == ""
    expect Program.start().screen().contains("No. 77, turn {turn}")
  })
}

test "with one bit of the notebook changed, it warns, shows nothing of it, and leaves it"
    with scenarios {
  on_a_machine(() => {
    first = Program.start()
    _ = first.play(quick)
    _ = first.press("Rss")
    expect first.quit() == ""

    // This bit makes the peach's number 76.
    var damaged = saved_bytes()
    damaged[(damaged.find_bytes([0x18, 77]) else panic("77 is written so")) + 1] ^= 1
    scenarios.write_file(file, damaged)

    program = Program.start()
    expect ["No. 77, turn 0", "Best: none yet", "The notebook isn't saving"].all(
      text => program.screen().contains(text)
    )
    expect program.press("p").contains("NOTEBOOK: 0 peaches")
    _ = program.press("pss")
    expect program.quit()
      == "mite: the notebook isn't saving: {file}: it's damaged, or isn't a notebook\n"
    expect saved_bytes() == damaged
  })
}

test "a notebook from before there were checksums opens with its best and its cleared game"
    with scenarios {
  on_a_machine(() => {
    scenarios.write_file(file, old_notebooks.with_no_checksum())
    program = Program.start()
    expect program.screen().contains("No. 77, turn 2") and quick.is_best_on(program.screen())
    expect quick.has_settled_on(program.press("uuu")) and program.quit() == ""
    expect quick.has_settled_on(Program.start().screen())
  })
}

test "a notebook with a watched game, an unlisted page and a cleared game opens as it was left"
    with scenarios {
  on_a_machine(() => {
    scenarios.write_file(file, old_notebooks.with_three_pages())
    program = Program.start()
    expect ["No. 77, turn 157", "This game doesn't count"].all(
      text => program.screen().contains(text)
    )

    rows = program.press("p").lines().filter(line => line.contains("No. "))
    expect rows.map(row => row.words().list().join(" "))
      == ["> No. 79 0 wells, 0 plantings by turn 0 turn 1", "No. 77 no best settled"]
    expect program.press("pR").contains("u brings back the game that you cleared at turn 5.")

    next = program.press("N")
    expect next.contains("No. 78, turn 0")
    expect not ["count", "saving", "new best"].any(notice => next.contains(notice))
    back = program.press("Nuu")
    expect back.contains("No. 79, turn 215") and back.contains("Settled.")
  })
}

test "the same keys write the same bytes as an earlier build did, but for the times"
    with scenarios {
  on_a_machine(() => {
    program = Program.start()
    for keys in ["ssdddV", "NVxN\r"] {
      _ = program.press(keys)
      scenarios.wait(30s)
    }

    _ = program.press("Rw")
    expect program.quit() == ""

    earlier = seal.decode(old_notebooks.with_three_pages()) else panic("it's damaged")
    var written = saved()
    for number, page in earlier.pages { written.pages[number].changed = page.changed }
    expect seal.encode(written) == old_notebooks.with_three_pages()
  })
}
