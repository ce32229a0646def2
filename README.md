# Mite on a Peach

This is a puzzle game for the terminal. Molds are overgrowing a peach, and the mite who lives on it can't cross them. But rival molds never touch, and the bare strip between them is a road. You walk her about, picking up spores and planting them, so that when the fruit has settled, those roads join her nest to all seven juice wells. Every peach can be won, and none is won by waiting.

    stet build      # writes tmp/main
    tmp/main        # goes back to the last game, or plays a random peach if that has settled
    tmp/main 77     # plays peach number 77

The game needs 80 columns and 24 rows, and pauses while the window is smaller. It looks best in color, and works without.

## Win your first peach
Run `tmp/main 77`. If you've played that peach before, press `R` to start it again.

1. Type `aaas`. The mite, `}{`, walks onto a spore and takes it in hand. Press Space to plant it.
2. Type `sddddddwwwwd`, which picks up a second spore on the way, and press Space.
3. Type `wwddaaaaaa` for a third, and press Space. The sidebar now says "Wells: 7 of 7".
4. Press Enter, and the molds grow until the peach settles at turn 184.

The bottom line then reads "Settled. Her roads reach 7 of 7 wells. A feast! N picks a new peach."

## How to play
A peach starts with three wild colonies of mold and six loose spores. The molds grow with every step or wait, and twice as fast on a bruise. Colonies of the same mold merge, so only rivals leave a road. The skin wraps around in both directions.

She can plant a spore on any bare skin that no rival touches, but not on a road, a well or the nest. Planting takes no turn, and nor does a move that's refused. A spore that's still on the ground is lost when mold covers it. The sidebar shows which mold each of the four kinds of spore grows, as in `*2 grows &&`.

Dots show where the roads will end up: `::` if they'll join the nest, and `.` if they won't. A well is `<>` if it will be reached, and `()` if it will be missed. While she holds a spore, all of these show what planting it on that spot would do, so walk about and watch the roads shift. But each step gives the other molds more ground.

| Key | What it does |
|-|-|
| Arrows, `wasd` or `hjkl` | Walk. She picks up a spore, such as `*2`, by walking onto it |
| `1` to `4` | Hold that spore, or put it away |
| Space | Plant the spore that she's holding |
| `.` | Wait a turn |
| Enter | Wait until the peach has settled |
| `u` or Backspace | Undo. At turn 0, bring back the last game that `R`, `V` or `B` cleared |
| `m` | Switch between the round peach and a flat map of the whole skin |
| `R`, `N` | Restart, or go on to the next peach |
| `V` | Restart, and watch a solution. Any key takes over from it |
| `B` | Restart, and watch your best game. Any key takes over from it |
| `p` | List the notebook's peaches. Up and down choose one, Enter opens it, and `p` or Esc goes back |
| `?`, `q` | Show the rules, or quit |

Your score is the number of wells that her roads reach once the peach has settled, and each peach keeps your best result. More wells is better, then fewer plantings, then an earlier last planting, as in "3 plantings by turn 26". A tie keeps the old best. A game that keeps even one of `V`'s moves doesn't count toward a best. Restart or undo them all, and play counts again from turn 0.

Each peach also remembers the last game that `R`, `V` or `B` cleared, however much you play afterward. At turn 0, undo brings that game back, once, and it counts if it did before. A game that you only watched is remembered only if no other is.

## The notebook
The notebook has a page for each peach that you've played, with its latest game, its cleared game and your best. It's the file `mite/notebook` under `$XDG_STATE_HOME`, or else under `~/.local/state`, and the game writes nothing outside that folder. It's saved about four times a second. Several windows can share it, and each peach then keeps the better best and the game that changed last, with that window's cleared game.

If the notebook can't be read or written, you can still play. The sidebar says that it isn't saving, and a line after you quit says where and why. The file has a checksum, so any one changed bit shows it to be damaged. A damaged notebook is left as it is, and to start a new one, you move it away. Notebooks from before there were checksums still open, and get one when they're next saved. After that, an older build of the game calls them damaged.

If the notebook is moved away or replaced by an older copy during play, each window puts back the games and bests of the peaches that it has opened, and no others. So to go back to an older copy, or to an empty notebook, quit first.

## Limits
- On a slow disk, a kill can lose more than the last second of play. Quitting waits for the disk.
- Putting back many pages can take over a second. Each page that differs in an older copy has to be played through first, which can take about 10 ms.
- With two windows on one peach, one key in the idle window can replace the other's game and its cleared game. Nothing warns of this.
- If the notebook is damaged or can't be read when the game starts, nothing in it is shown, and nothing is saved until the next start. So quit before you move it away.
- A page that breaks the rules, such as one with a move that can't be made, stops its peach being saved for as long as it's there. Other peaches are still saved.
- The notebook can't be a link to a file elsewhere, though its folder can be a link.
- A relative `XDG_STATE_HOME` is used as it is, so the notebook that you get depends on the folder that you start in.

## What's proved
The game is written in Stet, whose compiler proves the claims in the code for every input. Run `stet prove` to check them, and `stet prove --list-claims` to read them. They cover the rules of the game, and what each command does to the game in memory.

**The molds grow fairly.** Different molds never touch, even at a corner. Skin wears at the rates in NOTES.md, and becomes a road just when it touches two molds, or when rivals claim it and a cell beside it on the same turn. If two molds trade places, or the whole skin is slid along or mirrored, the next turn and the settled peach change in just that way. A road never closes, the nest and the wells are never overgrown, and every peach settles and then stays as it is.

**The mite obeys the rules.** A game starts as it was dealt. Until the peach has settled, she can always wait, step onto a bare cell, or plant a spore that she has where it will take, and anything else leaves the game as it was. She moves one cell in the direction that was asked, and each step or wait grows the molds once. Planting changes only her own cell. A spore keeps its mold, and is only lost if mold covers it before she gets there.

**The score and the dots are true.** The score is exactly the number of wells that a walk over bare cells joins to the nest. The forecast behind the dots is how the game really ends unless she plants again, a preview is the same with that spore planted, and neither is ever out of date.

**Undo and restarting are exact.** Undo takes back one step, planting or run of waiting, though the spore in her hand may differ. `R`, `V` and `B` go back to the game as it was dealt, and remember the one that they clear, as described above. Nothing else replaces that game while the peach is open, and undo brings it back just as it was. A move that `V` or `B` makes leaves a game only watched, and one of her own, or Enter's waiting, makes it hers.

**A best is honest.** While a peach is open, its best is the true result of a settled game, and never gets worse. A new best is a game that counts, unless it comes from the notebook, and a move that settles such a game makes it the best if it beats the old one. Only `V` stops a game counting, and it then doesn't count again while any move is left. At turn 0, with nothing playing by itself, a game always counts.

**A kept game comes back as it was.** Writing a game down and taking it up again changes nothing, except that nothing is playing by itself and at turn 0 it counts. Adding a game to the notebook keeps the later game and the better best, leaves a page that breaks the rules as it is, and touches no other peach. A notebook's bytes read back as that notebook, and don't read at all if any one of them is changed. The row that's chosen in the list is always in view.

**A peach is properly stocked.** It has three colonies, six spores and seven wells, all on different cells outside the nest.

Growth, settling, the mite's actions, the score, the forecasts, undo and `R` are also proved never to hang or crash. For the rest, such as dealing, `V` and `B`, that's only tested.

## What's checked as the game runs
Before a peach is dealt, its solution is played and has to reach all seven wells, while doing nothing has to reach none. It's proved that this check is made on every peach, and that it judges by the rules above.

A page's game, its cleared game and its best are played through by the rules when its peach is opened, before a save changes it, and when another program changes an opened peach's page. The list shows results as they were saved, since checking them would mean dealing every peach.

## What's only tested
Run `stet test --scripts` for the tests, and add `--thorough` for more random cases.

**The keys and the screen are only tested.** That includes which spore comes into her hand, what the bottom line and the list say, the pause in a small window, and what Enter, `V` and `B` go on to play, up to the best that it sets. The map is compared with games that really wait to the end, and random play is compared with an onlooker's account of which game counts and which is remembered. The tests also check that the marks stand out and the four molds differ with 16, 256 or all colors.

**Reading and writing the notebook's file are only tested.** The whole program is run on a simulated machine, with kills, power cuts, several windows, a clock that's set back and a disk that's full or failing, and while the file is damaged, moved away or replaced. Notebooks that earlier builds wrote are opened too.

**The rest of dealing is only tested.** The tests check that the search for a peach ends, which typically takes a tenth of a second, that a number always gives the same peach, and that it has the molds and bruises that NOTES.md describes.

**Speed is only tested.** With 1,000 peaches in the notebook, starting the game and opening the list each have to take under a second.

NOTES.md has the finer rules, and AGENTS.md is a guide to the code.
