# Mite on a Peach

A puzzle game for the terminal. Molds are overgrowing a peach, and the mite who lives on it can't cross them. But rival molds never touch, and the bare strip between them is a road. Pick up spores and plant them, so that when the fruit has settled, those roads join her nest to all seven juice wells.

    stet build      # writes tmp/main
    tmp/main        # goes back to the last game, or plays a random peach if that has settled
    tmp/main 77     # plays peach number 77

It needs 80 columns and 24 rows, and pauses while the window is smaller. It looks best in color, and works without.

## How to play
The molds grow with every step, and twice as fast on a bruise. The skin wraps around in both directions. The sidebar always shows which mold each of the four spores grows, as in `*2 grows &&`.

Dots show where the roads will end up: `::` if they'll join the nest, and `.` if they won't. A well is `<>` if it will be reached, and `()` if it will be missed. While she holds a spore, all of these show what planting it on that spot would do, so walk about and watch the roads shift. But each step gives the other molds more ground.

| Key | What it does |
|-|-|
| Arrows, `wasd` or `hjkl` | Walk. She picks up a spore, such as `*2`, by walking onto it |
| `1` to `4` | Hold that spore, or put it away |
| Space | Plant the spore that she's holding |
| `.` | Wait a turn |
| Enter | Wait until the peach has settled |
| `u` or Backspace | Undo. At turn 0, bring back the last game that `R`, `V` or `B` cleared. One that you only watched never takes another's place |
| `m` | Switch between the round peach and a flat map of the whole skin |
| `R`, `N` | Restart, or go on to the next peach |
| `V` | Restart, and watch a solution. Any key takes over from it |
| `B` | Restart, and watch your best game. Any key takes over from it |
| `p` | List the notebook's peaches. Up and down choose one, Enter opens it, and `p` or Esc goes back |
| `?`, `q` | Show the rules, or quit |

## The notebook
Each peach that you've stepped or waited on keeps its latest game, the last one that was cleared, and your best result. More wells is better, then fewer plantings, then an earlier last planting, as in "3 plantings by turn 26". A game that keeps even one move of `V`'s doesn't count, even if you clear it and bring it back. Undo them all, and play counts again from turn 0. Your own game still counts when undo brings it back.

It's the file `mite/notebook` under `$XDG_STATE_HOME`, or else under `~/.local/state`, and the game writes nothing outside that folder. It's saved about four times a second, and several windows can share it. If it can't be read or written, you can still play. The sidebar says that it isn't saving, and a line after you quit says where and why. A damaged notebook is left as it is, so to start a new one, move it away.

The notebook has a checksum, so any one changed bit makes it a damaged notebook: you're warned, nothing in it is shown, and it's left as it is. Older notebooks still open, and get this protection once they're next saved. After that, an older build of the game calls them damaged.

If the notebook is moved away or replaced by an older copy during play, each window puts back the games and bests of the peaches that it has opened. So to go back to an older copy, or to an empty notebook, quit first.

## Limits
- On a slow disk, a kill can lose more than the last second of play. Quitting waits for the disk.
- Putting back many pages can take over a second. Each page of an older copy that differs has to be played through first, which took about 10 ms for the longest, so it takes some 80 of those.
- With two windows on one peach, one key in the idle window can replace the other's game and its cleared game. Nothing warns of this.
- If the notebook is damaged when the game starts, nothing is saved until the next start. So quit before you move it away.
- A page that breaks the rules, such as one with a move that can't be made, stops its peach being saved for as long as it's there. Other peaches are still saved.
- The notebook can't be a link to a file elsewhere, though its folder can be a link.
- A relative `XDG_STATE_HOME` is used as it is, so the notebook that you get depends on the folder that you start in.

## What's proved
The proofs cover the rules, and what each command does to the game in memory. The keys, the screen, and reading and writing the notebook's file are only tested. So is what Enter, `V` and `B` go on to play by themselves, though it's proved to obey the rules.

**Growth**
- Different molds never touch, even at a corner.
- Skin becomes a road if it touches two different molds, or if a mold claims it on the same turn as a rival claims a cell beside it. It becomes one at no other time.
- Skin wears at the rates in NOTES.md, twice as fast on a bruise. A mold claims it at 80, and gets it unless there's such a tie.
- No mold and no place is favored. If two molds trade places, or the whole skin is slid along or mirrored, then the next turn and the settled peach change in just that way.
- A road never closes, and the nest and the wells are never overgrown.
- Every peach settles, whatever she does, and then stays as it is.

**The mite**
- A game starts as it was dealt, with her in the nest and an empty pouch.
- Until the peach has settled, she can always wait, step onto a bare cell, or plant a spore from her pouch on skin that no rival touches. All else is refused, and leaves the game as it was.
- She moves one cell at a time, in the direction that was asked, and never onto mold. Every step or wait grows the molds once.
- Planting puts that mold on her cell and no other, and takes no turn.
- A spore keeps its mold. It leaves the ground only when she walks onto it or mold covers it, and leaves the pouch only by being planted. She only holds one that she has, and only plants the one that she holds.
- Holding a spore and switching the map leave the game as it was.

**Undo and restarting**
- Undo puts the peach, the mite and her pouch back as they were before her last step, planting or run of waiting. The spore in her hand may differ.
- Restarting gives the game as it was dealt.
- When `R`, `V` or `B` clears any moves, that game is remembered in place of the last one, unless it was only watched and there is a last one. Nothing else replaces it while the peach is open, however much is played.
- A move that `V` or `B` makes, including the waiting at the end, leaves a game only watched. Her own step, wait or planting makes it hers, and so does Enter's waiting. Undoing some of it, holding a spore, stopping the playing and a refused move change neither.
- At turn 0, undo brings back exactly the remembered game, and uses it up. It has the same moves to undo and the same spore in hand, and counts or not as it did before. Nothing is playing by itself, and it isn't a new best.

**The score and the forecast**
- The score is exactly the number of wells that a walk over bare cells joins to the nest.
- The forecast is the peach, the routes and the score that the game really ends in, wherever she walks, until she plants again. A preview is the same for the peach with that spore planted. Neither is ever out of date.

**Bests and kept games**
- While a peach is open, its best is the true result of a settled game, ranked as above, and never gets worse.
- A new best is always a game that counts, or comes from the notebook. A game that counts becomes the best as it settles, unless it ties or does worse. That this happens when it settles by itself, as after Enter, is only tested.
- `V` stops a game counting, and playing on or taking moves back doesn't make it count again while any move is left. At turn 0, with nothing playing by itself, a game always counts, and so it does after `B` with a best. Nothing but `V` stops it counting.
- Writing a game down and taking it up again changes nothing. It has the same moves to undo, cleared game, spore in hand and best, and counts or not as it did before, except that at turn 0 it always counts. If it was only watched, it still is. Nothing is playing by itself.
- When a game is added to the notebook, its peach keeps the later of the two games and the better of the two bests, and no other peach changes. If what was kept for that peach breaks the rules, it's left as it is.
- The bytes that a notebook is turned into read back as that notebook. If any one of them is changed, in one bit or more, they don't read at all.
- The row that's chosen in the list is among those in view.

**Dealing**
- A peach has three colonies, six spores and seven wells, all on different cells outside the nest.

Growth, settling, the mite's actions, the score, the forecasts, undo and `R` are proved never to hang or crash. For the rest, such as dealing, `V` and `B`, that's only tested.

## What's checked at run time
Before a peach is dealt, its solution is played, and has to reach all seven wells, while doing nothing has to reach none. It's proved that this check is made on every peach, and that it judges by the rules above. That the search for such a peach ends is only tested. It typically takes about a tenth of a second.

A kept game, its cleared game and its best are played through by the rules when their peach is opened, before a save changes their page, and when an opened peach's page is changed from outside. The list shows results as they were saved, since checking them would mean dealing every peach.

## What's only tested
- All that's drawn. Each cell of the map and the counts of wells are compared with a game that waits to the end, at ten chosen moments.
- That the bottom line agrees with the map on whether every well is reached, as she wanders with a spore.
- That the sidebar pairs each spore with its colony, in the marks and colors that they have on the map, and that it all fits with a full pouch.
- That every mark stands out from its cell, with 16, 256 or all colors.
- That the four molds have different colors in each of those palettes, on the flat map and in the sidebar, and that with all colors a spore's is nearest to its own colony's. Which color each thing has isn't tested beyond that.
- What each key does, which spore comes into her hand, the reason that's given for a refusal, and playing by itself after Enter, `V` or `B`.
- That the keys lead to the right game being remembered, and that the sidebar says truly whether a game counts. Random play is compared with an onlooker's account of it.
- When the bottom line offers the cleared game, and the turn that it gives.
- That a small window pauses the game. Games that are interrupted at random are compared with ones that aren't.
- That the wild colonies are of three different molds, that there's a spore of each of the four, and that the bruises cover as much skin as four should.
- That a number always gives the same peach.
- That every change reaches the file with the right time, and the right page comes back. The whole program is run on a simulated machine, with kills, several windows at once, a clock that's set back, and a disk that's full, failing or holds junk. The power is cut during saves.
- That games and bests are put back. Two windows play at random while the file is moved away, damaged or replaced by an older copy.
- That a file with any one bit changed is called damaged, and is left as it is.
- That notebooks from before there were cleared games or checksums still open.
- What the list shows, its order, and which game opens with no number.
- That starting and `p` take under a second with 1,000 peaches. Each took about 20 ms or less when it was measured, and a step took 1 to 2 ms.
