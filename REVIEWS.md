# Reviews

## 2027-01-07, at 1b5befd
One small bug, in saving. I found none in the rules, or in undo taking back a restart.

Below, `_` is Space, and to "play Quick" is to type `aaas_sddddddwwwwd_wwddaaaaaa_` on peach 77, press Enter and let it settle. Each case starts with an empty notebook.

### Bug: after the notebook is mended during play, `q` silently loses the game and best on the screen
- **Input.** Play Quick, and leave the window open. Overwrite `mite/notebook` with `junk`. The sidebar says "A new best! Not saving". Move the damaged file away, as README.md advises, and wait a second. Press `q`, and start on 77.
- **Right answer.** Turn 184, with the best of 7 wells, or else a warning that they weren't saved. NOTES.md says that after later trouble, once saving works, "nothing is lost", and that `q` loses nothing. The window still had both.
- **What it did.** The warning went away, leaving "That's a new best!". `q` exited with 0 and printed nothing, and the folder was empty. Peach 77 opened at turn 0, with "Best: none yet". Pressing `R` before `q` does save the best.
- **The same loss, with no warning at any time.** Type `ww` on peach 78, wait a second, move the sound notebook away, wait again and press `q`: 78 opens at turn 0. Or put an older copy of the notebook in its place while a settled game is on the screen, and press `q`: the older game comes back.

### For the owner to decide
I saw each of these. They follow the rules as written, but can cost a player a game.
1. **A second slip loses the cleared game.** Type `ssdddV`, let it take a step, and press `R` twice, since the first only stops it. The offer is now of the solution's one step, and my own game is gone. Two more presses of `V` do the same. Should a game that I never touched replace my own?
2. **Holding `u` runs through the cleared game.** Type `ssdddRww` and twelve `u`s. They bring the game back, use it up and undo it to turn 0, and there's no redo.
3. **One key in an idle window replaces the other window's game.** Type `ssdddq`, and open two windows with no number, so that both are on 77. Play on to turn 20 in one, and quit it. Press `1` in the other, and quit. The kept game is at turn 5, and undo can't reach the longer one. A step or `V` in an idle window at turn 0 loses the other's cleared game as well. Nothing warns of this.
4. **Moving a damaged notebook away also drops this session's other peaches.** Play Quick, type `Nww`, and damage the file. `p` still lists 77 with its best. Move the file away, and 77 is gone from the list, though NOTES.md says that games and bests "last until I quit".
5. **A notebook that's damaged at the start costs the whole session.** Remove it after starting, and play Quick: nothing is saved. The sidebar does say so, but the line after quitting still calls the missing file damaged. README.md doesn't say to quit before moving it away.
6. **The notebook can't be a link to a file in another folder.** Play goes on without it, and the file is safe. But the usual line comes after a long one that tells the player to edit package.stet. Linking the whole `mite` folder works.

### What I tried
All of this was on the built program in a terminal, apart from dealing, which a throwaway caller drove.
- The ticket's eight cases, some with a quit in the middle, and the solution cleared and brought back.
- 40 random sessions on random peaches, comparing some 850 screens before and after `R`, `V` or `B` and undo, a quit, a kill, `N` and the list, the rules, and a small window. A key only got through to a shrinking window if it was sent within a millisecond of the resize.
- Dealing 3,200 peaches, and playing `V` on each. All reached seven wells and set no best. The slowest deal took 0.3 s.
- A notebook cut at each of its 808 lengths, doubled, zeroed, and with 400 random bits flipped one at a time. Nothing crashed, and no cut file was overwritten. 34 of the flips drew no complaint.
- A pipe, a folder and links in the notebook's place, its folder moved or swapped during play, and empty, relative and oddly named state folders.
- Eight windows at once, SIGHUP, SIGTERM, SIGINT, SIGQUIT, closing the terminal, and Ctrl-Z during `V`.
- Pasted text, stray escape sequences, bad UTF-8, 600 keys at once, windows from 0 by 0 to 1,000 by 500, the last peach number, bad arguments, and piping it into itself.

I didn't try a full or read-only disk, or look at the colors.
