# Reviews

## 2027-01-07, at 1b5befd
One small bug, in saving. I found none in the rules, or in undo taking back a restart.

Below, `_` is Space, and to "play Quick" is to type `aaas_sddddddwwwwd_wwddaaaaaa_` on peach 77, press Enter and let it settle. Each case starts with an empty notebook.

### Bug: after the notebook is mended during play, `q` silently loses the game and best on the screen
- **Input.** Play Quick, and leave the window open. Overwrite `mite/notebook` with `junk`. The sidebar says "A new best! Not saving". Move the damaged file away, as README.md advises, and wait a second. Press `q`, and start on 77.
- **Right answer.** Turn 184, with the best of 7 wells, or else a warning that they weren't saved. NOTES.md says that after later trouble, once saving works, "nothing is lost", and that `q` loses nothing. The window still had both.
- **What it did.** The warning went away, leaving "That's a new best!". `q` exited with 0 and printed nothing, and the folder was empty. Peach 77 opened at turn 0, with "Best: none yet". Pressing `R` before `q` does save the best.
- **The same loss, with no warning at any time.** Type `ww` on peach 78, wait a second, move the sound notebook away, wait again and press `q`: 78 opens at turn 0. Or put an older copy of the notebook in its place while a settled game is on the screen, and press `q`: the older game comes back.

### For the owner to decide
I saw each of these. They follow the rules as written, but can cost a player a game.
1. **A second slip loses the cleared game.** Type `ssdddV`, let it take a step, and press `R` twice, since the first only stops it. The offer is now of the solution's one step, and my own game is gone. Two more presses of `V` do the same. Should a game that I never touched replace my own?
2. **Holding `u` runs through the cleared game.** Type `ssdddRww` and twelve `u`s. They bring the game back, use it up and undo it to turn 0, and there's no redo.
3. **One key in an idle window replaces the other window's game.** Type `ssdddq`, and open two windows with no number, so that both are on 77. Play on to turn 20 in one, and quit it. Press `1` in the other, and quit. The kept game is at turn 5, and undo can't reach the longer one. A step or `V` in an idle window at turn 0 loses the other's cleared game as well. Nothing warns of this.
4. **Moving a damaged notebook away also drops this session's other peaches.** Play Quick, type `Nww`, and damage the file. `p` still lists 77 with its best. Move the file away, and 77 is gone from the list, though NOTES.md says that games and bests "last until I quit".
5. **A notebook that's damaged at the start costs the whole session.** Remove it after starting, and play Quick: nothing is saved. The sidebar does say so, but the line after quitting still calls the missing file damaged. README.md doesn't say to quit before moving it away.
6. **The notebook can't be a link to a file in another folder.** Play goes on without it, and the file is safe. But the usual line comes after a long one that tells the player to edit package.stet. Linking the whole `mite` folder works.

### What I tried
All of this was on the built program in a terminal, apart from dealing, which a throwaway caller drove.
- The ticket's eight cases, some with a quit in the middle, and the solution cleared and brought back.
- 40 random sessions on random peaches, comparing some 850 screens before and after `R`, `V` or `B` and undo, a quit, a kill, `N` and the list, the rules, and a small window. A key only got through to a shrinking window if it was sent within a millisecond of the resize.
- Dealing 3,200 peaches, and playing `V` on each. All reached seven wells and set no best. The slowest deal took 0.3 s.
- A notebook cut at each of its 808 lengths, doubled, zeroed, and with 400 random bits flipped one at a time. Nothing crashed, and no cut file was overwritten. 34 of the flips drew no complaint.
- A pipe, a folder and links in the notebook's place, its folder moved or swapped during play, and empty, relative and oddly named state folders.
- Eight windows at once, SIGHUP, SIGTERM, SIGINT, SIGQUIT, closing the terminal, and Ctrl-Z during `V`.
- Pasted text, stray escape sequences, bad UTF-8, 600 keys at once, windows from 0 by 0 to 1,000 by 500, the last peach number, bad arguments, and piping it into itself.

I didn't try a full or read-only disk, or look at the colors.

## 2027-01-07, a second look, at 94ccb34
I found no new bug. The one above is still there, since the code hasn't changed. `_`, Quick and the empty notebook are as above.

### For the owner to decide
I saw each of these, and the likeliest to hurt comes first.
1. **Undo doesn't take back a slip on `V` at turn 0.** On a fresh peach 77, press `V`, let it take a step, type `uuu`, and play Quick. It settles with 7 of 7 and "Best: none yet", and `Ru` doesn't make it count. That's the rule, and the sidebar says "This game doesn't count" throughout. But the same slip in the middle of a game is fully undone by `u`, and nothing on the screen says that this one needs `R`.
2. **One bad page shuts its peach out for good.** Play Quick, type `Rssq`, and change the best's 7 wells to 6 in the file (the byte at offset 680). The list shows 6 wells. Opening 77 drops its sound game and cleared game too, and 77 leaves the list for that session. Nothing played on it is saved, then or later, and a start with no number goes back to it. It does warn, but the only cure that README.md gives is to move away the whole notebook, with every other peach's best.
3. **Some damage changes the notebook with no warning.** Play Quick, type `Rssq`, and flip the lowest bit of the byte at offset 5. Peach 77 opens at turn 0 with no best, and nothing is said. Its page is now under 76, which can no longer be saved. In the notebook that `ssdddRwwq` leaves, 9 of the 752 bits silently changed what I saw: seven moved the page to another peach, one stopped the game counting, and one changed the cleared game.
4. **On a slow disk, a kill loses more than NOTES.md's "last second".** With every `fsync` held up by 0.6 s, I pressed `.` ten times a second and killed it. Up to 2.6 s of play was lost. With 0.3 s, I never lost more than 0.8 s. Quitting with `q` lost nothing, even with 3 s.
5. **The bottom line can contradict the map.** Type `aaas_sddddddwwwwd_wwddaaaaaa_` and then `wwwwdwwwwwwddddwwwww`. It says "The roads will reach every well!", while the map marks a well as missed. The map is previewing the spore that she has just picked up, and the line that usually says so is gone. The sidebar's counts are right.
6. **With 16 colors, the mite is hard to pick out.** With `TERM=xterm` and no `COLORTERM`, her bright red is also the background of two fifths of peach 77 at turn 0. Missed wells and bruises share the other red. All marks still differ from their backgrounds.

### What I tried
All of this was on the built program in a terminal, apart from dealing, which a throwaway caller drove.
- A separate model of the rules, written in Python and C, against 18 random sessions. It agreed with all of some 11,000 screens, in the cells of both maps, the previews, the pouch, the bests and the offer. They included 66 games brought back, 80 quits, and `V` and `B` played to the end.
- Dealing all 100,000 peaches that a random start can give. All were different, none had overlapping bruises or the wrong mix of molds, and the slowest took 0.7 s on a busy machine.
- A full disk, a used-up quota, a read-only disk, and a failing `fsync` or rename, all injected with strace, and a limit on file size. Each gave the warning and left a readable notebook, and saving caught up once the full disk had room.
- A second window frozen or killed in the middle of a save, and 150 starts while four windows were saving. The frozen one stops the other saving, which warns, and makes `p` take 3 s.
- Ctrl-Z, `bg`, `fg` and `kill` under bash, with a resize or another window's play meanwhile. A terminal that stops taking output, followed by a kill, SIGTERM or a hangup: the game was kept, though SIGTERM took 12 s to end it.
- A notebook from the build before the ticket (2fe7cd2), and both builds open at once. The old one calls the new file damaged, and leaves it alone.
- Fourteen kinds of home and state folder, such as new, missing, linked and unset. Notebooks of 1,000 and 10,000 peaches, where `p` took 0.03 s and 0.16 s.
- The color codes sent with 16, 256 and no colors, and 19 unusual keys during play, `V`, the rules and the list.

I didn't use a disk that was really full, or see the colors on a real display.
