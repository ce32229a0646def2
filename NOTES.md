# Notes

## Open questions about the spec
- Is a game that `V` or `B` began still mine once I've undone all of my own moves in it? It's taken to be, since I have played in it. So clearing it replaces the remembered game.
- Should the sidebar warn on every peach while one peach can't be saved, because its page breaks the rules? It only warns on that peach, so the line after quitting is taken as the warning that rule 16 asks for.

## Rules that must always hold
1. Different molds never touch, even at a corner, so there's always a bare strip between them.
2. No mold gains from going first. A cell that rivals claim on the same turn, or that touches both, stays bare.
3. A road never closes, and the nest and the wells are never overgrown.
4. The mite never steps onto mold.
5. Every peach settles in the end.
6. My score is exactly the number of wells that can be reached from the nest.
7. Every peach that I'm dealt can be won in full.
8. While the window is too small, nothing changes my game.
9. With or without color, the screen tells me truly which mold each spore grows.
10. A peach's best is the true result of a game that I played myself, and it never gets worse.
11. A game that I come back to is exactly the one that I left.
12. Every number deals the same peach as before, and it plays out the same.
13. Being killed never damages the notebook, and what couldn't be read is never overwritten.
14. The game that `u` brings back is exactly the one that was cleared.
15. Away from turn 0, one undo takes back a step, a planting, or a whole run of waiting, and no more.
16. If no warning shows, quitting loses no game or best that this window has had, unless a later game or a better best replaced it.
17. Only watching a game never costs me the one that's remembered.
18. A best is a game in which `V` made none of the moves.

## Other rules
- The skin is 26 cells by 20. The mite walks, and roads connect, across sides and never across corners. Mold touches and spreads across both.
- Each turn, bare skin gains 2 wear for each side that mold touches and 1 for each corner, or twice that on a bruise. The mold claims it at 80.
- Colonies of the same mold merge. Only different molds leave a strip.
- If rivals claim two neighboring cells on the same turn, both stay bare, so the strip is two cells wide there.
- Mold grows under the mite as if she weren't there. She can step off it onto a bare cell.
- A peach has settled when no mold touches any skin that it could take. Skin that roads have sealed off stays bare, and can be walked on.
- A peach starts with a nest of 3 cells by 3, seven wells, three wild colonies, four bruises and six loose spores. The wells, colonies and spores lie on different cells, outside the nest. Bruises may touch, but never overlap.
- There are four molds. The wild colonies are of three different ones, and there's a spore of each of the four.
- The pouch has no limit. A loose spore is lost when mold covers it, but she gets one that's covered on the turn that she reaches it.
- A spore that she picks up comes into her hand, in place of any that she held. After planting, her hand is empty.
- A spore can't be planted on mold, a road, a well or the nest, or where a rival touches. She then keeps it.
- Planting takes no turn, and nor does a move that's refused.
- Where the mite ends up doesn't affect the score. If mold closes in on her, she can still wait or undo.
- Undoing a planting puts that spore back in her hand, but undoing a step doesn't bring back the one that she held before it.
- While the peach plays by itself or the rules are shown, a key only stops that. But Ctrl-C, Ctrl-Z and Ctrl-L always do their usual jobs too, and `q` quits unless the rules are shown.
- A window with fewer than 80 columns or 24 rows shows only a request for room, even if the rules or the list were open. There `q` quits, and Ctrl-C, Ctrl-Z and Ctrl-L do their usual jobs and no more. Every other key is dropped. With room again, all is as it was left, and what was playing by itself goes on.
- On the flat map and in the sidebar, the four molds have four different colors, with 16, 256 or all colors. With all colors, a spore's is nearer to its own colony's than to any rival's. With 256 it needn't be.
- When every well will be reached as things stand, but the map previews a planting that would miss any, the bottom line says both. The reason for a refused key comes first, and so does the line for what's playing by itself.
- All that's in the sidebar fits in 80 by 24, even with a full pouch.
- Peaches are numbered from 0 to 4,294,967,295, after which `N` goes back to 0.

### The cleared game
- A peach remembers the last game that `R`, `V` or `B` cleared, however much is played afterward. A key that clears no moves leaves it alone: `R`, `V` or `B` at turn 0, and `B` with no best.
- A game that `V` or `B` began, and in which I haven't stepped, waited or planted myself, never takes the place of a remembered game, even after quitting or changing peaches. With nothing remembered, it's remembered like any other.
- Enter is my own waiting, once a turn of it has passed. Undoing, holding a spore, stopping the playing and a key that's refused don't make a game mine.
- An older notebook doesn't say who played a game. It's taken as only watched if it doesn't count and `V` would have made just those moves, and otherwise as mine.
- At turn 0, undo brings it back and uses it up. It has the same moves to undo and the same spore in her hand, and counts only if it did before. Nothing is playing by itself, and a settled game isn't announced as a new best. Undo never changes peaches.
- At turn 0, the bottom line offers it and gives its turn, unless something is playing by itself or a key has been refused.

### Games in the notebook
- A peach enters the notebook with the first step or wait on it, whoever makes it, and from then on keeps its latest game, even one that's back at turn 0.
- A game changes when its moves do, or the spore in her hand, or whether it counts. Opening a peach, switching the map and a key that's refused don't change it.
- A game comes back with the same spore in her hand and all of its undo, including the cleared game, and with nothing playing by itself.
- `q`, Ctrl-C, Ctrl-Z and changing peaches lose nothing. Being killed loses the last second of play at most.
- Two windows lose none of each other's bests, or games on other peaches. On the same peach, the game that changed last is kept, with its own window's cleared game, or none if that had none. A window shows the other's bests as they're set, but only takes up its game on opening that peach.
- Whenever the notebook lacks the latest game or the best of a peach that this window has opened, the window puts it back, within a second and before it quits. That's the latest that it has seen, even if another window played it. Until it can, it warns, and the peach stays in the list.
- Putting a game back doesn't make it any later. Peaches that the window never opened aren't put back.

### Bests
- A result is a settled game's wells, its number of plantings, and the turn of its last planting, or 0. More wells is better, then fewer plantings, then the earlier turn. A tie keeps the old best. A peach's first result is a best, even with no wells.
- A game that keeps even one move of `V`'s sets no best, whatever I make of it, even if it's cleared and brought back.
- At turn 0, with nothing playing by itself, play always counts, however I got there. It also counts after `B`, or once undo brings back a game that counted.
- A game past turn 0 that an older notebook says doesn't count still doesn't, whoever made its moves.
- With no best, `B` only says so, and a game that didn't count still doesn't.

### The list
- It shows the notebook as it was when `p` was pressed, beginning with the game that changed last. The choice stops at the first row and the last.

### Trouble
- If the notebook can't be read or written, play goes on, and its games and bests last until I quit. If it couldn't be read at the start, nothing is saved until the next start, even if it's mended meanwhile. After any later trouble, saving is tried again all the while, and once it works, nothing is lost and nothing more is said.
- A notebook with no checksum gets one when a game is next saved in it. Only reading it leaves it as it is.
- If a kept game, cleared game or best isn't one that the rules give, that's found when its peach is opened. The peach then starts afresh, and isn't saved for as long as that page is in the notebook. Other peaches still are. If such a page turns up after the peach was opened, the window keeps the game that it had, and saves it once the page has gone. The sidebar warns on that peach alone, and the line after quitting always does.
