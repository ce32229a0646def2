# Notes

There are no open questions about the spec.

## Rules that must always hold
1. Different molds never touch, even at a corner, so there's always a bare strip between them.
2. No mold gains from going first. A cell that rivals claim on the same turn, or that touches both, stays bare.
3. A road never closes, and the nest and the wells are never overgrown.
4. The mite never steps onto mold.
5. Every peach settles in the end.
6. My score is exactly the number of wells that can be reached from the nest.
7. Every peach that I'm dealt can be won in full.
8. A number always deals the same peach, which plays out the same in every version of the game.
9. While the window is too small, nothing changes my game.
10. With or without color, the screen tells me truly which mold each spore grows.
11. A peach's best is the true result of a game in which `V` made none of the moves, and it never gets worse.
12. A game that I come back to, or that `u` brings back, is exactly the one that I left or cleared. It has the same spore in her hand and the same moves to undo, and nothing is playing by itself.
13. Away from turn 0, one undo takes back a step, a planting, or a whole run of waiting, and no more.
14. Only watching a game never costs me the cleared game, even after quitting or changing peaches.
15. Being killed never damages the notebook, and what couldn't be read is never overwritten.
16. If no warning shows, quitting loses no game or best that this window has had, unless a later game or a better best replaced it.

## Other rules
These are the ones that neither SPEC.md nor README.md gives.

### The peach
- The skin is 26 cells by 20. The mite walks, and roads connect, across sides and never across corners. Mold touches and spreads across both.
- Each turn, bare skin gains 2 wear for each side that mold touches and 1 for each corner, before a bruise doubles it. The mold claims it at 80.
- If rivals claim two neighboring cells on the same turn, both stay bare, so the strip is two cells wide there.
- A peach has settled when no mold touches any skin that it could take. Skin that roads have sealed off stays bare, and can be walked on.
- The nest is 3 cells by 3. There are four bruises, which may touch but never overlap.
- The wild colonies are of three different molds, and there's a spore of each of the four.
- Peaches are numbered from 0 to 4,294,967,295, after which `N` goes back to 0.

### The mite
- Mold grows under her as if she weren't there, and she can step off it onto a bare cell. If it closes in on her, she can still wait or undo. Where she ends up doesn't affect the score.
- The pouch has no limit. She gets a spore that mold covers on the turn that she reaches it.
- A spore that she picks up comes into her hand, in place of any that she held. After planting, her hand is empty.
- Undoing a planting puts that spore back in her hand, but undoing a step doesn't bring back the one that she held before it.

### Keys and the screen
- While the peach plays by itself or the rules are shown, a key only stops that. But Ctrl-C, Ctrl-Z and Ctrl-L always do their usual jobs too, and `q` quits unless the rules are shown.
- A window that's too small shows only a request for room, even if the rules or the list were open. There `q` quits, Ctrl-C, Ctrl-Z and Ctrl-L do their usual jobs, and every other key is dropped. With room again, what was playing by itself goes on.
- A window that's larger than 80 by 24 has the game in its middle. The whole sidebar fits in that size, even with a full pouch.
- On the flat map and in the sidebar, the four molds have four different colors, with 16, 256 or all colors. With all colors, a spore's is nearer to its own colony's than to any rival's.
- At turn 0, the bottom line offers the cleared game and gives its turn. When every well will be reached as things stand, but the map previews a planting that would miss any, it says both. The line for what's playing by itself comes before either, and so does the reason for a refused key.
- The list shows the notebook as it was when `p` was pressed, beginning with the game that changed last. The choice stops at the first row and the last.

### Whose game it is
- A game that `V` or `B` began is only watched until I step, wait or plant in it. Enter is my own waiting, once a turn of it has passed. Undoing, holding a spore, stopping the playing and a key that's refused don't make a game mine.
- A game stays mine after I undo my own moves in it.
- An older notebook doesn't say who played a game. It's taken as only watched if it doesn't count and `V` would have made just those moves, and otherwise as mine.
- `R`, `V` and `B` clear nothing at turn 0, so they don't replace the cleared game there. With no best, `B` only says that there's none.
- A peach's first result is a best, even with no wells. With no planting, its last planting is given as turn 0.
- A new best is announced only as it's set, and not when its game comes back.

### Saving
- A peach enters the list with the first step or wait on it, whoever makes it, and stays there even if its game goes back to turn 0.
- A game changes when its moves do, or the spore in her hand, or whether it counts.
- `q`, Ctrl-C, Ctrl-Z and changing peaches lose nothing. Unless the disk is slow, being killed loses the last second of play at most.
- A window shows another's bests as they're set, but only takes up its game on opening that peach.
- What a window puts back is the latest game that it has seen, even if another window played it, and putting it back doesn't make it any later. That's done before the window quits, and within a second unless there are many pages or the disk is slow. While it can't be done, the window warns, and the peach stays in the list.
- While the notebook isn't saving, games and bests last until I quit. After trouble that began during play, saving is tried again all the while, and once it works, nothing is lost and nothing more is said.
- A peach whose page breaks the rules starts afresh when it's opened. If that page turns up later, the window keeps the game that it had, and saves it once the page has gone. Such a page warns on its own peach and after quitting.
