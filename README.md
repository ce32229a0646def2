# Mite on a Peach

A puzzle game for the terminal. Molds are overgrowing a peach, and the mite who lives on it can't cross them. But rival molds never touch, and the bare strip between them is a road. Pick up spores and plant them, so that when the fruit has settled, those roads join her nest to all seven juice wells.

    stet build      # writes tmp/main
    tmp/main        # plays a random peach
    tmp/main 77     # plays peach number 77

It needs 80 columns and 24 rows. It looks best in color, and works without.

## How to play
The molds grow with every step, and twice as fast on a bruise. The skin wraps around in both directions.

Dots show where the roads will end up: `::` if they'll join the nest, and `.` if they won't. A well is `<>` if it will be reached, and `()` if it will be missed. While she holds a spore, all of these show what planting it on that spot would do, so walk about and watch the roads shift. But each step gives the other molds more ground.

| Key | What it does |
|-|-|
| Arrows, `wasd` or `hjkl` | Walk. She picks up a spore, such as `*2`, by walking onto it |
| `1` to `4` | Hold that spore, or put it away |
| Space | Plant the spore that she's holding |
| `.` | Wait a turn |
| Enter | Wait until the peach has settled |
| `u` or Backspace | Undo |
| `m` | Switch between the round peach and a flat map of the whole skin |
| `R`, `N` | Restart, or go on to the next peach |
| `V` | Restart, and watch a solution. Any key takes over from it |
| `?`, `q` | Show the rules, or quit |

## What's proved
- Different molds never touch, even at a corner.
- Skin that touches two molds stays bare for good, and so does skin that a mold claims on the same turn as a rival claims a cell beside it.
- No mold is favored: if two molds trade places before a turn of growth, they have just traded places after it.
- Every step or wait grows the molds once. A road never closes, and the nest and the wells are never overgrown.
- The mite moves one cell at a time, and never onto mold.
- A peach that's left alone always settles, and then stays as it is.
- The score is exactly the number of wells that a walk over bare cells joins to the nest.

## What's checked at run time
Before a peach is dealt, its solution is played, and has to reach all seven wells, while doing nothing has to reach none. That the search for such a peach ends is only tested. It typically takes about a tenth of a second.

## What's only tested
- How fast molds grow, and so when they claim a cell, against a plain model.
- That no colony gains from its place on the grid.
- That the dots come true wherever she walks.
- Picking up and spending spores, undo, the keys, and all that's drawn, including the score as it's shown.
