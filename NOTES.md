# Notes

## Open questions about the spec
- **Do two colonies of the same mold leave a strip?** The spec says "different colonies" once, and "different molds" and "rival molds" elsewhere. Here they merge, and only different molds leave a strip.
- **What if rivals claim two neighboring cells on the same turn?** If each took its own, they would touch. Here both cells stay bare, so the strip is two cells wide there.
- **What if mold reaches the mite?** Here it grows under her as if she weren't there. She can step off it onto a bare cell, but never onto mold.

## Rules that must always hold
1. Different molds never touch, even at a corner, so there's always a bare strip between them.
2. No mold gains from going first. A cell that rivals claim on the same turn, or that touches both, stays bare.
3. A road never closes, and the nest and the wells are never overgrown.
4. The mite never steps onto mold.
5. Every peach settles in the end.
6. My score is exactly the number of wells that can be reached from the nest.
7. Every peach that I'm dealt can be won in full.
