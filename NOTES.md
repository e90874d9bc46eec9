# Notes

## Open questions about the spec
None.

## Rules that must always hold
1. Every spot of the area that I ask for is in exactly one piece or hole, and nothing outside it is.
2. I see the best tile: the one at my level, or else a complete set of finer ones, or else the nearest coarser one.
3. A piece only names a tile that I've stored, and the part of it that really lies there.
4. I never get a hole where a stored tile has something to show.
5. I'm told to fetch just the tiles that my area lacks at my level, once each, and the most useful first.
6. Removing tiles that are listed as unneeded never changes a registered view, and every tile that no view uses is listed.
7. A stored tile stays as I stored it until I replace or remove it, or a trim hands it back.
8. I can release a program that imports the package, whatever I store and in any number of dimensions. A claim on my stored type never stops that, even under `must terminate`.
9. No tile is started while it's stored, open, waiting or absent, or beyond my limit. No room is left unused while a useful tile could start.
10. Every tile that I'm told to start would be drawn by a named view if it arrived at once. So while the views stay still and nothing fails, loading ends, even if I keep removing unneeded tiles, or trimming to any budget.
11. Plans and reports never change a cover or the unneeded tiles, and removing unneeded tiles never changes a plan.
12. A public call that could overflow or use a bad index fails a check, whether or not anyone has listed it, so long as tests/guarded.stet imports its module, directly or not. The author of a new public module has to add that import.
13. A trim never removes more tiles than it takes to reach my budget.
14. Each tile that a trim removes comes back to me once, with the value that I last stored for it. Every other tile stays as it was.
15. A trim only removes unneeded tiles, even if the store stays over my budget. So it never changes a registered view or a plan.
16. No registered view makes a trim, or listing the unneeded tiles, cost much more than one pass through the store, in time or memory. An empty view costs next to nothing.
17. A request that was open when I forgot reports never leaves its tile marked absent.

## Other rules
- A set of finer tiles is complete if it covers the part of the missing tile that lies in the requested area. It needn't cover the whole tile, and may mix levels. So a pan can switch a missing tile from finer tiles to a coarser one.
- If the finer tiles are incomplete and there's no coarser one, they're used as far as they go, and only the rest is a hole.
- A missing tile is worth fetching even when finer ones cover it. It's listed last.
- `cover` never refuses a view for its size, so one at the wrong level can take all the memory. The same goes for a plan that names such a view.
- Neighboring holes aren't merged.
- An area whose `high` isn't above its `low` on some axis is empty, and its cover has no pieces, holes or tiles to fetch.
- A piece never crosses the edge of a tile at the wanted level, so one coarser tile can appear in several pieces. The same goes for holes.
- A `source` is floats, and not exact. It's rounded, but never past its tile's edge. In a tile that spans more than about 2^52 samples, a small piece's `source` may have no width, and a whole tile's may end just short of the edge, as at 999.9999999999999 of 1000.
- In `fetch`, a tile is as blurry as the worst that's shown for it, so one that would fill any part of a hole comes first. Its distance from the middle is that of its part of the area, on the axis where that's greatest.
- A view above the finest level is refused, and not rounded down to it.
- With no view registered, every stored tile is unneeded. Nothing is ever removed unless the caller removes it or trims.
- A grid is refused if a tile has no samples, if a split is below 1 or no axis divides, if the finest level is negative, or if a tile at level 0 would span more samples than an Int can count.
- `area_of` fails with `TooFarOut` for a tile with an edge beyond the range of an Int. Such a tile can still be stored, fetched and drawn.
- If several things are wrong with a plan, the limit is reported first, then the depth, and then the first unknown name. A view may be named twice.
- A tile keeps its failures when its request is canceled, and while no view wants it. Forgetting clears those of a tile that's open too, so its next wait is 1,000 ms.
- Times may be negative, and needn't be in order. A tile is waiting at any time before its last wait ends, unless it's open.
- A wait that would end beyond the range of an Int lasts until the tile is stored or failures are forgotten. It gives no time to ask again.
