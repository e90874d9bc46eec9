# Notes

## Rules that must always hold
**Covers**

1. Every spot of the area that I ask for is in exactly one piece or hole, and nothing outside it is.
2. I see the best tile: the one at my level, or else a complete set of finer ones, or else the nearest coarser one.
3. A piece only names a tile that I've stored, and the part of it that really lies there.
4. I never get a hole where a stored tile has something to show.
5. I'm told to fetch just the tiles that my area lacks at my level, once each, and the most urgent first.

**Stored tiles**

6. A stored tile stays as I stored it until I replace or remove it, or a trim hands it back to me, once and with the value that I last stored.
7. Every stored tile that no registered view shows is listed as unneeded.
8. A trim only removes unneeded tiles, even if the store stays over my budget, and never more than it takes to reach the budget.
9. Freeing and loading leave each other and my views alone. Removing or trimming unneeded tiles never changes a registered view or a plan, and plans and reports never change a cover or the unneeded tiles.
10. No registered view makes a trim, or listing the unneeded tiles, cost much more than one pass through the store, in time or memory. An empty view costs next to nothing.

**Loading**

11. No tile is started while it's stored, open, waiting or absent, or beyond my limit. No room is left unused while a useful tile could start.
12. Every tile that I'm told to start would be shown by a named view if it arrived at once. So while the views stay still and nothing fails, loading ends, even if I keep removing unneeded tiles, or trimming to any budget.
13. A request that was open when I forgot reports never leaves its tile marked absent.

**The package**

14. I can release a program that imports the package, whatever I store and in any number of dimensions. A claim on my stored type never stops that, even under `must terminate`.
15. A public call that could overflow or use a bad index fails a check, whether or not anyone has listed it, so long as tests/guarded.stet imports its module, directly or not. The author of a new public module has to add that import.

## Other rules
- Finer tiles only have to be complete within the requested area, so a pan can switch a missing tile from finer tiles to a coarser one.
- Pieces and holes aren't merged with their neighbors, so one coarser tile can appear in several pieces.
- An area whose `high` isn't above its `low` on some axis is empty, and its cover has no pieces, holes or tiles to fetch.
- In `fetch`, a tile is as blurry as the worst that's shown for it. So one that would fill any part of a hole comes first, and one that finer tiles cover comes last. Its distance from the middle is that of its part of the area, on the axis where that's greatest.
- A grid is refused if a tile has no samples, if a split is below 1 or no axis divides, if the finest level is negative, or if a tile at level 0 would span more samples than an Int can count.
- A tile that's too far out for `area_of` can still be stored, fetched and shown.
- If several things are wrong with a plan, the limit is reported first, then the depth, and then the first unknown name. A view may be named twice.
- A tile that's useful in several places of a plan's order counts at the first.
- A tile keeps its failures when its request is canceled, and while no view wants it. Forgetting clears those of a tile that's open too, so its next wait is 1,000 ms.
- Times may be negative, and needn't be in order. A tile is waiting at any time before its last wait ends, unless it's open.
- A wait that would end beyond the range of an Int lasts until the tile is stored or failures are forgotten.
