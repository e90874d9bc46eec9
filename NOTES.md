# Notes

## Open questions about the spec
- **What makes a set of finer tiles "complete"?** Here it has to cover the part of the missing tile that lies in the requested area, and not the whole of that tile. So an area that was sharp at one level stays sharp at the next coarser one, and tiles beyond a picture's edge are never waited for. The price is that a pan can switch a missing tile from finer tiles to a coarser one. The set may mix levels.
- **What if the finer tiles are incomplete and there's no coarser one?** The spec doesn't rank that case. Here the finer tiles are used as far as they go, and only the rest is a hole.
- **Is a missing tile worth fetching when finer ones cover it?** Here it is, since it would win and let them go. It's listed last.
- **Should `cover` refuse a view that's too big?** Here it tries, so a view at the wrong level can take all the memory: the world at level 12 takes 2.5 GB, and each level after that four times as much. It could fail above a limit that the caller sets.
- **Should neighboring holes be merged?** Here they aren't. With a split of 4096 by 4096, one finer tile and no coarser one, a cover has 16 million holes and takes 1 GB. Merging them would change the holes that callers get, and needs an index of each tile's stored parts.
- **Should a `source` be exact?** Here it's floats, which only matters in a tile that spans more than about 2^52 samples, or 52 days of nanoseconds. Whole numbers and a scale would be exact, but each caller would have to divide.

## Rules that must always hold
1. Every spot of the area that I ask for is in exactly one piece or hole, and nothing outside it is.
2. I see the best tile: the one at my level, or else a complete set of finer ones, or else the nearest coarser one.
3. A piece only names a tile that I've stored, and the part of it that really lies there.
4. I never get a hole where a stored tile has something to show.
5. I'm told to fetch just the tiles that my area lacks at my level, once each, and the most useful first.
6. Removing tiles that are listed as unneeded never changes a registered view, and every tile that no view uses is listed.
7. A stored tile stays as I stored it until I replace or remove it.
8. I can release a program that imports the package, whatever I store and in any number of dimensions.

## Other rules
- An area whose `high` isn't above its `low` on some axis is empty, and its cover has no pieces, holes or tiles to fetch.
- A piece never crosses the edge of a tile at the wanted level, so one coarser tile can appear in several pieces. The same goes for holes.
- A `source` is rounded to floats, but never past its tile's edge. In a tile that spans more than about 2^52 samples, a small piece's `source` may have no width, and a whole tile's may end just short of the edge, as at 999.9999999999999 of 1000.
- In `fetch`, a tile is as blurry as the worst that's shown for it, so one that would fill any part of a hole comes first. Its distance from the middle is that of its part of the area, on the axis where that's greatest.
- A view above the finest level is refused, and not rounded down to it.
- With no view registered, every stored tile is unneeded. Nothing is ever removed unless the caller removes it.
- A grid is refused if a tile has no samples, if a split is below 1 or no axis divides, if the finest level is negative, or if a tile at level 0 would span more samples than an Int can count.
- `area_of` fails with `TooFarOut` for a tile with an edge beyond the range of an Int. Such a tile can still be stored, fetched and drawn.
