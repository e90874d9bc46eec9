# tilemap
A map of tiles, keyed by zoom level and position, for viewers of maps, huge pictures and long recordings. Store tiles as they arrive, in any number of dimensions. For an area and a wanted level, it says which part of which tile to draw where, and which tiles to fetch. It also lists the tiles that no view needs. It does no drawing or fetching itself.

Add it to a project with `stet add DIR local/tilemap`, where DIR is this folder.

```stet
import local/tilemap { Area, Grid, Tile, TileMap, View }

fn main() {
  // Tiles have 256 by 256 pixels. At level 0 one spans 1024 by 1024 of the finest level's.
  var map = TileMap<Text, 2>(Grid([256, 256], finest_level: 2))
  map.put(Tile { level: 0, position: [0, 0] }, "overview")
  map.put(Tile { level: 2, position: [0, 0] }, "corner")
  map.put(Tile { level: 2, position: [3, 3] }, "far corner")

  view = View { area: Area { low: [100, 0], high: [400, 200] }, level: 2 }
  cover = map.cover(view)
  for piece in cover.pieces {
    pixels = map.get(piece.tile) else panic("a piece's tile is stored")
    Console.print("draw {pixels} {piece.source.low} to {piece.source.high} at {piece.area.low}")
  }

  for hole in cover.holes { Console.print("clear {hole.low} to {hole.high}") }
  for tile in cover.fetch { Console.print("fetch {tile.position} of level {tile.level}") }

  // Only a registered view keeps its tiles needed.
  map.set_view("window", view)
  for tile in map.unneeded() {
    if map.remove(tile) is some(pixels) { Console.print("free {pixels}") }
  }
}
```
```text
draw corner [100, 0] to [256, 200] at [100, 0]
draw overview [64, 0] to [100, 50] at [256, 0]
fetch [1, 0] of level 2
free far corner
```
demo/main.stet is a viewer that zooms in and out on a slow connection.

## Levels and areas
Level 0 is the coarsest. Every tile has the same number of samples (pixels, say), and divides in two along each axis at the next level. `split` changes that, so a spectrogram that zooms ten times in time alone is `Grid([1000, 512], finest_level: 5, split: [10, 1])`.

An area is always counted in samples of the finest level, from `low` up to but not including `high`. Only a piece's `source` is in its own tile's samples. The grid has no edges, and coordinates may be negative. So clip a window to your picture with `window.overlap(picture)`, or you'll be told to fetch tiles that don't exist.

| Call | What it does |
|-|-|
| `put(tile, value)`, `remove(tile)` | Stores or removes a tile, and returns the value that it had. |
| `get(tile)`, `has(tile)`, `tiles()`, `size()` | Read what's stored. |
| `cover(view)` | Returns the `pieces` to draw, the `holes` and the tiles to `fetch`. |
| `set_view(name, view)`, `view(name)`, `remove_view(name)` | Register or move a view, read it and forget it. |
| `unneeded()` | Lists the stored tiles that no registered view draws. |
| `grid().area_of(tile)` | Returns the samples that a tile spans, such as the range of a recording to load. |

A level that the grid lacks fails with `NoSuchLevel`.

## Which tile is used
For each tile of the wanted level that the area touches, the first of these that exists is used:
1. That tile.
2. Finer tiles, if they cover all of its part of the area. They may mix levels, and each spot gets the nearest.
3. The nearest coarser tile.
4. Whatever finer tiles there are, with holes for the rest.

`fetch` has every missing tile of the wanted level, even one that you've already asked for. Those that would fill a hole come first, then the blurriest, and among equals those in the middle.

A coarse tile is unneeded once better ones hide it. To keep an overview as a fallback, register a view of the whole picture at level 0.

## Speed
`cover` takes time and memory for each wanted tile that the area touches, and time for the stored finer tiles that it looks through where one is missing. Nothing limits that, so asking for a whole world at street level will run out of memory. Where there are finer tiles but no coarser one, it also goes through every part of the tiles that they lie in, and each absent part is a hole of its own. With a large `split` that can be millions, so store an overview first.

`unneeded` goes by the stored tiles, however wide a view is. So you can register a view just to keep a whole region.

With a million tiles stored on 23 levels, bench/main.stet measured these:

| Work | Time |
|-|-|
| Storing or removing a tile | 0.3 µs |
| Covering a 4K screen from its own level, a coarser one or the next finer one | 4, 13 or 65 µs |
| Covering it with a million finer tiles | 0.25 s |
| Finding a gap beside those, and falling back on a coarser tile | 5 ms, or more if the gap is further in |
| Listing a million unneeded tiles | 7 ms |
| Listing unneeded tiles when a wide view uses the million | 0.2 to 0.4 s |
| Listing four million tiles to fetch | 1.4 s, and 1 GB |

## What's proved
These are proved for every grid in one to four dimensions, with Int as the stored value. The proofs don't reach more dimensions, and other stored types are covered by a few examples.
- Every point of the requested area is in exactly one piece or hole, and no other point is in any. No piece or hole is empty, or crosses the edge of a tile at the wanted level.
- Each point gets the tile that the list above gives it (best.stet).
- A piece's tile is stored, and lies over all of the piece's area. No stored tile, at any level, lies over any of a hole.
- A piece's `source` is its area's offset from the tile's corner, divided in floats by the size of one of that tile's samples, and cut off at the tile's edge. It's never outside the tile, backward or a NaN. In a tile that spans more than about 2^52 samples, rounding can take away its width, or leave it just short of the edge.
- `fetch` has just the tiles of the wanted level that the area touches and that aren't stored, once each, in the order given above (urgency.stet). Nothing is promised of tiles that are equally blurry and equally central.
- `unneeded` lists just the stored tiles that no registered view draws, once each. After any of them are removed, each point of a registered view has the same tile or is still a hole, and the same tiles are to be fetched (proved.stet).
- A new map has no tiles or views. Storing or removing a tile, or setting or removing a view, changes no other tile or view. `get`, `has`, `tiles` and `size` agree with each other.
- Every valid grid is accepted, and any other is refused with the right reason. A tile or a view is refused for its level just when the grid lacks that level.
- `area_of` returns just the samples that lie in a tile, unless an edge is beyond the range of an Int, and then it fails with `TooFarOut`.
- No index is out of range, no sum overflows and nothing is divided by zero. `cover` and `unneeded` come to an end, though nothing is proved about their time or memory.

These are only tested:
- That removing unneeded tiles also keeps the shapes and order of the pieces and holes, and the order of ties in `fetch`. That's tested by examples, and while the package is compared with a sample-by-sample model (tests/model.tests). The model also checks covers and unneeded tiles, on small grids in one to four dimensions, and in one to three on grids as deep and as far out as an Int allows.
- That an area isn't cut into more pieces and holes than the tiles call for (by examples and counts alone). The proofs would allow a piece for each sample.
- The words of each refusal, and the numbers in a `NoSuchLevel` from a map (by examples alone).
- That the built package copes with a million tiles (test/million_tiles.sh), and that a few tiles take little time and memory in `unneeded`, or in `cover` with an overview, however large the `split` (tests/model.tests). The times above aren't checked.
- That a program which imports the package can be released, as can the example above (test/importers.sh).
- That `stet prove` fails when a new public call could overflow or use a bad index, even if nothing calls it (test/new_calls.sh). tests/guarded.stet sees to that.

Two facts that only a bug could break are checked at run time: that a tile's part of a view always gets a piece or a hole, and that a count of stored tiles fits in an Int. So is the stack, under a search for finer tiles that goes a few calls deeper for each level. `stet add` also counts some guards as unproved, because it doesn't use the claims that prove them.
