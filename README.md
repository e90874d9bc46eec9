# tilemap
This package is for viewers of maps, huge pictures and long recordings, which load their data in tiles at several zoom levels. You store tiles as they arrive, in any number of dimensions. It tells you which part of which tile to draw where, and borrows from coarser or finer levels while a tile is missing. It also tells you which tiles to request and which to free. It does no drawing or fetching itself, and reads no clock.

## Getting started
Add it to a project with `stet add DIR local/tilemap`, where DIR is this folder. This program stores three tiles and handles one frame.

```stet
import local/tilemap { Area, Grid, Tile, TileMap, View }

fn main() {
  // Tiles have 256 by 256 pixels. At level 0 one spans 1024 by 1024 of the finest level's.
  var map = TileMap<Text, 2>(Grid([256, 256], finest_level: 2))
  map.put(Tile { level: 0, position: [0, 0] }, "overview")
  map.put(Tile { level: 2, position: [0, 0] }, "corner")
  map.put(Tile { level: 2, position: [3, 3] }, "far corner")

  view = View { area: Area { low: [100, 0], high: [400, 200] }, level: 2 }
  cover = map.cover(view)
  for piece in cover.pieces {
    pixels = map.get(piece.tile) else panic("a piece's tile is stored")
    Console.print("draw {pixels} {piece.source.low} to {piece.source.high} at {piece.area.low}")
  }

  for hole in cover.holes { Console.print("clear {hole.low} to {hole.high}") }

  // Only a registered view is loaded, and keeps its tiles needed.
  map.set_view("window", view)
  plan = map.plan(["window"], limit: 6, preview_depth: 2, now: 0)
  for tile in plan.cancel { Console.print("cancel {tile.position} of level {tile.level}") }
  for tile in plan.start { Console.print("fetch {tile.position} of level {tile.level}") }
  if plan.ask_again_at is some(time) { Console.print("plan again at {time} ms") }

  // A real viewer would have room for hundreds of tiles.
  for (_, pixels) in take map.trim(budget: 2) { Console.print("free {pixels}") }
}
```
```text
draw corner [100, 0] to [256, 200] at [100, 0]
draw overview [64, 0] to [100, 50] at [256, 0]
fetch [1, 0] of level 2
free far corner
```
demo/main.stet is a fuller viewer, which zooms in and out on a slow connection. `stet doc tilemap.stet` lists the calls.

## Drawing a view
A `Grid` describes your tiles. Level 0 is the coarsest. Every tile has the same number of samples, such as pixels, and divides in two along each axis at the next level. You can choose another `split`, so a spectrogram that zooms ten times in time alone is `Grid([1000, 512], finest_level: 5, split: [10, 1])`. A level that the grid lacks is refused with `NoSuchLevel`.

A `View` is an area and the level that you want for it. An area is counted in samples of the finest level, from `low` up to but not including `high`. `grid().area_of(tile)` gives a tile's area, such as the range of a recording to load.

Store tiles with `put`, read them with `get` and take them out with `remove`. Then `cover(view)` returns the `pieces` to draw and the `holes` where there's nothing. Each piece has a `source`, which is the part of its tile to draw, in that tile's own samples. For each tile of the wanted level, the view shows the first of these that exists:
1. That tile.
2. Finer tiles, if they cover all of its part of the area. They may mix levels, and each spot gets the nearest.
3. The nearest coarser tile.
4. Whatever finer tiles there are, with holes for the rest.

The cover's `fetch` lists every missing tile of the wanted level, even one that you've already asked for. Those that would fill a hole come first, then the blurriest, and among equals those in the middle.

## Loading tiles
Register each view with `set_view`. Call `plan` when a view moves, when a request is answered, and at the plan's `ask_again_at`. Name all the views to load, most important first, and give the time in whole milliseconds, on a clock of your own. An unknown name, or a negative limit or depth, is refused with a `PlanError`.

A plan cancels the open requests that are no longer useful, including those of any view that it doesn't name. Then it starts useful tiles that aren't open or waiting, while fewer than `limit` requests are open. Previews come first, and then the tiles to fetch, each going view by view in the order of `fetch`. A tile that would fill part of a hole has a preview, which is the tile over it that's coarser by `preview_depth`, or at level 0 if that's nearer. There are none at depth 0, or for a view at level 0.

Answer each request in one of three ways:
- `put` stores the tile. Requested or not, that closes its request and clears its failures and absence.
- `report_failure` makes the tile wait 1,000 ms from the time that you give. Each further failure doubles the wait, up to 60,000 ms. `ask_again_at` is when the first wait of a useful tile will end, if there is one.
- `report_absent` says that the server has no such tile. The nearest coarser tile that isn't absent takes its place, unless that one is stored or a complete finer set is shown there.

A report is ignored unless its tile is among the `open_requests()`.

Call `forget_reports` when the network is back or a recording has grown, to clear all failures and absences. Open requests stay open, but their answers may be out of date. So reporting one of them absent only closes it, and the tile may be started again. A failure counts as usual.

## Freeing tiles
A stored tile is unneeded if no registered view shows it, and `unneeded()` lists those. Nothing is removed until you remove it or trim.

Call `trim` after each frame, with the number of tiles that you have room for. It removes unneeded tiles, oldest first, until the store is within that budget, and returns them in that order, each with its value so that you can free it. Storing a tile again makes it the newest, but showing it doesn't. A negative budget is refused with `NegativeBudget`.

A coarse tile is unneeded once better ones hide it. To keep an overview as a fallback, register a view of the whole picture at level 0.

## Limits
- **The grid has no edges,** and coordinates may be negative. Clip a window with `window.overlap(picture)`, or you'll be told to fetch tiles that don't exist.
- **The store can stay over its budget,** because a trim never removes a tile that a registered view shows. To go lower, shrink or remove a view.
- **A missing overview keeps the tiles under it,** since its view shows those instead. So register that view only while its tile is stored or on its way, or store a blank tile if the server has none.
- **A report names a tile, and not a request.** The tile may have been started again, so drop any failure or absence that answers a canceled request.
- **No view is refused for its size.** `cover` takes time and memory for each wanted tile in the area, so a whole world at street level runs out of memory.
- **A plan costs one to a few covers of each view that it names,** plus a step for each open request. So don't name a view that's too wide to cover. Other views and reports about other tiles cost it nothing.
- **Finer tiles take time to look through** where a wanted one is missing, and that slows even a screen's trim. If there's no coarser tile, each missing part beside them is also a hole of its own. With a large `split` that can be millions, so store an overview first.
- **Each registered view can cost `unneeded` and `trim` about one pass through the store,** in time and memory, however wide it is. A pass may look at every level above each tile in view. A screen seldom needs one, and an empty view or a trim within the budget costs next to nothing.
- **Some memory is kept.** Each failed or absent tile takes a little until you forget reports. Trimming values that are large fixed-size arrays doesn't give their memory back, so use lists.
- **A `source` is rounded to floats.** In a tile that spans more than about 2^52 samples, it may have no width, or end just short of the tile's edge.
- **Numbers end at the range of an Int.** `area_of` fails with `TooFarOut` for a tile with an edge beyond it, and a wait that ends beyond it gives no time to ask again.

With a million tiles stored, covering, planning or trimming for a 4K screen usually takes under 0.1 ms. bench/README.md has more times, and NOTES.md has the finer points of the rules.

## What's proved and what's tested
These are proved for every grid in one to four dimensions and in 1,000, with Int as the stored value:
- **A cover is right.** Each point of the area is in exactly one piece or hole, and shows the tile that "Drawing a view" gives it. No piece or hole is empty, or crosses the edge of the area or of a wanted tile. Each `source` is the right part of its tile, and never outside it. `fetch` has the right tiles in the right order, apart from ties.
- **Freeing does no harm.** `unneeded` and `trim` do as "Freeing tiles" says. After a trim, or after you remove unneeded tiles, a registered view shows the same tile at each point and has the same tiles to load. No request, failure or absence changes.
- **No request is wasted.** Plans and reports do as "Loading tiles" says, apart from the order of starts, and change no tile or view. A plan leaves no room unused while a useful tile could start, and a named view would show each tile that it starts if that arrived at once.
- **Nothing is lost.** A call changes no other tiles or views than it says. Grids, levels, plans and budgets are refused just when they're invalid, and then nothing changes. `area_of` is exact.
- **No index is out of range,** no sum overflows and nothing is divided by zero. `cover`, `unneeded`, `plan` and `trim` come to an end.

These are only tested:
- A plan starts tiles in the right order. Freeing tiles keeps that order, the order of ties in `fetch`, and the shapes and order of pieces and holes.
- While the views stay still and nothing fails, loading ends and no tile is loaded twice, even if you keep freeing tiles.
- An area isn't cut into more pieces and holes than the tiles call for.
- Each refusal has the right words, a plan's has the right `PlanError`, and a map's `NoSuchLevel` has the right numbers.
- Calls are cheap beside a million tiles, wide views, large splits and many reports. Nothing is proved about time or memory, and no test checks the times that are quoted.
- The example above runs as shown. Programs that import the package can be released with other stored types and numbers of dimensions, and under `must terminate`. Only a few of each are tried.
- `stet prove` fails if a new public call could overflow or use a bad index, at a few numbers of dimensions. The author of a new public module has to import it in tests/guarded.stet. To prove a call in all the dimensions above, add it to `use_all` in proved.stet.

The first two are tested on random sessions beside slow models, in one to three dimensions and for covers in four. The next two are tested by examples alone.

Three things are checked at run time instead: that a tile's part of a view gets a piece or a hole, that the counts of stored tiles and of forgettings fit in an Int, and that a search has enough stack, at a few calls for each level. Only a bug could break the first two. `stet add` also counts some guards as unproved, because it doesn't use the claims that prove them.
