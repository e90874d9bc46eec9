# tilemap
A map of tiles, keyed by zoom level and position, for viewers of maps, huge pictures and long recordings. Store tiles as they arrive, in any number of dimensions. For an area and a wanted level, it says which part of which tile to draw where, and which tiles to fetch. It also plans which requests to start and cancel, lists the tiles that no view needs, and trims those to a budget. It does no drawing or fetching itself, and reads no clock.

Add it to a project with `stet add DIR local/tilemap`, where DIR is this folder.

```stet
import local/tilemap { Area, Grid, Tile, TileMap, View }

fn main() {
  // Tiles have 256 by 256 pixels. At level 0 one spans 1024 by 1024 of the finest level's.
  var map = TileMap<Text, 2>(Grid([256, 256], finest_level: 2))
  map.put(Tile { level: 0, position: [0, 0] }, "overview")
  map.put(Tile { level: 2, position: [0, 0] }, "corner")
  map.put(Tile { level: 2, position: [3, 3] }, "far corner")

  view = View { area: Area { low: [100, 0], high: [400, 200] }, level: 2 }
  cover = map.cover(view)
  for piece in cover.pieces {
    pixels = map.get(piece.tile) else panic("a piece's tile is stored")
    Console.print("draw {pixels} {piece.source.low} to {piece.source.high} at {piece.area.low}")
  }

  for hole in cover.holes { Console.print("clear {hole.low} to {hole.high}") }

  // Only a registered view is loaded, and keeps its tiles needed.
  map.set_view("window", view)
  plan = map.plan(["window"], limit: 6, preview_depth: 2, now: 0)
  for tile in plan.cancel { Console.print("cancel {tile.position} of level {tile.level}") }
  for tile in plan.start { Console.print("fetch {tile.position} of level {tile.level}") }
  if plan.ask_again_at is some(time) { Console.print("plan again at {time} ms") }

  // A real viewer would have room for hundreds of tiles.
  for (_, pixels) in take map.trim(budget: 2) { Console.print("free {pixels}") }
}
```
```text
draw corner [100, 0] to [256, 200] at [100, 0]
draw overview [64, 0] to [100, 50] at [256, 0]
fetch [1, 0] of level 2
free far corner
```
demo/main.stet is a viewer that zooms in and out on a slow connection. It loads by plans, and trims after each frame.

## Levels and areas
Level 0 is the coarsest. Every tile has the same number of samples (pixels, say), and divides in two along each axis at the next level. `split` changes that, so a spectrogram that zooms ten times in time alone is `Grid([1000, 512], finest_level: 5, split: [10, 1])`.

An area is always counted in samples of the finest level, from `low` up to but not including `high`. Only a piece's `source` is in its own tile's samples. The grid has no edges, and coordinates may be negative. So clip a window to your picture with `window.overlap(picture)`, or you'll be told to fetch tiles that don't exist.

| Call | What it does |
|-|-|
| `put(tile, value)`, `remove(tile)` | Stores or removes a tile, and returns the value that it had. |
| `get(tile)`, `has(tile)`, `tiles()`, `size()` | Read what's stored. |
| `cover(view)` | Returns the `pieces` to draw, the `holes` and the tiles to `fetch`. |
| `set_view(name, view)`, `view(name)`, `remove_view(name)` | Register or move a view, read it and forget it. |
| `unneeded()` | Lists the stored tiles that no registered view draws. |
| `trim(budget)` | Removes unneeded tiles, oldest first, down to a budget, and returns them with their values. |
| `plan(names, limit, preview_depth, now)` | Returns the requests to `cancel`, the tiles to `start` and a time, `ask_again_at`. |
| `open_requests()` | Lists the tiles that were started and not yet answered or canceled. |
| `report_failure(tile, at)`, `report_absent(tile)` | Close a request that brought no tile. |
| `forget_reports()` | Forgets all failures and absences. |
| `grid().area_of(tile)` | Returns the samples that a tile spans, such as the range of a recording to load. |

A level that the grid lacks fails with `NoSuchLevel`.

## Which tile is used
For each tile of the wanted level that the area touches, the first of these that exists is used:
1. That tile.
2. Finer tiles, if they cover all of its part of the area. They may mix levels, and each spot gets the nearest.
3. The nearest coarser tile.
4. Whatever finer tiles there are, with holes for the rest.

`fetch` has every missing tile of the wanted level, even one that you've already asked for. Those that would fill a hole come first, then the blurriest, and among equals those in the middle.

A coarse tile is unneeded once better ones hide it. To keep an overview as a fallback, register a view of the whole picture at level 0. While the overview's own tile is missing, that view draws finer tiles instead, so no trim frees those. To avoid that, keep the view registered only while its tile is stored or on its way, or store a blank tile if the server has none.

## Loading
Call `plan` when a view moves, when a request is answered, and at `ask_again_at`. Name the registered views to load, most important first. Times are whole milliseconds on a clock of your own. An unknown name, or a negative limit or depth, fails with a `PlanError` and changes nothing.

These tiles are useful, in order, and each counts at its first place:
1. Previews. Each tile to fetch that would fill part of a hole has one: the tile over it that's coarser by `preview_depth`, or at level 0 if that's nearer. There are none at depth 0, or for a view at level 0.
2. The tiles to fetch.

Each group goes view by view, and follows that view's `fetch`. An absent tile gives its place to the nearest coarser tile that isn't absent. The place is dropped if there's no such tile, if it's stored, or if a complete finer set is shown there.

A plan cancels the open requests that are no longer useful, which closes them. That includes those of a view that it doesn't name, so load all your views with one call. Then it starts useful tiles in order, passing over those that are open or waiting, while fewer than `limit` are open.

Answer each request in one of three ways:
- `put` stores the tile. Requested or not, that closes its request and clears its failures and absence.
- `report_failure` makes the tile wait 1,000 ms from the time that you give. Each further failure doubles its wait, up to 60,000 ms. `ask_again_at` is the earliest time at which a useful tile's wait will end, or none if none is waiting.
- `report_absent` says that the server has no such tile, so it isn't started again.

A report is ignored if the tile has no open request. But it names only a tile, which may have been started again, so drop any failure or absence that answers a canceled request.

Call `forget_reports` when the network is back or a recording has grown. Until then, each failed or absent tile takes a little memory.

Forgetting closes no request, but the server may already have answered those that are open. So if you report one of them absent, that only closes it, and the next plan may start the tile again. A failure counts as usual, and so does any request that's started after the last forgetting.

## Trimming
Call `trim` after each frame, with the number of tiles that you have room for. It removes unneeded tiles, oldest first, and stops as soon as the store is within the budget. It returns each `(tile, value)` in that order, so that you can free it. A negative budget fails with `NegativeBudget` and changes nothing.

**A trim never removes a tile that a registered view draws.** That would blur the view or leave a hole, and the next plan would fetch the tile again. So if your views draw more tiles than the budget, the store stays over it, as `size()` shows. To go lower, shrink or remove a view.

Age goes by the order in which tiles were stored. Storing one again makes it the newest, and nothing else changes the order, not even being drawn. A trimmed tile is gone as if you had removed it, and requests, failures and absences stay as they were. The map doesn't remember the budget, so `put` never trims.

Trimming values that are large fixed-size arrays doesn't give their memory back. With lists it does.

## Speed
`cover` takes time and memory for each wanted tile that the area touches, and time for the stored finer tiles that it looks through where one is missing. Nothing limits that, so asking for a whole world at street level will run out of memory. Where there are finer tiles but no coarser one, it also goes through every part of the tiles that they lie in, and each absent part is a hole of its own. With a large `split` that can be millions, so store an overview first.

In `unneeded` and `trim`, each registered view costs at most about one pass through the store, in time and memory, whatever its level, its width or the `split`. So you can register a view just to keep a whole region. A pass goes quickly by a tile that's out of view, and may look at each level above one that's in view. An empty view costs next to nothing.

`plan` takes one to a few times as long as covering the views that it names, plus a step for each open request. Other views cost it nothing, and nor do reports about tiles elsewhere. So don't name a view that's too wide to cover.

`trim` does nothing within the budget. Otherwise it finds the tiles that the views draw, as `unneeded` does, and takes a step for each tile that it removes or passes over. A view the size of a screen seldom needs a pass through a large store. But even for a screen, the cost grows with the stored finer tiles that covering it looks through.

With a million tiles stored on 23 levels (or 4, for the last two rows), bench/main.stet measured these:

| Work | Time |
|-|-|
| Storing or removing a tile | 0.3 µs |
| Covering a 4K screen from its own level, a coarser one or the next finer one | 4, 13 or 65 µs |
| Covering it with a million finer tiles | 0.25 s |
| Finding a gap beside those, and falling back on a coarser tile | 5 ms, or more if the gap is further in |
| Listing a million unneeded tiles | 7 ms |
| Listing unneeded tiles when a wide view uses the million | 0.2 to 0.4 s |
| The same when they're scattered, under a missing overview (bench/views.stet) | 0.9 s |
| Listing four million tiles to fetch | 1.4 s, and 1 GB |
| Planning for a 4K screen that's drawn from a coarser level or the next finer one, or is all holes | 19, 83 or 63 µs |
| Planning for the first of those, with four million tiles absent | 21 µs |
| Starting four million requests, or finding that they're all absent | 1.4 or 1.8 s |
| Storing a tile and trimming one, with a 4K screen registered | 5 µs |
| Ten thousand trims within the budget | 0.03 ms in all |
| Trimming a million tiles | 0.16 s |

## What's proved
These are proved for every grid in one to four dimensions and in 1,000, with Int as the stored value. Other numbers of dimensions and other stored types are covered by a few examples. Nothing is proved about time or memory.

**Covers**
- Every point of the requested area is in exactly one piece or hole, and no other point is in any. No piece or hole is empty, or crosses the edge of a tile at the wanted level.
- Each point gets the tile that "Which tile is used" gives it (best.stet).
- A piece's tile is stored, and lies over all of the piece's area. No stored tile, at any level, lies over any of a hole.
- A piece's `source` is its area, counted in its tile's own samples and rounded to floats. It's never outside the tile, backward or a NaN. In a tile that spans more than about 2^52 samples, rounding can take away its width, or leave it just short of the edge.
- `fetch` has just the missing tiles of the wanted level that the area touches, once each. Holes come first, then the blurriest, then the most central (urgency.stet). Ties may come in any order.

**Unneeded tiles and trims**
- `unneeded` lists just the stored tiles that no registered view draws, once each.
- A trim removes only unneeded tiles, and no more than it takes to reach the budget. It only stays over the budget if the views draw every tile that's left.
- Each trimmed tile comes back once, with its value, and every other tile keeps its value. They come oldest first, and no unneeded tile that's left is older.
- After a trim, or after you remove any unneeded tiles, each point of a registered view shows the same tile or is still a hole. The same tiles are to be fetched, and the same ones are useful to a plan. No request, failure or absence changes (proved.stet).
- A trim is refused just when the budget is negative. A refused trim changes nothing, and nor does one within the budget.
- Storing a tile makes it the newest. No call changes the order of the other tiles.

**Loading**
- A plan cancels just the open requests that aren't useful, as "Loading" defines that (worth.stet).
- It only starts useful tiles, once each, and none that's stored, open, waiting or absent, or beyond the limit. If it leaves room, every useful tile is open or waiting.
- It closes the requests that it cancels, opens those that it starts, and changes no others.
- `ask_again_at` is the earliest end of a useful tile's wait. A wait that ends beyond the range of an Int doesn't count.
- Any tile that a plan starts is drawn by a named view if it's stored at once (proved.stet).
- A plan is refused just for an unknown name or a negative limit or depth, and then nothing changes.
- A report closes its tile's request, and records the wait or absence that "Loading" gives. It affects no other tile, and changes nothing if there's no request.
- If a request was open when you forgot reports, reporting it absent closes it and records nothing. One that's started after the last forgetting counts as usual.
- A stored tile has no request, failure or absence. `forget_reports` clears every failure and absence, and no request.
- Plans and reports change no stored tile or view, which are all that `cover` and `unneeded` read.

**The map and its grid**
- A new map has no tiles, views or requests. Storing or removing a tile, or setting or removing a view, changes no other tile or view. `get`, `has`, `tiles` and `size` agree with each other.
- Every valid grid is accepted, and any other is refused with the right reason (NOTES.md lists them). `put`, `cover`, `set_view` and `area_of` refuse a level just when the grid lacks it.
- `area_of` returns just the samples that lie in a tile, unless an edge is beyond the range of an Int, and then it fails with `TooFarOut`.
- No index is out of range, no sum overflows and nothing is divided by zero. `cover`, `unneeded`, `plan` and `trim` come to an end.

**These are only tested:**
- Removing unneeded tiles, or trimming, also keeps the shapes and order of a view's pieces and holes, the order of ties in `fetch`, and the order in which a plan starts tiles.
- A plan starts tiles in the order that "Loading" gives, so the most useful get the room under a limit.
- While the views stay still and nothing fails, loading ends and no tile is loaded twice, even if you keep trimming or removing unneeded tiles.
- An area isn't cut into more pieces and holes than the tiles call for. The proofs would allow a piece for each sample.
- Each refusal has the right words, a plan fails with the right `PlanError`, and a map's `NoSuchLevel` has the right numbers.
- The built package copes with a million tiles (test/million_tiles.sh). The times under "Speed" aren't checked.
- However large the `split`, a few stored tiles take little time and memory in `unneeded`, or in `cover` with an overview (tests/sparse_model.tests).
- A plan is cheap beside a very wide view, or many failed and absent tiles (tests/plans.tests, tests/work.tests).
- A trim is cheap within the budget, or when it takes one tile from many and the views are empty, or small with few finer tiles to look through (tests/work.tests).
- No view costs `unneeded` or `trim` much more than a pass through the store. That's timed for 500 drawn views, and for a few beside a million tiles (test/costly_views.sh).
- A program that imports the package can be released, as can the example above. That's tried with up to 1,000 dimensions, with stored types that have claims, and under `must terminate` (test/release_*.sh).
- `stet prove` fails when a new public call could overflow or use a bad index, even if nothing calls it (test/new_calls.sh). tests/guarded.stet sees to that, at a few numbers of dimensions. It doesn't reach a new public module by itself, so that module's author has to import it in tests/guarded.stet. To have a call proved in all of one to four and 1,000, add it to `use_all` in proved.stet.

The first three are tested while the package is compared with slow models (tests/cover_model.tests, tests/plan_model.tests and tests/trim_model.tests), and the next two by examples alone. The models use one to three dimensions, and for covers and unneeded tiles, four. Those for covers and plans also use grids as deep and as far out as an Int allows.

Three things aren't proved, but are checked at run time: that a tile's part of a view always gets a piece or a hole, that the counts of stored tiles and of forgettings fit in an Int, and that a search for finer tiles has enough stack. Only a bug could break the first two, and the search takes a few calls for each level. `stet add` also counts some guards as unproved, because it doesn't use the claims that prove them.
