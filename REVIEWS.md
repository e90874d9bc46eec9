# Reviews

## 2027-01-09, at d1f9346
I found no wrong answer, lost tile or panic. I found two bugs in speed, both in `trim`, which is meant to be called after each frame.

**What I tried,** all from a program that imports the package:
- 1,800 random sessions (over 280,000 calls) in one, two and five dimensions, against a point-by-point model that I wrote afresh. Covers, sources, the order of `fetch` and its ties, plans, waits, unneeded tiles and trims all agreed. The sessions had splits of 1, 2, 3 and 70, negative coordinates, empty areas, views named twice and times that go back.
- Storing and trimming optionals (also `none`), floats, empty records, 256 KB arrays, Frozen values and values with a cleanup. Each came back once, and each cleanup ran once. A `must finish` type is refused by the compiler.
- A million tiles at positions up to 2^40 apart, 1.2 million rounds of storing and trimming, and forgetting a million absences. None got slow.
- Changing one argument at a time, to compare the times of `unneeded` and `trim`.

### Bug 1: a view that only keeps a region can cost seconds and gigabytes in each `trim` or `unneeded`
**Input.** Make a `TileMap<Int, 2>` on `Grid([256, 256], finest_level, [split, split])`. With `rng = random.new(1)` and `side = split.pow(finest_level)`, store tiles of the finest level at `[rng.below(side), rng.below(side)]`. Register all of tile 0/[0, 0] as a view, and don't store that tile, as when the overview hasn't arrived. Call `unneeded()`, and then `trim(size() - 1)`.

**Right answer.** Two empty lists, in about the time that it takes to go through the store. README.md says "`unneeded` goes by the stored tiles, however wide a view is. So you can register a view just to keep a whole region", and gives 0.2 to 0.4 s for a wide view that uses a million tiles.

**What it did.** The lists were right, but with the view at level 0 they cost 100 to 400 times as much time as with the same area at the finest level. A larger split is cheap again. The memory is the whole program's peak.

| Tiles | Split | Finest level | View's level | `unneeded` | `trim` | Memory |
|-|-|-|-|-|-|-|
| 100,000 | 8 | 8 | 0 | **4.6 s** | **3.1 s** | **2 GB** |
| 100,000 | 8 | 8 | 8 | 11 ms | 9 ms | 40 MB |
| 100,000 | 9 | 8 | 0 | 28 ms | 27 ms | 40 MB |
| 400,000 | 8 | 8 | 0 | **19 s** | **15 s** | **7 GB** |
| 400,000 | 8 | 8 | 8 | 69 ms | 74 ms | 150 MB |
| 1,000,000 | 2 | 22 | 0 | **14 s** | **16 s** | **3 GB** |
| 1,000,000 | 2 | 22 | 22 | 95 ms | 130 ms | 730 MB |

**Another input.** On `Grid([256, 256], 22)`, store the block of 1,000 by 1,000 tiles of level 22 that begins at [0, 0]. Register 20 views at level 22, each of 998 by 998 tiles, somewhere that nothing is stored. Trimming one tile takes **11 s**, and 0.6 s with one such view. Widen them to 1,000 by 1,000, and it takes 0.17 s and 8 ms.

### Bug 2: with one screen registered, a trim's time grows with the store
**Input.** On `Grid([256, 256], 22)`, store a square of tiles of level 20 that begins at [0, 0], less its last corner, and store 0/[0, 0]. Register a 4K screen at level 10, which is [0, 0] to [3840 << 12, 2160 << 12]. It draws 0/[0, 0] alone. Then repeatedly store one tile off the screen, and call `trim(size() - 1)`.

**Right answer.** One tile back, in the same time for any size of square. README.md says of a trim's cost, "For views the size of a screen, that doesn't grow with the store", and measures 7 µs with a million tiles.

**What it did.** The count was right, but each trim took 0.03 ms with a square of side 32, 0.16 ms with 128, 4 ms with 512 and **30 ms** with 1,024. That's about two frames at 60 a second. This is the milder bug, and the owner may prefer to change the promise.

### For the owner to decide
These follow the rules as written, but could hurt a user.
1. **An overview that never arrives turns trimming off.** README.md suggests registering the whole picture at level 0. If the server lacks that tile, the view draws every stored tile that no coarser one hides, so a trim keeps them all. I panned a 1920 by 1080 window at level 18 by 64 samples for 3,600 frames, with preview depth 0 and `trim(300)` after each. The store ended at 300 tiles with the overview, and at **4,540** with it absent, which was every tile that it had loaded. So under the open question in NOTES.md, the excess over the budget isn't limited to a screenful.
2. **A late report about a canceled request closes the tile's new one.** Start a tile, cancel it, start it again, and then report that the first request failed, as an aborted download often does. The new request is closed while it's still on its way, and the tile waits 1,000 ms. So a caller has to drop such reports itself, or have more downloads running than its limit. README.md doesn't say so.

I also tried two limits that the owner has already accepted, and both are as NOTES.md says. Covering a 4K screen eight levels too fine took 3 s and 1.3 GB. One sample in a tile that spans 2^60 got a `source` with no width.

## 2027-01-09, at 02627f9
I looked where the review above didn't, and found no wrong answer, lost tile or panic. I found two kinds of program that can't be released, and one more slow trim. The code hasn't changed, so bugs 1 and 2 are still open.

**What I tried,** from programs that import the package:
- Releases with about 20 stored types and up to 33 dimensions, with and without `must` lines.
- Releases for JavaScript and Wasm. They gave the native build's answers in 4,500 random sessions in one to three dimensions, with coordinates near 2^31, 2^53 and both ends of an Int. They also found a tile 62 levels down in 16 dimensions.
- 18,000 random loads of up to four still views, with absent tiles, answers out of order, canceled tiles that came anyway and a trim in every round. Each ended, and no tile was started again once it had arrived. No trim changed a cover or a plan, even in its order.
- Changing one argument at a time, to compare the times of `put`, `cover`, `plan` and `unneeded`: positions on diagonals and at large strides, up to 63 levels, the greatest preview depth, every level absent, and a full pyramid of 1.4 million tiles. None got slow.

### Bug 3: a program that says `must terminate` can't be released if it trims values whose type has a claim
**Input.** Run `stet release` on this:
```stet
must terminate

import local/tilemap { Grid, Tile, TileMap }

type Picture { width: Size, pixels: List<u8> }
  claim @pixels.size == @width

fn main() {
  var map = TileMap<Picture, 2>(Grid([256, 256], finest_level: 1))
  map.put(Tile { level: 0, position: [0, 0] }, Picture { width: 1, pixels: [0] })
  Console.print("{map.trim(0).size}")
}
```
**Right answer.** A release that prints 1. Rule 8 in NOTES.md says "I can release a program that imports the package, whatever I store", and the ticket says that trimming has to work for anything that can be stored. test/importers.sh means to allow `must terminate`.

**What it did.** It refused the release, with `store.stet:45:3: error: may-not-terminate: Can't prove that this loop ends. This is in package local/tilemap. Its author needs to fix it.` So it did with `claim @width >= 1`, and with a `TileMap` as the stored value. The program is released if the claim is removed or becomes a `where`, if it calls `unneeded` or `plan` in place of `trim`, or if it drops `must terminate`.

### Bug 4: a program that plans in 17 or more dimensions can't be released
**Input.** With no `must` line, make a `TileMap<Int, 17>` on `Grid([4; 17], finest_level: 1)`, call `plan([], 1, 1, 0)`, and run `stet release`.

**Right answer.** A release, since rule 8 says "in any number of dimensions".

**What it did.** It refused, with `the claim at deps/local.tilemap/cover.stet:173 isn't proved`. A program that makes every call was refused with 17, 20, 24, 32 and 33 dimensions, and released with 6 to 10, 12 and 16. With 17, `put`, `cover`, `unneeded` or `trim` alone is released. Few users have so many, so the owner may prefer to put a limit in rule 8.

### Bug 5: an empty view can make a trim's time grow with the store
**Input.** On `Grid([256, 256], 22)`, store a square of tiles of level 22 that begins at [0, 0], and call its area `picture`. Take a 4K window whose low corner is [2,000,000, 2,000,000], and register `window.overlap(picture)` at level 22, as README.md advises. That area is empty. Then repeatedly store one tile outside it, and call `trim(size() - 1)`.

**Right answer.** One tile back, in the same time for any size of square. With the window at [2,000,000, 0], which is just as empty, it takes under 1 µs for each.

**What it did.** The count was right, but each trim took 0.003 ms with a square of side 32, 0.26 ms with 256 and **4.4 ms** with 1,024. It's milder than bug 2, and breaks the same sentence of README.md.

### For the owner to decide
The numbers go on from those above.

3. **A faulty call in a new public module passes the gate.** In a copy of the package I added sizes.stet, with `pub module`, `import ./tilemap { Area }` and `pub fn width(area: Area<2>) -> Int { area.high[0] - area.low[0] }`. All of .ci/run passed. A program that imported it was released, and stopped with an overflow. Such slips were refused in tilemap.stet, area.stet and cover.stet. No call escapes today, but rule 12 and README.md promise this check for any new public call.
4. **A trim doesn't free the memory of values that are arrays.** I stored 4,000 tiles as `[u8; 262144]`, which took 1 GB, and trimmed to 10. The program peaked at **2 GB**, and still held **1 GB** some 13 s later. With `List<u8>` values it peaked at 1 GB and fell to 7 MB. That matters to a viewer that lowers its budget because memory is short, and README.md doesn't mention it.
5. **An absence that's reported just after `forget_reports` outlasts it.** On the ticket's grid, view 0 to 10 at level 3, and start 3/0. The recording grows, so call `forget_reports`. Then the server's earlier answer arrives, and 3/0 is reported absent. Plans load 2/0 in its place, and don't start 3/0 or give a time to ask again. So the end of a finished recording stays blurry, unless the caller forgets once more. This follows the rules as written.
