// Times a street map and a recording, each with a million stored tiles. A function that takes the
// street map gets a copy of its own, so no views, requests or reports pass from one to the next.

import tilemap { Area, Grid, Tile, TileMap, View }

const finest_level = 22
const side = 1024

// The area of the street map's million tiles.
const region = Area { low: [0, 0], high: [side * 1024, side * 1024] }

// This touches four million tiles, one level finer than those that are stored.
const region_view = View { area: region, level: 21 }

// This is far too wide to cover, but it should cost nothing in a plan that doesn't name it.
const wide_view = View { area: Area { low: [0, 0], high: [256 << 22, 256 << 22] }, level: 11 }

// Prints the last round's answer, and the mean time of a round.
fn timed<E>(label: Str, repeats: Int, work: fn(Int) -> Int fails E) -> ignorable Duration fails E {
  start = Clock.monotonic()
  var answer = 0
  for round in 0..repeats { answer = work(round) }
  time = (Clock.monotonic() - start) / repeats
  Console.print("{label}: {answer} in {time}")
  time
}

// A view of a screen of 3840 by 2160 pixels, moved along a little.
fn screen(level: Int, pan: Int) -> View<2> {
  scale = 1 << (finest_level - level)
  View { area: Area { low: [pan * scale, 0], high: [(pan + 3840) * scale, 2160 * scale] }, level }
}

// Returns the street map, which has an overview and a square of tiles of level 20.
fn time_storing() -> TileMap<Int, 2> {
  var map = TileMap<Int, 2>(Grid([256, 256], finest_level))
  map.put(Tile { level: 0, position: [0, 0] }, 0)
  timed("tiles stored", 1, _ => {
    for x in 0..side {
      for y in 0..side { map.put(Tile { level: 20, position: [x, y] }, 0) }
    }

    map.size()
  })

  map
}

fn time_covers(map: TileMap<Int, 2>) {
  timed("pieces from the wanted level", 1000, pan => map.cover(screen(20, pan)).pieces.size)
  timed("pieces from a coarser level", 1000, pan => map.cover(screen(22, pan)).pieces.size)
  timed("pieces from a finer level", 1000, pan => map.cover(screen(19, pan)).pieces.size)
  timed("pieces from 10 levels finer", 1, _ => map.cover(screen(10, 0)).pieces.size)
  timed("pieces past incomplete finer ones", 1000, pan => map.cover(screen(9, pan)).pieces.size)
  timed("pieces and holes off the map", 1000, pan => {
    cover = map.cover(screen(20, pan - 5000))
    cover.pieces.size + cover.holes.size
  })

  timed("tiles to fetch", 1, _ => map.cover(region_view).fetch.size)
}

// Times `unneeded` with just one view registered.
fn time_unneeded(label: Str, take map: TileMap<Int, 2>, view: View<2>) {
  map.set_view("only", view)
  timed(label, 1, _ => map.unneeded().size)
}

// Plans for one view with no limit, and returns the number of open requests.
fn plan(edit map: TileMap<Int, 2>, view: View<2>) -> Int {
  map.set_view("planned", view)
  _ = map.plan(["planned"], limit: Int.max_value(), preview_depth: 2, now: 0)
  map.open_requests().size
}

// Times plans for a screen as it pans. None of its requests is answered.
fn time_screen_plans(label: Str, take map: TileMap<Int, 2>, level: Int, first_pan: Int = 0) {
  map.set_view("unnamed", wide_view)
  timed(label, 1000, round => plan(edit map, screen(level, first_pan + round)))
}

// Requests four million tiles, and then plans with all of them reported absent.
fn time_absences(take map: TileMap<Int, 2>) {
  map.set_view("unnamed", wide_view)
  timed("requests for a region", 1, _ => plan(edit map, region_view))
  for tile in map.open_requests() { map.report_absent(tile) }
  timed("requests once those are absent", 1, _ => plan(edit map, region_view))
  time_screen_plans("requests beside those", map, level: 22)
}

// Each round stores a tile that's off the screen, and trims the map back to its size.
fn time_screen_trims(take map: TileMap<Int, 2>) {
  map.set_view("screen", screen(20, 0))
  budget = map.size()

  // A copy has no spare room, so the first new tile makes it grow. That isn't timed.
  map.put(Tile { level: 20, position: [side, -1] }, 0)
  map.trim(budget)
  timed("tiles trimmed after one arrives", 1000, round => {
    map.put(Tile { level: 20, position: [side, round] }, 0)
    map.trim(budget).size
  })

  Console.print("tiles left after those trims: {map.size()}")
  Console.print("tiles that the screen then lacks: {map.cover(screen(20, 0)).fetch.size}")
}

fn time_removals(take map: TileMap<Int, 2>) {
  map.set_view("screen", screen(20, 0))
  timed("tiles left after removing the unneeded", 1, _ => {
    for tile in map.unneeded() { map.remove(tile) }
    map.size()
  })
}

// Times trims of a recording with a million tiles, of which the last was stored first.
fn time_recording_trims() {
  var map = TileMap<Int, 1>(Grid([10], finest_level: 3))
  storing = timed("tiles of a recording stored", 1, _ => {
    for at in reverse 0..1_000_000 { map.put(Tile { level: 3, position: [at] }, at) }
    map.size()
  })

  trimming = timed("tiles removed by 10,000 trims within the budget", 1, _ => {
    var removed = 0
    for _ in 0..10_000 { removed += map.trim(1_000_000).size }
    removed
  })

  Console.print("those trims were quicker than the storing: {trimming < storing}")
  var removed = List<(Tile<1>, Int)>()
  timed("tiles removed by a trim to 10", 1, _ => {
    removed = map.trim(10)
    removed.size
  })

  expected = List.filled_by(999_990, i => (Tile { level: 3, position: [999_999 - i] }, 999_999 - i))
  Console.print("they came back from 999,999 down to 10: {removed == expected}")
  Console.print("positions left: {map.tiles().map(tile => tile.position[0]).sorted()}")
}

fn main() {
  map = time_storing()
  time_covers(map)

  time_unneeded("unneeded by a screen", map, screen(20, 0))
  time_unneeded("unneeded by a wide view that's finer", map, View { area: region, level: 22 })
  time_unneeded("unneeded by a wide view that's coarser", map, wide_view)

  time_screen_plans("requests over a coarser level", map, level: 22)
  time_screen_plans("requests over a finer level", map, level: 19)
  time_screen_plans("requests off the map", map, level: 20, first_pan: -5000)
  time_absences(map)

  time_screen_trims(map)
  time_removals(map)
  time_recording_trims()
}
