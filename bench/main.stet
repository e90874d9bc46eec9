// Times a street map and a recording, each with a million stored tiles.

import tilemap { Area, Grid, Tile, TileMap, View }

const finest_level = 22
const side = 1024

fn timed<E>(label: Str, repeats: Int, work: fn(Int) -> Int fails E) -> ignorable Duration fails E {
  start = Clock.monotonic()
  var answer = 0
  for round in 0..repeats { answer = work(round) }
  time = (Clock.monotonic() - start) / repeats
  Console.print("{label}: {answer} in {time}")
  time
}

// A view of a screen of 3840 by 2160 pixels, moved along a little.
fn screen(level: Int, pan: Int) -> View<2> {
  scale = 1 << (finest_level - level)
  View { area: Area { low: [pan * scale, 0], high: [(pan + 3840) * scale, 2160 * scale] }, level }
}

// Plans for one view, and returns the number of open requests.
fn plan(edit map: TileMap<Int, 2>, view: View<2>, limit: Int) -> Int {
  map.set_view("planned", view)
  _ = map.plan(["planned"], limit, preview_depth: 2, now: 0)
  map.open_requests().size
}

// Times trims of a recording with a million tiles, of which the last was stored first.
fn time_trims() {
  var map = TileMap<Int, 1>(Grid([10], finest_level: 3))
  storing = timed("tiles of a recording stored", 1, _ => {
    for at in reverse 0..1_000_000 { map.put(Tile { level: 3, position: [at] }, at) }
    map.size()
  })

  trimming = timed("tiles removed by 10,000 trims within the budget", 1, _ => {
    var removed = 0
    for _ in 0..10_000 { removed += map.trim(1_000_000).size }
    removed
  })

  Console.print("those trims were quicker than the storing: {trimming < storing}")
  var removed = List<(Tile<1>, Int)>()
  timed("tiles removed by a trim to 10", 1, _ => {
    removed = map.trim(10)
    removed.size
  })

  expected = List.filled_by(999_990, i => (Tile { level: 3, position: [999_999 - i] }, 999_999 - i))
  Console.print("they came back from 999,999 down to 10: {removed == expected}")
  Console.print("positions left: {map.tiles().map(tile => tile.position[0]).sorted()}")
}

fn main() {
  var map = TileMap<Int, 2>(Grid([256, 256], finest_level))
  map.put(Tile { level: 0, position: [0, 0] }, 0)
  timed("tiles stored", 1, _ => {
    for x in 0..side {
      for y in 0..side { map.put(Tile { level: 20, position: [x, y] }, 0) }
    }

    map.size()
  })

  timed("pieces from the wanted level", 1000, pan => map.cover(screen(20, pan)).pieces.size)
  timed("pieces from a coarser level", 1000, pan => map.cover(screen(22, pan)).pieces.size)
  timed("pieces from a finer level", 1000, pan => map.cover(screen(19, pan)).pieces.size)
  timed("pieces from 10 levels finer", 1, _ => map.cover(screen(10, 0)).pieces.size)
  timed("pieces past incomplete finer ones", 1000, pan => map.cover(screen(9, pan)).pieces.size)

  everything = Area { low: [0, 0], high: [side * 1024, side * 1024] }
  timed("tiles to fetch", 1, _ => map.cover(View { area: everything, level: 21 }).fetch.size)

  map.set_view("wide", View { area: everything, level: finest_level })
  timed("unneeded by a wide view that's finer", 1, _ => map.unneeded().size)
  world = map.grid().area_of(Tile { level: 0, position: [0, 0] })
  map.set_view("wide", View { area: world, level: 11 })
  timed("unneeded by a wide view that's coarser", 1, _ => map.unneeded().size)

  timed("requests over a coarser level", 1000, pan => plan(edit map, screen(22, pan), 999))
  timed("requests over a finer level", 1000, pan => plan(edit map, screen(19, pan), 999))
  region = View { area: everything, level: 21 }
  timed("requests for a region", 1, _ => plan(edit map, region, Int.max_value()))
  for tile in map.open_requests() { map.report_absent(tile) }
  timed("requests once those are absent", 1, _ => plan(edit map, region, Int.max_value()))
  timed("requests beside those", 1000, pan => plan(edit map, screen(22, pan), 999))
  timed("pieces and holes off the map", 1000, pan => {
    cover = map.cover(screen(20, pan - 5000))
    cover.pieces.size + cover.holes.size
  })

  timed("requests off the map", 1000, pan => plan(edit map, screen(20, pan - 5000), 999))
  map.remove_view("planned")
  map.remove_view("wide")

  map.set_view("screen", screen(20, 0))
  timed("tiles trimmed after one arrives", 1000, round => {
    budget = map.size()
    map.put(Tile { level: 20, position: [side, round] }, 0)
    map.trim(budget).size
  })

  timed("unneeded tiles", 1, _ => map.unneeded().size)
  timed("tiles left after removing them", 1, _ => {
    for tile in map.unneeded() { map.remove(tile) }
    map.size()
  })

  time_trims()
}
