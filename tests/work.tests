// Checks that a call with few tiles to look at and a short answer is cheap.

import random
import tasks
import tilemap { Area, Grid, Tile, TileMap, View }
import ./helpers { at, small_budget, view_of }

test "falling back on a coarser tile is cheap, however many parts a tile has" {
  var map = TileMap<Int, 2>(Grid([256, 256], finest_level: 2, split: [4096, 4096]))
  overview = Tile { level: 0, position: [0, 0] }
  map.put(overview, 0)
  map.put(Tile { level: 2, position: [5, 5] }, 0)
  view = View { area: Area { low: [0, 0], high: [256 * 4096, 256 * 4096] }, level: 1 }
  cover = tasks.isolated(limits: small_budget, () => map.cover(view))
  expect cover.pieces.map(piece => piece.tile) == [overview]
}

test "listing unneeded tiles is cheap, however wide a view is" {
  var map = TileMap<Int, 2>(Grid([256, 256], finest_level: 22))
  elsewhere = Tile { level: 0, position: [1, 0] }
  map.put(Tile { level: 0, position: [0, 0] }, 0)
  map.put(Tile { level: 14, position: [8190, 5447] }, 0)
  map.put(elsewhere, 0)
  world = Area { low: [0, 0], high: [256 << 22, 256 << 22] }
  map.set_view("keep every street", View { area: world, level: 14 })
  expect tasks.isolated(limits: small_budget, () => map.unneeded()) == [elsewhere]
}

test "a plan is cheap, however many tiles are absent or have failed" {
  var map = TileMap<Int, 1>(Grid([1], finest_level: 1))
  map.set_view("main", view_of(0, 60_000, 1))
  for i, tile in map.plan(["main"], limit: 60_000, preview_depth: 0, now: 0).start {
    if i % 2 == 0 { map.report_absent(tile) } else { map.report_failure(tile, at: 0) }
  }

  // Going through the reports in each of these would take 600 million steps.
  started = tasks.isolated(limits: small_budget, () => {
    var panned = copy map, count = 0
    for pan in 60_000..70_000 {
      panned.set_view("main", view_of(pan, pan + 1, 1))
      count += panned.plan(["main"], limit: 1, preview_depth: 0, now: 0).start.size
    }

    count
  })

  expect started == 10_000
}

fn line_of(size: Int) -> TileMap<Int, 1> {
  var map = TileMap<Int, 1>(Grid([1], finest_level: 1))
  for position in 0..size { map.put(at(1, position), 0) }
  map
}

test "a trim within the budget is cheap, however many tiles the views show" {
  var map = line_of(60_000)
  map.set_view("wide", view_of(0, 60_000, 1))
  removed = tasks.isolated(limits: small_budget, () => {
    var trimmed = copy map, count = 0
    for _ in 0..10_000 { count += trimmed.trim(60_000).size }
    count
  })

  expect removed == 0
}

// Going through the store in each of these trims would take 350 million steps or more.
fn check_trims_are_cheap<n>(map: TileMap<Int, n>) {
  left = tasks.isolated(limits: small_budget, () => {
    var trimmed = copy map
    for _ in 0..10_000 { trimmed.trim(trimmed.size() - 1) }
    trimmed.size()
  })

  expect left == map.size() - 10_000
}

test "trimming a tile is cheap, however many are stored" {
  var map = line_of(60_000)
  map.set_view("main", view_of(0, 2, 1))
  check_trims_are_cheap(map)
}

test "an overview that hasn't arrived is cheap, however scattered the finer tiles are" {
  var map = TileMap<Int, 2>(Grid([256, 256], finest_level: 8, split: [8, 8]))
  side = 1 << 24
  for i in 0..5000 {
    map.put(Tile { level: 8, position: [1234567 * i % side, 7654321 * i * i % side] }, 0)
  }

  picture = map.grid().area_of(Tile { level: 0, position: [0, 0] })
  map.set_view("picture", View { area: picture, level: 0 })
  expect tasks.isolated(limits: small_budget, () => map.unneeded()).is_empty()
}

// Returns a map with a block of 200 by 200 tiles at its finest level, which is 3.
fn block_of(split: [Int; 3]) -> TileMap<Int, 3> {
  var map = TileMap<Int, 3>(Grid([1, 1, 1], finest_level: 3, split))
  for i in 0..40_000 {
    map.put(Tile { level: 3, position: [i / 200, i % 200, 0] }, 0)
  }

  map
}

test "empty views of any shape cost a trim next to nothing" {
  var map = block_of(each([2, 2, 2], [100, 100, 1])), rng = random.new(each(1, 2))
  edges = [Int.min_value(), -1_000_000, 0, 1, 200, 1_000_000, Int.max_value()]
  for name in 0..30 {
    var area = Area { low: [0; 3], high: [1; 3] }
    while not area.is_empty() {
      for axis in 0..3 {
        (area.low[axis], area.high[axis]) = (edges[rng.below(7)], edges[rng.below(7)])
      }
    }

    map.set_view("{name}", View { area, level: rng.below(4) })
  }

  check_trims_are_cheap(map)
}

test "a small view costs a trim little, however many finer tiles it hides" {
  var map = block_of([10, 10, 1])
  view = View { area: Area { low: [0, 0, 0], high: [100, 30, 1] }, level: 1 }
  map.set_view("screen", view)

  // With a gap in the block, the view shows a coarser level, its own or the next finer one.
  map.remove(Tile { level: 3, position: [0, 0, 0] })
  for tile in map.cover(View { ..view, level: each(0, 1, 2) }).fetch { map.put(tile, 0) }
  check_trims_are_cheap(map)
}
