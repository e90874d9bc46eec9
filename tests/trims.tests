// Examples of trimming to a budget, made as a user would.

import tilemap { Area, Grid, NegativeBudget, Plan, Tile, TileMap }
import ./helpers { Texture, at, map_of, view_of }

fn trimmed_tiles(edit map: TileMap<Text, 1>, budget: Int) -> List<Tile<1>> {
  map.trim(budget).map(((tile, _)) => tile)
}

test "a trim hands back the oldest tiles, and stops at the budget" {
  var map = map_of([at(3, 2), at(0, 0), at(3, 0), at(2, 1)])
  expect map.trim(100) == [] and map.trim(4) == []
  expect map.trim(2) == [(at(3, 2), "a"), (at(0, 0), "b")]
  expect map.trim(2) == []
  expect map.trim(0) == [(at(3, 0), "c"), (at(2, 1), "d")]
  expect map.size() == 0 and map.trim(0) == []
}

test "storing a tile again makes it the newest, and reading one doesn't" {
  var map = map_of([at(3, 0), at(3, 1), at(3, 2), at(3, 0)])
  expect map.get(at(3, 1)) == "b"
  _ = map.cover(view_of(10, 20, 3))
  expect map.trim(1) == [(at(3, 1), "b"), (at(3, 2), "c")]
  expect map.get(at(3, 0)) == "d"
}

test "removing tiles keeps the order of the rest" {
  var map = map_of([at(3, 0), at(3, 1), at(3, 2), at(3, 3), at(3, 4)])
  map.remove(at(3, 0))
  map.remove(at(3, 2))
  map.put(at(3, 2), "again")
  expect trimmed_tiles(edit map, 0) == [at(3, 1), at(3, 3), at(3, 4), at(3, 2)]
}

test "a negative budget is refused, and no budget is remembered" {
  var map = map_of([at(3, 0), at(3, 1)])
  expect map.trim(each(-1, Int.min_value())) fails NegativeBudget {}
  expect map.has(at(3, 0)) and map.has(at(3, 1))
  expect trimmed_tiles(edit map, 1) == [at(3, 0)]
  map.put(at(3, 2), "")
  map.put(at(3, 3), "")
  expect map.size() == 3
}

expect "{NegativeBudget {}}" == "a budget of tiles can't be negative"

test "a trimmed tile leaves a hole, and is fetched again" {
  var map = map_of([])
  map.set_view("main", view_of(0, 20, 3))
  for position in [5, 6, 7, 0, 1] { map.put(at(3, position), "") }
  expect trimmed_tiles(edit map, 3) == [at(3, 5), at(3, 6)]
  map.set_view("main", view_of(60, 80, 3))
  cover = map.cover(view_of(60, 80, 3))
  expect cover.holes == [Area { low: [60], high: [70] }]
  expect cover.pieces.map(piece => piece.tile) == [at(3, 7)]
  expect map.plan(["main"], limit: 4, preview_depth: 0, now: 0).start == [at(3, 6)]
}

test "a trim leaves requests, failures and absences alone" {
  var map = map_of([])
  map.set_view("main", view_of(2, 30, 3))
  map.put(at(3, 9), "")
  expect map.plan(["main"], limit: 3, preview_depth: 0, now: 0).start
    == [at(3, 1), at(3, 2), at(3, 0)]
  map.report_failure(at(3, 1), at: 0)
  map.report_absent(at(3, 0))
  expect trimmed_tiles(edit map, 0) == [at(3, 9)] and map.open_requests() == [at(3, 2)]
  expect map.plan(["main"], limit: 3, preview_depth: 0, now: 500)
    == Plan { start: [at(2, 0)], ask_again_at: 1000 }
}

test "a tile that a view shows is passed over, and keeps its age" {
  var map = map_of([at(3, 0), at(3, 5), at(3, 6), at(3, 7)])
  map.set_view("main", view_of(0, 10, 3))
  expect trimmed_tiles(edit map, 3) == [at(3, 5)]
  map.remove_view("main")
  expect trimmed_tiles(edit map, 1) == [at(3, 0), at(3, 6)]
}

test "every view keeps the coarser and finer tiles that it shows, whatever the budget" {
  var map = map_of([at(1, 0), at(0, 0), at(3, 8), at(3, 9), at(3, 20)])
  map.set_view("zoomed in", view_of(0, 10, 3))
  map.set_view("zoomed out", view_of(80, 100, 2))
  expect trimmed_tiles(edit map, 0) == [at(0, 0), at(3, 20)]
  expect map.size() == 3 and map.trim(0) == []
}

test "an overview keeps the finer tiles under it until it arrives" {
  var map = map_of([at(3, 0), at(3, 5), at(3, 9)])
  map.set_view("overview", view_of(0, 80, 0))
  expect trimmed_tiles(edit map, 0) == [at(3, 9)]
  map.put(at(0, 0), "")
  expect trimmed_tiles(edit map, 0) == [at(3, 0), at(3, 5)]
  expect map.tiles() == [at(0, 0)]
}

fn finest_tiles(first: Int, last: Int) -> List<Tile<1>> {
  List.filled_by(last - first + 1, i => at(3, first + i))
}

test "a small view and a wide one each keep their finer tiles in a large store" {
  var map = map_of([])
  for tile in finest_tiles(0, 999) { map.put(tile, "") }
  map.set_view("main", view_of(0, 20, 2))
  map.set_view("region", view_of(4000, 8000, 1))
  expect trimmed_tiles(edit map, 0) == finest_tiles(2, 399) + finest_tiles(800, 999)
  expect map.size() == 402
}

test "loading ends under a budget that's too small for the view" {
  var map = map_of([])
  map.set_view("main", view_of(2, 30, 3))
  for tile in [at(1, 0), at(3, 1), at(3, 2), at(3, 0)] {
    expect map.plan(["main"], limit: 1, preview_depth: 2, now: 0).start == [tile]
    map.put(tile, "")
    map.trim(1)
  }

  expect map.plan(["main"], limit: 1, preview_depth: 2, now: 0) == Plan {}
  expect map.size() == 3 and not map.has(at(1, 0))
}

fn free(take texture: Texture) -> Int { texture.id }

test "a trim hands over values that can't be copied" {
  var map = TileMap<Texture, 1>(Grid([10], finest_level: 3)), freed = List<Int>()
  for id in 0..3 { expect map.put(at(3, id), Texture { id }) is none }
  for (_, texture) in take map.trim(1) { freed.push(free(texture)) }
  expect freed == [0, 1] and map.get(at(3, 2))?.id == 2
}
