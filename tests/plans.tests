// Examples of planning requests, made as a user would.

import tasks
import tilemap { Area, Grid, Plan, Tile, TileMap, View }
import ./helpers { at, map_of, small_budget, view_of }

// Returns a map with a view named "main". The usual one lacks 3/1, 3/2 and 3/0.
fn map_viewing(main: View<1> = view_of(2, 30, 3), stored: [Tile<1>] = []) -> TileMap<Text, 1> {
  var map = map_of(stored)
  map.set_view("main", main)
  map
}

fn starts<n>(take start: List<Tile<n>>) -> Plan<n> { Plan { start } }

fn waits_until(time: Int) -> Plan<1> { Plan { ask_again_at: time } }

// Cancels and open requests may come in any order.
fn in_order(tiles: [Tile<1>]) -> List<Tile<1>> {
  tiles.sorted_by(tile => (tile.level, tile.position[0]))
}

test "a tile is started once, when there's room for it" {
  var map = map_viewing()
  expect map.plan(["main"], limit: 0, preview_depth: 0, now: 0) == starts([])
  expect map.plan(["main"], limit: 2, preview_depth: 0, now: 0) == starts([at(3, 1), at(3, 2)])
  expect map.plan(["main"], limit: 2, preview_depth: 0, now: 0) == starts([])
  map.put(at(3, 2), "")
  expect map.open_requests() == [at(3, 1)]
  expect map.plan(["main"], limit: Int.max_value(), preview_depth: 0, now: 0) == starts([at(3, 0)])
}

test "moving a view cancels the requests that it has left behind" {
  var map = map_viewing()
  expect map.plan(["main"], limit: 3, preview_depth: 0, now: 0)
    == starts([at(3, 1), at(3, 2), at(3, 0)])
  map.set_view("main", view_of(22, 50, 3))
  moved = map.plan(["main"], limit: 3, preview_depth: 0, now: 0)
  expect in_order(moved.cancel) == [at(3, 0), at(3, 1)] and moved.start == [at(3, 3), at(3, 4)]

  // A canceled request's report is ignored, and its tile can still be stored.
  map.report_absent(at(3, 0))
  map.put(at(3, 1), "")
  map.set_view("main", view_of(2, 30, 3))
  back = map.plan(["main"], limit: 3, preview_depth: 0, now: 0)
  expect in_order(back.cancel) == [at(3, 3), at(3, 4)] and back.start == [at(3, 0)]
  expect in_order(map.open_requests()) == [at(3, 0), at(3, 2)]
}

test "a view that's named twice is loaded once" {
  var map = map_viewing()
  names: List<Text> = ["main", "main"]
  expect map.plan(names, limit: 9, preview_depth: 0, now: 0)
    == starts([at(3, 1), at(3, 2), at(3, 0)])
}

test "a plan that's refused says why, and changes nothing" {
  var map = map_viewing()
  _ = map.plan(["main"], limit: 1, preview_depth: 0, now: 0)
  map.set_view("main", view_of(50, 60, 3))
  expect map.plan(
    ["main", "nowhere", "else"],
    limit: 1,
    preview_depth: 0,
    now: 0,
  ) fails :no_such_view("nowhere")
  expect map.plan(["nowhere"], limit: 1, preview_depth: -1, now: 0) fails :negative_depth
  expect map.plan(["nowhere"], limit: -1, preview_depth: -1, now: 0) fails :negative_limit
  expect map.open_requests() == [at(3, 1)]
}

test "a preview is loaded first, and isn't loaded again once it's been removed" {
  var map = map_viewing()
  expect map.plan(["main"], limit: 2, preview_depth: 2, now: 0) == starts([at(1, 0), at(3, 1)])
  expect map.plan(["main"], limit: 2, preview_depth: 2, now: 0) == starts([])
  map.put(at(1, 0), "")
  expect map.plan(["main"], limit: 2, preview_depth: 2, now: 0) == starts([at(3, 2)])
  map.put(at(3, 1), "")
  map.put(at(3, 2), "")
  expect map.plan(["main"], limit: 2, preview_depth: 2, now: 0) == starts([at(3, 0)])
  expect map.cover(view_of(2, 30, 3)).fetch == [at(3, 0)]
  map.put(at(3, 0), "")
  expect map.unneeded() == [at(1, 0)]
  map.remove(at(1, 0))
  expect map.plan(["main"], limit: 2, preview_depth: 2, now: 0) == starts([])
  expect map.open_requests().is_empty()
}

test "a preview is never coarser than level 0, and a view there has none" {
  var map = map_viewing(view_of(0, 10, 3))
  map.set_view("overview", view_of(80, 90, 0))
  depth = each(3, 4, Int.max_value())
  expect map.plan(["overview", "main"], limit: 9, preview_depth: depth, now: 0)
    == starts([at(0, 0), at(0, 1), at(3, 0)])
}

test "views are loaded as they're named, and the others cost nothing" {
  var map = map_viewing()
  map.set_view("side", view_of(25, 50, 3))
  map.set_view("keep", view_of(0, 1_000_000_000_000_000, 3))
  both = [at(1, 0), at(1, 1), at(3, 3), at(3, 4), at(3, 2), at(3, 1), at(3, 0)]
  expect tasks.isolated(limits: small_budget, () => {
    var trial = copy map
    trial.plan(["side", "main"], limit: 10, preview_depth: 2, now: 0)
  }) == starts(both)

  expect map.plan(["side", "main"], limit: 10, preview_depth: 2, now: 0) == starts(both)

  // A lower limit doesn't cancel what's still useful.
  alone = map.plan(["main"], limit: 1, preview_depth: 2, now: 0)
  expect in_order(alone.cancel) == [at(1, 1), at(3, 3), at(3, 4)] and alone.start.is_empty()

  expect map.plan(["nowhere"], limit: 1, preview_depth: 2, now: 0) fails :no_such_view("nowhere")
  expect map.plan(["keep", "nowhere"], limit: 1, preview_depth: 2, now: 0) fails :no_such_view(
    "nowhere"
  )
  expect map.plan(["main"], limit: -1, preview_depth: 2, now: 0) fails :negative_limit
  expect map.plan(["main"], limit: 1, preview_depth: -1, now: 0) fails :negative_depth
  open = [at(1, 0), at(3, 0), at(3, 1), at(3, 2)]
  expect in_order(map.open_requests()) == open

  nothing = map.plan([], limit: 1, preview_depth: 2, now: 0)
  expect in_order(nothing.cancel) == open and nothing.start.is_empty()
}

fn plan_one(edit map: TileMap<Text, 1>, now: Int) -> Plan<1> {
  map.plan(["main"], limit: 1, preview_depth: 0, now)
}

// Returns a map whose one tile to fetch, 3/0, has failed once.
fn failed_map(time: Int) -> TileMap<Text, 1> {
  var map = map_viewing(view_of(0, 10, 3))
  expect plan_one(edit map, now: 0) == starts([at(3, 0)])
  map.report_failure(at(3, 0), at: time)
  map
}

test "a request outlasts its view, until a plan cancels it" {
  var map = map_viewing(view_of(0, 10, 3))
  expect plan_one(edit map, now: 0) == starts([at(3, 0)])
  map.remove_view("main")
  expect plan_one(edit map, now: 0) fails :no_such_view("main")
  expect map.open_requests() == [at(3, 0)]
  map.set_view("main", view_of(30, 20, 3))
  expect plan_one(edit map, now: 0) == Plan { cancel: [at(3, 0)] }
}

test "a tile waits twice as long after each failure, until failures are forgotten" {
  var map = failed_map(100)
  expect plan_one(edit map, now: 1099) == waits_until(1100)
  expect plan_one(edit map, now: 1100) == starts([at(3, 0)])
  map.report_failure(at(3, 0), at: 1200)
  expect plan_one(edit map, now: 1200) == waits_until(3200)

  var now = 1200, last_wait = 2000
  for wait in [4000, 8000, 16_000, 32_000, 60_000, 60_000] {
    now += last_wait
    expect plan_one(edit map, now) == starts([at(3, 0)])
    map.report_failure(at(3, 0), at: now)
    expect plan_one(edit map, now) == waits_until(now + wait)
    last_wait = wait
  }

  map.forget_reports()
  expect plan_one(edit map, now) == starts([at(3, 0)])
  map.report_failure(at(3, 0), at: now)
  expect plan_one(edit map, now) == waits_until(now + 1000)
}

test "a failure is ignored if the tile has no open request" {
  var map = failed_map(100)
  map.report_failure(each(at(3, 0), at(3, 1), at(9, 0)), at: 500)
  expect plan_one(edit map, now: 500) == waits_until(1100)
}

test "a tile's failures outlast a cancel, but not its arrival or being forgotten" {
  var map = failed_map(0)
  expect plan_one(edit map, now: 1000) == starts([at(3, 0)])
  expect map.plan([], limit: 1, preview_depth: 0, now: 1000).cancel == [at(3, 0)]
  expect plan_one(edit map, now: 1000) == starts([at(3, 0)])
  map.report_failure(at(3, 0), at: 1000)
  expect plan_one(edit map, now: 1000) == waits_until(3000)

  map.put(at(3, 0), "")
  map.remove(at(3, 0))
  expect plan_one(edit map, now: 1000) == starts([at(3, 0)])
  map.report_failure(at(3, 0), at: 1000)
  expect plan_one(edit map, now: 1000) == waits_until(2000)

  expect plan_one(edit map, now: 2000) == starts([at(3, 0)])
  map.forget_reports()
  expect map.open_requests() == [at(3, 0)]
  map.report_failure(at(3, 0), at: 2000)
  expect plan_one(edit map, now: 2000) == waits_until(3000)
}

test "the time to ask again is the earliest of all useful tiles, even with no room" {
  var map = map_viewing()
  _ = map.plan(["main"], limit: 3, preview_depth: 0, now: 0)
  map.report_failure(at(3, 2), at: 70)
  map.report_failure(at(3, 0), at: 50)
  expect plan_one(edit map, now: 100) == waits_until(1050)
  expect plan_one(edit map, now: 1050) == waits_until(1070)
  expect plan_one(edit map, now: 1070) == starts([])
}

test "waits are exact at both ends of time" {
  (first, last) = (Int.min_value(), Int.max_value())
  var early = failed_map(first), late = failed_map(last - 1000), too_late = failed_map(last - 999)
  expect plan_one(edit early, now: first) == waits_until(first + 1000)
  expect plan_one(edit early, now: last) == starts([at(3, 0)])
  expect plan_one(edit late, now: first) == waits_until(last)
  expect plan_one(edit late, now: last) == starts([at(3, 0)])
  expect plan_one(edit too_late, now: last) == starts([])
}

fn plan_four(edit map: TileMap<Text, 1>) -> Plan<1> {
  map.plan(["main"], limit: 4, preview_depth: 2, now: 0)
}

test "an absent tile gives its place to a coarser one, until absences are forgotten" {
  var map = map_viewing(view_of(0, 10, 3), stored: [at(0, 0)])
  expect plan_four(edit map) == starts([at(3, 0)])
  map.report_absent(at(3, 0))
  expect plan_four(edit map) == starts([at(2, 0)])
  map.report_absent(at(2, 0))
  expect plan_four(edit map) == starts([at(1, 0)])
  map.put(at(1, 0), "")
  expect plan_four(edit map) == starts([])
  cover = map.cover(view_of(0, 10, 3))
  expect cover.pieces.map(piece => piece.tile) == [at(1, 0)] and cover.fetch == [at(3, 0)]
  expect map.unneeded() == [at(0, 0)]
  map.forget_reports()
  expect plan_four(edit map) == starts([at(3, 0)])
}

test "an absence isn't recorded if its request was open when reports were forgotten" {
  var map = map_viewing(view_of(0, 10, 3))
  expect plan_one(edit map, now: 0) == starts([at(3, 0)])
  map.forget_reports()
  expect plan_one(edit map, now: 0) == starts([])
  map.report_absent(at(3, 0))
  expect map.open_requests().is_empty()
  expect plan_one(edit map, now: 0) == starts([at(3, 0)])
  map.report_absent(at(3, 0))
  expect plan_one(edit map, now: 0) == starts([at(2, 0)])
}

test "forgetting doesn't affect a later request, or a later failure" {
  var map = map_viewing()
  expect map.plan(["main"], limit: 2, preview_depth: 0, now: 0) == starts([at(3, 1), at(3, 2)])
  map.forget_reports()
  expect map.plan(["main"], limit: 3, preview_depth: 0, now: 0) == starts([at(3, 0)])
  map.report_absent(at(3, 0))
  map.report_absent(at(3, 1))
  map.report_failure(at(3, 2), at: 0)
  expect map.plan(["main"], limit: 3, preview_depth: 0, now: 0)
    == Plan { start: [at(3, 1), at(2, 0)], ask_again_at: 1000 }
}

test "a request that's canceled and started again after forgetting counts as usual" {
  var map = map_viewing(view_of(0, 10, 3))
  expect plan_one(edit map, now: 0) == starts([at(3, 0)])
  map.forget_reports()
  expect map.plan([], limit: 1, preview_depth: 0, now: 0) == Plan { cancel: [at(3, 0)] }
  expect plan_one(edit map, now: 0) == starts([at(3, 0)])
  map.report_absent(at(3, 0))
  expect plan_one(edit map, now: 0) == starts([at(2, 0)])
}

fn plan_two(edit map: TileMap<Text, 1>) -> Plan<1> {
  map.plan(["main"], limit: 2, preview_depth: 2, now: 0)
}

test "after forgetting twice, a tile and its preview each have to be reported absent again" {
  var map = map_viewing(view_of(0, 10, 3))
  both = [at(1, 0), at(3, 0)]
  expect plan_two(edit map) == starts(both)
  map.forget_reports()
  map.forget_reports()
  for tile in both { map.report_absent(tile) }
  expect plan_two(edit map) == starts(both)
  for tile in both { map.report_absent(tile) }
  expect plan_two(edit map) == starts([at(0, 0), at(2, 0)])
}

test "the tile that takes an absent one's place has a wait of its own" {
  var map = failed_map(0)
  expect plan_one(edit map, now: 1000) == starts([at(3, 0)])
  map.report_absent(at(3, 0))
  expect plan_one(edit map, now: 1000) == starts([at(2, 0)])
  map.report_failure(at(2, 0), at: 1000)
  expect plan_one(edit map, now: 500) == waits_until(2000)
  expect plan_one(edit map, now: 2000) == starts([at(2, 0)])
}

test "nothing is loaded for an absent tile while a complete finer set is shown" {
  var map = map_viewing(view_of(0, 20, 2), stored: [at(3, 0), at(3, 1)])
  expect plan_four(edit map) == starts([at(2, 0)])
  map.report_absent(at(2, 0))
  expect plan_four(edit map) == starts([])
  map.remove(at(3, 1))
  expect plan_four(edit map) == starts([at(0, 0), at(1, 0)])
}

test "nothing is loaded where every level is absent, until a tile has been stored" {
  var map = map_viewing(view_of(0, 10, 1))
  expect plan_four(edit map) == starts([at(0, 0), at(1, 0)])
  map.report_absent(at(0, 0))
  map.report_absent(at(1, 0))
  expect plan_four(edit map) == starts([])
  map.put(at(1, 0), "")
  map.remove(at(1, 0))
  expect plan_four(edit map) == starts([at(1, 0)])
}

test "a plane is loaded on both sides of the origin" {
  var map = TileMap<Int, 2>(Grid([256, 256], finest_level: 4))
  corner = List.filled_by(5, level => Tile { level, position: [-1, -1] })
  map.set_view("main", View { area: Area { low: [-10, -10], high: [0, 0] }, level: 4 })
  expect map.plan(["main"], limit: 6, preview_depth: 9, now: 0) == starts([corner[0], corner[4]])
  map.report_absent(corner[0])
  map.report_absent(corner[4])
  expect map.plan(["main"], limit: 6, preview_depth: 9, now: 0) == starts([corner[3]])
  map.report_failure(corner[3], at: 0)
  expect map.plan(["main"], limit: 6, preview_depth: 9, now: 0) == Plan<2> { ask_again_at: 1000 }
  map.set_view("main", View { area: Area { low: [0, 0], high: [10, 10] }, level: 4 })
  expect map.plan(["main"], limit: 6, preview_depth: 9, now: 0)
    == starts([Tile { level: 0, position: [0, 0] }, Tile { level: 4, position: [0, 0] }])
}
