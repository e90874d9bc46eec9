// Times `unneeded` and `trim` beside views that only keep a region. Each verdict compares two times
// from this run, so that it holds on a slow machine too.

import random
import tasks
import tilemap { Area, Grid, Tile, TileMap, View }

// Returns the least of three times, since a busy machine can hold up any one of them.
fn best_time<E>(work: fn() fails E) -> Duration fails E {
  var best = forever
  for _ in 0..3 {
    start = Clock.monotonic()
    work()
    best = min(best, Clock.monotonic() - start)
  }

  best
}

fn judge(label: Str, time: Duration, limit: Duration) {
  Console.print("{label}: {time <= limit} in {time}")
}

fn square_view(low: [Int; 2], side: Int, level: Int) -> View<2> {
  View { area: Area { low, high: [low[0] + side, low[1] + side] }, level }
}

// Returns a square of tiles of level 22, of which the one at the origin is the oldest.
fn block(side: Int) -> TileMap<Int, 2> {
  var map = TileMap<Int, 2>(Grid([256, 256], finest_level: 22))
  for i in 0..side * side {
    map.put(Tile { level: 22, position: [i / side, i % side] }, 0)
  }

  map
}

// The whole picture is registered at level 0, and its overview hasn't arrived.
fn time_missing_overview(count: Int, split: Int, finest_level: Int) {
  var map = TileMap<Int, 2>(Grid([256, 256], finest_level, [split, split]))
  side = split.pow(finest_level)
  for i in 0..count {
    map.put(Tile { level: finest_level, position: [1234567 * i % side, 7654321 * i * i % side] }, i)
  }

  map.set_view("picture", square_view([0, 0], 2000 * 256 * side, level: 0))
  widened = best_time(() => { _ = map.unneeded() })
  map.set_view("picture", square_view([0, 0], 256 * side, level: 0))
  var listed = 0, trimmed = 0
  listing = best_time(() => { listed += map.unneeded().size })
  trimming = best_time(() => { trimmed += map.trim(count - 1).size })
  Console.print("{map.size()} scattered tiles: {listed} unneeded, {trimmed} trimmed")
  judge("listing is about as quick as with a wider view", listing, limit: widened * 5)
  judge("trimming is about as quick as with a wider view", trimming, limit: widened * 5)
}

// Registers 20 views of places with nothing stored, and trims a tile three times.
fn time_views_elsewhere(tiles_across: Int) -> Duration {
  var map = block(1000), trimmed = List<[Int; 2]>()
  for i in 0..20 {
    map.set_view("{i}", square_view([256 * (2000 + 1000 * i), 0], 256 * tiles_across, level: 22))
  }

  time = best_time(() => {
    trimmed += map.trim(map.size() - 1).map(((tile, _)) => tile.position)
  })

  Console.print("trimmed beside views {tiles_across} tiles across: {trimmed}")
  time
}

// The view is a window that's far off the picture on both axes, clipped to it.
fn time_empty_view() {
  start = Clock.monotonic()
  var map = block(1024), oldest_alone = 0
  storing = Clock.monotonic() - start
  window = Area { low: [2_000_000, 2_000_000], high: [2_003_840, 2_002_160] }
  picture = Area { low: [0, 0], high: [1024 * 256, 1024 * 256] }
  map.set_view("window", View { area: window.overlap(picture), level: 22 })
  for round in 0..1000 {
    map.put(Tile { level: 22, position: [1024, round] }, 0)
    oldest = Tile { level: 22, position: [0, round] }
    if map.trim(map.size() - 1) == [(oldest, 0)] { oldest_alone += 1 }
  }

  trimming = Clock.monotonic() - start - storing
  Console.print("trims beside an empty view that took the oldest tile alone: {oldest_alone}")
  judge("those trims were quicker than the storing", trimming, limit: storing)
}

// The rest draws stores and views of every kind.

const drawn_tiles = 40_000

// Returns a map with no tile at a negative position. Its tiles are in a block, along a line or
// scattered, and may have coarser ones among them.
fn random_map(edit rng: random.Rng, split: [Int; 2], finest_level: Int) -> TileMap<Int, 2> {
  var map = TileMap<Int, 2>(Grid([4, 4], finest_level, split))
  (shape, has_coarser) = (rng.below(3), rng.below(2) == 0)
  for i in 0..drawn_tiles {
    level = if has_coarser and i % 100 == 0 { 1 + rng.below(finest_level) } else { finest_level }
    (width, height) = (split[0].pow(level), split[1].pow(level))
    (x, y) = [(i / 200, i % 200), (i, 0), (rng.below(width), rng.below(height))][shape]
    map.put(Tile { level, position: [x % width, y] }, 0)
  }

  map
}

// Returns a view at any level, over the stored tiles or beside them. It's square or thin, and
// touches from one tile of its level to many more than are stored.
fn random_view(edit rng: random.Rng, grid: Grid<2>) -> View<2> {
  level = [0, grid.finest_level(), rng.below(grid.finest_level() + 1)][rng.below(3)]
  count = max((drawn_tiles * 4) >> rng.below([8, 20][rng.below(2)]), 1)
  across = [1, count.isqrt(), count.isqrt(), count][rng.below(4)]
  span = grid.area_of(Tile { level, position: [0, 0] }).high
  left = [0, -across * span[0]][rng.below(2)]
  high = [left + across * span[0], count / across * span[1]]
  View { area: Area { low: [left, 0], high }, level }
}

// One pass through the store. For each tile in an area, it looks up every tile above it. Then it
// lists the rest, as `unneeded` has to.
fn plain_pass(map: TileMap<Int, 2>, area: Area<2>) -> List<Tile<2>> {
  split = map.grid().split
  var seen = Set<Tile<2>>()
  for tile in map.tiles() {
    if area.overlap(map.grid().area_of(tile)).is_empty() { continue }
    var (x, y) = (tile.position[0], tile.position[1])
    for level in reverse 0..=tile.level {
      above = Tile { level, position: [x, y] }
      if map.has(above) { seen.add(above) }
      (x, y) = (x / split[0], y / split[1])
    }
  }

  map.tiles().filter(tile => not seen.has(tile))
}

// Whether a view costs about one pass through the store, in time and memory.
fn costs_one_pass(edit map: TileMap<Int, 2>, view: View<2>) -> Bool {
  map.set_view("drawn", view)
  tasks.isolated(limits: tasks.Limits { memory: 400 * drawn_tiles }, () => {
    pass = best_time(() => { _ = plain_pass(map, view.area) })
    best_time(() => { _ = map.unneeded() }) <= pass * 5
  }) catch tasks.StopReport(_) {
    false
  }
}

fn time_any_view() {
  var rng = random.new(1), costly = 0, tried = 0
  for (split, finest_level) in [
    ([2, 2], 22),
    ([3, 2], 14),
    ([8, 8], 8),
    ([64, 1], 5),
    ([1000, 1000], 2),
  ] {
    for _ in 0..4 {
      var map = random_map(edit rng, split, finest_level)
      for _ in 0..25 {
        view = random_view(edit rng, map.grid())
        tried += 1
        if costs_one_pass(edit map, view) { continue }
        Log.line("costly with a split of {split}: {view}")
        costly += 1
      }
    }
  }

  Console.print("views that cost much more than a pass: {costly} of {tried}")
}

fn main() {
  time_any_view()
  time_missing_overview(100_000, split: 8, finest_level: 8)
  time_missing_overview(1_000_000, split: 2, finest_level: 22)
  (narrower, wider) = (time_views_elsewhere(998), time_views_elsewhere(1000))
  judge("the narrower views are about as quick", narrower, limit: wider * 3)
  time_empty_view()
}
