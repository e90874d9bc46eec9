// Times `unneeded` and `trim` beside views that only keep a region. Each verdict compares two times
// from this run, so that it holds on a slow machine too.

import tilemap { Area, Grid, Tile, TileMap, View }

// Returns the least of three times, since a busy machine can hold up any one of them.
fn best_time<E>(work: fn() fails E) -> Duration fails E {
  var best = forever
  for _ in 0..3 {
    start = Clock.monotonic()
    work()
    best = min(best, Clock.monotonic() - start)
  }

  best
}

fn judge(label: Str, time: Duration, limit: Duration) {
  Console.print("{label}: {time <= limit} in {time}")
}

fn square_view(low: [Int; 2], side: Int, level: Int) -> View<2> {
  View { area: Area { low, high: [low[0] + side, low[1] + side] }, level }
}

// Returns a square of tiles of level 22, of which the one at the origin is the oldest.
fn block(side: Int) -> TileMap<Int, 2> {
  var map = TileMap<Int, 2>(Grid([256, 256], finest_level: 22))
  for i in 0..side * side {
    map.put(Tile { level: 22, position: [i / side, i % side] }, 0)
  }

  map
}

// The whole picture is registered at level 0, and its overview hasn't arrived.
fn time_missing_overview(count: Int, split: Int, finest_level: Int) {
  var map = TileMap<Int, 2>(Grid([256, 256], finest_level, [split, split]))
  side = split.pow(finest_level)
  for i in 0..count {
    map.put(Tile { level: finest_level, position: [1234567 * i % side, 7654321 * i * i % side] }, i)
  }

  map.set_view("picture", square_view([0, 0], 2000 * 256 * side, level: 0))
  widened = best_time(() => { _ = map.unneeded() })
  map.set_view("picture", square_view([0, 0], 256 * side, level: 0))
  var listed = 0, trimmed = 0
  listing = best_time(() => { listed += map.unneeded().size })
  trimming = best_time(() => { trimmed += map.trim(count - 1).size })
  Console.print("{map.size()} scattered tiles: {listed} unneeded, {trimmed} trimmed")
  judge("listing is about as quick as with a wider view", listing, limit: widened * 3)
  judge("trimming is about as quick as with a wider view", trimming, limit: widened * 3)
}

// Registers 20 views of places with nothing stored, and trims a tile three times.
fn time_views_elsewhere(tiles_across: Int) -> Duration {
  var map = block(1000), trimmed = List<[Int; 2]>()
  for i in 0..20 {
    map.set_view("{i}", square_view([256 * (2000 + 1000 * i), 0], 256 * tiles_across, level: 22))
  }

  time = best_time(() => {
    trimmed += map.trim(map.size() - 1).map(((tile, _)) => tile.position)
  })

  Console.print("trimmed beside views {tiles_across} tiles across: {trimmed}")
  time
}

fn main() {
  time_missing_overview(100_000, split: 8, finest_level: 8)
  time_missing_overview(1_000_000, split: 2, finest_level: 22)
  (narrower, wider) = (time_views_elsewhere(998), time_views_elsewhere(1000))
  judge("the narrower views are about as quick", narrower, limit: wider * 3)
}
