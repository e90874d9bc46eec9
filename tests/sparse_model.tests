// Compares the package with the slow model where views and tiles have far too many samples or parts
// to list, and checks that its answers are cheap.

import random
import tasks
import tilemap { Area, Tile, View }
import ./generators { random_area, sparse_world }
import ./helpers { small_budget }
import ./model { points }

fn shifted<n>(point: [Int; n], distance: Int) -> [Int; n] {
  var moved = point
  for axis in 0..n { moved[axis] += distance }
  moved
}

fn compare_sparse_cover<n>(seed: u64) {
  var rng = random.new(seed)
  var world = sparse_world<n>(edit rng)
  level = rng.below(world.finest_level + 1)
  view = View { area: random_area(edit rng, world, level), level }

  // With an overview there are no holes, so the answer is short.
  middle = world.tile_over(world.center, 0).position
  around = Area { low: shifted(middle, -2), high: shifted(middle, 3) }
  for position in points(around) { world.stored[Tile { level: 0, position }] = 0 }

  map = world.to_map()
  cover = tasks.isolated(limits: small_budget, () => map.cover(view))
  for corner, best in world.best_at(view, world.corners(view)) {
    spot = Area { low: corner, high: shifted(corner, 1) }
    over = cover.pieces.filter(piece => not piece.area.overlap(spot).is_empty())
    expect over.map(piece => some(piece.tile)) == [best]
  }
}

test "a few tiles with an overview are covered cheaply, on any grid" (seed: u64) {
  compare_sparse_cover<1>(seed)
  compare_sparse_cover<2>(seed)
}

fn compare_sparse_unneeded<n>(seed: u64) {
  var rng = random.new(seed)
  world = sparse_world<n>(edit rng)
  everywhere = Area { low: [Int.min_value(); n], high: [Int.max_value(); n] }
  var map = world.to_map(), unneeded = Set.of(world.stored.keys())
  for name in 0..=rng.below(2) {
    around = random_area(edit rng, world, rng.below(world.finest_level + 1))
    area = if rng.below(4) == 0 { everywhere } else { around }
    view = View { area, level: rng.below(world.finest_level + 1) }
    map.set_view("{name}", view)
    shown = world.best_at(view, world.corners(view)).values().filter_map(tile => tile)
    unneeded = unneeded.difference(Set.of(shown))
  }

  expect Set.of(tasks.isolated(limits: small_budget, () => map.unneeded())) == unneeded
}

test "a few tiles are sorted into needed and unneeded cheaply, for any view" (seed: u64) {
  compare_sparse_unneeded<1>(seed)
  compare_sparse_unneeded<2>(seed)
  compare_sparse_unneeded<3>(seed)
}
