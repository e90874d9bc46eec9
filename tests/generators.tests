// Draws the grids, points and views on which the package is compared with its models.

import random
import tilemap { Area, View }
import ./model { World }

// Returns a point within `reach` of the center, so that tiles and views often overlap.
pub fn near<n>(edit rng: random.Rng, center: [Int; n], reach: Int) -> [Int; n] {
  var point = center
  for axis in 0..n { point[axis] += rng.below(2 * reach) - reach }
  point
}

pub fn random_view<n>(edit rng: random.Rng, world: World<n>, reach: Int) -> View<n> {
  low = near(edit rng, world.center, reach)
  var high = low
  for axis in 0..n { high[axis] += rng.below(reach + 2) }
  View { area: Area { low, high }, level: rng.below(world.finest_level + 1) }
}

// Returns a grid of any shape, with up to as many levels as an Int has room for.
pub fn random_world<n>(edit rng: random.Rng, reach: Int) -> World<n> {
  var world = World { tile_size: [1; n], split: [1; n], finest_level: 0 }
  for axis in 0..n {
    world.tile_size[axis] = [1, 2, 3, 5, 255][rng.below(5)]
    world.split[axis] = [1, 2, 2, 3, 10][rng.below(5)]
  }

  if world.split == [1; n] { world.split[rng.below(n)] = 2 }
  for _ in 0..rng.below(70) {
    if has_room_for_level(world) { world.finest_level += 1 }
  }

  // The center is anywhere, where two tiles meet, or at either end of the range of an Int.
  (lowest, highest) = (Int.min_value() + reach, Int.max_value() - 2 * reach)
  for axis in 0..n {
    anywhere = rng.below(highest) - rng.below(highest)
    span = world.tile_size[axis] * world.scale(rng.below(world.finest_level + 1), axis)
    edge = anywhere / span * span
    world.center[axis] = [anywhere, edge, edge, edge, lowest, highest][rng.below(6)]
  }

  world
}

fn has_room_for_level<n>(world: World<n>) -> Bool {
  every axis in 0..n {
    i128(world.tile_size[axis]) * world.scale(0, axis) * world.split[axis] <= Int.max_value()
  }
}

// Returns a deep grid whose tiles may have billions of parts, with a few tiles around its center.
pub fn sparse_world<n>(edit rng: random.Rng) -> World<n> {
  var world = World { tile_size: [1; n], split: [1; n], finest_level: 0 }
  for axis in 0..n {
    world.tile_size[axis] = [1, 3, 256][rng.below(3)]
    world.split[axis] = [2, 2, 3, 1000, 1 << 25][rng.below(5)]
    world.center[axis] = [0, rng.below(1 << 58) - (1 << 57)][rng.below(2)]
  }

  for _ in 0..=rng.below(30) {
    if every axis in 0..n { world.span(0, axis) <= (1 << 58) / world.split[axis] } {
      world.finest_level += 1
    }
  }

  // Tiles come in clusters at neighboring levels, so that they hide and complete each other.
  var level = 0
  for _ in 0..rng.below(8) {
    level = [level, level + 1, rng.below(world.finest_level + 1)][rng.below(3)]
    level = min(level, world.finest_level)
    var tile = world.tile_over(world.center, level)
    tile.position = near(edit rng, tile.position, 1)
    world.stored[tile] = 0
  }

  world
}

// Returns an area around the center, which on each side reaches up to two tiles of a level.
pub fn random_area<n>(edit rng: random.Rng, world: World<n>, level: Int) -> Area<n> {
  var area = Area { low: world.center, high: world.center }
  for axis in 0..n {
    area.low[axis] -= rng.below(2 * world.span(level, axis))
    area.high[axis] += rng.below(2 * world.span(level, axis))
  }

  area
}
