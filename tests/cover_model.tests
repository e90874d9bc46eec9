// Compares covers and unneeded tiles with the slow model, as tiles and views come and go.

import random
import tilemap { Grid, TileMap, View }
import ./generators { near, random_view, random_world }
import ./model { World, check_cover }

fn check_unneeded<n>(
  world: World<n>,
  views: Map<Text, View<n>>,
  map: TileMap<Int, n>,
  edit rng: random.Rng,
) {
  shown =
    Set.of(views.values().flat_map(view => world.best(view).values().filter_map(tile => tile)))
  var unneeded = map.unneeded()
  expect Set.of(unneeded) == Set.of(world.stored.keys()).difference(shown)
  expect unneeded.size == world.stored.size - shown.size
  expect Set.of(map.tiles()) == Set.of(world.stored.keys()) and map.tiles().size == map.size()

  // Any of them can go, in any order.
  rng.shuffle(edit unneeded)
  var smaller = copy map
  for tile in unneeded {
    expect smaller.remove(tile) == world.stored[tile]
    for _, view in views { expect smaller.cover(view) == map.cover(view) }
  }
}

fn compare<n>(empty: World<n>, reach: Int, seed: u64) {
  var world = copy empty, views = Map<Text, View<n>>(), rng = random.new(seed)
  var map = TileMap<Int, n>(Grid(world.tile_size, world.finest_level, world.split))
  for step in 0..40 {
    tile = world.tile_over(near(edit rng, world.center, reach), rng.below(world.finest_level + 1))
    name = "view {rng.below(3)}"
    view = random_view(edit rng, world, reach)
    match rng.below(10) {
      0..=2 => expect map.put(tile, step) == world.stored.put(tile, step)
      3..=4 => expect map.remove(tile) == world.stored.swap_remove(tile)

      // Most of a view's tiles arrive, which makes sets that are complete or nearly so.
      5..=6 => for wanted in map.cover(view).fetch {
        if rng.below(8) > 0 {
          expect map.put(wanted, step) == world.stored.put(wanted, step)
        }
      }
      7..=8 => {
        map.set_view(name, view)
        views[name] = view
      }
      else => expect map.remove_view(name) == views.swap_remove(name)
    }

    expect map.size() == world.stored.size and map.get(tile) == world.stored.get(tile)
    check_cover(world, view, map.cover(view))
    if step % 10 == 9 { check_unneeded(world, views, map, edit rng) }
  }
}

test "a line agrees with the model" (seed: u64) {
  compare(World { tile_size: [3], split: [2], finest_level: 4 }, 40, seed)
}

test "a line that divides in three agrees with the model" (seed: u64) {
  compare(World { tile_size: [1], split: [3], finest_level: 3 }, 20, seed)
}

test "a plane agrees with the model" (seed: u64) {
  compare(World { tile_size: [1, 2], split: [2, 2], finest_level: 3 }, 8, seed)
}

test "a volume with an axis that doesn't divide agrees with the model" (seed: u64) {
  compare(World { tile_size: [1, 1, 2], split: [2, 3, 1], finest_level: 2 }, 4, seed)
}

test "four dimensions agree with the model" (seed: u64) {
  compare(World { tile_size: [1, 1, 1, 1], split: [2, 2, 2, 2], finest_level: 2 }, 2, seed)
}

test "a street map agrees with the model" (seed: u64, x: i32, y: i32) {
  center = [Int(x), Int(y)]
  compare(World { tile_size: [256, 256], split: [2, 2], finest_level: 22, center }, 3, seed)
}

fn compare_any_grid<n>(reach: Int, seed: u64) {
  var rng = random.new(seed)
  compare(random_world<n>(edit rng, reach), reach, seed)
}

test "any line agrees with the model, however deep and far out" (seed: u64) {
  compare_any_grid<1>(12, seed)
}

test "any plane agrees with the model, however deep and far out" (seed: u64) {
  compare_any_grid<2>(3, seed)
}

test "any volume agrees with the model, however deep and far out" (seed: u64) {
  compare_any_grid<3>(2, seed)
}
