// Compares trims with a slow model that's written from the rules, and checks that they do no harm.

import random
import tilemap { Tile, TileMap, View }
import ./generators { near, random_view }
import ./model { World, check_cover }

// The world's tiles are kept in order of age, oldest first.
fn forget<n>(edit world: World<n>, tile: Tile<n>) {
  world.stored.retain((other, _) => other != tile)
}

fn store<n>(edit world: World<n>, edit map: TileMap<Int, n>, tile: Tile<n>, value: Int) {
  map.put(tile, value)
  forget(edit world, tile)
  world.stored[tile] = value
}

// Takes one tile at a time, and works out afresh what the views show.
fn trim<n>(edit world: World<n>, views: [View<n>], budget: Int) -> List<(Tile<n>, Int)> {
  var removed = List<(Tile<n>, Int)>()
  while world.stored.size > budget {
    shown = views.flat_map(view => world.best(view).values())
    tile: Tile<n> = world.stored.keys().first_where(other => not shown.has(other)) else break
    removed.push((tile, world.stored[tile]))
    forget(edit world, tile)
  }

  removed
}

fn check_trim<n>(edit world: World<n>, edit map: TileMap<Int, n>, views: [View<n>], budget: Int) {
  covers = views.map(view => map.cover(view))
  expect map.trim(budget) == trim(edit world, views, budget)
  expect map.size() == world.stored.size
  expect world.stored.all((tile, value) => map.get(tile) == value)
  expect views.map(view => map.cover(view)) == covers
}

fn compare<n>(empty: World<n>, reach: Int, seed: u64) {
  var world = copy empty, map = empty.to_map(), views = Map<Text, View<n>>(), rng = random.new(seed)
  for step in 0..60 {
    tile = world.tile_over(near(edit rng, world.center, reach), rng.below(world.finest_level + 1))
    name = "view {rng.below(3)}"
    view = random_view(edit rng, world, reach)
    match rng.below(12) {
      0..=3 => store(edit world, edit map, tile, step)
      4 => for wanted in map.plan(views.keys(), limit: 4, preview_depth: 1, now: 0).start {
        store(edit world, edit map, wanted, step)
      }
      5..=6 => {
        stored = rng.choice(world.stored.keys()) else continue
        map.remove(stored)
        forget(edit world, stored)
      }
      7..=8 => {
        map.set_view(name, view)
        views[name] = view
      }
      9 => expect map.remove_view(name) == views.swap_remove(name)
      else => {
        budget = [0, rng.below(map.size() + 2), max(map.size() - 1, 0)][rng.below(3)]
        check_trim(edit world, edit map, views.values(), budget)
        check_cover(world, view, map.cover(view))
      }
    }
  }

  // This shows the order of all that's left.
  for name, _ in views { map.remove_view(name) }
  check_trim(edit world, edit map, [], budget: 0)
}

test "trims of a line agree with the model" (seed: u64) {
  compare(World { tile_size: [2], split: [2], finest_level: 4 }, 24, seed)
}

test "trims of a plane agree with the model" (seed: u64) {
  compare(World { tile_size: [1, 2], split: [2, 3], finest_level: 2 }, 4, seed)
}

test "trims of a volume agree with the model" (seed: u64) {
  compare(World { tile_size: [1, 1, 1], split: [2, 2, 1], finest_level: 2 }, 2, seed)
}
