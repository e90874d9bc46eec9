// Compares the package with a slow model that's written from the spec. The model looks at one
// sample at a time, and calls none of the package's code.

import random
import tilemap { Area, Cover, Grid, Tile, TileMap, View }

data World<n> {
  tile_size: [Int; n],
  split: [Int; n],
  finest_level: Int,
  stored: Map<Tile<n>, Int> = Map(),
}

// The finest level's samples in one sample of a level.
fn World.scale<n>(self, level: Int, axis: Int) -> Int { @split[axis].pow(@finest_level - level) }

fn World.tile_over<n>(self, point: [Int; n], level: Int) -> Tile<n> {
  var position = point
  for axis in 0..n {
    position[axis] = point[axis].floor_div(@scale(level, axis)).floor_div(@tile_size[axis])
  }

  Tile { level, position }
}

// The stored tiles over a point, from the coarsest to the finest.
fn World.stack<n>(self, point: [Int; n]) -> List<Tile<n>> {
  List
    .filled_by(@finest_level + 1, level => @tile_over(point, level))
    .filter(tile => @stored.has(tile))
}

// The tile that each of a view's points should show.
fn World.best<n>(self, view: View<n>) -> Map<[Int; n], Tile<n>?> {
  var incomplete = Set<Tile<n>>()
  for point in points(view.area) {
    if not @stack(point).any(tile => tile.level > view.level) {
      incomplete.add(@tile_over(point, view.level))
    }
  }

  Map.of(points(view.area), point => {
    wanted = @tile_over(point, view.level)
    stack = @stack(point)
    finer: Tile<n>? = stack.first_where(tile => tile.level > view.level)
    coarser: Tile<n>? = stack.last_where(tile => tile.level < view.level)
    if @stored.has(wanted) { return (point, some(wanted)) }
    (point, if incomplete.has(wanted) { coarser else finer } else { finer })
  })
}

fn points<n>(area: Area<n>) -> List<[Int; n]> {
  var all: List<[Int; n]> = [area.low]
  for axis in 0..n {
    var longer = List<[Int; n]>()
    for point in all {
      for at in area.low[axis]..area.high[axis] {
        var moved = point
        moved[axis] = at
        longer.push(moved)
      }
    }

    all = longer
  }

  all
}

fn check_cover<n>(world: World<n>, view: View<n>, cover: Cover<n>) {
  var shown = Map<[Int; n], Tile<n>?>()
  for (area, tile) in cover.pieces.map(piece => (piece.area, some(piece.tile)))
      + cover.holes.map(hole => (hole, none)) {
    expect not points(area).is_empty()
    for point in points(area) { expect shown.put(point, tile) is none }
  }

  expect shown == world.best(view)

  for piece in cover.pieces {
    for axis in 0..n {
      scale = world.scale(piece.tile.level, axis)
      corner = piece.tile.position[axis] * world.tile_size[axis] * scale
      expect piece.source.low[axis] == F64(piece.area.low[axis] - corner) / F64(scale)
      expect piece.source.high[axis] == F64(piece.area.high[axis] - corner) / F64(scale)
    }
  }

  touched = points(view.area).map(point => world.tile_over(point, view.level))
  missing = Set.of(touched.filter(tile => not world.stored.has(tile)))
  expect Set.of(cover.fetch) == missing and cover.fetch.size == missing.size
}

fn check_unneeded<n>(
  world: World<n>,
  views: Map<Text, View<n>>,
  map: TileMap<Int, n>,
  edit rng: random.Rng,
) {
  used = Set.of(views.values().flat_map(view => world.best(view).values().filter_map(tile => tile)))
  var unneeded = map.unneeded()
  expect Set.of(unneeded) == Set.of(world.stored.keys()).difference(used)

  // Any of them can go, in any order.
  rng.shuffle(edit unneeded)
  var smaller = copy map
  for tile in unneeded {
    expect smaller.remove(tile) == world.stored[tile]
    for _, view in views { expect smaller.cover(view) == map.cover(view) }
  }
}

// Returns a point within `reach` of the origin, so that tiles and views often overlap.
fn near_origin<n>(edit rng: random.Rng, reach: Int) -> [Int; n] {
  var point = [0; n]
  for axis in 0..n { point[axis] = rng.below(2 * reach) - reach }
  point
}

fn random_view<n>(edit rng: random.Rng, world: World<n>, reach: Int) -> View<n> {
  low = near_origin<n>(edit rng, reach)
  var high = low
  for axis in 0..n { high[axis] += rng.below(reach + 2) }
  View { area: Area { low, high }, level: rng.below(world.finest_level + 1) }
}

fn compare<n>(empty: World<n>, reach: Int, seed: u64) {
  var world = copy empty, views = Map<Text, View<n>>(), rng = random.new(seed)
  var map = TileMap<Int, n>(Grid(world.tile_size, world.finest_level, world.split))
  for step in 0..40 {
    tile = world.tile_over(near_origin<n>(edit rng, reach), rng.below(world.finest_level + 1))
    name = "view {rng.below(3)}"
    view = random_view(edit rng, world, reach)
    match rng.below(10) {
      0..=2 => expect map.put(tile, step) == world.stored.put(tile, step)
      3..=4 => expect map.remove(tile) == world.stored.swap_remove(tile)

      // Most of a view's tiles arrive, which makes sets that are complete or nearly so.
      5..=6 => for wanted in map.cover(view).fetch {
        if rng.below(8) > 0 {
          expect map.put(wanted, step) == world.stored.put(wanted, step)
        }
      }
      7..=8 => {
        map.set_view(name, view)
        views[name] = view
      }
      else => expect map.remove_view(name) == views.swap_remove(name)
    }

    expect map.size() == world.stored.size and map.get(tile) == world.stored.get(tile)
    check_cover(world, view, map.cover(view))
    if step % 10 == 9 { check_unneeded(world, views, map, edit rng) }
  }
}

test "a line agrees with the model" (seed: u64) {
  compare(World { tile_size: [3], split: [2], finest_level: 4 }, 40, seed)
}

test "a line that divides in three agrees with the model" (seed: u64) {
  compare(World { tile_size: [1], split: [3], finest_level: 3 }, 20, seed)
}

test "a plane agrees with the model" (seed: u64) {
  compare(World { tile_size: [1, 2], split: [2, 2], finest_level: 3 }, 8, seed)
}

test "a volume with an axis that doesn't divide agrees with the model" (seed: u64) {
  compare(World { tile_size: [1, 1, 2], split: [2, 3, 1], finest_level: 2 }, 4, seed)
}

test "four dimensions agree with the model" (seed: u64) {
  compare(World { tile_size: [1, 1, 1, 1], split: [2, 2, 2, 2], finest_level: 2 }, 2, seed)
}
