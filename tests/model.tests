// Compares the package with a slow model that's written from the spec. The model looks at one
// sample at a time, and calls none of the package's code.

import random
import tasks
import tilemap { Area, Cover, Grid, Tile, TileMap, View }
import ./helpers { small_budget }

pub data World<n> {
  tile_size: [Int; n],
  split: [Int; n],
  finest_level: Int,
  // Tiles and views are drawn from around this point.
  center: [Int; n] = [0; n],
  stored: Map<Tile<n>, Int> = Map(),
}

// The finest level's samples in one sample of a level.
fn World.scale<n>(self, level: Int, axis: Int) -> Int { @split[axis].pow(@finest_level - level) }

pub fn World.tile_over<n>(self, point: [Int; n], level: Int) -> Tile<n> {
  var position = point
  for axis in 0..n {
    position[axis] = point[axis].floor_div(@scale(level, axis)).floor_div(@tile_size[axis])
  }

  Tile { level, position }
}

// Where a coordinate is in a tile's own samples. Rounding mustn't take it out of the tile.
fn World.in_tile<n>(self, tile: Tile<n>, axis: Int, at: Int) -> F64 {
  scale = @scale(tile.level, axis)
  corner = i128(tile.position[axis]) * @tile_size[axis] * scale
  min(F64(at - corner) / F64(scale), F64(@tile_size[axis]))
}

// The stored tiles over a point, from the coarsest to the finest.
fn World.stack<n>(self, point: [Int; n]) -> List<Tile<n>> {
  List
    .filled_by(@finest_level + 1, level => @tile_over(point, level))
    .filter(tile => @stored.has(tile))
}

// The tile that each of a view's points should show.
pub fn World.best<n>(self, view: View<n>) -> Map<[Int; n], Tile<n>?> {
  @best_at(view, points(view.area))
}

// The same for just some spots, which have to include one in each gap between finer tiles.
fn World.best_at<n>(self, view: View<n>, spots: [[Int; n]]) -> Map<[Int; n], Tile<n>?> {
  var incomplete = Set<Tile<n>>()
  for point in spots {
    if not @stack(point).any(tile => tile.level > view.level) {
      incomplete.add(@tile_over(point, view.level))
    }
  }

  Map.of(spots, point => {
    wanted = @tile_over(point, view.level)
    stack = @stack(point)
    finer: Tile<n>? = stack.first_where(tile => tile.level > view.level)
    coarser: Tile<n>? = stack.last_where(tile => tile.level < view.level)
    if @stored.has(wanted) { return (point, some(wanted)) }
    (point, if incomplete.has(wanted) { coarser else finer } else { finer })
  })
}

pub fn points<n>(area: Area<n>) -> List<[Int; n]> {
  var all: List<[Int; n]> = [area.low]
  for axis in 0..n {
    var longer = List<[Int; n]>()
    for point in all {
      for at in area.low[axis]..area.high[axis] {
        var moved = point
        moved[axis] = at
        longer.push(moved)
      }
    }

    all = longer
  }

  all
}

pub fn check_cover<n>(world: World<n>, view: View<n>, cover: Cover<n>) {
  var shown = Map<[Int; n], Tile<n>?>()
  for (area, tile) in cover.pieces.map(piece => (piece.area, some(piece.tile)))
      + cover.holes.map(hole => (hole, none)) {
    expect Set.of(points(area).map(point => world.tile_over(point, view.level))).size == 1
    for point in points(area) { expect shown.put(point, tile) is none }
  }

  expect shown == world.best(view)

  for piece in cover.pieces {
    for axis in 0..n {
      expect piece.source.low[axis] == world.in_tile(piece.tile, axis, piece.area.low[axis])
      expect piece.source.high[axis] == world.in_tile(piece.tile, axis, piece.area.high[axis])
    }
  }

  touched = points(view.area).map(point => world.tile_over(point, view.level))
  missing = Set.of(touched.filter(tile => not world.stored.has(tile)))
  expect Set.of(cover.fetch) == missing and cover.fetch.size == missing.size
  expect cover.fetch.map(tile => fetch_rank(world, view, shown, tile)).is_sorted()
}

// A missing tile's place in the queue goes by the worst that's shown for it, and then by how far
// its part of the view is from the middle.
fn fetch_rank<n>(
  world: World<n>,
  view: View<n>,
  shown: Map<[Int; n], Tile<n>?>,
  tile: Tile<n>,
) -> (Int, Int) {
  inside = points(view.area).filter(point => world.tile_over(point, view.level) == tile)
  var sharpness = view.level, distance = 0
  for point in inside { sharpness = min(sharpness, shown[point]?.level else -1) }
  for axis in 0..n {
    // A part is in the middle if there's as much of the view before it as after it.
    before = inside[0][axis] - view.area.low[axis]
    after = view.area.high[axis] - 1 - inside[inside.size - 1][axis]
    distance = max(distance, (before - after).abs())
  }

  (sharpness, distance)
}

fn check_unneeded<n>(
  world: World<n>,
  views: Map<Text, View<n>>,
  map: TileMap<Int, n>,
  edit rng: random.Rng,
) {
  used = Set.of(views.values().flat_map(view => world.best(view).values().filter_map(tile => tile)))
  var unneeded = map.unneeded()
  expect Set.of(unneeded) == Set.of(world.stored.keys()).difference(used)
  expect unneeded.size == world.stored.size - used.size
  expect Set.of(map.tiles()) == Set.of(world.stored.keys()) and map.tiles().size == map.size()

  // Any of them can go, in any order.
  rng.shuffle(edit unneeded)
  var smaller = copy map
  for tile in unneeded {
    expect smaller.remove(tile) == world.stored[tile]
    for _, view in views { expect smaller.cover(view) == map.cover(view) }
  }
}

// Returns a point within `reach` of the center, so that tiles and views often overlap.
pub fn near<n>(edit rng: random.Rng, center: [Int; n], reach: Int) -> [Int; n] {
  var point = center
  for axis in 0..n { point[axis] += rng.below(2 * reach) - reach }
  point
}

pub fn random_view<n>(edit rng: random.Rng, world: World<n>, reach: Int) -> View<n> {
  low = near(edit rng, world.center, reach)
  var high = low
  for axis in 0..n { high[axis] += rng.below(reach + 2) }
  View { area: Area { low, high }, level: rng.below(world.finest_level + 1) }
}

fn compare<n>(empty: World<n>, reach: Int, seed: u64) {
  var world = copy empty, views = Map<Text, View<n>>(), rng = random.new(seed)
  var map = TileMap<Int, n>(Grid(world.tile_size, world.finest_level, world.split))
  for step in 0..40 {
    tile = world.tile_over(near(edit rng, world.center, reach), rng.below(world.finest_level + 1))
    name = "view {rng.below(3)}"
    view = random_view(edit rng, world, reach)
    match rng.below(10) {
      0..=2 => expect map.put(tile, step) == world.stored.put(tile, step)
      3..=4 => expect map.remove(tile) == world.stored.swap_remove(tile)

      // Most of a view's tiles arrive, which makes sets that are complete or nearly so.
      5..=6 => for wanted in map.cover(view).fetch {
        if rng.below(8) > 0 {
          expect map.put(wanted, step) == world.stored.put(wanted, step)
        }
      }
      7..=8 => {
        map.set_view(name, view)
        views[name] = view
      }
      else => expect map.remove_view(name) == views.swap_remove(name)
    }

    expect map.size() == world.stored.size and map.get(tile) == world.stored.get(tile)
    check_cover(world, view, map.cover(view))
    if step % 10 == 9 { check_unneeded(world, views, map, edit rng) }
  }
}

test "a line agrees with the model" (seed: u64) {
  compare(World { tile_size: [3], split: [2], finest_level: 4 }, 40, seed)
}

test "a line that divides in three agrees with the model" (seed: u64) {
  compare(World { tile_size: [1], split: [3], finest_level: 3 }, 20, seed)
}

test "a plane agrees with the model" (seed: u64) {
  compare(World { tile_size: [1, 2], split: [2, 2], finest_level: 3 }, 8, seed)
}

test "a volume with an axis that doesn't divide agrees with the model" (seed: u64) {
  compare(World { tile_size: [1, 1, 2], split: [2, 3, 1], finest_level: 2 }, 4, seed)
}

test "four dimensions agree with the model" (seed: u64) {
  compare(World { tile_size: [1, 1, 1, 1], split: [2, 2, 2, 2], finest_level: 2 }, 2, seed)
}

test "a street map agrees with the model" (seed: u64, x: i32, y: i32) {
  center = [Int(x), Int(y)]
  compare(World { tile_size: [256, 256], split: [2, 2], finest_level: 22, center }, 3, seed)
}

// Returns a grid of any shape, with up to as many levels as an Int has room for.
pub fn random_world<n>(edit rng: random.Rng, reach: Int) -> World<n> {
  var world = World { tile_size: [1; n], split: [1; n], finest_level: 0 }
  for axis in 0..n {
    world.tile_size[axis] = [1, 2, 3, 5, 255][rng.below(5)]
    world.split[axis] = [1, 2, 2, 3, 10][rng.below(5)]
  }

  if world.split == [1; n] { world.split[rng.below(n)] = 2 }
  for _ in 0..rng.below(70) {
    if has_room_for_level(world) { world.finest_level += 1 }
  }

  // The center is anywhere, where two tiles meet, or at either end of the range of an Int.
  (lowest, highest) = (Int.min_value() + reach, Int.max_value() - 2 * reach)
  for axis in 0..n {
    anywhere = rng.below(highest) - rng.below(highest)
    span = world.tile_size[axis] * world.scale(rng.below(world.finest_level + 1), axis)
    edge = anywhere / span * span
    world.center[axis] = [anywhere, edge, edge, edge, lowest, highest][rng.below(6)]
  }

  world
}

fn has_room_for_level<n>(world: World<n>) -> Bool {
  every axis in 0..n {
    i128(world.tile_size[axis]) * world.scale(0, axis) * world.split[axis] <= Int.max_value()
  }
}

fn compare_any_grid<n>(reach: Int, seed: u64) {
  var rng = random.new(seed)
  compare(random_world<n>(edit rng, reach), reach, seed)
}

test "any line agrees with the model, however deep and far out" (seed: u64) {
  compare_any_grid<1>(12, seed)
}

test "any plane agrees with the model, however deep and far out" (seed: u64) {
  compare_any_grid<2>(3, seed)
}

test "any volume agrees with the model, however deep and far out" (seed: u64) {
  compare_any_grid<3>(2, seed)
}

// The rest is about views and tiles with far too many samples or parts to list.

fn World.span<n>(self, level: Int, axis: Int) -> Int { @tile_size[axis] * @scale(level, axis) }

// Cuts a view at the edges of each stored tile, and of the wanted tile at its corner, and returns a
// corner of each box. All the points of a box show the same tile.
fn World.corners<n>(self, view: View<n>) -> List<[Int; n]> {
  var all: List<[Int; n]> = [view.area.low]
  for axis in 0..n {
    var edges = Set.of([view.area.low[axis]])
    for tile, _ in @stored {
      low = tile.position[axis] * @span(tile.level, axis)
      wanted_span = @span(view.level, axis)
      wanted_low = low.floor_div(wanted_span) * wanted_span
      edges.extend([low, low + @span(tile.level, axis), wanted_low, wanted_low + wanted_span])
    }

    inside = edges.keys().filter(at => view.area.low[axis] <= at < view.area.high[axis])
    all = all.flat_map(point => inside.map(at => {
      var moved = point
      moved[axis] = at
      moved
    }))
  }

  all
}

// Returns a deep grid whose tiles may have billions of parts, with a few tiles around its center.
fn sparse_world<n>(edit rng: random.Rng) -> World<n> {
  var world = World { tile_size: [1; n], split: [1; n], finest_level: 0 }
  for axis in 0..n {
    world.tile_size[axis] = [1, 3, 256][rng.below(3)]
    world.split[axis] = [2, 2, 3, 1000, 1 << 25][rng.below(5)]
    world.center[axis] = [0, rng.below(1 << 58) - (1 << 57)][rng.below(2)]
  }

  for _ in 0..=rng.below(30) {
    if every axis in 0..n { world.span(0, axis) <= (1 << 58) / world.split[axis] } {
      world.finest_level += 1
    }
  }

  // Tiles come in clusters at neighboring levels, so that they hide and complete each other.
  var level = 0
  for _ in 0..rng.below(8) {
    level = [level, level + 1, rng.below(world.finest_level + 1)][rng.below(3)]
    level = min(level, world.finest_level)
    var tile = world.tile_over(world.center, level)
    tile.position = near(edit rng, tile.position, 1)
    world.stored[tile] = 0
  }

  world
}

// Returns an area around the center, which on each side reaches up to two tiles of a level.
fn World.area_around<n>(self, edit rng: random.Rng, level: Int) -> Area<n> {
  var area = Area { low: @center, high: @center }
  for axis in 0..n {
    area.low[axis] -= rng.below(2 * @span(level, axis))
    area.high[axis] += rng.below(2 * @span(level, axis))
  }

  area
}

pub fn World.to_map<n>(self) -> TileMap<Int, n> {
  var map = TileMap<Int, n>(Grid(@tile_size, @finest_level, @split))
  for tile, value in @stored { map.put(tile, value) }
  map
}

fn shifted<n>(point: [Int; n], distance: Int) -> [Int; n] {
  var moved = point
  for axis in 0..n { moved[axis] += distance }
  moved
}

fn compare_sparse_cover<n>(seed: u64) {
  var rng = random.new(seed)
  var world = sparse_world<n>(edit rng)
  level = rng.below(world.finest_level + 1)
  view = View { area: world.area_around(edit rng, level), level }

  // With an overview there are no holes, so the answer is short.
  middle = world.tile_over(world.center, 0).position
  around = Area { low: shifted(middle, -2), high: shifted(middle, 3) }
  for position in points(around) { world.stored[Tile { level: 0, position }] = 0 }

  map = world.to_map()
  cover = tasks.isolated(limits: small_budget, () => map.cover(view))
  for corner, best in world.best_at(view, world.corners(view)) {
    spot = Area { low: corner, high: shifted(corner, 1) }
    over = cover.pieces.filter(piece => not piece.area.overlap(spot).is_empty())
    expect over.map(piece => some(piece.tile)) == [best]
  }
}

test "a few tiles with an overview are covered cheaply, on any grid" (seed: u64) {
  compare_sparse_cover<1>(seed)
  compare_sparse_cover<2>(seed)
}

fn compare_sparse_unneeded<n>(seed: u64) {
  var rng = random.new(seed)
  world = sparse_world<n>(edit rng)
  everywhere = Area { low: [Int.min_value(); n], high: [Int.max_value(); n] }
  var map = world.to_map(), unused = Set.of(world.stored.keys())
  for name in 0..=rng.below(2) {
    around = world.area_around(edit rng, rng.below(world.finest_level + 1))
    area = if rng.below(4) == 0 { everywhere } else { around }
    view = View { area, level: rng.below(world.finest_level + 1) }
    map.set_view("{name}", view)
    shown = world.best_at(view, world.corners(view)).values().filter_map(tile => tile)
    unused = unused.difference(Set.of(shown))
  }

  expect Set.of(tasks.isolated(limits: small_budget, () => map.unneeded())) == unused
}

test "a few tiles are sorted into needed and unneeded cheaply, for any view" (seed: u64) {
  compare_sparse_unneeded<1>(seed)
  compare_sparse_unneeded<2>(seed)
  compare_sparse_unneeded<3>(seed)
}
