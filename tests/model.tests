// A slow model of covers that's written from the spec. It looks at one sample at a time, and gets
// none of its answers from the package. The tests that use it are in the files named *_model.tests.

import tilemap { Area, Cover, Grid, Tile, TileMap, View }

pub data World<n> {
  tile_size: [Int; n],
  split: [Int; n],
  finest_level: Int,
  // Tiles and views are drawn from around this point.
  center: [Int; n] = [0; n],
  stored: Map<Tile<n>, Int> = Map(),
}

pub fn World.to_map<n>(self) -> TileMap<Int, n> {
  var map = TileMap<Int, n>(Grid(@tile_size, @finest_level, @split))
  for tile, value in @stored { map.put(tile, value) }
  map
}

// The finest level's samples in one sample of a level.
pub fn World.scale<n>(self, level: Int, axis: Int) -> Int {
  @split[axis].pow(@finest_level - level)
}

// The finest level's samples in one tile of a level.
pub fn World.span<n>(self, level: Int, axis: Int) -> Int { @tile_size[axis] * @scale(level, axis) }

pub fn World.tile_over<n>(self, point: [Int; n], level: Int) -> Tile<n> {
  var position = point
  for axis in 0..n {
    position[axis] = point[axis].floor_div(@scale(level, axis)).floor_div(@tile_size[axis])
  }

  Tile { level, position }
}

// Where a coordinate is in a tile's own samples. Rounding mustn't take it out of the tile.
fn World.in_tile<n>(self, tile: Tile<n>, axis: Int, at: Int) -> F64 {
  scale = @scale(tile.level, axis)
  corner = i128(tile.position[axis]) * @tile_size[axis] * scale
  min(F64(at - corner) / F64(scale), F64(@tile_size[axis]))
}

// The stored tiles over a point, from the coarsest to the finest.
fn World.stack<n>(self, point: [Int; n]) -> List<Tile<n>> {
  List
    .filled_by(@finest_level + 1, level => @tile_over(point, level))
    .filter(tile => @stored.has(tile))
}

// The tile that each of a view's points should show.
pub fn World.best<n>(self, view: View<n>) -> Map<[Int; n], Tile<n>?> {
  @best_at(view, points(view.area))
}

// The same for just some spots, which have to include one in each gap between finer tiles.
pub fn World.best_at<n>(self, view: View<n>, spots: [[Int; n]]) -> Map<[Int; n], Tile<n>?> {
  var incomplete = Set<Tile<n>>()
  for point in spots {
    if not @stack(point).any(tile => tile.level > view.level) {
      incomplete.add(@tile_over(point, view.level))
    }
  }

  Map.of(spots, point => {
    wanted = @tile_over(point, view.level)
    stack = @stack(point)
    finer: Tile<n>? = stack.first_where(tile => tile.level > view.level)
    coarser: Tile<n>? = stack.last_where(tile => tile.level < view.level)
    if @stored.has(wanted) { return (point, some(wanted)) }
    (point, if incomplete.has(wanted) { coarser else finer } else { finer })
  })
}

// Cuts a view at the edges of each stored tile, and of the wanted tile at its corner, and returns a
// corner of each box. All the points of a box show the same tile.
pub fn World.corners<n>(self, view: View<n>) -> List<[Int; n]> {
  var all: List<[Int; n]> = [view.area.low]
  for axis in 0..n {
    var edges = Set.of([view.area.low[axis]])
    for tile, _ in @stored {
      low = tile.position[axis] * @span(tile.level, axis)
      wanted_span = @span(view.level, axis)
      wanted_low = low.floor_div(wanted_span) * wanted_span
      edges.extend([low, low + @span(tile.level, axis), wanted_low, wanted_low + wanted_span])
    }

    inside = edges.keys().filter(at => view.area.low[axis] <= at < view.area.high[axis])
    all = all.flat_map(point => inside.map(at => {
      var moved = point
      moved[axis] = at
      moved
    }))
  }

  all
}

pub fn points<n>(area: Area<n>) -> List<[Int; n]> {
  var all: List<[Int; n]> = [area.low]
  for axis in 0..n {
    var longer = List<[Int; n]>()
    for point in all {
      for at in area.low[axis]..area.high[axis] {
        var moved = point
        moved[axis] = at
        longer.push(moved)
      }
    }

    all = longer
  }

  all
}

pub fn check_cover<n>(world: World<n>, view: View<n>, cover: Cover<n>) {
  var shown = Map<[Int; n], Tile<n>?>()
  for (area, tile) in cover.pieces.map(piece => (piece.area, some(piece.tile)))
      + cover.holes.map(hole => (hole, none)) {
    expect Set.of(points(area).map(point => world.tile_over(point, view.level))).size == 1
    for point in points(area) { expect shown.put(point, tile) is none }
  }

  expect shown == world.best(view)

  for piece in cover.pieces {
    for axis in 0..n {
      expect piece.source.low[axis] == world.in_tile(piece.tile, axis, piece.area.low[axis])
      expect piece.source.high[axis] == world.in_tile(piece.tile, axis, piece.area.high[axis])
    }
  }

  touched = points(view.area).map(point => world.tile_over(point, view.level))
  missing = Set.of(touched.filter(tile => not world.stored.has(tile)))
  expect Set.of(cover.fetch) == missing and cover.fetch.size == missing.size
  expect cover.fetch.map(tile => fetch_rank(world, view, shown, tile)).is_sorted()
}

// A missing tile's place in the queue goes by the worst that's shown for it, and then by how far
// its part of the view is from the middle.
fn fetch_rank<n>(
  world: World<n>,
  view: View<n>,
  shown: Map<[Int; n], Tile<n>?>,
  tile: Tile<n>,
) -> (Int, Int) {
  inside = points(view.area).filter(point => world.tile_over(point, view.level) == tile)
  var sharpness = view.level, distance = 0
  for point in inside { sharpness = min(sharpness, shown[point]?.level else -1) }
  for axis in 0..n {
    // A part is in the middle if there's as much of the view before it as after it.
    before = inside[0][axis] - view.area.low[axis]
    after = view.area.high[axis] - 1 - inside[inside.size - 1][axis]
    distance = max(distance, (before - after).abs())
  }

  (sharpness, distance)
}
