// Where each tile lies, at each level.

part proofs/grid

import ./area { Area, cut, is_cut_from, times_held }

// Names a tile. Level 0 is the coarsest. At every level, the tile at position 0 starts at sample 0,
// and positions go on in both directions.
pub data Tile<n> { level: Int, position: [Int; n] }

pub type Grid<n> {
  // The samples in a tile along each axis, which are the same at every level.
  pub readonly tile_size: [Int; n],
  // The number of parts that a tile divides into along each axis.
  pub readonly split: [Int; n],
  // For each level, the finest level's samples that one tile stretches over.
  spans: List<[Int; n]>,
} where is_positive(tile_size), is_positive(split), every span in spans { is_positive(span) }
  claim are_spans(@spans, @tile_size, @split)

pub type GridError = empty_tile | bad_split | negative_level | too_many_levels

GridError is Shown {
  fn text(self) -> Text {
    match self {
      :empty_tile => "a tile needs at least one sample along each axis"
      :bad_split => "a split must be at least 1 on each axis, and at least 2 on one"
      :negative_level => "the finest level can't be negative"
      :too_many_levels => "a tile at level 0 would span more samples than an Int can count"
    }
  }
}

pub data NoSuchLevel { level: Int, finest_level: Int }

NoSuchLevel is Shown {
  fn text(self) -> Text {
    "there's no level {@level}, since levels go from 0 to {@finest_level}"
  }
}

pub data TooFarOut {}

TooFarOut is Shown {
  fn text(self) -> Text { "an edge of the tile is beyond the range of an Int" }
}

// Makes a grid with the levels from 0 to `finest_level`.
pub fn Grid.new<n>(tile_size: [Int; n], finest_level: Int, split: [Int; n] = [2; n]) -> Grid<n>
    fails GridError {
  claim match grid_problem(tile_size, finest_level, split) {
    some(problem) => fails error and error == problem
    none => succeeds
  }

  claim if succeeds {
    result.tile_size == tile_size
      and result.split == split
      and result.finest_level() == finest_level
  }

  if not is_positive(tile_size) { fail :empty_tile }
  if not is_positive(split) or split.all(parts => parts == 1) { fail :bad_split }
  if finest_level < 0 { fail :negative_level }

  var spans: List<[Int; n]> = [tile_size]
  for added in 0..finest_level {
    invariant every axis in 0..n { spans[0][axis] == tile_size[axis] * split[axis].power(added) }

    prove every axis in 0..n {
      spans[0][axis] * split[axis] <= tile_size[axis] * split[axis].power(finest_level)
    } by {
      power_grows_with_exponent(split[axis], added, finest_level)
    }

    var span = spans[0]
    for axis in 0..n {
      span[axis] = span[axis].checked_mul(split[axis]) else fail :too_many_levels
    }

    spans.insert(0, span)
  }

  Grid { tile_size, split, spans }
}

pub fn Grid.finest_level<n>(self) -> Int { @spans.size - 1 }

pub fn Grid.has_level<n>(self, level: Int) -> Bool {
  claim result == (0 <= level <= @finest_level())

  0 <= level < @spans.size
}

internal fn Grid.check_level<n>(self, level: Int) fails NoSuchLevel {
  if not @has_level(level) { fail NoSuchLevel { level, finest_level: @finest_level() } }
}

// Returns the samples of the finest level that a tile stretches over.
pub fn Grid.area_of<n>(self, tile: Tile<n>) -> Area<n> fails NoSuchLevel | TooFarOut {
  claim if not @has_level(tile.level) {
    fails NoSuchLevel { level, finest_level }
      and level == tile.level
      and finest_level == @finest_level()
  } else if @is_too_far_out(tile) {
    fails TooFarOut {}
  } else {
    succeeds and every axis in 0..n {
      result.low[axis] == @low_edge(tile, axis) and result.high[axis] == @high_edge(tile, axis)
    }
  }

  claim if succeeds {
    every point: [Int; n] {
      result.holds(point) == (@tile_over(tile.level, point) == tile)
    }
  }

  @check_level(tile.level)
  var bounds = Area { low: [0; n], high: [0; n] }
  for axis, length in @span(tile.level) {
    bounds.low[axis] = tile.position[axis].checked_mul(length) else fail TooFarOut {}
    bounds.high[axis] = bounds.low[axis].checked_add(length) else fail TooFarOut {}
  }

  proof lies_between_edges(self, tile)
  bounds
}

internal fn Grid.span<n>(self, level: Int) -> [Int; n] {
  require @has_level(level)

  claim every axis in 0..n { result[axis] == @tile_size[axis] * @scale(level, axis) }

  proof spans_are_scaled(self, level)
  @spans[level]
}

internal fn Grid.tile_at<n>(self, level: Int, point: [Int; n]) -> Tile<n> {
  require @has_level(level)

  claim result == @tile_over(level, point)

  Tile { level, position: divided(point, @spans[level]) }
}

// Cuts an area into cells, one for each tile that it touches at a level.
internal fn Grid.cells<n>(self, area: Area<n>, level: Int) -> List<Area<n>> {
  require @has_level(level)

  claim every point: [Int; n] { times_held(result, point) == Int(area.holds(point)) }
  claim every cell in result { @is_cell(cell, area, level) }
  claim every cell in result { @is_clipped(cell, area, @tile_over(level, cell.low)) }
  claim result.all_distinct(cell => @tile_over(level, cell.low))

  cells = cut(area, @spans[level])
  prove every cell in cells { @is_cell(cell, area, level) } by {
    cut_gives_cells(self, cell, area, level)
  }

  prove every cell in cells { @is_clipped(cell, area, @tile_over(level, cell.low)) } by {
    cut_clips_tiles(self, cell, area, level)
  }

  proof cells_have_own_tiles(self, cells, area, level)
  cells
}

// Returns the number of cells that an area has at a level, or none if that's beyond a Size.
internal fn Grid.cell_count<n>(self, area: Area<n>, level: Int) -> Size? {
  require @has_level(level)

  if area.is_empty() { return 0 }
  var count: Size = 1
  for axis, length in @span(level) {
    (first, last) = (area.low[axis].floor_div(length), (area.high[axis] - 1).floor_div(length))
    count = try Size.of(count * (i128(last) - first + 1))
  }

  count
}

// Returns the part of an area that lies in a tile, or none if they don't meet.
internal fn Grid.clip<n>(self, area: Area<n>, tile: Tile<n>) -> Area<n>? {
  require @has_level(tile.level)

  claim match result {
    some(cell) => cell.holds(cell.low) and every point: [Int; n] {
      cell.holds(point) == (area.holds(point) and @lies_in(point, tile))
    }
    none => every point: [Int; n] { not (area.holds(point) and @lies_in(point, tile)) }
  }

  proof lies_between_edges(self, tile)
  var cell = area
  for axis, length in @span(tile.level) {
    // A tile's edges may be beyond the range of an Int.
    edge = i128(tile.position[axis]) * length
    (low, high) = (max(edge, i128(area.low[axis])), min(edge + length, i128(area.high[axis])))
    if high <= low { return none }
    (cell.low[axis], cell.high[axis]) = (Int(low), Int(high))
  }

  cell
}

// Returns the tile one level coarser that this one is a part of.
internal fn Grid.parent<n>(self, tile: Tile<n>) -> Tile<n> {
  require tile.level > 0

  claim result == @tile_above(tile)

  Tile { level: tile.level - 1, position: divided(tile.position, @split) }
}

fn is_positive<n>(lengths: [Int; n]) -> Bool { lengths.all(length => length > 0) }

fn divided<n>(point: [Int; n], divisor: [Int; n]) -> [Int; n] {
  require is_positive(divisor)

  claim every axis in 0..n { result[axis] == point[axis].floor_div(divisor[axis]) }

  var quotient = point
  for axis in 0..n { quotient[axis] = point[axis].floor_div(divisor[axis]) }
  quotient
}

// The claims are written in terms of these definitions.

// The first thing that's wrong with a grid, or none if it's valid.
pub spec fn grid_problem<n>(tile_size: [Int; n], finest_level: Int, split: [Int; n]) -> GridError? {
  if any length in tile_size { length < 1 } { return :empty_tile }
  if (any parts in split { parts < 1 }) or every parts in split { parts < 2 } { return :bad_split }
  if finest_level < 0 { return :negative_level }
  if any axis in 0..n {
    tile_size[axis] * split[axis].power(finest_level) > Int.max_value()
  } {
    return :too_many_levels
  }

  none
}

// Whether the last span is a tile's size, and each of the others divides into the next.
spec fn are_spans<n>(spans: [[Int; n]], tile_size: [Int; n], split: [Int; n]) -> Bool {
  spans.size > 0
    and spans[spans.size - 1] == tile_size
    and (every span in spans {
      every axis in 0..n { span[axis] > 0 }
    })
    and every level in 1..spans.size {
      every axis in 0..n { spans[level - 1][axis] == spans[level][axis] * split[axis] }
    }
}

// The finest level's samples in one sample of a level, along an axis.
pub spec fn Grid.scale<n>(self, level: Int, axis: Int) -> Int {
  require 0 <= axis < n
  claim result >= 1

  @split[axis].power(@finest_level() - level)
}

// Where a tile begins and ends along an axis, even if that's beyond the range of an Int.
pub spec fn Grid.low_edge<n>(self, tile: Tile<n>, axis: Int) -> Int {
  require 0 <= axis < n

  tile.position[axis] * (@tile_size[axis] * @scale(tile.level, axis))
}

pub spec fn Grid.high_edge<n>(self, tile: Tile<n>, axis: Int) -> Int {
  require 0 <= axis < n

  @low_edge(tile, axis) + @tile_size[axis] * @scale(tile.level, axis)
}

pub spec fn Grid.is_too_far_out<n>(self, tile: Tile<n>) -> Bool {
  any axis in 0..n {
    @low_edge(tile, axis) < Int.min_value() or @high_edge(tile, axis) > Int.max_value()
  }
}

// The tile that a point lies in at a level, which `area_of` is proved to agree with.
pub spec fn Grid.tile_over<n>(self, level: Int, point: [Int; n]) -> Tile<n> {
  opaque

  require @has_level(level)
  claim result.level == level

  Tile { level, position: divided(point, @spans[level]) }
}

pub spec fn Grid.lies_in<n>(self, point: [Int; n], tile: Tile<n>) -> Bool {
  @has_level(tile.level) and @tile_over(tile.level, point) == tile
}

pub spec fn Grid.tile_above<n>(self, tile: Tile<n>) -> Tile<n> {
  opaque

  require tile.level > 0
  claim result.level == tile.level - 1

  Tile { level: tile.level - 1, position: divided(tile.position, @split) }
}

// Whether a tile is one of those that `outer` divides into, at any finer level.
pub spec fn Grid.is_inside<n>(self, tile: Tile<n>, outer: Tile<n>) -> Bool {
  decreases max(tile.level, 0)
  claim if result { 0 <= outer.level < tile.level }

  tile.level > 0 and (@tile_above(tile) == outer or @is_inside(@tile_above(tile), outer))
}

// Whether a cell is just the part of an area that lies in one tile of a level.
pub spec fn Grid.is_cell<n>(self, cell: Area<n>, area: Area<n>, level: Int) -> Bool {
  @has_level(level) and cell.holds(cell.low) and every point: [Int; n] {
    cell.holds(point)
      == (area.holds(point) and @tile_over(level, point) == @tile_over(level, cell.low))
  }
}

// Whether a cell isn't empty, and lies in just one tile of a level.
pub spec fn is_in_one_tile<n>(grid: Grid<n>, cell: Area<n>, level: Int) -> Bool {
  grid.has_level(level) and cell.holds(cell.low) and every point: [Int; n] {
    if cell.holds(point) {
      grid.tile_over(level, point) == grid.tile_over(level, cell.low)
    }
  }
}

// Whether a cell has a tile's edges, apart from those that are outside an area.
pub spec fn Grid.is_clipped<n>(self, cell: Area<n>, area: Area<n>, tile: Tile<n>) -> Bool {
  opaque

  every axis in 0..n {
    cell.low[axis] == max(area.low[axis], @low_edge(tile, axis))
      and cell.high[axis] == min(area.high[axis], @high_edge(tile, axis))
  }
}
