// Where each tile lies, at each level.

import ./area { Area }

// Names a tile. Level 0 is the coarsest. At every level, the tile at position 0 starts at sample 0,
// and positions go on in both directions.
pub data Tile<n> { level: Int, position: [Int; n] }

pub type Grid<n> {
  // The samples in a tile along each axis, which are the same at every level.
  pub readonly tile_size: [Int; n],
  // The number of parts that a tile divides into along each axis.
  pub readonly split: [Int; n],
  // For each level, the finest level's samples that one tile stretches over.
  spans: List<[Int; n]>,
}

pub type GridError = empty_tile | bad_split | negative_level | too_many_levels

GridError is Shown {
  fn text(self) -> Text {
    match self {
      :empty_tile => "a tile needs at least one sample along each axis"
      :bad_split => "a split must be at least 1 on each axis, and at least 2 on one"
      :negative_level => "the finest level can't be negative"
      :too_many_levels => "a tile at level 0 would span more samples than an Int can count"
    }
  }
}

pub data NoSuchLevel { level: Int, finest_level: Int }

NoSuchLevel is Shown {
  fn text(self) -> Text {
    "there's no level {@level}, since levels go from 0 to {@finest_level}"
  }
}

pub data TooFarOut {}

TooFarOut is Shown {
  fn text(self) -> Text { "an edge of the tile is beyond the range of an Int" }
}

// Makes a grid with the levels from 0 to `finest_level`.
pub fn Grid.new<n>(tile_size: [Int; n], finest_level: Int, split: [Int; n] = [2; n]) -> Grid<n>
    fails GridError {
  if tile_size.any(size => size < 1) { fail :empty_tile }
  if split.any(parts => parts < 1) or split.all(parts => parts == 1) { fail :bad_split }
  if finest_level < 0 { fail :negative_level }

  var spans: List<[Int; n]> = [tile_size]
  for _ in 0..finest_level {
    var span = spans[0]
    for axis in 0..n {
      span[axis] = span[axis].checked_mul(split[axis]) else fail :too_many_levels
    }

    spans.insert(0, span)
  }

  Grid { tile_size, split, spans }
}

pub fn Grid.finest_level<n>(self) -> Int { @spans.size - 1 }

pub fn Grid.has_level<n>(self, level: Int) -> Bool { 0 <= level < @spans.size }

internal fn Grid.check_level<n>(self, level: Int) fails NoSuchLevel {
  if not @has_level(level) { fail NoSuchLevel { level, finest_level: @finest_level() } }
}

// Returns the samples of the finest level that a tile stretches over.
pub fn Grid.area_of<n>(self, tile: Tile<n>) -> Area<n> fails NoSuchLevel | TooFarOut {
  @check_level(tile.level)
  var bounds = Area { low: [0; n], high: [0; n] }
  for axis, length in @span(tile.level) {
    bounds.low[axis] = tile.position[axis].checked_mul(length) else fail TooFarOut {}
    bounds.high[axis] = bounds.low[axis].checked_add(length) else fail TooFarOut {}
  }

  bounds
}

internal fn Grid.span<n>(self, level: Int) -> [Int; n] {
  require @has_level(level)

  @spans[level]
}

internal fn Grid.tile_at<n>(self, level: Int, point: [Int; n]) -> Tile<n> {
  require @has_level(level)

  Tile { level, position: divided(point, @spans[level]) }
}

// Returns the tile one level coarser that this one is a part of.
internal fn Grid.parent<n>(self, tile: Tile<n>) -> Tile<n> {
  require tile.level > 0

  Tile { level: tile.level - 1, position: divided(tile.position, @split) }
}

fn divided<n>(point: [Int; n], divisor: [Int; n]) -> [Int; n] {
  require every length in divisor { length > 0 }

  var quotient = point
  for axis in 0..n { quotient[axis] = point[axis].floor_div(divisor[axis]) }
  quotient
}
