// Works out which part of its tile a piece is drawn from.

import ./area { Area }
import ./cover { Piece, Source }
import ./cover_rules { has_right_source }
import ./grid { Grid, Tile, lies_between_edges }

// Returns the piece that draws a tile over a cell, which has to lie in it.
internal fn piece_of<n>(grid: Grid<n>, tile: Tile<n>, cell: Area<n>) -> Piece<n> {
  require grid.has_level(tile.level)
  proved require cell.holds(cell.low)
  proved require every point: [Int; n] {
    if cell.holds(point) { grid.lies_in(point, tile) }
  }

  claim result.tile == tile and result.area == cell
  claim has_right_source(result, grid)
  claim result.source.fits_in(grid.tile_size)

  proof offsets_are_remainders(grid, tile, cell)
  var source = Source { low: [0.0; n], high: [0.0; n] }
  for axis, length in grid.span(tile.level) {
    // The offsets are taken as integers, since a float can't tell far-off samples apart.
    start = cell.low[axis].floor_mod(length)
    end = (cell.high[axis] - 1).floor_mod(length) + 1
    scale = F64(length / grid.tile_size[axis])

    // An offset above 2^53 is rounded, which could take it just past the tile's edge.
    edge = F64(grid.tile_size[axis])
    source.low[axis] = min(F64(start) / scale, edge)
    source.high[axis] = min(F64(end) / scale, edge)
    proof rounding_keeps_order(start, end, length / grid.tile_size[axis], grid.tile_size[axis])
  }

  Piece { tile, source, area: cell }
}

// The rest is only for the proof.

spec fn last_point<n>(cell: Area<n>) -> [Int; n] {
  require cell.holds(cell.low)
  claim every axis in 0..n { result[axis] == cell.high[axis] - 1 }

  var last = cell.high
  for axis in 0..n { last[axis] -= 1 }
  last
}

// A cell's first and last samples are in its tile, so their remainders count from that tile's edge.
proof fn offsets_are_remainders<n>(grid: Grid<n>, tile: Tile<n>, cell: Area<n>) {
  require grid.has_level(tile.level), cell.holds(cell.low)
  require every point: [Int; n] {
    if cell.holds(point) { grid.lies_in(point, tile) }
  }

  claim every axis in 0..n {
    length = grid.tile_size[axis] * grid.scale(tile.level, axis)
    cell.low[axis].floor_mod(length) == cell.low[axis] - grid.low_edge(tile, axis)
      and (cell.high[axis] - 1).floor_mod(length) == cell.high[axis] - 1 - grid.low_edge(tile, axis)
  } by {
    lies_between_edges(grid, tile)
    prove grid.lies_in(cell.low, tile) and grid.lies_in(last_point(cell), tile)
  }
}

proof fn rounding_keeps_order(start: Int, end: Int, scale: Int, size: Int) {
  require 0 <= start <= end <= Int.max_value()
  require 1 <= scale <= Int.max_value(), 1 <= size <= Int.max_value()

  claim 0.0
    <= min(F64(start) / F64(scale), F64(size))
    <= min(F64(end) / F64(scale), F64(size))
    <= F64(size)
}
