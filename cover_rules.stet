// What a cover has to get right. It's only for claims, and is never compiled.

import ./area { Area, times_held }
import ./best { best_tile }
import ./cover { Piece, View }
import ./grid { Grid, Tile, is_in_one_tile }
import ./store { Store }

pub spec fn times_covered<n>(pieces: [Piece<n>], holes: [Area<n>], point: [Int; n]) -> Int {
  pieces.count(piece => piece.area.holds(point)) + times_held(holes, point)
}

// Whether each point of a piece has that piece's tile as its best, and no point of a hole has any.
// No piece or hole is empty.
pub spec fn shows_best<T: Owned, n>(
  pieces: [Piece<n>],
  holes: [Area<n>],
  store: Store<T, n>,
  view: View<n>,
) -> Bool {
  (every piece in pieces {
    piece.area.holds(piece.area.low) and every point: [Int; n] {
      if piece.area.holds(point) { best_tile(store, view, point) == piece.tile }
    }
  })
    and every hole in holes {
      hole.holds(hole.low) and every point: [Int; n] {
        if hole.holds(point) { best_tile(store, view, point) is none }
      }
    }
}

// Whether no piece or hole crosses the edge of a tile at a level.
pub spec fn stay_in_tiles<n>(
  pieces: [Piece<n>],
  holes: [Area<n>],
  grid: Grid<n>,
  level: Int,
) -> Bool {
  (every piece in pieces { is_in_one_tile(grid, piece.area, level) })
    and every hole in holes { is_in_one_tile(grid, hole, level) }
}

// Whether each source is in the right spot and, however it's rounded, can be read from its tile.
pub spec fn have_right_sources<n>(pieces: [Piece<n>], grid: Grid<n>) -> Bool {
  every piece in pieces {
    has_right_source(piece, grid) and piece.source.fits_in(grid.tile_size)
  }
}

// Whether a piece's source is its area, counted in its tile's own samples.
pub spec fn has_right_source<n>(piece: Piece<n>, grid: Grid<n>) -> Bool {
  opaque

  every axis in 0..n {
    is_same_spot(piece.source.low[axis], piece.area.low[axis], grid, piece.tile, axis)
      and is_same_spot(piece.source.high[axis], piece.area.high[axis], grid, piece.tile, axis)
  }
}

// Whether `in_tile` is the coordinate `at` in a tile's own samples, rounded but still in the tile.
spec fn is_same_spot<n>(in_tile: F64, at: Int, grid: Grid<n>, tile: Tile<n>, axis: Int) -> Bool {
  require 0 <= axis < n

  offset = at - grid.low_edge(tile, axis)
  scale = grid.scale(tile.level, axis)
  0 <= offset <= Int.max_value()
    and scale <= Int.max_value()
    and identical(in_tile, min(F64(offset) / F64(scale), F64(grid.tile_size[axis])))
}

pub spec fn lists_missing<T: Owned, n>(
  fetch: [Tile<n>],
  store: Store<T, n>,
  view: View<n>,
) -> Bool {
  every tile: Tile<n> { fetch.has(tile) == is_missing(store, view, tile) }
}

// Whether a tile is at a view's level, lies under some point of its area, and isn't stored.
pub spec fn is_missing<T: Owned, n>(store: Store<T, n>, view: View<n>, tile: Tile<n>) -> Bool {
  tile.level == view.level
    and not store.has(tile)
    and any point: [Int; n] { view.area.holds(point) and store.grid.lies_in(point, tile) }
}
