// Chooses the tiles that show an area.

part proofs/covering

import ./area { Area, times_held }
import ./best { best_tile, finer_tile }
import ./cover { Cover, Piece, Source, View }
import ./fetch {
  Missing, distance_from_middle, is_in_order, is_ranked_right, most_urgent_first, ranks_give_order,
}
import ./grid { Grid, Tile, is_in_one_tile, lies_between_edges }
import ./search { has_gap, lacks_all_finer, nearest_coarser, nothing_is_finer, share_coarser_tile }
import ./store { Store }
import ./urgency { is_most_urgent_first, may_precede, off_center, sharpness_at }

// The pieces and holes that make up one cell, which is a part of a view that lies in one tile.
data Patch<n> { pieces: List<Piece<n>> = [], holes: List<Area<n>> = [] }

pub fn cover_view<T: Owned, n>(store: Store<T, n>, view: View<n>) -> Cover<n> {
  require store.grid.has_level(view.level)

  claim every point: [Int; n] {
    times_covered(result.pieces, result.holes, point) == Int(view.area.holds(point))
  }

  claim shows_best(result.pieces, result.holes, store, view)
  claim have_right_sources(result.pieces, store.grid)
  claim stay_in_tiles(result.pieces, result.holes, store.grid, view.level)
  claim lists_missing(result.fetch, store, view)
  claim result.fetch.all_distinct(tile => tile)
  claim is_most_urgent_first(result.fetch, store, view)

  var cover = Cover<n> {}, missing = List<Missing<n>>()
  cells = store.grid.cells(view.area, view.level)
  for done, cell in cells {
    invariant every point: [Int; n] {
      times_covered(cover.pieces, cover.holes, point) == times_held(cells[..done], point)
    }

    // Each cell is settled by itself, so what's been found so far already keeps the rules.
    invariant shows_best(cover.pieces, cover.holes, store, view)
      and have_right_sources(cover.pieces, store.grid)
      and stay_in_tiles(cover.pieces, cover.holes, store.grid, view.level)
      and every entry in missing { is_missing(store, view, entry.tile) }

    invariant every entry in missing { is_ranked_right(entry, store, view) }
    invariant missing.all_distinct(entry => entry.tile)
    invariant every entry in missing {
      any earlier in cells[..done] { entry.tile == store.grid.tile_over(view.level, earlier.low) }
    }

    invariant every earlier in cells[..done] {
      store.has(store.grid.tile_over(view.level, earlier.low))
        or any entry in missing { entry.tile == store.grid.tile_over(view.level, earlier.low) }
    }

    wanted = store.grid.tile_at(view.level, cell.low)
    if store.has(wanted) {
      cover.pieces.push(piece_of(store.grid, wanted, cell))
    } else {
      patch = borrowed_patch(store, view, cell)
      proof patch_stays_in_tile(patch, cell, store.grid, view.level)
      cover.pieces.extend(patch.pieces)
      cover.holes.extend(patch.holes)
      entry = Missing { tile: wanted, sharpness: patch.sharpness(view.level), cell }
      proof patch_ranks_right(entry, patch, store, view)
      missing.push(entry)
    }
  }

  prove every first in missing {
    every second in missing {
      if is_in_order(first, second, view.area) { may_precede(store, view, first.tile, second.tile) }
    }
  } by {
    ranks_give_order(first, second, store, view)
  }

  cover.fetch = most_urgent_first(missing, view.area)

  prove every point: [Int; n] {
    if view.area.holds(point) {
      store.has(store.grid.tile_over(view.level, point))
        or cover.fetch.has(store.grid.tile_over(view.level, point))
    }
  } by {
    prove any cell in cells { cell.holds(point) }
  }

  cover
}

// Ranks how well a borrowed patch stands in for a tile at `level`, as `Missing` describes.
fn Patch.sharpness<n>(self, level: Int) -> Int {
  if not @holes.is_empty() { return -1 }
  piece = @pieces.first() else panic("a cell is never empty, so it has a piece or a hole")
  min(piece.tile.level, level)
}

// Fills a cell of a view whose wanted tile is missing.
fn borrowed_patch<T: Owned, n>(store: Store<T, n>, view: View<n>, cell: Area<n>) -> Patch<n> {
  require store.grid.has_level(view.level)
  proved require store.grid.is_cell(cell, view.area, view.level)
  proved require not store.has(store.grid.tile_over(view.level, cell.low))

  claim every point: [Int; n] {
    times_covered(result.pieces, result.holes, point) == Int(cell.holds(point))
  }

  claim shows_best(result.pieces, result.holes, store, view)
  claim have_right_sources(result.pieces, store.grid)

  if nearest_coarser(store, cell, view.level) is some(tile) and has_gap(store, cell, view.level) {
    coarser = Patch { pieces: [piece_of(store.grid, tile, cell)] }
    proof covered_by_one(coarser)
    return coarser
  }

  if finer_patch(store, cell, view.level) is some(finer) { return finer }
  blank = Patch { holes: [cell] }
  proof covered_by_one(blank)
  blank
}

// Fills a cell from the nearest levels that are finer than `level`, with holes where they have
// nothing. Returns none if they show none of it.
fn finer_patch<T: Owned, n>(store: Store<T, n>, cell: Area<n>, level: Int) -> Patch<n>? {
  require store.grid.has_level(level)
  proved require is_in_one_tile(store.grid, cell, level)
  decreases store.grid.finest_level() - level

  claim terminates
  claim match result {
    some(patch) => shows_finer(patch.pieces, patch.holes, store, level)
      and have_right_sources(patch.pieces, store.grid)
      and every point: [Int; n] {
        times_covered(patch.pieces, patch.holes, point) == Int(cell.holds(point))
      }
    none => lacks_all_finer(store, cell, level)
  }

  if not store.has_finer(store.grid.tile_at(level, cell.low)) {
    proof nothing_is_finer(store, cell, level)
    return none
  }

  var patch = Patch<n> {}
  parts = store.grid.cells(cell, level + 1)
  for done, part in parts {
    invariant shows_finer(patch.pieces, patch.holes, store, level)
    invariant every point: [Int; n] {
      times_covered(patch.pieces, patch.holes, point) == times_held(parts[..done], point)
    }

    child = store.grid.tile_at(level + 1, part.low)
    if store.has(child) {
      patch.pieces.push(piece_of(store.grid, child, part))
      continue
    }

    // allow(deep-input): Each call goes one level finer, and a grid has at most 63 levels.
    if finer_patch(store, part, level + 1) is some(inner) {
      patch.pieces.extend(inner.pieces)
      patch.holes.extend(inner.holes)
    } else {
      patch.holes.push(part)
    }
  }

  // The finer tiles may all be outside the cell. They mustn't break its hole into smaller ones, or
  // removing a tile that the view doesn't use would change the view.
  if patch.pieces.is_empty() { none } else { patch }
}

fn piece_of<n>(grid: Grid<n>, tile: Tile<n>, cell: Area<n>) -> Piece<n> {
  require grid.has_level(tile.level)
  proved require cell.holds(cell.low)
  proved require every point: [Int; n] {
    if cell.holds(point) { grid.lies_in(point, tile) }
  }

  claim result.tile == tile and result.area == cell
  claim has_right_source(result, grid)
  claim result.source.fits_in(grid.tile_size)

  proof offsets_are_remainders(grid, tile, cell)
  var source = Source { low: [0.0; n], high: [0.0; n] }
  for axis, length in grid.span(tile.level) {
    // The offsets are taken as integers, since a float can't tell far-off samples apart.
    start = cell.low[axis].floor_mod(length)
    end = (cell.high[axis] - 1).floor_mod(length) + 1
    scale = F64(length / grid.tile_size[axis])

    // An offset above 2^53 is rounded, which could take it just past the tile's edge.
    edge = F64(grid.tile_size[axis])
    source.low[axis] = min(F64(start) / scale, edge)
    source.high[axis] = min(F64(end) / scale, edge)
    proof rounding_keeps_order(start, end, length / grid.tile_size[axis], grid.tile_size[axis])
  }

  Piece { tile, source, area: cell }
}

// The claims are written in terms of these definitions.

pub spec fn times_covered<n>(pieces: [Piece<n>], holes: [Area<n>], point: [Int; n]) -> Int {
  pieces.count(piece => piece.area.holds(point)) + times_held(holes, point)
}

// Whether each point of a piece has that piece's tile as its best, and no point of a hole has any.
// No piece or hole is empty.
pub spec fn shows_best<T: Owned, n>(
  pieces: [Piece<n>],
  holes: [Area<n>],
  store: Store<T, n>,
  view: View<n>,
) -> Bool {
  (every piece in pieces {
    piece.area.holds(piece.area.low) and every point: [Int; n] {
      if piece.area.holds(point) { best_tile(store, view, point) == piece.tile }
    }
  })
    and every hole in holes {
      hole.holds(hole.low) and every point: [Int; n] {
        if hole.holds(point) { best_tile(store, view, point) is none }
      }
    }
}

// Whether no piece or hole crosses the edge of a tile at a level.
pub spec fn stay_in_tiles<n>(
  pieces: [Piece<n>],
  holes: [Area<n>],
  grid: Grid<n>,
  level: Int,
) -> Bool {
  (every piece in pieces { is_in_one_tile(grid, piece.area, level) })
    and every hole in holes { is_in_one_tile(grid, hole, level) }
}

pub spec fn have_right_sources<n>(pieces: [Piece<n>], grid: Grid<n>) -> Bool {
  every piece in pieces {
    has_right_source(piece, grid) and piece.source.fits_in(grid.tile_size)
  }
}

// Whether a piece's source is its area, counted in its tile's own samples.
pub spec fn has_right_source<n>(piece: Piece<n>, grid: Grid<n>) -> Bool {
  opaque

  every axis in 0..n {
    is_same_spot(piece.source.low[axis], piece.area.low[axis], grid, piece.tile, axis)
      and is_same_spot(piece.source.high[axis], piece.area.high[axis], grid, piece.tile, axis)
  }
}

// Whether `in_tile` is the coordinate `at` in a tile's own samples, rounded but still in the tile.
spec fn is_same_spot<n>(in_tile: F64, at: Int, grid: Grid<n>, tile: Tile<n>, axis: Int) -> Bool {
  require 0 <= axis < n

  offset = at - grid.low_edge(tile, axis)
  scale = grid.scale(tile.level, axis)
  0 <= offset <= Int.max_value()
    and scale <= Int.max_value()
    and identical(in_tile, min(F64(offset) / F64(scale), F64(grid.tile_size[axis])))
}

pub spec fn lists_missing<T: Owned, n>(
  fetch: [Tile<n>],
  store: Store<T, n>,
  view: View<n>,
) -> Bool {
  every tile: Tile<n> { fetch.has(tile) == is_missing(store, view, tile) }
}

// Whether a tile is at a view's level, lies under some point of its area, and isn't stored.
pub spec fn is_missing<T: Owned, n>(store: Store<T, n>, view: View<n>, tile: Tile<n>) -> Bool {
  tile.level == view.level
    and not store.has(tile)
    and any point: [Int; n] { view.area.holds(point) and store.grid.lies_in(point, tile) }
}
