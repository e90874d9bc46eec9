// Looks above and below a cell for stored tiles. A cell is a part of a view that lies in one tile,
// and a gap is a spot that no finer tile covers.

part proofs/search

import ./area { Area, is_cut_from, next_multiple }
import ./best { best_tile, coarser_tile, finer_tile }
import ./cover { View }
import ./grid { Tile, cut_gives_cells, is_in_one_tile, share_tiles_above, tiles_nest }
import ./store { Store }

// Returns the stored tile over a cell at the nearest level that's coarser than `level`.
internal fn nearest_coarser<T: Owned, n>(
  store: Store<T, n>,
  cell: Area<n>,
  level: Int,
) -> Tile<n>? {
  require store.grid.has_level(level)
  proved require is_in_one_tile(store.grid, cell, level)

  claim every point: [Int; n] {
    if cell.holds(point) { coarser_tile(store, level, point) == result }
  }

  prove every point: [Int; n] {
    if cell.holds(point) {
      coarser_tile(store, level, point) == coarser_tile(store, level, cell.low)
    }
  } by {
    have_same_nearest_coarser(store, level, point, cell.low)
  }

  for coarser in reverse 0..level {
    invariant coarser_tile(store, level, cell.low) == coarser_tile(store, coarser, cell.low)

    tile = store.grid.tile_at(coarser, cell.low)
    if store.has(tile) { return tile }
  }

  none
}

// Makes the choice for a cell whose wanted tile is missing. Returns the coarser tile that the cell
// shows, or none if it shows whatever finer ones there are. The caller finds the `nearest` coarser
// tile, so that shown.stet can count the cost of that before a search for a gap begins.
internal fn chosen_coarser<T: Owned, n>(
  store: Store<T, n>,
  view: View<n>,
  cell: Area<n>,
  nearest: Tile<n>?,
) -> Tile<n>? {
  require store.grid.has_level(view.level)
  proved require store.grid.is_cell(cell, view.area, view.level)
  proved require not store.has(store.grid.tile_over(view.level, cell.low))
  proved require every point: [Int; n] {
    if cell.holds(point) { coarser_tile(store, view.level, point) == nearest }
  }

  claim result is none or result == nearest
  claim every point: [Int; n] {
    if cell.holds(point) {
      best_tile(store, view, point) == (result else finer_tile(store, view.level, point))
    }
  }

  if nearest is not none and has_gap(store, cell, view.level) { nearest } else { none }
}

// Whether any finer tile is stored inside a cell's tile. It may still be outside the cell.
internal fn may_have_finer<T: Owned, n>(store: Store<T, n>, cell: Area<n>, level: Int) -> Bool {
  require store.grid.has_level(level)
  proved require is_in_one_tile(store.grid, cell, level)

  claim if result { level < store.grid.finest_level() } else { lacks_all_finer(store, cell, level) }

  if store.has_finer(store.grid.tile_at(level, cell.low)) { return true }
  proof nothing_is_finer(store, cell, level)
  false
}

// Whether the tiles that are finer than `level` leave any of a cell uncovered.
internal fn has_gap<T: Owned, n>(store: Store<T, n>, cell: Area<n>, level: Int) -> Bool {
  require store.grid.has_level(level)
  proved require is_in_one_tile(store.grid, cell, level)
  decreases (store.grid.finest_level() - level, n + 1)

  claim terminates
  claim result == lacks_some_finer(store, cell, level)

  if not may_have_finer(store, cell, level) { return true }

  // allow(deep-input): Each level takes a call for each axis, and a grid has at most 63 levels.
  has_gap_in_parts(store, cell, level, uncut_axes: n)
}

// A tile may have billions of parts, so this cuts them off one at a time, an axis after another.
// Each that it gets past is stored or has stored tiles inside it.
fn has_gap_in_parts<T: Owned, n>(
  store: Store<T, n>,
  area: Area<n>,
  level: Int,
  uncut_axes: Int,
) -> Bool {
  require 0 <= level < store.grid.finest_level(), 0 <= uncut_axes <= n
  proved require is_cut_from(area, area, store.grid.span(level + 1), uncut_axes)
  decreases (store.grid.finest_level() - level, uncut_axes)

  claim result == lacks_some_finer(store, area, level)

  if uncut_axes == 0 {
    proof cut_gives_cells(store.grid, area, area, level + 1)
    child = store.grid.tile_at(level + 1, area.low)
    return not store.has(child) and has_gap(store, area, level + 1)
  }

  axis = uncut_axes - 1
  step = store.grid.span(level + 1)[axis]
  var rest = area
  while next_multiple(rest.low[axis], step) is some(edge) and edge < rest.high[axis] {
    decreases rest.high[axis] - rest.low[axis]
    invariant is_cut_from(rest, rest, store.grid.span(level + 1), uncut_axes)
    invariant lacks_some_finer(store, rest, level) == lacks_some_finer(store, area, level)

    var slice = copy rest
    slice.high[axis] = edge
    if has_gap_in_parts(store, slice, level, uncut_axes: axis) { return true }
    rest.low[axis] = edge
  }

  has_gap_in_parts(store, rest, level, uncut_axes: axis)
}

// The claims are written in terms of these definitions.

pub spec fn lacks_all_finer<T: Owned, n>(store: Store<T, n>, cell: Area<n>, level: Int) -> Bool {
  every point: [Int; n] {
    if cell.holds(point) { finer_tile(store, level, point) is none }
  }
}

pub spec fn lacks_some_finer<T: Owned, n>(store: Store<T, n>, cell: Area<n>, level: Int) -> Bool {
  any point: [Int; n] {
    cell.holds(point) and finer_tile(store, level, point) is none
  }
}
