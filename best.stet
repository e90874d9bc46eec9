// The spec's rule for which tile a point shows. It's only for claims, and is never compiled.

import ./cover { View }
import ./grid { Tile }
import ./store { Store }

// The wanted tile wins, then a complete set of finer ones, then the nearest coarser one. An
// incomplete set of finer ones is the last resort.
pub spec fn best_tile<T: Owned, n>(store: Store<T, n>, view: View<n>, point: [Int; n]) -> Tile<n>? {
  if not store.grid.has_level(view.level) { return none }
  wanted = store.grid.tile_over(view.level, point)
  if store.has(wanted) { return wanted }
  if has_complete_set(store, view, wanted) { return finer_tile(store, view.level, point) }
  coarser_tile(store, view.level, point) else finer_tile(store, view.level, point)
}

// Whether some point of a view shows a tile.
pub spec fn is_shown<T: Owned, n>(store: Store<T, n>, view: View<n>, tile: Tile<n>) -> Bool {
  opaque

  claim if result { store.has(tile) }

  any point: [Int; n] {
    view.area.holds(point) and best_tile(store, view, point) == tile
  }
}

// Whether there's a finer tile for every point of a wanted tile that's in view.
pub spec fn has_complete_set<T: Owned, n>(
  store: Store<T, n>,
  view: View<n>,
  wanted: Tile<n>,
) -> Bool {
  store.grid.has_level(view.level) and every point: [Int; n] {
    if view.area.holds(point) and store.grid.tile_over(view.level, point) == wanted {
      finer_tile(store, view.level, point) is not none
    }
  }
}

// The stored tile over a point at the nearest level that's finer than `level`.
pub spec fn finer_tile<T: Owned, n>(store: Store<T, n>, level: Int, point: [Int; n]) -> Tile<n>? {
  decreases max(store.grid.finest_level() - level, 0)
  claim if result is some(tile) {
    tile.level > level and store.has(tile) and store.grid.lies_in(point, tile)
  }

  claim if level >= 0 {
    every finer in level + 1..(result?.level else store.grid.finest_level() + 1) {
      not store.has(store.grid.tile_over(finer, point))
    }
  }

  if level < 0 or level >= store.grid.finest_level() { return none }
  tile = store.grid.tile_over(level + 1, point)
  if store.has(tile) { tile } else { finer_tile(store, level + 1, point) }
}

// The stored tile over a point at the nearest level that's coarser than `level`.
pub spec fn coarser_tile<T: Owned, n>(store: Store<T, n>, level: Int, point: [Int; n]) -> Tile<n>? {
  decreases max(level, 0)
  claim if result is some(tile) {
    tile.level < level and store.has(tile) and store.grid.lies_in(point, tile)
  }

  claim if store.grid.has_level(level) {
    every coarser in (result?.level else -1) + 1..level {
      not store.has(store.grid.tile_over(coarser, point))
    }
  }

  if level <= 0 or level > store.grid.finest_level() { return none }
  tile = store.grid.tile_over(level - 1, point)
  if store.has(tile) { tile } else { coarser_tile(store, level - 1, point) }
}
