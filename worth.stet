// The rule for which tiles are worth loading. It's only for claims, and is never compiled.

import ./best { best_tile, has_complete_set }
import ./cover { View }
import ./cover_rules { is_missing }
import ./grid { Grid, Tile }
import ./store { Store }

// Whether a tile holds a place for one of a view's tiles to fetch, or for its preview.
pub spec fn is_useful_to<T: Owned, n>(
  store: Store<T, n>,
  absent: Set<Tile<n>>,
  view: View<n>,
  depth: Int,
  tile: Tile<n>,
) -> Bool {
  opaque

  any wanted: Tile<n> {
    is_missing(store, view, wanted)
      and (preview_place(store, absent, view, wanted, depth) == tile
        or fetch_place(store, absent, view, wanted) == tile)
  }
}

// The tile that holds the place of a missing tile's preview.
pub spec fn preview_place<T: Owned, n>(
  store: Store<T, n>,
  absent: Set<Tile<n>>,
  view: View<n>,
  wanted: Tile<n>,
  depth: Int,
) -> Tile<n>? {
  opaque

  if depth <= 0 or view.level == 0 or not would_fill_hole(store, view, wanted) { return none }
  stand_in(store.grid, absent, wanted, max(view.level - depth, 0))
}

// The tile that holds a missing tile's own place.
pub spec fn fetch_place<T: Owned, n>(
  store: Store<T, n>,
  absent: Set<Tile<n>>,
  view: View<n>,
  wanted: Tile<n>,
) -> Tile<n>? {
  opaque

  if not absent.has(wanted) { return wanted }
  coarser = try stand_in(store.grid, absent, wanted, view.level)
  if store.has(coarser) or has_complete_set(store, view, wanted) { none } else { coarser }
}

pub spec fn would_fill_hole<T: Owned, n>(
  store: Store<T, n>,
  view: View<n>,
  wanted: Tile<n>,
) -> Bool {
  any point: [Int; n] {
    view.area.holds(point)
      and store.grid.lies_in(point, wanted)
      and best_tile(store, view, point) is none
  }
}

// Of a tile and those over it, the finest that isn't absent or finer than `level`.
pub spec fn stand_in<n>(
  grid: Grid<n>,
  absent: Set<Tile<n>>,
  tile: Tile<n>,
  level: Int,
) -> Tile<n>? {
  decreases max(tile.level, 0)

  if tile.level <= level and not absent.has(tile) { return tile }
  if tile.level <= 0 { none } else { stand_in(grid, absent, grid.tile_above(tile), level) }
}
