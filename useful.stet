// Finds the tiles that are worth loading for some views.

import ./cover { View, cover_view, has_gap, is_missing, nearest_coarser }
import ./grid { Grid, Tile }
import ./store { Store }

// Returns the useful tiles, most useful first. A Set keeps each where it's first added.
pub fn useful_tiles<T: Owned, n>(
  store: Store<T, n>,
  absent: Set<Tile<n>>,
  views: [View<n>],
  preview_depth: Int,
) -> Set<Tile<n>> {
  require preview_depth >= 0
  proved require every view in views { store.grid.has_level(view.level) }

  var useful = Set<Tile<n>>(), after_previews = List<Tile<n>>()
  for view in views {
    for wanted in cover_view(store, view).fetch {
      if preview_for(store, absent, view, wanted, preview_depth) is some(tile) { useful.add(tile) }
      if tile_for(store, absent, view, wanted) is some(tile) { after_previews.push(tile) }
    }
  }

  useful.extend(after_previews)
  useful
}

// Returns the preview of a tile to fetch, or what takes its place if it's absent. There's none
// unless the tile would fill part of a hole, so nothing coarser is stored there.
fn preview_for<T: Owned, n>(
  store: Store<T, n>,
  absent: Set<Tile<n>>,
  view: View<n>,
  wanted: Tile<n>,
  depth: Int,
) -> Tile<n>? {
  require store.grid.has_level(view.level), depth >= 0
  proved require is_missing(store, view, wanted)

  if depth == 0 or view.level == 0 { return none }
  cell = store.grid.clip(view.area, wanted) else never
  if nearest_coarser(store, cell, view.level) is not none { return none }
  if not has_gap(store, cell, view.level) { return none }
  nearest_not_absent(store.grid, absent, max(view.level - depth, 0), cell.low)
}

// Returns a tile to fetch, or what takes its place if it's absent.
fn tile_for<T: Owned, n>(
  store: Store<T, n>,
  absent: Set<Tile<n>>,
  view: View<n>,
  wanted: Tile<n>,
) -> Tile<n>? {
  require store.grid.has_level(view.level)
  proved require is_missing(store, view, wanted)

  if not absent.has(wanted) { return wanted }
  cell = store.grid.clip(view.area, wanted) else never
  coarser = try nearest_not_absent(store.grid, absent, view.level, cell.low)

  // A complete finer set would hide the coarser tile, which would be removed and loaded for ever.
  if store.has(coarser) or not has_gap(store, cell, view.level) { none } else { coarser }
}

// Returns the finest tile over a point that isn't absent, at a level or a coarser one.
fn nearest_not_absent<n>(
  grid: Grid<n>,
  absent: Set<Tile<n>>,
  level: Int,
  point: [Int; n],
) -> Tile<n>? {
  require grid.has_level(level)

  for coarser in reverse 0..level + 1 {
    tile = grid.tile_at(coarser, point)
    if not absent.has(tile) { return tile }
  }

  none
}
