// Finds the tiles that are worth loading for some views.

import ./cover { View, cover_view, has_gap, nearest_coarser }
import ./grid { Tile }
import ./store { Store }

// Returns the useful tiles, most useful first. A Set keeps each where it's first added.
pub fn useful_tiles<T: Owned, n>(
  store: Store<T, n>,
  views: [View<n>],
  preview_depth: Int,
) -> Set<Tile<n>> {
  require preview_depth >= 0, every view in views { store.grid.has_level(view.level) }

  var useful = Set<Tile<n>>(), after_previews = List<Tile<n>>()
  for view in views {
    for wanted in cover_view(store, view).fetch {
      if preview_for(store, view, wanted, preview_depth) is some(tile) { useful.add(tile) }
      after_previews.push(wanted)
    }
  }

  useful.extend(after_previews)
  useful
}

// Returns the preview of a tile to fetch, or none if that wouldn't fill part of a hole.
fn preview_for<T: Owned, n>(
  store: Store<T, n>,
  view: View<n>,
  wanted: Tile<n>,
  depth: Int,
) -> Tile<n>? {
  require store.grid.has_level(view.level), wanted.level == view.level, depth >= 0

  if depth == 0 or view.level == 0 { return none }
  cell = store.grid.clip(view.area, wanted) else never
  if nearest_coarser(store, cell, view.level) is not none { return none }
  if not has_gap(store, cell, view.level) { return none }
  store.grid.tile_at(max(view.level - depth, 0), cell.low)
}
