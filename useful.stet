// Finds the tiles that are worth loading for some views.

part proofs/useful

import ./best { best_tile }
import ./cover { View }
import ./cover_rules { is_missing }
import ./covering { cover_view }
import ./grid { Grid, Tile, tiles_nest_once }
import ./search { has_gap, nearest_coarser }
import ./store { Store }
import ./worth { fetch_place, is_useful_to, preview_place, stand_in }

// Returns the useful tiles, most useful first. A Set keeps each where it's first added.
internal fn useful_tiles<T: Owned, n>(
  store: Store<T, n>,
  absent: Set<Tile<n>>,
  views: [View<n>],
  preview_depth: Int,
) -> Set<Tile<n>> {
  require preview_depth >= 0
  proved require every view in views { store.grid.has_level(view.level) }

  claim every tile: Tile<n> {
    result.has(tile) == any view in views { is_useful_to(store, absent, view, preview_depth, tile) }
  }

  claim every tile in result {
    store.grid.has_level(tile.level) and not store.has(tile) and not absent.has(tile)
  }

  var useful = Set<Tile<n>>(), after_previews = List<Tile<n>>()
  for done, view in views {
    invariant every tile: Tile<n> {
      (useful.has(tile) or after_previews.has(tile)) == any earlier in views[..done] {
        is_useful_to(store, absent, earlier, preview_depth, tile)
      }
    }

    add_useful_tiles(edit useful, edit after_previews, store, absent, view, preview_depth)
  }

  useful.extend(after_previews)
  prove every view in views {
    every tile: Tile<n> {
      if is_useful_to(store, absent, view, preview_depth, tile) {
        store.grid.has_level(tile.level) and not store.has(tile) and not absent.has(tile)
      }
    }
  } by {
    useful_tile_is_lacking(store, absent, view, preview_depth, tile)
  }

  useful
}

fn add_useful_tiles<T: Owned, n>(
  edit previews: Set<Tile<n>>,
  edit others: List<Tile<n>>,
  store: Store<T, n>,
  absent: Set<Tile<n>>,
  view: View<n>,
  depth: Int,
) {
  require store.grid.has_level(view.level), depth >= 0

  claim every tile: Tile<n> {
    (previews.has(tile) or others.has(tile))
      == ((old previews).has(tile)
        or (old others).has(tile)
        or is_useful_to(store, absent, view, depth, tile))
  }

  fetch = cover_view(store, view).fetch
  for done, wanted in fetch {
    invariant every tile: Tile<n> {
      previews.has(tile)
        == ((old previews).has(tile) or any earlier in fetch[..done] {
          preview_place(store, absent, view, earlier, depth) == tile
        })
    }

    invariant every tile: Tile<n> {
      others.has(tile)
        == ((old others).has(tile)
          or any earlier in fetch[..done] { fetch_place(store, absent, view, earlier) == tile })
    }

    if preview_for(store, absent, view, wanted, depth) is some(tile) { previews.add(tile) }
    if tile_for(store, absent, view, wanted) is some(tile) { others.push(tile) }
  }
}

// Returns the preview of a tile to fetch, or what takes its place if it's absent. There's none
// unless the tile would fill part of a hole, so nothing coarser is stored there.
fn preview_for<T: Owned, n>(
  store: Store<T, n>,
  absent: Set<Tile<n>>,
  view: View<n>,
  wanted: Tile<n>,
  depth: Int,
) -> Tile<n>? {
  require store.grid.has_level(view.level), depth >= 0
  proved require is_missing(store, view, wanted)

  claim result == preview_place(store, absent, view, wanted, depth)

  if depth == 0 or view.level == 0 { return none }
  cell = store.grid.clip(view.area, wanted) else never
  if nearest_coarser(store, cell, view.level) is not none { return none }
  if not has_gap(store, cell, view.level) { return none }
  level = max(view.level - depth, 0)
  proof stand_in_is_over(store.grid, absent, wanted, level, cell.low)
  nearest_not_absent(store.grid, absent, level, cell.low)
}

// Returns a tile to fetch, or what takes its place if it's absent.
fn tile_for<T: Owned, n>(
  store: Store<T, n>,
  absent: Set<Tile<n>>,
  view: View<n>,
  wanted: Tile<n>,
) -> Tile<n>? {
  require store.grid.has_level(view.level)
  proved require is_missing(store, view, wanted)

  claim result == fetch_place(store, absent, view, wanted)

  if not absent.has(wanted) { return wanted }
  cell = store.grid.clip(view.area, wanted) else never
  proof stand_in_is_over(store.grid, absent, wanted, view.level, cell.low)
  coarser = try nearest_not_absent(store.grid, absent, view.level, cell.low)

  // A complete finer set would hide the coarser tile, which would be removed and loaded for ever.
  if store.has(coarser) or not has_gap(store, cell, view.level) { none } else { coarser }
}

// Returns the finest tile over a point that isn't absent, at a level or a coarser one.
fn nearest_not_absent<n>(
  grid: Grid<n>,
  absent: Set<Tile<n>>,
  level: Int,
  point: [Int; n],
) -> Tile<n>? {
  require grid.has_level(level)

  claim is_first_not_absent(result, grid, absent, level, point)

  for coarser in reverse 0..level + 1 {
    tile = grid.tile_at(coarser, point)
    if not absent.has(tile) { return tile }
  }

  none
}
