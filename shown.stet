// Finds the stored tiles that a view draws, with work that goes by the store and not the view.

part proofs/shown

import ./area { Area }
import ./best { best_tile, coarser_tile, finer_tile, has_complete_set, is_shown }
import ./cover {
  Cover, View, cover_view, has_gap, lacks_some_finer, nearest_coarser, share_coarser_tile,
  shows_best, times_covered,
}
import ./grid { Grid, Tile, share_coarser_tiles }
import ./store { Store }

// A cover can have a hole for each part of a tile. Up to this many, that's cheap enough.
const few_parts = 64.0

pub fn add_shown_tiles<T: Owned, n>(edit tiles: Set<Tile<n>>, store: Store<T, n>, view: View<n>) {
  require store.grid.has_level(view.level)

  claim every tile: Tile<n> {
    tiles.has(tile) == ((old tiles).has(tile) or is_shown(store, view, tile))
  }

  // Both ways give the same tiles. The first suits a screen, and the second a whole region.
  if is_cheap_to_cover(store.grid, view, store.values.size) {
    add_from_cover(edit tiles, store, view)
  } else {
    add_from_store(edit tiles, store, view)
  }
}

fn add_from_cover<T: Owned, n>(edit tiles: Set<Tile<n>>, store: Store<T, n>, view: View<n>) {
  require store.grid.has_level(view.level)

  claim every tile: Tile<n> {
    tiles.has(tile) == ((old tiles).has(tile) or is_shown(store, view, tile))
  }

  cover = cover_view(store, view)
  prove every tile: Tile<n> {
    is_shown(store, view, tile) == any piece in cover.pieces { piece.tile == tile }
  } by {
    pieces_show_best(cover, store, view, tile)
  }

  for piece in cover.pieces { tiles.add(piece.tile) }
}

fn add_from_store<T: Owned, n>(edit tiles: Set<Tile<n>>, store: Store<T, n>, view: View<n>) {
  require store.grid.has_level(view.level)

  claim every tile: Tile<n> {
    tiles.has(tile) == ((old tiles).has(tile) or is_shown(store, view, tile))
  }

  var gaps = Map<Tile<n>, Bool>()
  for tile, _ in store.values {
    invariant every other: Tile<n> {
      tiles.has(other)
        == ((old tiles).has(other) or (not _rest.has(other) and is_shown(store, view, other)))
    }

    if is_drawn(store, view, tile, edit gaps) { tiles.add(tile) }
  }
}

// Whether a view touches no more tiles than are stored, and each has few parts. The products are
// floats because they can be far beyond an Int.
fn is_cheap_to_cover<n>(grid: Grid<n>, view: View<n>, stored: Size) -> Bool {
  require grid.has_level(view.level)

  (first, beyond) =
    (grid.tile_at(view.level, view.area.low), grid.tile_at(view.level, view.area.high))
  var touched = 1.0, parts = 1.0
  for axis in 0..n {
    touched *= F64(i128(beyond.position[axis]) - first.position[axis] + 1)
    parts *= F64(grid.split[axis])
  }

  touched <= F64(stored) and parts <= few_parts
}

// Whether a view draws a stored tile. `gaps` remembers which wanted tiles' finer ones have a gap,
// so that a set is searched once and not for each of its tiles.
fn is_drawn<T: Owned, n>(
  store: Store<T, n>,
  view: View<n>,
  tile: Tile<n>,
  edit gaps: Map<Tile<n>, Bool>,
) -> Bool {
  require store.grid.has_level(view.level), store.grid.has_level(tile.level)
  proved require store.has(tile), are_gaps(gaps, store, view)

  claim result == is_shown(store, view, tile)
  claim are_gaps(gaps, store, view)

  part = store.grid.clip(view.area, tile) else return false
  if tile.level == view.level { return true }

  // A coarser tile is drawn unless finer ones, of whatever level, hide all of its part.
  if tile.level < view.level {
    proof coarser_tile_shows(store, view, tile, part)
    return has_gap(store, part, tile.level)
  }

  // A finer tile may be hidden by one that's nearer to the wanted level. Otherwise it's drawn if
  // there's no coarser one, or if its set is complete.
  proof finer_tile_shows(store, view, tile, part.low)
  above = nearest_coarser(store, part, tile.level) else return true
  if above.level >= view.level { return false }
  wanted = store.grid.tile_at(view.level, part.low)
  if gaps.get(wanted) is some(is_incomplete) { return not is_incomplete }
  cell = store.grid.clip(view.area, wanted) else never
  is_incomplete = has_gap(store, cell, view.level)
  gaps[wanted] = is_incomplete
  not is_incomplete
}
