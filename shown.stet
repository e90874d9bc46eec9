// Finds the stored tiles that a view shows, in at most about one pass through the store.

// These are the tiles of a cover's pieces, so this file and covering.stet have to change together.
// They share their choices, which are in search.stet. Their loops are apart because a cover builds
// every piece and hole, and a view that only keeps a region may have billions of those. Both are
// proved against best.stet, so a proof fails if they come to differ.

part proofs/shown

import ./area { Area, times_held }
import ./best { best_tile, coarser_tile, finer_tile, has_complete_set, is_shown }
import ./cover { View }
import ./grid { Tile, is_in_one_tile, share_tiles_above }
import ./search {
  chosen_coarser, has_gap, have_same_nearest_coarser, lacks_some_finer, may_have_finer,
  nearest_coarser,
}
import ./store { Store }

// A step is a look at one place in the store, such as a cell's tile. It takes about as long as
// passing over this many stored tiles that aren't in view.
const tiles_per_step = 16

pub fn add_shown_tiles<T: Owned, n>(edit tiles: Set<Tile<n>>, store: Store<T, n>, view: View<n>) {
  require store.grid.has_level(view.level)

  claim every tile: Tile<n> {
    tiles.has(tile) == ((old tiles).has(tile) or is_shown(store, view, tile))
  }

  // Going by the view's cells suits a screen, and going by the stored tiles suits a whole region.
  // Only trying tells what the cells will cost. So each try stops once it has cost about as much as
  // what it would save: first a pass through the store, and then a test of each tile in view.
  if add_from_cells(edit tiles, store, view, steps: store.values.size / tiles_per_step) { return }
  in_view = tiles_in_view(store, view)

  // A complete set of finer tiles in a plane takes about four steps for every three tiles.
  if add_from_cells(edit tiles, store, view, steps: in_view.size * 3 / 2) { return }
  add_from_tiles_in_view(edit tiles, store, view, in_view)
}

// Goes through a view as `cover_view` and `borrowed_patch` do, but keeps only the tiles. Returns
// false if it runs out of steps, and then it may have added only some of them.
fn add_from_cells<T: Owned, n>(
  edit tiles: Set<Tile<n>>,
  store: Store<T, n>,
  view: View<n>,
  steps: Size,
) -> Bool {
  require store.grid.has_level(view.level)

  claim every tile in old tiles { tiles.has(tile) }
  claim every tile in tiles { (old tiles).has(tile) or is_shown(store, view, tile) }
  claim if result {
    every tile: Tile<n> {
      if is_shown(store, view, tile) { tiles.has(tile) }
    }
  }

  var steps_left = steps
  if not spend(edit steps_left, store.grid.cell_count(view.area, view.level)) { return false }
  cells = store.grid.cells(view.area, view.level)
  for done, cell in cells {
    invariant every tile in old tiles { tiles.has(tile) }
    invariant every tile in tiles { (old tiles).has(tile) or is_shown(store, view, tile) }
    invariant every point: [Int; n] {
      if times_held(cells[..done], point) > 0 and best_tile(store, view, point) is some(tile) {
        tiles.has(tile)
      }
    }

    wanted = store.grid.tile_at(view.level, cell.low)
    if store.has(wanted) {
      tiles.add(wanted)
      continue
    }

    coarser = nearest_coarser(store, cell, view.level)
    if not spend(edit steps_left, Size.of(view.level - (coarser?.level else 0))) { return false }
    if chosen_coarser(store, view, cell, coarser) is some(tile) {
      tiles.add(tile)
    } else if not add_finer(edit tiles, store, cell, view.level, edit steps_left) {
      return false
    }
  }

  true
}

// Adds the nearest tiles in a cell that are finer than `level`, which are those of `finer_patch`,
// or returns false if it runs out of steps.
fn add_finer<T: Owned, n>(
  edit tiles: Set<Tile<n>>,
  store: Store<T, n>,
  cell: Area<n>,
  level: Int,
  edit steps_left: Size,
) -> Bool {
  require store.grid.has_level(level)
  proved require is_in_one_tile(store.grid, cell, level)
  decreases store.grid.finest_level() - level

  claim terminates
  claim adds_only_finer(tiles, old tiles, store, cell, level)
  claim if result {
    every point: [Int; n] {
      if cell.holds(point) and finer_tile(store, level, point) is some(tile) { tiles.has(tile) }
    }
  }

  if not may_have_finer(store, cell, level) { return true }
  if not spend(edit steps_left, store.grid.cell_count(cell, level + 1)) { return false }
  parts = store.grid.cells(cell, level + 1)
  for done, part in parts {
    invariant adds_only_finer(tiles, old tiles, store, cell, level)
    invariant every point: [Int; n] {
      if times_held(parts[..done], point) > 0 and finer_tile(store, level, point) is some(tile) {
        tiles.has(tile)
      }
    }

    child = store.grid.tile_at(level + 1, part.low)
    if store.has(child) {
      // Naming a point keeps the search short, and an importer's release may have to repeat it.
      prove cell.holds(part.low) and finer_tile(store, level, part.low) == child
      tiles.add(child)
      continue
    }

    // allow(deep-input): Each call goes one level finer, and a grid has at most 63 levels.
    if not add_finer(edit tiles, store, part, level + 1, edit steps_left) { return false }
  }

  true
}

// Takes some steps from those that are left, or returns false if there aren't enough. None stands
// for too many to count.
fn spend(edit steps_left: Size, steps: Size?) -> Bool {
  if steps is not some(count) or count > steps_left { return false }
  steps_left -= count
  true
}

// Returns the stored tiles, of any level, that a view's area touches.
fn tiles_in_view<T: Owned, n>(store: Store<T, n>, view: View<n>) -> List<Tile<n>> {
  claim every tile in result { store.has(tile) }
  claim every tile: Tile<n> {
    if is_shown(store, view, tile) { result.has(tile) }
  }

  var in_view = List<Tile<n>>()
  for tile, _ in store.values {
    invariant every other: Tile<n> {
      if is_shown(store, view, other) { _rest.has(other) or in_view.has(other) }
    }

    if store.grid.clip(view.area, tile) is not none { in_view.push(tile) }
  }

  in_view
}

// The last resort, for a view with too many cells or parts to walk through. It tests each stored
// tile that's in view, so its cost goes by those and not by the view's size.
fn add_from_tiles_in_view<T: Owned, n>(
  edit tiles: Set<Tile<n>>,
  store: Store<T, n>,
  view: View<n>,
  in_view: [Tile<n>],
) {
  require store.grid.has_level(view.level)
  proved require every tile in in_view { store.has(tile) }

  claim every tile: Tile<n> {
    tiles.has(tile)
      == ((old tiles).has(tile) or (in_view.has(tile) and is_shown(store, view, tile)))
  }

  var gaps = Map<Tile<n>, Bool>()
  for done, tile in in_view {
    invariant every other: Tile<n> {
      tiles.has(other)
        == ((old tiles).has(other) or (in_view[..done].has(other) and is_shown(store, view, other)))
    }

    if view_shows(store, view, tile, edit gaps) { tiles.add(tile) }
  }
}

// Whether a view shows a stored tile. `gaps` remembers which wanted tiles' finer ones have a gap,
// so that a set is searched once and not for each of its tiles.
fn view_shows<T: Owned, n>(
  store: Store<T, n>,
  view: View<n>,
  tile: Tile<n>,
  edit gaps: Map<Tile<n>, Bool>,
) -> Bool {
  require store.grid.has_level(view.level), store.grid.has_level(tile.level)
  proved require store.has(tile), are_gaps(gaps, store, view)

  claim result == is_shown(store, view, tile)
  claim are_gaps(gaps, store, view)

  part = store.grid.clip(view.area, tile) else return false
  if tile.level == view.level { return true }

  // A coarser tile is shown unless finer ones, of whatever level, hide all of its part.
  if tile.level < view.level {
    proof coarser_tile_shows(store, view, tile, part)
    return has_gap(store, part, tile.level)
  }

  // A finer tile may be hidden by one that's nearer to the wanted level. Otherwise it's shown if
  // there's no coarser one, or if its set is complete.
  proof finer_tile_shows(store, view, tile, part.low)
  above = nearest_coarser(store, part, tile.level) else return true
  if above.level >= view.level { return false }
  wanted = store.grid.tile_at(view.level, part.low)
  if gaps.get(wanted) is some(is_incomplete) { return not is_incomplete }
  cell = store.grid.clip(view.area, wanted) else never
  is_incomplete = has_gap(store, cell, view.level)
  gaps[wanted] = is_incomplete
  not is_incomplete
}
