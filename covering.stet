// Walks through a view, and chooses the tiles that show it.

// shown.stet makes the same walk, so the two have to change together. They share their choices,
// which are in search.stet. Their loops are apart because a cover builds every piece and hole,
// whatever that costs, while shown.stet keeps only the tiles and gives up when that costs too much.

part proofs/covering

import ./area { Area, times_held }
import ./best { finer_tile }
import ./cover { Cover, Piece, View }
import ./cover_rules {
  have_right_sources, is_missing, lists_missing, shows_best, stay_in_tiles, times_covered,
}
import ./fetch {
  Missing, distance_from_middle, is_in_order, is_ranked_right, most_urgent_first, ranks_give_order,
}
import ./grid { Grid, is_in_one_tile }
import ./piece { piece_of }
import ./search {
  chosen_coarser, have_same_nearest_coarser, lacks_all_finer, may_have_finer, nearest_coarser,
}
import ./store { Store }
import ./urgency { is_most_urgent_first, may_precede, off_center, sharpness_at }

// The pieces and holes that make up one cell, which is a part of a view that lies in one tile.
data Patch<n> { pieces: List<Piece<n>> = [], holes: List<Area<n>> = [] }

pub fn cover_view<T: Owned, n>(store: Store<T, n>, view: View<n>) -> Cover<n> {
  require store.grid.has_level(view.level)

  claim every point: [Int; n] {
    times_covered(result.pieces, result.holes, point) == Int(view.area.holds(point))
  }

  claim shows_best(result.pieces, result.holes, store, view)
  claim have_right_sources(result.pieces, store.grid)
  claim stay_in_tiles(result.pieces, result.holes, store.grid, view.level)
  claim lists_missing(result.fetch, store, view)
  claim result.fetch.all_distinct(tile => tile)
  claim is_most_urgent_first(result.fetch, store, view)

  var cover = Cover<n> {}, missing = List<Missing<n>>()
  cells = store.grid.cells(view.area, view.level)
  for done, cell in cells {
    invariant every point: [Int; n] {
      times_covered(cover.pieces, cover.holes, point) == times_held(cells[..done], point)
    }

    // Each cell is settled by itself, so what's been found so far already keeps the rules.
    invariant shows_best(cover.pieces, cover.holes, store, view)
      and have_right_sources(cover.pieces, store.grid)
      and stay_in_tiles(cover.pieces, cover.holes, store.grid, view.level)
      and every entry in missing { is_missing(store, view, entry.tile) }

    invariant every entry in missing { is_ranked_right(entry, store, view) }
    invariant missing.all_distinct(entry => entry.tile)
    invariant every entry in missing {
      any earlier in cells[..done] { entry.tile == store.grid.tile_over(view.level, earlier.low) }
    }

    invariant every earlier in cells[..done] {
      store.has(store.grid.tile_over(view.level, earlier.low))
        or any entry in missing { entry.tile == store.grid.tile_over(view.level, earlier.low) }
    }

    wanted = store.grid.tile_at(view.level, cell.low)
    if store.has(wanted) {
      cover.pieces.push(piece_of(store.grid, wanted, cell))
    } else {
      patch = borrowed_patch(store, view, cell)
      proof patch_stays_in_tile(patch, cell, store.grid, view.level)
      cover.pieces.extend(patch.pieces)
      cover.holes.extend(patch.holes)
      entry = Missing { tile: wanted, sharpness: patch.sharpness(view.level), cell }
      proof patch_ranks_right(entry, patch, store, view)
      missing.push(entry)
    }
  }

  prove every first in missing {
    every second in missing {
      if is_in_order(first, second, view.area) { may_precede(store, view, first.tile, second.tile) }
    }
  } by {
    ranks_give_order(first, second, store, view)
  }

  cover.fetch = most_urgent_first(missing, view.area)

  prove every point: [Int; n] {
    if view.area.holds(point) {
      store.has(store.grid.tile_over(view.level, point))
        or cover.fetch.has(store.grid.tile_over(view.level, point))
    }
  } by {
    prove any cell in cells { cell.holds(point) }
  }

  cover
}

// Ranks how well a borrowed patch stands in for a tile at `level`, as `Missing` describes.
fn Patch.sharpness<n>(self, level: Int) -> Int {
  if not @holes.is_empty() { return -1 }
  piece = @pieces.first() else panic("a cell is never empty, so it has a piece or a hole")
  min(piece.tile.level, level)
}

// Fills a cell of a view whose wanted tile is missing. Its twin in shown.stet is `add_from_cells`.
fn borrowed_patch<T: Owned, n>(store: Store<T, n>, view: View<n>, cell: Area<n>) -> Patch<n> {
  require store.grid.has_level(view.level)
  proved require store.grid.is_cell(cell, view.area, view.level)
  proved require not store.has(store.grid.tile_over(view.level, cell.low))

  claim every point: [Int; n] {
    times_covered(result.pieces, result.holes, point) == Int(cell.holds(point))
  }

  claim shows_best(result.pieces, result.holes, store, view)
  claim have_right_sources(result.pieces, store.grid)

  if chosen_coarser(store, view, cell, nearest_coarser(store, cell, view.level)) is some(tile) {
    coarser = Patch { pieces: [piece_of(store.grid, tile, cell)] }
    proof covered_by_one(coarser)
    return coarser
  }

  if finer_patch(store, cell, view.level) is some(finer) { return finer }
  blank = Patch { holes: [cell] }
  proof covered_by_one(blank)
  blank
}

// Fills a cell from the nearest levels that are finer than `level`, with holes where they have
// nothing. Returns none if they show none of it. Its twin in shown.stet is `add_finer`.
fn finer_patch<T: Owned, n>(store: Store<T, n>, cell: Area<n>, level: Int) -> Patch<n>? {
  require store.grid.has_level(level)
  proved require is_in_one_tile(store.grid, cell, level)
  decreases store.grid.finest_level() - level

  claim terminates
  claim match result {
    some(patch) => shows_finer(patch.pieces, patch.holes, store, level)
      and have_right_sources(patch.pieces, store.grid)
      and every point: [Int; n] {
        times_covered(patch.pieces, patch.holes, point) == Int(cell.holds(point))
      }
    none => lacks_all_finer(store, cell, level)
  }

  if not may_have_finer(store, cell, level) { return none }
  var patch = Patch<n> {}
  parts = store.grid.cells(cell, level + 1)
  for done, part in parts {
    invariant shows_finer(patch.pieces, patch.holes, store, level)
    invariant every point: [Int; n] {
      times_covered(patch.pieces, patch.holes, point) == times_held(parts[..done], point)
    }

    child = store.grid.tile_at(level + 1, part.low)
    if store.has(child) {
      patch.pieces.push(piece_of(store.grid, child, part))
      continue
    }

    // allow(deep-input): Each call goes one level finer, and a grid has at most 63 levels.
    if finer_patch(store, part, level + 1) is some(inner) {
      patch.pieces.extend(inner.pieces)
      patch.holes.extend(inner.holes)
    } else {
      patch.holes.push(part)
    }
  }

  // The finer tiles may all be outside the cell. They mustn't break its hole into smaller ones, or
  // removing a tile that the view doesn't show would change the view.
  if patch.pieces.is_empty() { none } else { patch }
}
