part of covering

spec fn shows_finer<T: Owned, n>(
  pieces: [Piece<n>],
  holes: [Area<n>],
  store: Store<T, n>,
  level: Int,
) -> Bool {
  (every piece in pieces {
    piece.area.holds(piece.area.low) and every point: [Int; n] {
      if piece.area.holds(point) { finer_tile(store, level, point) == piece.tile }
    }
  }) and every hole in holes { hole.holds(hole.low) and lacks_all_finer(store, hole, level) }
}

proof fn patch_ranks_right<T: Owned, n>(
  entry: Missing<n>,
  patch: Patch<n>,
  store: Store<T, n>,
  view: View<n>,
) {
  require store.grid.is_cell(entry.cell, view.area, view.level)
  require entry.tile == store.grid.tile_over(view.level, entry.cell.low), not store.has(entry.tile)
  require store.grid.is_clipped(entry.cell, view.area, entry.tile)
  require shows_best(patch.pieces, patch.holes, store, view)
  require every point: [Int; n] {
    times_covered(patch.pieces, patch.holes, point) == Int(entry.cell.holds(point))
  }

  require entry.sharpness
    == if patch.holes.is_empty() and patch.pieces.size > 0 {
      min(patch.pieces[0].tile.level, view.level)
    } else {
      -1
    }

  claim is_ranked_right(entry, store, view)

  prove distance_from_middle(entry.cell, view.area) == off_center(store.grid, view, entry.tile)

  if patch.holes.is_empty() {
    spot = patch.pieces[0].area.low
    prove times_covered(patch.pieces, patch.holes, spot) > 0
    prove sharpness_at(store, view, spot) == entry.sharpness
    prove every point: [Int; n] {
      if entry.cell.holds(point) { sharpness_at(store, view, point) == entry.sharpness }
    } by {
      have_same_nearest_coarser(store, view.level, point, spot)
    }
  } else {
    spot = patch.holes[0].low
    prove times_covered(patch.pieces, patch.holes, spot) > 0
    prove sharpness_at(store, view, spot) == entry.sharpness
  }
}

// With hundreds of axes, the prover would go through them all before it saw this.
proof fn covered_by_one<n>(patch: Patch<n>) {
  require patch.pieces.size + patch.holes.size == 1

  claim every point: [Int; n] {
    times_covered(patch.pieces, patch.holes, point) == Int(
      if patch.holes.is_empty() {
        patch.pieces[0].area.holds(point)
      } else {
        patch.holes[0].holds(point)
      }
    )
  }
}

proof fn patch_stays_in_tile<n>(patch: Patch<n>, cell: Area<n>, grid: Grid<n>, level: Int) {
  require is_in_one_tile(grid, cell, level)
  require every piece in patch.pieces { piece.area.holds(piece.area.low) }
  require every hole in patch.holes { hole.holds(hole.low) }
  require every point: [Int; n] {
    times_covered(patch.pieces, patch.holes, point) == Int(cell.holds(point))
  }

  claim stay_in_tiles(patch.pieces, patch.holes, grid, level)

  prove every point: [Int; n] {
    (every piece in patch.pieces {
      if piece.area.holds(point) { cell.holds(point) }
    })
      and every hole in patch.holes {
        if hole.holds(point) { cell.holds(point) }
      }
  }
}
