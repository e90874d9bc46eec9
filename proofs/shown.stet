part of shown

// Whether a set has only grown, and only by the nearest finer tiles of points in a cell.
spec fn adds_only_finer<T: Owned, n>(
  tiles: Set<Tile<n>>,
  before: Set<Tile<n>>,
  store: Store<T, n>,
  cell: Area<n>,
  level: Int,
) -> Bool {
  (every tile in before { tiles.has(tile) }) and every tile in tiles {
    before.has(tile) or any point: [Int; n] {
      cell.holds(point) and finer_tile(store, level, point) == tile
    }
  }
}

// Whether what's remembered of each wanted tile is true.
spec fn are_gaps<T: Owned, n>(gaps: Map<Tile<n>, Bool>, store: Store<T, n>, view: View<n>) -> Bool {
  every wanted, is_incomplete in gaps { is_incomplete == not has_complete_set(store, view, wanted) }
}

// A point that no finer tile covers shows the coarser one. And if the coarser one is shown, its
// wanted tile's set has a gap, which no tile between the two levels covers either.
proof fn coarser_tile_shows<T: Owned, n>(
  store: Store<T, n>,
  view: View<n>,
  tile: Tile<n>,
  part: Area<n>,
) {
  require store.has(tile), 0 <= tile.level < view.level, store.grid.has_level(view.level)
  require every point: [Int; n] {
    part.holds(point) == (view.area.holds(point) and store.grid.lies_in(point, tile))
  }

  claim is_shown(store, view, tile) == lacks_some_finer(store, part, tile.level)

  prove every point: [Int; n] {
    if view.area.holds(point) and best_tile(store, view, point) == tile {
      lacks_some_finer(store, part, tile.level)
    }
  } by {
    prove every gap: [Int; n] {
      if view.area.holds(gap)
          and store.grid.tile_over(view.level, gap) == store.grid.tile_over(view.level, point)
          and finer_tile(store, view.level, gap) is none {
        part.holds(gap) and finer_tile(store, tile.level, gap) is none
      }
    } by {
      have_same_nearest_coarser(store, view.level, point, gap)
    }
  }
}

// All the points of a finer tile have the same tiles above it, so any one of them decides.
proof fn finer_tile_shows<T: Owned, n>(
  store: Store<T, n>,
  view: View<n>,
  tile: Tile<n>,
  spot: [Int; n],
) {
  require store.has(tile), 0 <= view.level < tile.level
  require view.area.holds(spot), store.grid.lies_in(spot, tile)

  claim is_shown(store, view, tile) == match coarser_tile(store, tile.level, spot) {
    some(above) => above.level < view.level
      and has_complete_set(store, view, store.grid.tile_over(view.level, spot))
    none => true
  }

  prove every point: [Int; n] {
    if store.grid.lies_in(point, tile) {
      (best_tile(store, view, point) == tile) == match coarser_tile(store, tile.level, spot) {
        some(above) => above.level < view.level
          and has_complete_set(store, view, store.grid.tile_over(view.level, spot))
        none => true
      }
    }
  } by {
    have_same_nearest_coarser(store, tile.level, point, spot)
    share_tiles_above(store.grid, view.level, tile.level, point, spot)
  }
}
