part of search

proof fn nothing_is_finer<T: Owned, n>(store: Store<T, n>, cell: Area<n>, level: Int) {
  require is_in_one_tile(store.grid, cell, level)
  require not store.has_finer(store.grid.tile_over(level, cell.low))

  claim every point: [Int; n] {
    if cell.holds(point) { finer_tile(store, level, point) is none }
  } by {
    if finer_tile(store, level, point) is some(tile) {
      tiles_nest(store.grid, level, tile.level, point)
    }
  }
}

// Two points that share a tile fall back on the same stored one.
pub proof fn have_same_nearest_coarser<T: Owned, n>(
  store: Store<T, n>,
  level: Int,
  a: [Int; n],
  b: [Int; n],
) {
  require store.grid.has_level(level),
    store.grid.tile_over(level, a) == store.grid.tile_over(level, b)
  decreases level

  claim coarser_tile(store, level, a) == coarser_tile(store, level, b)

  if level > 0 {
    share_tiles_above(store.grid, level - 1, level, a, b)
    have_same_nearest_coarser(store, level - 1, a, b)
  }
}
