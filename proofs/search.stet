part of search

proof fn nothing_is_finer<T: Owned, n>(store: Store<T, n>, cell: Area<n>, level: Int) {
  require is_in_one_tile(store.grid, cell, level)
  require not store.has_finer(store.grid.tile_over(level, cell.low))

  claim every point: [Int; n] {
    if cell.holds(point) { finer_tile(store, level, point) is none }
  } by {
    if finer_tile(store, level, point) is some(tile) {
      tiles_nest(store.grid, level, tile.level, point)
    }
  }
}

pub proof fn share_coarser_tile<T: Owned, n>(
  store: Store<T, n>,
  level: Int,
  a: [Int; n],
  b: [Int; n],
) {
  require store.grid.has_level(level),
    store.grid.tile_over(level, a) == store.grid.tile_over(level, b)
  decreases level

  claim coarser_tile(store, level, a) == coarser_tile(store, level, b)

  if level > 0 {
    share_coarser_tiles(store.grid, level - 1, level, a, b)
    share_coarser_tile(store, level - 1, a, b)
  }
}
