part of cover

spec fn is_in_one_tile<n>(grid: Grid<n>, cell: Area<n>, level: Int) -> Bool {
  grid.has_level(level) and cell.holds(cell.low) and every point: [Int; n] {
    if cell.holds(point) {
      grid.tile_over(level, point) == grid.tile_over(level, cell.low)
    }
  }
}

spec fn shows_finer<T: Owned, n>(
  pieces: [Piece<n>],
  holes: [Area<n>],
  store: Store<T, n>,
  level: Int,
) -> Bool {
  (every piece in pieces {
    piece.area.holds(piece.area.low) and every point: [Int; n] {
      if piece.area.holds(point) { finer_tile(store, level, point) == piece.tile }
    }
  }) and every hole in holes { lacks_all_finer(store, hole, level) }
}

spec fn lacks_all_finer<T: Owned, n>(store: Store<T, n>, cell: Area<n>, level: Int) -> Bool {
  every point: [Int; n] {
    if cell.holds(point) { finer_tile(store, level, point) is none }
  }
}

spec fn lacks_some_finer<T: Owned, n>(store: Store<T, n>, cell: Area<n>, level: Int) -> Bool {
  any point: [Int; n] {
    cell.holds(point) and finer_tile(store, level, point) is none
  }
}

proof fn share_coarser_tile<T: Owned, n>(store: Store<T, n>, level: Int, a: [Int; n], b: [Int; n]) {
  require store.grid.has_level(level),
    store.grid.tile_over(level, a) == store.grid.tile_over(level, b)
  decreases level

  claim coarser_tile(store, level, a) == coarser_tile(store, level, b)

  if level > 0 {
    share_coarser_tiles(store.grid, level - 1, level, a, b)
    share_coarser_tile(store, level - 1, a, b)
  }
}

proof fn pieces_show_best<T: Owned, n>(
  cover: Cover<n>,
  store: Store<T, n>,
  view: View<n>,
  tile: Tile<n>,
) {
  require shows_best(cover.pieces, cover.holes, store, view)
  require every point: [Int; n] {
    times_covered(cover.pieces, cover.holes, point) == Int(view.area.holds(point))
  }

  claim is_shown(store, view, tile) == any piece in cover.pieces { piece.tile == tile }

  prove every piece in cover.pieces { is_shown(store, view, piece.tile) } by {
    prove times_covered(cover.pieces, cover.holes, piece.area.low) > 0
  }
}

spec fn last_point<n>(cell: Area<n>) -> [Int; n] {
  require cell.holds(cell.low)
  claim every axis in 0..n { result[axis] == cell.high[axis] - 1 }

  var last = cell.high
  for axis in 0..n { last[axis] -= 1 }
  last
}

proof fn remainder_is_offset(a: Int, divisor: Int, quotient: Int) {
  require 0 <= a - quotient * divisor < divisor

  claim a.floor_mod(divisor) == a - quotient * divisor
}

// A cell's first and last samples are in its tile, so their remainders count from that tile's edge.
proof fn offsets_are_remainders<n>(grid: Grid<n>, tile: Tile<n>, cell: Area<n>) {
  require grid.has_level(tile.level), cell.holds(cell.low)
  require every point: [Int; n] {
    if cell.holds(point) { grid.lies_in(point, tile) }
  }

  claim every axis in 0..n {
    length = grid.tile_size[axis] * grid.scale(tile.level, axis)
    cell.low[axis].floor_mod(length) == cell.low[axis] - grid.low_edge(tile, axis)
      and (cell.high[axis] - 1).floor_mod(length) == cell.high[axis] - 1 - grid.low_edge(tile, axis)
  } by {
    lies_between_edges(grid, tile)
    prove grid.lies_in(cell.low, tile) and grid.lies_in(last_point(cell), tile)
    length = grid.tile_size[axis] * grid.scale(tile.level, axis)
    remainder_is_offset(cell.low[axis], length, tile.position[axis])
    remainder_is_offset(cell.high[axis] - 1, length, tile.position[axis])
  }
}

proof fn rounding_keeps_order(start: Int, end: Int, scale: Int, size: Int) {
  require 0 <= start <= end <= Int.max_value()
  require 1 <= scale <= Int.max_value(), 1 <= size <= Int.max_value()

  claim 0.0
    <= min(F64(start) / F64(scale), F64(size))
    <= min(F64(end) / F64(scale), F64(size))
    <= F64(size)
}
