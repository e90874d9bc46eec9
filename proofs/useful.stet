part of useful

// Whether `found` is the finest tile over a point that isn't absent or finer than `level`.
pub spec fn is_first_not_absent<n>(
  found: Tile<n>?,
  grid: Grid<n>,
  absent: Set<Tile<n>>,
  level: Int,
  point: [Int; n],
) -> Bool {
  grid.has_level(level)
    and (if found is some(tile) {
      tile.level <= level and grid.lies_in(point, tile) and not absent.has(tile)
    })
    and every passed in (found?.level else -1) + 1..level + 1 {
      absent.has(grid.tile_over(passed, point))
    }
}

// The tiles over a tile are those over any of its points.
pub proof fn stand_in_is_over<n>(
  grid: Grid<n>,
  absent: Set<Tile<n>>,
  tile: Tile<n>,
  level: Int,
  point: [Int; n],
) {
  require grid.lies_in(point, tile), level >= 0
  decreases tile.level

  claim is_first_not_absent(
    stand_in(grid, absent, tile, level),
    grid,
    absent,
    min(level, tile.level),
    point,
  )

  if tile.level > 0 {
    tiles_nest_once(grid, tile.level, point)
    stand_in_is_over(grid, absent, grid.tile_above(tile), level, point)
  }
}

// A hole has no coarser tile, and an absent tile's stand-in is tested, so neither is stored.
proof fn useful_tile_is_lacking<T: Owned, n>(
  store: Store<T, n>,
  absent: Set<Tile<n>>,
  view: View<n>,
  depth: Int,
  tile: Tile<n>,
) {
  require is_useful_to(store, absent, view, depth, tile)

  claim store.grid.has_level(tile.level) and not store.has(tile) and not absent.has(tile)

  prove every wanted: Tile<n> {
    every point: [Int; n] {
      if is_missing(store, view, wanted)
          and store.grid.lies_in(point, wanted)
          and (fetch_place(store, absent, view, wanted) == tile
            or (best_tile(store, view, point) is none
              and preview_place(store, absent, view, wanted, depth) == tile)) {
        store.grid.has_level(tile.level) and not store.has(tile) and not absent.has(tile)
      }
    }
  } by {
    stand_in_is_over(store.grid, absent, wanted, view.level, point)
  }
}
