part of proved

// Whether `after` is `before` with one more tile.
spec fn adds_tile<n>(before: Store<Int, n>, after: Store<Int, n>, tile: Tile<n>) -> Bool {
  identical(after.grid, before.grid)
    and every other: Tile<n> { after.has(other) == (other == tile or before.has(other)) }
}

spec fn lacks_absent<n>(store: Store<Int, n>, absent: Set<Tile<n>>) -> Bool {
  every tile, _ in store.values { not absent.has(tile) }
}

// A tile at the wanted level or a coarser one is shown at a point that has nothing finer.
proof fn nearest_tile_shows<n>(
  store: Store<Int, n>,
  view: View<n>,
  tile: Tile<n>,
  point: [Int; n],
) {
  require store.grid.has_level(view.level), view.area.holds(point)
  require store.has(tile), store.grid.lies_in(point, tile), tile.level <= view.level
  require every level in tile.level + 1..store.grid.finest_level() + 1 {
    not store.has(store.grid.tile_over(level, point))
  }

  claim is_shown(store, view, tile)
}

proof fn preview_shows<n>(
  before: Store<Int, n>,
  after: Store<Int, n>,
  absent: Set<Tile<n>>,
  view: View<n>,
  wanted: Tile<n>,
  depth: Int,
  tile: Tile<n>,
) {
  require adds_tile(before, after, tile), is_missing(before, view, wanted)
  require preview_place(before, absent, view, wanted, depth) == tile

  claim is_shown(after, view, tile)

  prove every point: [Int; n] {
    if view.area.holds(point)
        and before.grid.lies_in(point, wanted)
        and best_tile(before, view, point) is none {
      is_shown(after, view, tile)
    }
  } by {
    stand_in_is_over(before.grid, absent, wanted, max(view.level - depth, 0), point)
    nearest_tile_shows(after, view, tile, point)
  }
}

proof fn fetched_tile_shows<n>(
  before: Store<Int, n>,
  after: Store<Int, n>,
  absent: Set<Tile<n>>,
  view: View<n>,
  wanted: Tile<n>,
  tile: Tile<n>,
) {
  require adds_tile(before, after, tile),
    is_missing(before, view, wanted),
    lacks_absent(before, absent)
  require fetch_place(before, absent, view, wanted) == tile

  claim is_shown(after, view, tile)

  if not absent.has(wanted) { return }

  // The finer tiles have a gap, and every tile between the two levels is absent, so isn't stored.
  prove every point: [Int; n] {
    if view.area.holds(point)
        and before.grid.lies_in(point, wanted)
        and finer_tile(before, view.level, point) is none {
      is_shown(after, view, tile)
    }
  } by {
    stand_in_is_over(before.grid, absent, wanted, view.level, point)
    nearest_tile_shows(after, view, tile, point)
  }
}

proof fn useful_tile_shows<n>(
  before: Store<Int, n>,
  after: Store<Int, n>,
  absent: Set<Tile<n>>,
  view: View<n>,
  depth: Int,
  tile: Tile<n>,
) {
  require adds_tile(before, after, tile), lacks_absent(before, absent)
  require is_useful_to(before, absent, view, depth, tile)

  claim is_shown(after, view, tile)

  prove every wanted: Tile<n> {
    if is_missing(before, view, wanted)
        and (preview_place(before, absent, view, wanted, depth) == tile
          or fetch_place(before, absent, view, wanted) == tile) {
      is_shown(after, view, tile)
    }
  } by {
    if fetch_place(before, absent, view, wanted) == tile {
      fetched_tile_shows(before, after, absent, view, wanted, tile)
    } else {
      preview_shows(before, after, absent, view, wanted, depth, tile)
    }
  }
}

proof fn places_stay<n>(
  before: Store<Int, n>,
  after: Store<Int, n>,
  absent: Set<Tile<n>>,
  view: View<n>,
  wanted: Tile<n>,
  depth: Int,
) {
  require keeps_shown(before, after, view),
    is_missing(before, view, wanted),
    lacks_absent(before, absent)

  claim preview_place(after, absent, view, wanted, depth)
    == preview_place(before, absent, view, wanted, depth)
  claim fetch_place(after, absent, view, wanted) == fetch_place(before, absent, view, wanted)

  // The holes stay as they were, and so the previews do.
  prove every point: [Int; n] {
    if view.area.holds(point) {
      best_tile(after, view, point) == best_tile(before, view, point)
    }
  }

  completeness_stays(before, after, view, wanted)

  // A stored stand-in is shown wherever the finer tiles have a gap, so it isn't removed.
  if stand_in(before.grid, absent, wanted, view.level) is some(coarser) and before.has(coarser) {
    prove every point: [Int; n] {
      if view.area.holds(point)
          and before.grid.lies_in(point, wanted)
          and finer_tile(before, view.level, point) is none {
        after.has(coarser)
      }
    } by {
      stand_in_is_over(before.grid, absent, wanted, view.level, point)
      nearest_tile_shows(before, view, coarser, point)
    }
  }
}

proof fn useful_tiles_stay<n>(
  before: Store<Int, n>,
  after: Store<Int, n>,
  absent: Set<Tile<n>>,
  view: View<n>,
  depth: Int,
) {
  require keeps_shown(before, after, view), lacks_absent(before, absent)

  claim every tile: Tile<n> {
    is_useful_to(after, absent, view, depth, tile)
      == is_useful_to(before, absent, view, depth, tile)
  }

  prove every wanted: Tile<n> {
    if is_missing(before, view, wanted) {
      preview_place(after, absent, view, wanted, depth)
          == preview_place(before, absent, view, wanted, depth)
        and fetch_place(after, absent, view, wanted) == fetch_place(before, absent, view, wanted)
    }
  } by {
    places_stay(before, after, absent, view, wanted, depth)
  }
}
