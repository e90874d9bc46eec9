part of proved

// Whether `after` is `before` less some tiles that a view doesn't show.
spec fn keeps_shown<n>(before: Store<Int, n>, after: Store<Int, n>, view: View<n>) -> Bool {
  is_subset(after, before) and every tile: Tile<n> {
    if before.has(tile) and not after.has(tile) { not is_shown(before, view, tile) }
  }
}

spec fn is_subset<n>(after: Store<Int, n>, before: Store<Int, n>) -> Bool {
  identical(after.grid, before.grid) and every tile: Tile<n> {
    if after.has(tile) { before.has(tile) }
  }
}

proof fn shown_tile_stays<n>(
  before: Store<Int, n>,
  after: Store<Int, n>,
  view: View<n>,
  point: [Int; n],
) {
  require keeps_shown(before, after, view), view.area.holds(point)

  claim if best_tile(before, view, point) is some(tile) { after.has(tile) }
}

// A complete set is all shown, so it stays. Removing tiles can't complete one that has a gap.
proof fn completeness_stays<n>(
  before: Store<Int, n>,
  after: Store<Int, n>,
  view: View<n>,
  wanted: Tile<n>,
) {
  require keeps_shown(before, after, view),
    before.grid.has_level(view.level),
    not before.has(wanted)

  claim has_complete_set(after, view, wanted) == has_complete_set(before, view, wanted)

  prove every point: [Int; n] {
    if view.area.holds(point)
        and before.grid.tile_over(view.level, point) == wanted
        and (has_complete_set(before, view, wanted)
          or finer_tile(before, view.level, point) is none) {
      finer_tile(after, view.level, point) == finer_tile(before, view.level, point)
    }
  } by {
    shown_tile_stays(before, after, view, point)
  }
}

proof fn best_tile_stays<n>(
  before: Store<Int, n>,
  after: Store<Int, n>,
  view: View<n>,
  point: [Int; n],
) {
  require keeps_shown(before, after, view),
    before.grid.has_level(view.level),
    view.area.holds(point)

  claim best_tile(after, view, point) == best_tile(before, view, point)

  shown_tile_stays(before, after, view, point)
}

proof fn missing_tile_stays<n>(
  before: Store<Int, n>,
  after: Store<Int, n>,
  view: View<n>,
  tile: Tile<n>,
) {
  require keeps_shown(before, after, view)

  claim is_missing(after, view, tile) == is_missing(before, view, tile)
}

spec fn is_cover_of<n>(cover: Cover<n>, store: Store<Int, n>, view: View<n>) -> Bool {
  shows_best(cover.pieces, cover.holes, store, view)
    and lists_missing(cover.fetch, store, view)
    and every point: [Int; n] {
      times_covered(cover.pieces, cover.holes, point) == Int(view.area.holds(point))
    }
}

proof fn cover_shows_best<n>(
  cover: Cover<n>,
  store: Store<Int, n>,
  view: View<n>,
  point: [Int; n],
) {
  require is_cover_of(cover, store, view)

  claim tile_shown_at(cover, point)
    == if view.area.holds(point) { best_tile(store, view, point) } else { none }
  claim has_hole_at(cover, point)
    == (view.area.holds(point) and best_tile(store, view, point) is none)
}

proof fn covers_agree<n>(
  first: Cover<n>,
  before: Store<Int, n>,
  second: Cover<n>,
  after: Store<Int, n>,
  view: View<n>,
) {
  require is_cover_of(first, before, view), is_cover_of(second, after, view)
  require keeps_shown(before, after, view), before.grid.has_level(view.level)

  claim look_the_same(first, second)

  prove every point: [Int; n] {
    tile_shown_at(first, point) == tile_shown_at(second, point)
      and has_hole_at(first, point) == has_hole_at(second, point)
  } by {
    cover_shows_best(first, before, view, point)
    cover_shows_best(second, after, view, point)
    if view.area.holds(point) { best_tile_stays(before, after, view, point) }
  }

  prove every tile: Tile<n> { first.fetch.has(tile) == second.fetch.has(tile) } by {
    missing_tile_stays(before, after, view, tile)
  }
}
