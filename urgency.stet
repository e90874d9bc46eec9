// The rule for which missing tile is fetched first. It's only for claims, and is never compiled.

import ./best { best_tile }
import ./cover { View }
import ./grid { Grid, Tile }
import ./store { Store }

// Whether each tile is blurrier than those after it, or else as blurry and at least as central.
pub spec fn is_most_urgent_first<T: Owned, n>(
  fetch: [Tile<n>],
  store: Store<T, n>,
  view: View<n>,
) -> Bool {
  every later in 0..fetch.size {
    every earlier in 0..later { may_precede(store, view, fetch[earlier], fetch[later]) }
  }
}

pub spec fn may_precede<T: Owned, n>(
  store: Store<T, n>,
  view: View<n>,
  first: Tile<n>,
  second: Tile<n>,
) -> Bool {
  opaque

  if is_blurrier(store, view, first, second) { return true }
  not is_blurrier(store, view, second, first)
    and off_center(store.grid, view, first) <= off_center(store.grid, view, second)
}

// Whether some point in view of one tile looks worse than every point in view of another.
pub spec fn is_blurrier<T: Owned, n>(
  store: Store<T, n>,
  view: View<n>,
  tile: Tile<n>,
  other: Tile<n>,
) -> Bool {
  any worst: [Int; n] {
    view.area.holds(worst) and store.grid.lies_in(worst, tile) and every point: [Int; n] {
      if view.area.holds(point) and store.grid.lies_in(point, other) {
        sharpness_at(store, view, worst) < sharpness_at(store, view, point)
      }
    }
  }
}

// A hole is the worst, and then each coarser level. Finer tiles are as good as the wanted one.
pub spec fn sharpness_at<T: Owned, n>(store: Store<T, n>, view: View<n>, point: [Int; n]) -> Int {
  min(best_tile(store, view, point)?.level else -1, view.level)
}

// How much more of a view is on one side of a tile than on the other, on the axis where that's
// greatest.
pub spec fn off_center<n>(grid: Grid<n>, view: View<n>, tile: Tile<n>) -> Int {
  opaque

  claim result >= 0 and every axis in 0..n { off_center_on(grid, view, tile, axis) <= result }
  claim result == 0 or any axis in 0..n { off_center_on(grid, view, tile, axis) == result }

  var greatest = 0
  for axis in 0..n {
    greatest = max(greatest, off_center_on(grid, view, tile, axis))
  }

  greatest
}

spec fn off_center_on<n>(grid: Grid<n>, view: View<n>, tile: Tile<n>, axis: Int) -> Int {
  require 0 <= axis < n

  before = max(grid.low_edge(tile, axis) - view.area.low[axis], 0)
  after = max(view.area.high[axis] - grid.high_edge(tile, axis), 0)
  max(before - after, after - before)
}
