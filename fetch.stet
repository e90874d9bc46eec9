// Puts a view's missing tiles in the order in which to fetch them.

import ./area { Area }
import ./cover { View }
import ./grid { Tile }
import ./store { Store }
import ./urgency { may_precede, off_center, sharpness_at }

// A wanted tile that isn't stored, and its part of the view. Its sharpness is -1 if it would fill a
// hole, or else the level of the coarser tile that stands in for it, or its own for finer ones.
pub data Missing<n> { tile: Tile<n>, cell: Area<n>, sharpness: Int }

// Sorts by sharpness, and then by distance from the middle of the view's area.
internal fn most_urgent_first<n>(take missing: List<Missing<n>>, area: Area<n>) -> List<Tile<n>> {
  claim every entry in old missing { result.has(entry.tile) }
  claim every tile in result {
    any entry in old missing { entry.tile == tile }
  }

  claim if (old missing).all_distinct(entry => entry.tile) { result.all_distinct(tile => tile) }
  claim every later in 0..result.size {
    every earlier in 0..later {
      any first in old missing {
        first.tile == result[earlier] and any second in old missing {
          second.tile == result[later] and is_in_order(first, second, area)
        }
      }
    }
  }

  missing.sort_by(entry => (entry.sharpness, distance_from_middle(entry.cell, area)))
  missing.map(entry => entry.tile)
}

// Returns twice the distance between the two middles, on the axis where it's greatest.
internal fn distance_from_middle<n>(cell: Area<n>, area: Area<n>) -> i128 {
  claim result >= 0 and every axis in 0..n { distance_on(cell, area, axis) <= result }
  claim result == 0 or any axis in 0..n { distance_on(cell, area, axis) == result }

  var distance: i128 = 0
  for axis in 0..n {
    offset = i128(cell.low[axis]) + cell.high[axis] - area.low[axis] - area.high[axis]
    distance = max(distance, max(offset, -offset))
  }

  distance
}

// The claims are written in terms of these definitions.

// Twice the distance between the two middles on one axis.
spec fn distance_on<n>(cell: Area<n>, area: Area<n>, axis: Int) -> Int {
  require 0 <= axis < n

  (cell.low[axis] + cell.high[axis] - area.low[axis] - area.high[axis]).abs()
}

// Whether a missing tile's cell and sharpness say what the rule for fetching does.
pub spec fn is_ranked_right<T: Owned, n>(
  entry: Missing<n>,
  store: Store<T, n>,
  view: View<n>,
) -> Bool {
  opaque

  distance_from_middle(entry.cell, view.area) == off_center(store.grid, view, entry.tile)
    and (any point: [Int; n] {
      view.area.holds(point)
        and store.grid.lies_in(point, entry.tile)
        and sharpness_at(store, view, point) == entry.sharpness
    })
    and every point: [Int; n] {
      if view.area.holds(point) and store.grid.lies_in(point, entry.tile) {
        sharpness_at(store, view, point) >= entry.sharpness
      }
    }
}

pub spec fn is_in_order<n>(first: Missing<n>, second: Missing<n>, area: Area<n>) -> Bool {
  first.sharpness < second.sharpness
    or (first.sharpness == second.sharpness
      and distance_from_middle(first.cell, area) <= distance_from_middle(second.cell, area))
}

pub proof fn ranks_give_order<T: Owned, n>(
  first: Missing<n>,
  second: Missing<n>,
  store: Store<T, n>,
  view: View<n>,
) {
  require is_ranked_right(first, store, view), is_ranked_right(second, store, view)
  require is_in_order(first, second, view.area)

  claim may_precede(store, view, first.tile, second.tile)
}
