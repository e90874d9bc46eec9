// Boxes of samples, in any number of dimensions.

// The points from `low` up to but not including `high` on each axis, counted in samples of the
// finest level. It's empty if `high` isn't above `low` on some axis.
pub data Area<n> { low: [Int; n], high: [Int; n] }

pub fn Area.is_empty<n>(self) -> Bool {
  claim result == not @holds(@low)

  for axis in 0..n {
    if @high[axis] <= @low[axis] { return true }
  }

  false
}

// Returns what the two areas share, as when a window is clipped to the edges of a picture.
pub fn Area.overlap<n>(self, other: Area<n>) -> Area<n> {
  claim every point: [Int; n] {
    result.holds(point) == (@holds(point) and other.holds(point))
  }

  var shared = self
  for axis in 0..n {
    shared.low[axis] = max(@low[axis], other.low[axis])
    shared.high[axis] = min(@high[axis], other.high[axis])
  }

  shared
}

// Cuts an area at every multiple of `step` on each axis. The cells come row by row, with the first
// axis changing fastest.
internal fn cut<n>(area: Area<n>, step: [Int; n]) -> List<Area<n>> {
  proved require every length in step { length > 0 }

  claim every point: [Int; n] { times_held(result, point) == Int(area.holds(point)) }
  claim every cell in result { is_cut_from(cell, area, step, 0) }

  if area.is_empty() { return [] }
  var cells: List<Area<n>> = [area]
  proof held_by_one(cells)
  for axis in reverse 0..n {
    // After each axis, the cells still hold every point of the area once.
    invariant every point: [Int; n] { times_held(cells, point) == Int(area.holds(point)) }
    invariant every cell in cells { is_cut_from(cell, area, step, axis) }

    var slices = List<Area<n>>()
    for done, cell in cells {
      invariant every point: [Int; n] {
        times_held(slices, point) == times_held(cells[..done], point)
      }

      invariant every slice in slices { is_cut_from(slice, area, step, axis) }

      add_slices(edit slices, cell, axis, step[axis])
    }

    cells = slices
  }

  cells
}

fn add_slices<n>(edit slices: List<Area<n>>, area: Area<n>, axis: Int, step: Int) {
  require 0 <= axis < n, step > 0
  proved require area.holds(area.low)

  claim every point: [Int; n] {
    times_held(slices, point) == times_held(old slices, point) + Int(area.holds(point))
  }

  claim every slice in slices { (old slices).has(slice) or is_slice(slice, area, axis, step) }

  var rest = area
  while next_multiple(rest.low[axis], step) is some(edge) and edge < rest.high[axis] {
    decreases rest.high[axis] - rest.low[axis]
    invariant every point: [Int; n] {
      times_held(slices, point) + Int(rest.holds(point))
        == times_held(old slices, point) + Int(area.holds(point))
    }

    invariant every slice in slices { (old slices).has(slice) or is_slice(slice, area, axis, step) }
    invariant rest.high == area.high
      and every other in 0..n { other == axis or rest.low[other] == area.low[other] }
    invariant area.low[axis] <= rest.low[axis] < area.high[axis]
    invariant rest.low[axis] == area.low[axis] or rest.low[axis].floor_mod(step) == 0

    var slice = rest
    slice.high[axis] = edge
    slices.push(slice)
    rest.low[axis] = edge
  }

  slices.push(rest)
}

// Returns the first multiple of `step` above `at`, or none if that's beyond every Int.
pub fn next_multiple(at: Int, step: Int) -> Int? {
  require step > 0

  claim if result is some(edge) { edge.floor_mod(step) == 0 }

  at.checked_add(step - at.floor_mod(step))
}

// The claims are written in terms of these definitions.

pub spec fn Area.holds<n>(self, point: [Int; n]) -> Bool {
  every axis in 0..n { @low[axis] <= point[axis] < @high[axis] }
}

pub spec fn times_held<n>(areas: [Area<n>], point: [Int; n]) -> Int {
  areas.count(area => area.holds(point))
}

// Whether a cell is what's left of an area once it's been cut on the axes from `first_axis` on.
pub spec fn is_cut_from<n>(cell: Area<n>, area: Area<n>, step: [Int; n], first_axis: Int) -> Bool {
  cell.holds(cell.low) and every axis in 0..n {
    if axis < first_axis {
      is_same_on(cell, area, axis)
    } else {
      is_cut_on(cell, area, axis, step[axis])
    }
  }
}

spec fn is_slice<n>(slice: Area<n>, area: Area<n>, axis: Int, step: Int) -> Bool {
  slice.holds(slice.low) and every other in 0..n {
    if other == axis { is_cut_on(slice, area, axis, step) } else { is_same_on(slice, area, other) }
  }
}

// Whether on one axis a cell is all of an area that's between two neighboring multiples of `step`.
pub spec fn is_cut_on<n>(cell: Area<n>, area: Area<n>, axis: Int, step: Int) -> Bool {
  if step <= 0 or not (0 <= axis < n) { return false }
  start = cell.low[axis] - cell.low[axis].floor_mod(step)
  cell.low[axis] == max(area.low[axis], start)
    and cell.high[axis] == min(area.high[axis], start + step)
}

spec fn is_same_on<n>(cell: Area<n>, area: Area<n>, axis: Int) -> Bool {
  0 <= axis < n and cell.low[axis] == area.low[axis] and cell.high[axis] == area.high[axis]
}

// With hundreds of axes, the prover would go through them all before it saw this.
proof fn held_by_one<n>(areas: [Area<n>]) {
  require areas.size == 1

  claim every point: [Int; n] { times_held(areas, point) == Int(areas[0].holds(point)) }
}
