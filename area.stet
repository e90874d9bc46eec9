// Boxes of samples, in any number of dimensions.

// The points from `low` up to but not including `high` on each axis, counted in samples of the
// finest level. It's empty if `high` isn't above `low` on some axis.
pub data Area<n> { low: [Int; n], high: [Int; n] }

pub fn Area.is_empty<n>(self) -> Bool {
  for axis in 0..n {
    if @high[axis] <= @low[axis] { return true }
  }

  false
}

// Returns what the two areas share, as when a window is clipped to the edges of a picture.
pub fn Area.overlap<n>(self, other: Area<n>) -> Area<n> {
  var shared = self
  for axis in 0..n {
    shared.low[axis] = max(@low[axis], other.low[axis])
    shared.high[axis] = min(@high[axis], other.high[axis])
  }

  shared
}

// Cuts an area at every multiple of `step` on each axis. The cells come row by row, with the first
// axis changing fastest.
pub fn cut<n>(area: Area<n>, step: [Int; n]) -> List<Area<n>> {
  require every length in step { length > 0 }

  if area.is_empty() { return [] }
  var cells: List<Area<n>> = [area]
  for axis in reverse 0..n {
    var slices = List<Area<n>>()
    for cell in cells { add_slices(edit slices, cell, axis, step[axis]) }
    cells = slices
  }

  cells
}

fn add_slices<n>(edit slices: List<Area<n>>, area: Area<n>, axis: Int, step: Int) {
  require 0 <= axis < n, step > 0

  var rest = area
  while next_multiple(rest.low[axis], step) is some(edge) and edge < rest.high[axis] {
    var slice = rest
    slice.high[axis] = edge
    slices.push(slice)
    rest.low[axis] = edge
  }

  slices.push(rest)
}

// Returns the first multiple of `step` above `at`, or none if that's beyond every Int.
fn next_multiple(at: Int, step: Int) -> Int? {
  require step > 0

  at.checked_add(step - at.floor_mod(step))
}
