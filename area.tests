import ./tests/helpers { line }

test "an area is empty if any axis has no length" {
  expect not Area { low: [0, 0], high: [1, 1] }.is_empty()
  expect Area { low: [0, 3], high: [1, 3] }.is_empty()
  expect Area { low: [5, 5], high: [1, 1] }.is_empty()
}

test "an overlap is what both areas hold" {
  picture = Area { low: [0, 0], high: [100, 60] }
  window = Area { low: [-10, 40], high: [30, 80] }
  expect window.overlap(picture) == Area { low: [0, 40], high: [30, 60] }
  expect line(0, 5).overlap(line(7, 9)).is_empty()
}

test "a line is cut at multiples on both sides of zero" {
  expect cut(line(-12, 11), [10]) == [line(-12, -10), line(-10, 0), line(0, 10), line(10, 11)]
  expect cut(line(10, 20), [10]) == [line(10, 20)]
  expect cut(line(3, 3), [10]).is_empty()
}

test "cells come row by row" {
  cells = cut(Area { low: [1, 1], high: [5, 4] }, [4, 3])
  expect cells.map(cell => cell.low) == [[1, 1], [4, 1], [1, 3], [4, 3]]
  expect cells.map(cell => cell.high) == [[4, 3], [5, 3], [4, 4], [5, 4]]
}

test "the longest line is cut without overflow" {
  (low, high) = (Int.min_value(), Int.max_value())
  step = 3 << 61
  expect cut(line(low, high), [step])
    == [line(low, -step), line(-step, 0), line(0, step), line(step, high)]
}
