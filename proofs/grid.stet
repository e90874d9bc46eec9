part of grid

proof fn divide_twice(a: Int, first: Int, second: Int) {
  require first > 0, second > 0

  claim a.floor_div(first).floor_div(second) == a.floor_div(first * second)
}

proof fn spans_are_scaled<n>(grid: Grid<n>, level: Int) {
  require grid.has_level(level)
  decreases grid.finest_level() - level

  claim every axis in 0..n {
    grid.spans[level][axis] == grid.tile_size[axis] * grid.scale(level, axis)
  }

  if level < grid.finest_level() { spans_are_scaled(grid, level + 1) }
}

// A tile has just the points between its edges.
pub proof fn lies_between_edges<n>(grid: Grid<n>, tile: Tile<n>) {
  require grid.has_level(tile.level)

  claim every point: [Int; n] {
    grid.lies_in(point, tile) == every axis in 0..n {
      grid.low_edge(tile, axis) <= point[axis] < grid.high_edge(tile, axis)
    }
  } by {
    spans_are_scaled(grid, tile.level)
    prove every axis in 0..n {
      (point[axis].floor_div(grid.spans[tile.level][axis]) == tile.position[axis])
        == (grid.low_edge(tile, axis) <= point[axis] < grid.high_edge(tile, axis))
    }
  }
}

pub proof fn cut_gives_cells<n>(grid: Grid<n>, cell: Area<n>, area: Area<n>, level: Int) {
  require grid.has_level(level), is_cut_from(cell, area, grid.span(level), 0)

  claim grid.is_cell(cell, area, level)

  prove every point: [Int; n] {
    cell.holds(point)
      == (area.holds(point) and grid.tile_over(level, point) == grid.tile_over(level, cell.low))
  } by {
    prove every axis in 0..n {
      (point[axis].floor_div(grid.spans[level][axis])
          == cell.low[axis].floor_div(grid.spans[level][axis]))
        == (0
          <= point[axis] - (cell.low[axis] - cell.low[axis].floor_mod(grid.spans[level][axis]))
          < grid.spans[level][axis])
    }
  }
}

proof fn cut_clips_tiles<n>(grid: Grid<n>, cell: Area<n>, area: Area<n>, level: Int) {
  require grid.has_level(level), is_cut_from(cell, area, grid.spans[level], 0)

  claim grid.is_clipped(cell, area, grid.tile_over(level, cell.low))

  spans_are_scaled(grid, level)
  prove every axis in 0..n {
    grid.low_edge(grid.tile_over(level, cell.low), axis)
      == cell.low[axis] - cell.low[axis].floor_mod(grid.spans[level][axis])
  }
}

// Two cells of one tile would hold the same points.
proof fn cells_have_own_tiles<n>(grid: Grid<n>, cells: [Area<n>], area: Area<n>, level: Int) {
  require grid.has_level(level), every cell in cells { grid.is_cell(cell, area, level) }
  require every point: [Int; n] { times_held(cells, point) <= 1 }

  claim cells.all_distinct(cell => grid.tile_over(level, cell.low))
}

pub proof fn tiles_nest_once<n>(grid: Grid<n>, level: Int, point: [Int; n]) {
  require level > 0, grid.has_level(level)

  claim grid.tile_above(grid.tile_over(level, point)) == grid.tile_over(level - 1, point)

  prove every axis in 0..n {
    point[axis].floor_div(grid.spans[level][axis]).floor_div(grid.split[axis])
      == point[axis].floor_div(grid.spans[level - 1][axis])
  } by {
    divide_twice(point[axis], grid.spans[level][axis], grid.split[axis])
  }
}

// The tiles over a point lie inside each other.
pub proof fn tiles_nest<n>(grid: Grid<n>, coarse: Int, fine: Int, point: [Int; n]) {
  require 0 <= coarse < fine, grid.has_level(fine)
  decreases fine

  claim grid.is_inside(grid.tile_over(fine, point), grid.tile_over(coarse, point))

  tiles_nest_once(grid, fine, point)
  if coarse < fine - 1 { tiles_nest(grid, coarse, fine - 1, point) }
}

// Two points that share a tile share every coarser one, whether or not it's stored.
pub proof fn share_tiles_above<n>(grid: Grid<n>, coarse: Int, fine: Int, a: [Int; n], b: [Int; n]) {
  require 0 <= coarse <= fine,
    grid.has_level(fine),
    grid.tile_over(fine, a) == grid.tile_over(fine, b)
  decreases fine

  claim grid.tile_over(coarse, a) == grid.tile_over(coarse, b)

  if coarse < fine {
    tiles_nest_once(grid, fine, a)
    tiles_nest_once(grid, fine, b)
    share_tiles_above(grid, coarse, fine - 1, a, b)
  }
}
