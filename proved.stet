// This file is only here for its proofs. Generic code is proved for each number of dimensions that
// it's used with, so these functions use the package with one, two and three.

import ./tilemap { Cover, Grid, Tile, TileMap, View }

pub fn use_line(grid: Grid<1>, tile: Tile<1>, view: View<1>) { use_all(grid, tile, view) }

pub fn use_plane(grid: Grid<2>, tile: Tile<2>, view: View<2>) { use_all(grid, tile, view) }

pub fn use_volume(grid: Grid<3>, tile: Tile<3>, view: View<3>) { use_all(grid, tile, view) }

fn use_all<n>(grid: Grid<n>, tile: Tile<n>, view: View<n>) {
  var map = TileMap<Int, n>(Grid(grid.tile_size, grid.finest_level(), grid.split))
  map.put(tile, 0)
  map.set_view("view", view)
  _ = map.cover(View { ..view, area: view.area.overlap(grid.area_of(tile)) })
  _ = map.unneeded()
  map.remove_view("view")
  map.remove(tile)
}
