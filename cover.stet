// Chooses the tiles that show an area.

import ./area { Area, cut }
import ./grid { Grid, Tile }
import ./store { Store }

// An area to show, and the level that's wanted for it.
pub data View<n> { area: Area<n>, level: Int }

// A part of a tile, in that tile's own samples, so from 0 to the grid's tile size. A piece may
// begin or end partway through a coarse sample, which is why these aren't whole numbers.
pub data Source<n> { low: [F64; n], high: [F64; n] }

// Says to draw the part `source` of `tile` over `area`.
pub data Piece<n> { tile: Tile<n>, source: Source<n>, area: Area<n> }

pub data Cover<n> {
  pieces: List<Piece<n>> = [],
  // Where no stored tile has anything to show.
  holes: List<Area<n>> = [],
  // The tiles at the wanted level that the area touches and that aren't stored.
  fetch: List<Tile<n>> = [],
}

pub fn cover_view<T: Owned, n>(store: Store<T, n>, view: View<n>) -> Cover<n> {
  require store.grid.has_level(view.level)

  var cover = Cover<n> {}
  for cell in cut(view.area, store.grid.span(view.level)) {
    wanted = store.grid.tile_at(view.level, cell.low)
    if store.has(wanted) {
      cover.pieces.push(piece_of(store.grid, wanted, cell))
      continue
    }

    cover.fetch.push(wanted)
    if nearest_coarser(store, cell, view.level) is some(tile) {
      cover.pieces.push(piece_of(store.grid, tile, cell))
    } else {
      cover.holes.push(cell)
    }
  }

  cover
}

// The cell has to lie in one tile at `level`.
fn nearest_coarser<T: Owned, n>(store: Store<T, n>, cell: Area<n>, level: Int) -> Tile<n>? {
  require store.grid.has_level(level)

  for coarser in reverse 0..level {
    tile = store.grid.tile_at(coarser, cell.low)
    if store.has(tile) { return tile }
  }

  none
}

// The cell has to lie in the tile.
fn piece_of<n>(grid: Grid<n>, tile: Tile<n>, cell: Area<n>) -> Piece<n> {
  require grid.has_level(tile.level)

  var source = Source { low: [0.0; n], high: [0.0; n] }
  for axis, length in grid.span(tile.level) {
    // The offsets are taken as integers, since a float can't tell far-off samples apart.
    start = cell.low[axis].floor_mod(length)
    end = start + (cell.high[axis] - cell.low[axis])
    scale = F64(length / grid.tile_size[axis])
    source.low[axis] = F64(start) / scale
    source.high[axis] = F64(end) / scale
  }

  Piece { tile, source, area: cell }
}
