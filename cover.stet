// Chooses the tiles that show an area.

import ./area { Area }
import ./grid { Grid, Tile }
import ./store { Store }

// An area to show, and the level that's wanted for it.
pub data View<n> { area: Area<n>, level: Int }

// A part of a tile, in that tile's own samples, so from 0 to the grid's tile size. A piece may
// begin or end partway through a coarse sample, which is why these aren't whole numbers.
pub data Source<n> { low: [F64; n], high: [F64; n] }

// Says to draw the part `source` of `tile` over `area`.
pub data Piece<n> { tile: Tile<n>, source: Source<n>, area: Area<n> }

pub data Cover<n> {
  pieces: List<Piece<n>> = [],
  // Where no stored tile has anything to show.
  holes: List<Area<n>> = [],
  // The tiles at the wanted level that the area touches and that aren't stored. Those that
  // would fill a hole come first, then those that would replace a coarser tile, blurriest first,
  // and then those that would replace finer ones. Among equals, the middle of the area comes first.
  fetch: List<Tile<n>> = [],
}

// The pieces and holes that make up one cell, which is a part of a view that lies in one tile.
data Patch<n> { pieces: List<Piece<n>> = [], holes: List<Area<n>> = [] }

data Missing<n> { tile: Tile<n>, cell: Area<n>, sharpness: Int }

pub fn cover_view<T: Owned, n>(store: Store<T, n>, view: View<n>) -> Cover<n> {
  require store.grid.has_level(view.level)

  var cover = Cover<n> {}, missing = List<Missing<n>>()
  for cell in store.grid.cells(view.area, view.level) {
    wanted = store.grid.tile_at(view.level, cell.low)
    if store.has(wanted) {
      cover.pieces.push(piece_of(store.grid, wanted, cell))
    } else {
      patch = borrowed_patch(store, cell, view.level)
      cover.pieces.extend(patch.pieces)
      cover.holes.extend(patch.holes)
      missing.push(Missing { tile: wanted, sharpness: patch.sharpness(view.level), cell })
    }
  }

  missing.sort_by(gap => (gap.sharpness, distance_from_middle(gap.cell, view.area)))
  cover.fetch = missing.map(gap => gap.tile)
  cover
}

// Ranks how well a borrowed patch stands in for a tile at `level`. It's -1 if there's a hole, a
// coarser tile's own level, or `level` for finer tiles.
fn Patch.sharpness<n>(self, level: Int) -> Int {
  if @holes.is_empty() { min(@pieces[0].tile.level, level) } else { -1 }
}

// Returns twice the distance between the two middles, on the axis where it's greatest.
fn distance_from_middle<n>(cell: Area<n>, area: Area<n>) -> i128 {
  var distance: i128 = 0
  for axis in 0..n {
    offset = i128(cell.low[axis]) + cell.high[axis] - area.low[axis] - area.high[axis]
    distance = max(distance, max(offset, -offset))
  }

  distance
}

// Fills a cell whose own tile at `level` is missing.
fn borrowed_patch<T: Owned, n>(store: Store<T, n>, cell: Area<n>, level: Int) -> Patch<n> {
  require store.grid.has_level(level)

  coarser = nearest_coarser(store, cell, level)
  if finer_patch(store, cell, level, allows_holes: coarser is none) is some(patch) { return patch }
  match coarser {
    some(tile) => Patch { pieces: [piece_of(store.grid, tile, cell)] }
    none => Patch { holes: [cell] }
  }
}

// Fills a cell from the nearest levels that are finer than `level`. Returns none if they show none
// of it, or if they leave a hole and that isn't allowed.
fn finer_patch<T: Owned, n>(
  store: Store<T, n>,
  cell: Area<n>,
  level: Int,
  allows_holes: Bool,
) -> Patch<n>? {
  require store.grid.has_level(level)

  if not store.has_finer(store.grid.tile_at(level, cell.low)) { return none }
  var patch = Patch<n> {}
  for part in store.grid.cells(cell, level + 1) {
    child = store.grid.tile_at(level + 1, part.low)
    if store.has(child) {
      patch.pieces.push(piece_of(store.grid, child, part))
    } else if finer_patch(store, part, level + 1, allows_holes) is some(inner) {
      patch.pieces.extend(inner.pieces)
      patch.holes.extend(inner.holes)
    } else if allows_holes {
      patch.holes.push(part)
    } else {
      return none
    }
  }

  // The finer tiles may all be outside the cell. They mustn't break its hole into smaller ones, or
  // removing a tile that the view doesn't use would change the view.
  if patch.pieces.is_empty() { none } else { patch }
}

fn nearest_coarser<T: Owned, n>(store: Store<T, n>, cell: Area<n>, level: Int) -> Tile<n>? {
  require store.grid.has_level(level)

  for coarser in reverse 0..level {
    tile = store.grid.tile_at(coarser, cell.low)
    if store.has(tile) { return tile }
  }

  none
}

// The cell has to lie in the tile.
fn piece_of<n>(grid: Grid<n>, tile: Tile<n>, cell: Area<n>) -> Piece<n> {
  require grid.has_level(tile.level)

  var source = Source { low: [0.0; n], high: [0.0; n] }
  for axis, length in grid.span(tile.level) {
    // The offsets are taken as integers, since a float can't tell far-off samples apart.
    start = cell.low[axis].floor_mod(length)
    end = start + (cell.high[axis] - cell.low[axis])
    scale = F64(length / grid.tile_size[axis])
    source.low[axis] = F64(start) / scale
    source.high[axis] = F64(end) / scale
  }

  Piece { tile, source, area: cell }
}
