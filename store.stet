// The tiles on hand, and an index of where the finer ones are.

import ./grid { Grid, NoSuchLevel, Tile }

pub type Store<T: Owned, n> {
  pub readonly grid: Grid<n>,
  pub readonly values: Map<Tile<n>, T>,
  // For any tile, stored or not, the number of finer tiles that are stored inside it. Zeros are
  // left out. It lets a search for finer tiles skip every branch that has none.
  finer_counts: Map<Tile<n>, Int>,
}

pub fn Store.new(take grid: Grid<n>) -> Store<T, n> {
  Store { grid, values: Map(), finer_counts: Map() }
}

pub fn Store.has(self, tile: Tile<n>) -> Bool { @values.has(tile) }

pub fn Store.has_finer(self, tile: Tile<n>) -> Bool { @finer_counts.has(tile) }

pub fn Store.put(edit self, tile: Tile<n>, take value: T) -> T? fails NoSuchLevel {
  @grid.check_level(tile.level)
  replaced = @values.put(tile, value)
  if replaced is none { count_in_ancestors(edit @finer_counts, @grid, tile, 1) }
  replaced
}

pub fn Store.remove(edit self, tile: Tile<n>) -> T? {
  value = try @values.swap_remove(tile)
  count_in_ancestors(edit @finer_counts, @grid, tile, -1)
  value
}

fn count_in_ancestors<n>(
  edit counts: Map<Tile<n>, Int>,
  grid: Grid<n>,
  tile: Tile<n>,
  change: Int,
) {
  var ancestor = tile
  while ancestor.level > 0 {
    ancestor = grid.parent(ancestor)
    count = (counts.get(ancestor) else 0) + change
    if count == 0 { counts.swap_remove(ancestor) } else { counts[ancestor] = count }
  }
}
