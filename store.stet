// The tiles on hand, and an index of where the finer ones are.

import ./grid { Grid, NoSuchLevel, Tile }

pub type Store<T: Owned, n> {
  pub readonly grid: Grid<n>,
  pub readonly values: Map<Tile<n>, T>,
  // For any tile, stored or not, the number of finer tiles that are stored inside it. Zeros are
  // left out. It lets a search for finer tiles skip every branch that has none.
  finer_counts: Map<Tile<n>, Int>,
}
  claim every tile, _ in @values { @grid.has_level(tile.level) }
  claim has_no_zeros(@finer_counts)
  claim every outer: Tile<n> {
    count_for(@finer_counts, outer) == @values.keys().count(tile => @grid.is_inside(tile, outer))
  }

pub fn Store.new(take grid: Grid<n>) -> Store<T, n> {
  Store { grid, values: Map(), finer_counts: Map() }
}

pub fn Store.has(self, tile: Tile<n>) -> Bool { @values.has(tile) }

pub fn Store.has_finer(self, tile: Tile<n>) -> Bool {
  claim result == any stored, _ in @values { @grid.is_inside(stored, tile) }

  @finer_counts.has(tile)
}

pub fn Store.put(edit self, tile: Tile<n>, take value: T) -> T? fails NoSuchLevel {
  @grid.check_level(tile.level)
  replaced = @values.put(tile, value)
  if replaced is none { count_in_ancestors(edit @finer_counts, @grid, tile, 1) }
  replaced
}

pub fn Store.remove(edit self, tile: Tile<n>) -> T? {
  value = try @values.swap_remove(tile)
  count_in_ancestors(edit @finer_counts, @grid, tile, -1)
  value
}

fn count_in_ancestors<n>(
  edit counts: Map<Tile<n>, Int>,
  grid: Grid<n>,
  tile: Tile<n>,
  change: Int,
) {
  claim every outer: Tile<n> {
    count_for(counts, outer)
      == count_for(old counts, outer) + if grid.is_inside(tile, outer) { change } else { 0 }
  }

  claim if has_no_zeros(old counts) { has_no_zeros(counts) }

  var ancestor = tile
  while ancestor.level > 0 {
    decreases ancestor.level
    invariant every outer: Tile<n> {
      count_for(counts, outer) + (if grid.is_inside(ancestor, outer) { change } else { 0 })
        == count_for(old counts, outer) + (if grid.is_inside(tile, outer) { change } else { 0 })
    }

    ancestor = grid.parent(ancestor)
    count = (counts.get(ancestor) else 0).checked_add(change)
      else panic("a count is at most the number of stored tiles")
    if count == 0 { counts.swap_remove(ancestor) } else { counts[ancestor] = count }
  }
}

spec fn count_for<n>(counts: Map<Tile<n>, Int>, tile: Tile<n>) -> Int { counts.get(tile) else 0 }

spec fn has_no_zeros<n>(counts: Map<Tile<n>, Int>) -> Bool {
  every _, count in counts { count != 0 }
}
