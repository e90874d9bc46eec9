// The tiles on hand, their ages, and an index of where the finer ones are.

import ./ages { Ages }
import ./grid { Grid, NoSuchLevel, Tile }

pub type Store<T: Owned, n> {
  pub readonly grid: Grid<n>,
  pub readonly values: Map<Tile<n>, T>,
  // It has a slot for each position in `values`.
  ages: Ages,
  // For any tile, stored or not, the number of finer tiles that are stored inside it. Zeros are
  // left out. It lets a search for finer tiles skip every branch that has none.
  finer_counts: Map<Tile<n>, Int>,
}
  claim every tile, _ in @values { @grid.has_level(tile.level) }
  claim has_no_zeros(@finer_counts)
  claim every outer: Tile<n> {
    count_for(@finer_counts, outer) == @values.keys().count(tile => @grid.is_inside(tile, outer))
  }

pub fn Store.new(take grid: Grid<n>) -> Store<T, n> {
  Store { grid, values: Map(), ages: Ages(), finer_counts: Map() }
}

pub fn Store.has(self, tile: Tile<n>) -> Bool { @values.has(tile) }

pub fn Store.has_finer(self, tile: Tile<n>) -> Bool {
  claim result == any stored, _ in @values { @grid.is_inside(stored, tile) }

  @finer_counts.has(tile)
}

// Returns up to `count` tiles, oldest first, and passes over those that are to be kept.
pub fn Store.oldest(self, count: Size, kept: Set<Tile<n>>) -> List<Tile<n>> {
  var tiles = List<Tile<n>>(), next = @ages.oldest()
  while tiles.size < count and next is some(slot) {
    tile = @values.key_at(slot)
    if not kept.has(tile) { tiles.push(tile) }
    next = @ages.next(slot)
  }

  tiles
}

pub fn Store.put(edit self, tile: Tile<n>, take value: T) -> T? fails NoSuchLevel {
  @grid.check_level(tile.level)
  replaced = @values.put(tile, value)
  if replaced is none {
    @ages.push()
    count_in_ancestors(edit @finer_counts, @grid, tile, 1)
  } else {
    @ages.renew(@values.position(tile) else never)
  }

  replaced
}

pub fn Store.remove(edit self, tile: Tile<n>) -> T? {
  @ages.swap_remove(try @values.position(tile))
  count_in_ancestors(edit @finer_counts, @grid, tile, -1)
  @values.swap_remove(tile)
}

fn count_in_ancestors<n>(
  edit counts: Map<Tile<n>, Int>,
  grid: Grid<n>,
  tile: Tile<n>,
  change: Int,
) {
  claim every outer: Tile<n> {
    count_for(counts, outer)
      == count_for(old counts, outer) + if grid.is_inside(tile, outer) { change } else { 0 }
  }

  claim if has_no_zeros(old counts) { has_no_zeros(counts) }

  var ancestor = tile
  while ancestor.level > 0 {
    decreases ancestor.level
    invariant every outer: Tile<n> {
      count_for(counts, outer) + (if grid.is_inside(ancestor, outer) { change } else { 0 })
        == count_for(old counts, outer) + (if grid.is_inside(tile, outer) { change } else { 0 })
    }

    ancestor = grid.parent(ancestor)
    count = (counts.get(ancestor) else 0).checked_add(change)
      else panic("a count is at most the number of stored tiles")
    if count == 0 { counts.swap_remove(ancestor) } else { counts[ancestor] = count }
  }
}

spec fn count_for<n>(counts: Map<Tile<n>, Int>, tile: Tile<n>) -> Int { counts.get(tile) else 0 }

spec fn has_no_zeros<n>(counts: Map<Tile<n>, Int>) -> Bool {
  every _, count in counts { count != 0 }
}
