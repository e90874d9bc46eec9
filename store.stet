// The tiles on hand, their ages, and an index of where the finer ones are.

import ./ages { Ages }
import ./grid { Grid, NoSuchLevel, Tile }

pub type Store<T: Owned, n> {
  pub readonly grid: Grid<n>,
  pub readonly values: Map<Tile<n>, T>,
  // It has a slot for each position in `values`.
  ages: Ages,
  // For any tile, stored or not, the number of finer tiles that are stored inside it. Zeros are
  // left out. It lets a search for finer tiles skip every branch that has none.
  finer_counts: Map<Tile<n>, Int>,
}
  claim every tile, _ in @values { @grid.has_level(tile.level) }
  claim @ages.size() == @values.size
  claim has_no_zeros(@finer_counts)
  claim every outer: Tile<n> {
    count_for(@finer_counts, outer) == @values.keys().count(tile => @grid.is_inside(tile, outer))
  }

pub fn Store.new(take grid: Grid<n>) -> Store<T, n> {
  Store { grid, values: Map(), ages: Ages(), finer_counts: Map() }
}

pub fn Store.has(self, tile: Tile<n>) -> Bool { @values.has(tile) }

pub fn Store.has_finer(self, tile: Tile<n>) -> Bool {
  claim result == any stored, _ in @values { @grid.is_inside(stored, tile) }

  @finer_counts.has(tile)
}

// Returns up to `count` tiles, oldest first, and passes over those that are to be kept.
pub fn Store.oldest(self, count: Size, kept: Set<Tile<n>>) -> List<Tile<n>> {
  claim result.size <= count and @are_oldest_first(result)
  claim every tile in result { @has(tile) and not kept.has(tile) }
  claim every tile, _ in @values {
    kept.has(tile)
      or result.has(tile)
      or (result.size == count and every chosen in result { @is_older(chosen, tile) })
  }

  var tiles = List<Tile<n>>(), next = @ages.oldest()

  // The loop counts its steps so that an importer's release can see that it ends, with no claims.
  for passed in 0..@ages.size() {
    invariant @ages.count_before(next) == passed
    invariant tiles.size <= count and @are_oldest_first(tiles)
    invariant every tile: Tile<n> {
      tiles.has(tile)
        == (not kept.has(tile)
          and @stamp(tile) is some(stamp)
          and stamp < @ages.stamp_or_next(next))
    }

    if tiles.size == count { break }
    slot = next else never
    tile = @values.key_at(slot)
    if not kept.has(tile) { tiles.push(tile) }
    next = @ages.next(slot)
  }

  tiles
}

pub fn Store.put(edit self, tile: Tile<n>, take value: T) -> T? fails NoSuchLevel {
  claim every other: Tile<n> { other == tile or @stamp(other) == (old self).stamp(other) }
  claim if succeeds {
    every other, _ in @values { other == tile or @is_older(other, tile) }
  }

  @grid.check_level(tile.level)
  replaced = @values.put(tile, value)
  if replaced is none {
    @ages.push()
    count_in_ancestors(edit @finer_counts, @grid, tile, 1)
  } else {
    @ages.renew(@values.position(tile) else never)
  }

  replaced
}

pub fn Store.remove(edit self, tile: Tile<n>) -> T? {
  claim every other: Tile<n> { other == tile or @stamp(other) == (old self).stamp(other) }

  @ages.swap_remove(try @values.position(tile))
  count_in_ancestors(edit @finer_counts, @grid, tile, -1)
  @values.swap_remove(tile)
}

fn count_in_ancestors<n>(
  edit counts: Map<Tile<n>, Int>,
  grid: Grid<n>,
  tile: Tile<n>,
  change: Int,
) {
  claim every outer: Tile<n> {
    count_for(counts, outer)
      == count_for(old counts, outer) + if grid.is_inside(tile, outer) { change } else { 0 }
  }

  claim if has_no_zeros(old counts) { has_no_zeros(counts) }

  var ancestor = tile
  while ancestor.level > 0 {
    decreases ancestor.level
    invariant every outer: Tile<n> {
      count_for(counts, outer) + (if grid.is_inside(ancestor, outer) { change } else { 0 })
        == count_for(old counts, outer) + (if grid.is_inside(tile, outer) { change } else { 0 })
    }

    ancestor = grid.parent(ancestor)
    count = (counts.get(ancestor) else 0).checked_add(change)
      else panic("a count is at most the number of stored tiles")
    if count == 0 { counts.swap_remove(ancestor) } else { counts[ancestor] = count }
  }
}

// The claims are written in terms of these definitions.

// A number that's greater for a tile that was stored later, or none if the tile isn't stored.
pub spec fn Store.stamp(self, tile: Tile<n>) -> Int? { @ages.stamp(try @values.position(tile)) }

pub spec fn Store.is_older(self, tile: Tile<n>, other: Tile<n>) -> Bool {
  @stamp(tile) is some(first) and @stamp(other) is some(second) and first < second
}

pub spec fn Store.are_oldest_first(self, tiles: [Tile<n>]) -> Bool {
  every later in 0..tiles.size {
    every earlier in 0..later { @is_older(tiles[earlier], tiles[later]) }
  }
}

spec fn count_for<n>(counts: Map<Tile<n>, Int>, tile: Tile<n>) -> Int { counts.get(tile) else 0 }

spec fn has_no_zeros<n>(counts: Map<Tile<n>, Int>) -> Bool {
  every _, count in counts { count != 0 }
}
