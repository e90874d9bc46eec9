// A map of tiles, keyed by zoom level and position, that covers any area with the best tiles on
// hand.

pub module

import ./area
import ./cover { cover_view }
import ./grid
import ./store { Store }

pub type Area<n> = area.Area<n>
pub type Tile<n> = grid.Tile<n>
pub type Grid<n> = grid.Grid<n>
pub type GridError = grid.GridError
pub type NoSuchLevel = grid.NoSuchLevel
pub type TooFarOut = grid.TooFarOut
pub type View<n> = cover.View<n>
pub type Cover<n> = cover.Cover<n>
pub type Piece<n> = cover.Piece<n>
pub type Source<n> = cover.Source<n>

// Holds a value of type T, such as a picture or a texture, for each tile of an n-dimensional grid
// that has arrived.
pub type TileMap<T: Owned, n> { store: Store<T, n> }

pub fn TileMap.new(take grid: Grid<n>) -> TileMap<T, n> { TileMap { store: Store(grid) } }

pub fn TileMap.grid(self) -> read Grid<n> { @store.grid }

// Returns the number of stored tiles.
pub fn TileMap.size(self) -> Size { @store.values.size }

// Returns the stored tiles, in no particular order.
pub fn TileMap.tiles(self) -> List<Tile<n>> { @store.values.keys() }

pub fn TileMap.has(self, tile: Tile<n>) -> Bool { @store.has(tile) }

pub fn TileMap.get(self, tile: Tile<n>) -> read T? { @store.values.get(tile) }

// Stores a tile's value, and returns the one that it replaces.
pub fn TileMap.put(edit self, tile: Tile<n>, take value: T) -> ignorable T? fails NoSuchLevel {
  @store.put(tile, value)
}

// Removes a tile and returns its value, or returns none if it wasn't stored.
pub fn TileMap.remove(edit self, tile: Tile<n>) -> ignorable T? { @store.remove(tile) }

// Returns which part of which tile to use for each piece of a view, and the tiles worth fetching.
pub fn TileMap.cover(self, view: View<n>) -> Cover<n> fails NoSuchLevel {
  @store.grid.check_level(view.level)
  cover_view(@store, view)
}
