// A map of tiles, keyed by zoom level and position, that covers any area with the best tiles on
// hand.

pub module

import ./area
import ./grid

pub type Area<n> = area.Area<n>
pub type Tile<n> = grid.Tile<n>
pub type Grid<n> = grid.Grid<n>
pub type GridError = grid.GridError
pub type NoSuchLevel = grid.NoSuchLevel
pub type TooFarOut = grid.TooFarOut
