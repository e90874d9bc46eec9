// The types of a cover, and of the view that it's for. covering.stet works one out.

// A program that saves one of these types records which file it's declared in. If it moved, that
// program couldn't be released again until its author had run `stet accept`.

import ./area { Area }
import ./grid { Tile }

// An area to show, and the level that's wanted for it.
pub data View<n> { area: Area<n>, level: Int }

// A part of a tile, in that tile's own samples, so from 0 to the grid's tile size. A piece may
// begin or end partway through a coarse sample, which is why these aren't whole numbers.
pub data Source<n> { low: [F64; n], high: [F64; n] }

// Says to draw the part `source` of `tile` over `area`.
pub data Piece<n> { tile: Tile<n>, source: Source<n>, area: Area<n> }

pub data Cover<n> {
  pieces: List<Piece<n>> = [],
  // Where no stored tile has anything to show.
  holes: List<Area<n>> = [],
  // The tiles at the wanted level that the area touches and that aren't stored. Those that
  // would fill a hole come first, then those that would replace a coarser tile, blurriest first,
  // and then those that would replace finer ones. Among equals, the middle of the area comes first.
  fetch: List<Tile<n>> = [],
}

// Whether a source can be read from a tile, so it isn't outside it, backward or a NaN.
pub spec fn Source.fits_in<n>(self, tile_size: [Int; n]) -> Bool {
  opaque

  every axis in 0..n { 0.0 <= @low[axis] <= @high[axis] <= F64(tile_size[axis]) }
}
