// Checks that a call with few tiles to look at and a short answer is cheap.

import tasks
import tilemap { Area, Grid, Tile, TileMap, View }

// This is far more than such a call needs, and far less than one that lists absent tiles.
pub const small_budget = tasks.Limits { cpu: :total(2s), memory: 16 << 20 }

test "falling back on a coarser tile is cheap, however many parts a tile has" {
  var map = TileMap<Int, 2>(Grid([256, 256], finest_level: 2, split: [4096, 4096]))
  overview = Tile { level: 0, position: [0, 0] }
  map.put(overview, 0)
  map.put(Tile { level: 2, position: [5, 5] }, 0)
  view = View { area: Area { low: [0, 0], high: [256 * 4096, 256 * 4096] }, level: 1 }
  cover = tasks.isolated(limits: small_budget, () => map.cover(view))
  expect cover.pieces.map(piece => piece.tile) == [overview]
}
