// What the tests of several files share.

import tasks
import tilemap { Area, Grid, Tile, TileMap, View }

// This is far more than a call with few tiles to look at needs, and far less than one that lists
// absent tiles.
pub const small_budget = tasks.Limits { cpu: :total(2s), memory: 16 << 20 }

// A value that can't be copied.
pub unique type Texture { pub id: Int }

pub fn at(level: Int, position: Int) -> Tile<1> { Tile { level, position: [position] } }

pub fn line(low: Int, high: Int) -> Area<1> { Area { low: [low], high: [high] } }

pub fn view_of(low: Int, high: Int, level: Int) -> View<1> { View { area: line(low, high), level } }

// Stores the tiles in order, as "a", "b" and so on. They span 80, 40, 20 and 10 samples at levels 0
// to 3.
pub fn map_of(tiles: [Tile<1>]) -> TileMap<Text, 1> {
  var map = TileMap<Text, 1>(Grid([10], finest_level: 3))
  for i, tile in tiles { map.put(tile, "abcdefgh"[i..i + 1]) }
  map
}
