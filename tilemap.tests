fn at(level: Int, position: Int) -> Tile<1> { Tile { level, position: [position] } }

test "a tile is stored, replaced and removed" {
  var map = TileMap<Text, 1>(Grid([4], 3))
  expect map.put(at(1, 0), "first") is none
  expect map.put(at(2, 0), "other") is none
  expect map.put(at(1, 0), "second") == "first"
  expect map.get(at(1, 0)) == "second" and map.size() == 2
  expect map.remove(at(1, 0)) == "second"
  expect map.remove(at(1, 0)) is none and not map.has(at(1, 0))
  expect map.tiles() == [at(2, 0)]
}

test "a tile at a level that the grid lacks is refused" {
  var map = TileMap<Text, 1>(Grid([4], 3))
  level = each(-1, 4)
  expect map.put(at(level, 0), "lost") fails NoSuchLevel { level, finest_level: 3 }
  expect map.size() == 0 and map.get(at(level, 0)) is none and map.remove(at(level, 0)) is none
}

test "a view at a level that the grid lacks is refused" {
  level = each(-1, 4)
  expect TileMap<Text, 1>(Grid([4], 3))
    .cover(View { area: Area { low: [0], high: [9] }, level }) fails NoSuchLevel {
      level,
      finest_level: 3,
    }
}
