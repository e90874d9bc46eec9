import ./tests/helpers { Texture, at, map_of, view_of }

test "a tile is stored, replaced and removed" {
  var map = TileMap<Text, 1>(Grid([4], 3))
  expect map.put(at(1, 0), "first") is none
  expect map.put(at(2, 0), "other") is none
  expect map.put(at(1, 0), "second") == "first"
  expect map.get(at(1, 0)) == "second" and map.size() == 2
  expect map.remove(at(1, 0)) == "second"
  expect map.remove(at(1, 0)) is none and not map.has(at(1, 0))
  expect map.tiles() == [at(2, 0)]
}

test "a tile at a level that the grid lacks is refused" {
  var map = TileMap<Text, 1>(Grid([4], 3))
  level = each(-1, 4)
  expect map.put(at(level, 0), "lost") fails NoSuchLevel { level, finest_level: 3 }
  expect map.size() == 0 and map.get(at(level, 0)) is none and map.remove(at(level, 0)) is none
}

test "a view at a level that the grid lacks is refused" {
  level = each(-1, 4)
  expect TileMap<Text, 1>(Grid([4], 3))
    .cover(View { area: Area { low: [0], high: [9] }, level }) fails NoSuchLevel {
      level,
      finest_level: 3,
    }
}

test "a plane that divides along one axis is covered left of the origin" {
  var map = TileMap<Text, 2>(Grid([10, 4], finest_level: 1, split: [10, 1]))
  (coarse, fine) = (Tile { level: 0, position: [-1, 0] }, Tile { level: 1, position: [-1, 0] })
  map.put(coarse, "")
  map.put(fine, "")
  cover = map.cover(View { area: Area { low: [-25, 1], high: [0, 3] }, level: 1 })
  expect cover.holes.is_empty()
  expect cover.fetch == [Tile { level: 1, position: [-2, 0] }, Tile { level: 1, position: [-3, 0] }]
  expect cover.pieces.map(piece => (piece.tile, piece.source, piece.area)) == [
    (coarse, Source { low: [7.5, 1.0], high: [8.0, 3.0] }, Area { low: [-25, 1], high: [-20, 3] }),
    (coarse, Source { low: [8.0, 1.0], high: [9.0, 3.0] }, Area { low: [-20, 1], high: [-10, 3] }),
    (fine, Source { low: [0.0, 1.0], high: [10.0, 3.0] }, Area { low: [-10, 1], high: [0, 3] }),
  ]
}

test "a tile is needed while any view shows it" {
  var map = map_of([at(1, 0), at(1, 1), at(1, 2)])
  expect map.unneeded() == map.tiles()
  map.set_view("left", view_of(0, 80, 1))
  map.set_view("right", view_of(40, 50, 1))
  expect map.unneeded() == [at(1, 2)]
  expect map.remove_view("left") == view_of(0, 80, 1) and map.remove_view("left") is none
  expect map.unneeded() == [at(1, 0), at(1, 2)]
  map.set_view("right", view_of(80, 100, 1))
  expect map.unneeded() == [at(1, 0), at(1, 1)]
}

test "a stand-in is needed until something better arrives" {
  var map = map_of([at(0, 0), at(2, 0)])
  map.set_view("main", view_of(0, 40, 1))
  expect map.unneeded() == [at(2, 0)]
  map.put(at(2, 1), "")
  expect map.unneeded() == [at(0, 0)]
  map.put(at(1, 0), "")
  expect map.unneeded() == [at(0, 0), at(2, 0), at(2, 1)]
}

test "a view that's refused leaves the old one registered" {
  var map = map_of([])
  map.set_view("main", view_of(0, 40, 1))
  expect map.set_view("main", view_of(0, 40, 4)) fails NoSuchLevel { .. }
  expect map.view("main") == view_of(0, 40, 1) and map.view("other") is none
}

test "a value that can't be copied is handed back when it's replaced or removed" {
  var map = TileMap<Texture, 1>(Grid([4], 3))
  expect map.put(at(0, 0), Texture { id: 1 }) is none
  expect map.put(at(0, 0), Texture { id: 2 })?.id == 1
  expect map.unneeded() == [at(0, 0)]
  expect map.remove(at(0, 0))?.id == 2
}
