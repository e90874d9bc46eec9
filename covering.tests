import ./cover { Source }
import ./grid { Tile }
import ./tests/helpers { at, line }

fn store_of<n>(grid: Grid<n>, tiles: [Tile<n>]) -> Store<u8, n> {
  var store = Store<u8, n>(grid)
  for tile in tiles { _ = store.put(tile, 0) }
  store
}

// Tiles span 32, 16, 8 and 4 samples at levels 0 to 3.
fn cover_line(tiles: [Tile<1>], area: Area<1>, level: Int) -> Cover<1> {
  cover_view(store_of(Grid([4], 3), tiles), View { area, level })
}

fn drawn(cover: Cover<1>) -> List<(Tile<1>, Area<1>)> {
  cover.pieces.map(piece => (piece.tile, piece.area))
}

test "a stored tile at the wanted level wins" {
  cover = cover_line([at(0, 0), at(1, 0), at(2, 0), at(2, 1)], line(3, 16), 1)
  expect drawn(cover) == [(at(1, 0), line(3, 16))]
  expect cover.holes.is_empty() and cover.fetch.is_empty()
}

test "a missing tile borrows from the nearest coarser one" {
  cover = cover_line([at(0, 0), at(1, 0)], line(12, 20), 3)
  expect drawn(cover) == [(at(1, 0), line(12, 16)), (at(0, 0), line(16, 20))]
  expect cover.fetch.size == 2 and cover.holes.is_empty()
}

test "what no tile shows is a hole" {
  cover = cover_line([at(2, 0)], line(-3, 10), 2)
  expect drawn(cover) == [(at(2, 0), line(0, 8))]
  expect cover.holes == [line(-3, 0), line(8, 10)]
  expect cover.fetch == [at(2, -1), at(2, 1)]
}

test "an empty area needs nothing" {
  expect cover_line([at(0, 0)], each(line(5, 5), line(9, 2)), 2) == Cover<1> {}
}

test "a piece's source is in its own tile's samples" {
  store = store_of(Grid([256, 100], 2), [Tile { level: 0, position: [-1, 0] }])
  area = Area { low: [-255, 100], high: [0, 150] }
  expect cover_view(store, View { area, level: 2 }).pieces.map(piece => piece.source)
    == [Source { low: [192.25, 25.0], high: [256.0, 37.5] }]
}

test "a source is exact at both ends of the range of an Int" {
  (low, high) = (Int.min_value(), Int.max_value())
  tiles = [at(0, low / 32), at(0, high / 32)]
  expect cover_line(tiles, line(low, low + 3), 3).pieces.map(piece => piece.source)
    == [Source { low: [0.0], high: [0.375] }]
  expect cover_line(tiles, line(high - 3, high), 3).pieces.map(piece => piece.source)
    == [Source { low: [3.5], high: [3.875] }]
}

test "a street borrows from the right spot of the world's overview" {
  store = store_of(Grid([256, 256], 22), [Tile { level: 0, position: [0, 0] }])
  area = Area { low: [3 << 28, 1 << 20], high: [(3 << 28) + 256, (1 << 20) + 128] }
  expect cover_view(store, View { area, level: 22 }).pieces.map(piece => piece.source)
    == [Source { low: [192.0, 0.25], high: [192.0 + 1.0 / 16_384.0, 0.25 + 1.0 / 32_768.0] }]
}

test "rounding never takes a source past the edge of its tile" {
  // In floats, 255 * 3^31 divided by 3^31 is 255.00000000000003.
  grid = Grid([255], 31, split: [3])
  end = grid.area_of(at(0, 0)).high[0]
  cover = cover_view(store_of(grid, [at(0, 0)]), View { area: line(0, end), level: 0 })
  expect cover.pieces.map(piece => piece.source) == [Source { low: [0.0], high: [255.0] }]
}

test "a complete set of finer tiles beats a coarser one, and may mix levels" {
  cover = cover_line([at(0, 0), at(2, 0), at(3, 0), at(3, 2), at(3, 3)], line(0, 16), 1)
  expect drawn(cover) == [(at(2, 0), line(0, 8)), (at(3, 2), line(8, 12)), (at(3, 3), line(12, 16))]
  expect cover.holes.is_empty() and cover.fetch == [at(1, 0)]
}

test "a coarser tile beats an incomplete set of finer ones" {
  cover = cover_line([at(0, 0), at(2, 0), at(3, 2)], line(0, 16), 1)
  expect drawn(cover) == [(at(0, 0), line(0, 16))]
}

test "finer tiles only have to be complete inside the area" {
  tiles = [at(0, 0), at(2, 0)]
  expect drawn(cover_line(tiles, line(2, 8), 1)) == [(at(2, 0), line(2, 8))]
  expect drawn(cover_line(tiles, line(2, 9), 1)) == [(at(0, 0), line(2, 9))]
}

test "an incomplete set of finer tiles beats a hole" {
  cover = cover_line([at(3, 2)], line(0, 16), 1)
  expect drawn(cover) == [(at(3, 2), line(8, 12))]
  expect cover.holes == [line(0, 8), line(12, 16)]
}

test "a finer tile outside the area doesn't break up a hole" {
  expect cover_line([at(3, 3)], line(0, 12), 1) == cover_line([], line(0, 12), 1)
}

test "one tile is found 62 levels down" {
  tile = Tile { level: 62, position: [12_345, 1 << 61] }
  area = Area { low: [0, 0], high: [1 << 62, 1 << 62] }
  cover = cover_view(store_of(Grid([1, 1], 62), [tile]), View { area, level: 0 })
  expect cover.pieces.map(piece => piece.tile) == [tile] and cover.holes.size == 3 * 62
}

test "holes are fetched first, then blurry tiles, then those with finer stand-ins" {
  tiles = [at(3, 4), at(3, 5), at(1, 1), at(0, 1)]
  cover = cover_line(tiles, line(8, 40), 2)
  expect cover.fetch == [at(2, 1), at(2, 4), at(2, 3), at(2, 2)]
}

test "a tile that would fill just part of a hole is fetched first too" {
  cover = cover_line([at(3, 7), at(0, 1)], line(24, 48), 2)
  expect cover.holes == [line(24, 28)]
  expect cover.fetch == [at(2, 3), at(2, 4), at(2, 5)]
}

test "among equals, the middle is fetched first" {
  area = Area { low: [0, 0], high: [20, 20] }
  fetch = cover_view(store_of(Grid([4, 4], 0), []), View { area, level: 0 }).fetch
  rings = fetch.map(tile => max((tile.position[0] - 2).abs(), (tile.position[1] - 2).abs()))
  expect rings.size == 25 and rings.is_sorted()
}

test "a volume is fetched from the middle along each of its axes" {
  axis = each(0..3)
  var area = Area { low: [0, 0, 0], high: [4, 4, 4] }
  area.high[axis] = 20
  fetch = cover_view(store_of(Grid([4, 4, 4], 0), []), View { area, level: 0 }).fetch
  expect fetch.map(tile => (tile.position[axis] - 2).abs()) == [0, 1, 1, 2, 2]
}

test "the middle of the longest line is found without overflow" {
  area = line(Int.min_value(), Int.max_value())
  cover = cover_view(store_of(Grid([3 << 61], 0), []), View { area, level: 0 })
  expect cover.fetch == [at(0, -1), at(0, 0), at(0, -2), at(0, 1)]
}
