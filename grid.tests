test "a tile at the next level spans half as much" {
  grid = Grid([256, 100], finest_level: 2)
  expect grid.finest_level() == 2
  expect grid.area_of(Tile { level: 0, position: [0, 0] })
    == Area { low: [0, 0], high: [1024, 400] }
  expect grid.area_of(Tile { level: 2, position: [3, -1] })
    == Area { low: [768, -100], high: [1024, 0] }
}

test "each axis can divide in its own way" {
  spectrogram = Grid([1000, 512], finest_level: 2, split: [10, 1])
  expect spectrogram.area_of(Tile { level: 0, position: [1, 0] })
    == Area { low: [100_000, 0], high: [200_000, 512] }
}

test "a grid that makes no sense is refused" {
  expect Grid([256, 0], 3) fails :empty_tile
  expect Grid([256, 256], 3, split: [2, 0]) fails :bad_split
  expect Grid([256, 256], 3, split: [1, 1]) fails :bad_split
  expect Grid([256], -1) fails :negative_level
}

test "there can be as many levels as an Int has room for" {
  expect Grid([1], 62).span(0) == [1 << 62]
  expect Grid([1], each(63, Int.max_value())) fails :too_many_levels
}

test "a volume can be as deep as its longest axis allows" {
  finest_level = each(0, 3, 20, 36)
  expect Grid([64, 7, 61], finest_level, split: [2, 1, 3]).finest_level() == finest_level
  expect Grid([64, 7, 62], 36, split: [2, 1, 3]) fails :too_many_levels
}

test "a tile may span exactly as many samples as an Int can count" {
  seventh = Int.max_value() / 7
  expect Grid([1, seventh], 1, split: [1, 7]).span(0) == [1, Int.max_value()]
  expect Grid([1, seventh + 1], 1, split: [1, 7]) fails :too_many_levels
}

test "a tile that isn't on the grid has no area" {
  grid = Grid([4], 2)
  level = each(-1, 3)
  expect grid.area_of(Tile { level, position: [0] }) fails NoSuchLevel { level, finest_level: 2 }
  position = each(Int.min_value(), Int.max_value() / 4)
  expect grid.area_of(Tile { level: 2, position: [position] }) fails TooFarOut {}
}

test "the outermost tiles that fit in an Int have areas" {
  grid = Grid([7, 4], 0)
  (low, high) = (Int.min_value(), Int.max_value())
  expect grid.area_of(Tile { level: 0, position: [high / 7 - 1, low / 4] })
    == Area { low: [high - 7, low], high: [high, low + 4] }
  position = each([high / 7, 0], [0, low / 4 - 1])
  expect grid.area_of(Tile { level: 0, position }) fails TooFarOut {}
}

test "a point lies in its tile, and in that tile's parent" (x: i32, y: i32) {
  grid = Grid([5, 3], 4, split: [2, 3])
  point = [Int(x), Int(y)]
  sample = Area { low: point, high: [point[0] + 1, point[1] + 1] }
  for level in 1..=4 {
    tile = grid.tile_at(level, point)
    expect grid.area_of(tile).overlap(sample) == sample
    expect grid.parent(tile) == grid.tile_at(level - 1, point)
  }
}

test "a refusal says what's wrong" {
  expect "{GridError.empty_tile}" == "a tile needs at least one sample along each axis"
  expect "{GridError.bad_split}" == "a split must be at least 1 on each axis, and at least 2 on one"
  expect "{GridError.negative_level}" == "the finest level can't be negative"
  expect "{GridError.too_many_levels}"
    == "a tile at level 0 would span more samples than an Int can count"
  expect "{NoSuchLevel { level: 7, finest_level: 3 }}"
    == "there's no level 7, since levels go from 0 to 3"
  expect "{TooFarOut {}}" == "an edge of the tile is beyond the range of an Int"
}

test "an area's cells are counted without being listed" (low: [i8; 2], high: [i8; 2]) {
  grid = Grid([3, 5], 2)
  area = Area { low: [Int(low[0]), Int(low[1])], high: [Int(high[0]), Int(high[1])] }
  for level in 0..=2 {
    expect grid.cell_count(area, level) == grid.cells(area, level).size
  }
}

test "an area may have too many cells to count" {
  everywhere = Area { low: [Int.min_value(); 2], high: [Int.max_value(); 2] }
  expect Grid([1, 1], 0).cell_count(everywhere, 0) is none
}
