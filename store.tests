fn at(level: Int, position: Int) -> Tile<1> { Tile { level, position: [position] } }

test "a tile is known to every coarser one that it lies in" {
  var store = Store<u8, 1>(Grid([4], 3))
  _ = store.put(at(3, -3), 0)
  expect [at(2, -2), at(1, -1), at(0, -1)].all(tile => store.has_finer(tile))
  expect not [at(3, -3), at(2, -1), at(0, 0)].any(tile => store.has_finer(tile))
}

test "the index shrinks as tiles are removed" {
  var store = Store<u8, 1>(Grid([4], 3))
  for tile in [at(3, 0), at(3, 0), at(3, 2)] { _ = store.put(tile, 0) }
  _ = store.remove(at(3, 0))
  _ = store.remove(at(3, 0))
  expect store.has_finer(at(1, 0)) and not store.has_finer(at(2, 0))
  _ = store.remove(at(3, 2))
  expect store.finer_counts.is_empty()
}
