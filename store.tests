import ./tests/helpers { at }

test "a tile is known to every coarser one that it lies in" {
  var store = Store<u8, 1>(Grid([4], 3))
  _ = store.put(at(3, -3), 0)
  expect [at(2, -2), at(1, -1), at(0, -1)].all(tile => store.has_finer(tile))
  expect not [at(3, -3), at(2, -1), at(0, 0)].any(tile => store.has_finer(tile))
}

test "the index shrinks as tiles are removed" {
  var store = Store<u8, 1>(Grid([4], 3))
  for tile in [at(3, 0), at(3, 0), at(3, 2)] { _ = store.put(tile, 0) }
  _ = store.remove(at(3, 0))
  _ = store.remove(at(3, 0))
  expect store.has_finer(at(1, 0)) and not store.has_finer(at(2, 0))
  _ = store.remove(at(3, 2))
  expect store.finer_counts.is_empty()
}

test "the oldest tiles are listed, apart from those to keep" {
  var store = Store<u8, 1>(Grid([4], 3))
  for position in [2, 0, 3, 1] { _ = store.put(at(3, position), 0) }
  expect store.oldest(0, Set()) == []
  expect store.oldest(2, Set()) == [at(3, 2), at(3, 0)]
  expect store.oldest(2, Set.of([at(3, 0)])) == [at(3, 2), at(3, 3)]
  expect store.oldest(9, Set.of([at(3, 2), at(3, 1)])) == [at(3, 0), at(3, 3)]
}

// There are few tiles, so that the steps often meet the same one.
data Step { position: Int where 0 <= it < 6, is_removal: Bool }

test "tiles stay in the order in which they were last stored" (steps: List<Step>) {
  var store = Store<u8, 1>(Grid([4], 3)), order = List<Tile<1>>()
  for step in steps {
    tile = at(3, step.position)
    order.retain(other => other != tile)
    if step.is_removal {
      _ = store.remove(tile)
    } else {
      _ = store.put(tile, 0)
      order.push(tile)
    }

    expect store.oldest(9, Set()) == order
  }
}
