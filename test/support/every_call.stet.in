// A program that makes every call, to which a script adds a main. It isn't named .stet, since it
// only builds in a project that has added the package.

// These ask for proofs that an ordinary release doesn't.
must only panic explicitly
must terminate

import local/tilemap { Area, Grid, Tile, TileMap, View }

type Picture { width: Size, pixels: List<u8> }
  claim @pixels.size == @width

fn use_all<T: Owned, n>(label: Str, take value: T) {
  var map = TileMap<T, n>(Grid([4; n], finest_level: 1))
  tile = Tile { level: 0, position: [0; n] }

  // The window is thin on any axis after the fifth, or it would touch too many tiles.
  var window = Area { low: [0; n], high: [1; n] }
  for axis in 0..min(n, 5) { window.high[axis] = 99 }
  area = window.overlap(map.grid().area_of(tile))
  _ = map.put(tile, value)
  map.set_view("window", View { area, level: 1 })
  cover = map.cover(map.view("window") else panic("the view is registered"))
  is_kept = map.has(tile) and map.get(tile) is not none and map.unneeded().is_empty()
  Console.print("{label}: {cover.pieces.size} pieces")
  Console.print("  the area is empty: {area.is_empty()}, the tile is kept: {is_kept}")

  first = map.plan(["window"], limit: 2, preview_depth: 1, now: 0)
  for open in map.open_requests() { map.report_failure(open, at: 0) }
  waiting = map.plan(["window"], limit: 0, preview_depth: 1, now: 0)
  map.report_absent(tile)
  map.forget_reports()
  Console.print("  {first.start.size} started, ask again at {waiting.ask_again_at else 0}")

  in_view = map.trim(0)
  map.remove_view("window")
  trimmed = map.trim(0)
  Console.print("  {in_view.size} trimmed with the view, {trimmed.size} without, {map.size()} left")

  for (freed_tile, freed_value) in take trimmed { _ = map.put(freed_tile, freed_value) }
  for unneeded in map.unneeded() { _ = map.remove(unneeded) }
  Console.print("  emptied by removals: {map.size() == 0 and map.tiles().is_empty()}")
}
