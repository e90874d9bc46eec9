// This file is only here for its proofs, and the package's users can't import it.

// This covers the calls that are made below, and tests/guarded.stet covers any that they leave out.
must only panic explicitly

part proofs/loading, proofs/removal

import ./best { best_tile, finer_tile, has_complete_set, is_shown }
import ./cover_rules { is_missing, lists_missing, shows_best, times_covered }
import ./store { Store }
import ./tilemap { Cover, Grid, Tile, TileMap, View }
import ./useful { stand_in_is_over }
import ./worth { fetch_place, is_useful_to, preview_place, stand_in }

// Removing any of the tiles that are listed as unneeded, in any order, leaves a registered view
// alone. This returns the view's covers from before and after.
fn remove_unneeded<n>(
  edit map: TileMap<Int, n>,
  name: Str,
  depth: Int,
  chosen: [Tile<n>],
) -> (Cover<n>, Cover<n>)? {
  spec before = old map

  claim succeeds and leaves_view_alone(before, map, name, depth, result)

  view = try map.view(name)
  first = map.cover(view)
  unneeded = map.unneeded()
  prove every tile in unneeded { not is_shown(map.store, view, tile) }
  for tile in chosen {
    invariant keeps_shown(before.store, map.store, view)

    if unneeded.has(tile) { map.remove(tile) }
  }

  second = map.cover(view)
  proof covers_agree(first, before.store, second, map.store, view)
  proof useful_tiles_stay(before.store, map.store, before.requests.absent, view, depth)
  (first, second)
}

// So does a trim, whatever the budget.
fn trim_while_loading<n>(
  edit map: TileMap<Int, n>,
  name: Str,
  depth: Int,
  budget: Size,
) -> (Cover<n>, Cover<n>)? {
  spec before = old map

  claim succeeds and leaves_view_alone(before, map, name, depth, result)

  view = try map.view(name)
  first = map.cover(view)
  map.trim(budget)
  prove keeps_shown(before.store, map.store, view)
  second = map.cover(view)
  proof covers_agree(first, before.store, second, map.store, view)
  proof useful_tiles_stay(before.store, map.store, before.requests.absent, view, depth)
  (first, second)
}

// Whether the requests and a view are as they were, the view's covers look the same, and the same
// tiles are useful to it. There are no covers if no view has this name.
spec fn leaves_view_alone<n>(
  before: TileMap<Int, n>,
  after: TileMap<Int, n>,
  name: Str,
  depth: Int,
  covers: (Cover<n>, Cover<n>)?,
) -> Bool {
  identical(after.requests, before.requests)
    and after.view(name) == before.view(name)
    and match before.view(name) {
      some(view) => covers is some((first, second))
        and look_the_same(first, second)
        and every tile: Tile<n> {
          is_useful_to(after.store, after.requests.absent, view, depth, tile)
            == is_useful_to(before.store, before.requests.absent, view, depth, tile)
        }
      none => covers is none
    }
}

spec fn look_the_same<n>(first: Cover<n>, second: Cover<n>) -> Bool {
  (every point: [Int; n] {
    tile_shown_at(first, point) == tile_shown_at(second, point)
      and has_hole_at(first, point) == has_hole_at(second, point)
  }) and every tile: Tile<n> { first.fetch.has(tile) == second.fetch.has(tile) }
}

spec fn tile_shown_at<n>(cover: Cover<n>, point: [Int; n]) -> Tile<n>? {
  cover.pieces[try cover.pieces.find_where(piece => piece.area.holds(point))].tile
}

spec fn has_hole_at<n>(cover: Cover<n>, point: [Int; n]) -> Bool {
  any hole in cover.holes { hole.holds(point) }
}

// Any tile that a plan starts is shown by a named view if it arrives at once. This returns whether
// the plan started the given tile.
fn plan_and_store<n>(
  edit map: TileMap<Int, n>,
  names: [Text],
  limit: Int,
  depth: Int,
  now: Int,
  tile: Tile<n>,
) -> Bool {
  claim succeeds
  claim if succeeds and result {
    any name in names {
      map.view(name) is some(view) and is_shown(map.store, view, tile)
    }
  }

  plan = map.plan(names, limit, depth, now) catch _ { return false }
  if not plan.start.has(tile) { return false }
  map.put(tile, 0)
  spec before = old map
  prove every name in names {
    if before.view(name) is some(view)
        and is_useful_to(before.store, before.requests.absent, view, depth, tile) {
      is_shown(map.store, view, tile)
    }
  } by {
    if before.view(name) is some(view) {
      useful_tile_shows(before.store, map.store, before.requests.absent, view, depth, tile)
    }
  }

  true
}

// A request that was open when reports were forgotten doesn't leave its tile marked absent, even if
// there's a plan before its answer, and any other answers come first.
fn answer_after_forgetting<n>(
  edit map: TileMap<Int, n>,
  names: [Text],
  limit: Int,
  depth: Int,
  now: Int,
  answered: [Tile<n>],
) {
  claim every tile: Tile<n> {
    if (old map).requests.open.has(tile) { not map.requests.absent.has(tile) }
  }

  map.forget_reports()
  _ = map.plan(names, limit, depth, now) catch _ { return }
  for tile in answered {
    invariant every other: Tile<n> {
      if (old map).requests.open.has(other) {
        not map.requests.is_fresh(other) and not map.requests.absent.has(other)
      }
    }

    map.report_absent(tile)
  }
}

// Generic code is proved for each number of dimensions that it's used with, so these use the whole
// package with one to four, and with too many for a proof to take the axes one by one. A method
// that `use_all` leaves out is proved with a few sizes of the compiler's choosing.

pub fn use_line(grid: Grid<1>, tile: Tile<1>, view: View<1>) { use_all(grid, tile, view) }

pub fn use_plane(grid: Grid<2>, tile: Tile<2>, view: View<2>) { use_all(grid, tile, view) }

pub fn use_volume(grid: Grid<3>, tile: Tile<3>, view: View<3>) { use_all(grid, tile, view) }

pub fn use_moving_volume(grid: Grid<4>, tile: Tile<4>, view: View<4>) { use_all(grid, tile, view) }

pub fn use_many_axes(grid: Grid<1000>, tile: Tile<1000>, view: View<1000>) {
  use_all(grid, tile, view)
}

fn use_all<n>(grid: Grid<n>, tile: Tile<n>, view: View<n>) {
  var map = TileMap<Int, n>(Grid(grid.tile_size, grid.finest_level(), grid.split))
  map.put(tile, 0)
  map.set_view("view", View { ..view, area: view.area.overlap(grid.area_of(tile)) })
  _ = remove_unneeded(edit map, "view", depth: 1, chosen: [tile])
  _ = (plan_and_store(edit map, ["view"], limit: 1, depth: 1, now: 0, tile), map.open_requests())
  _ = trim_while_loading(edit map, "view", depth: 1, budget: 0)
  map.report_failure(tile, at: 0)
  answer_after_forgetting(edit map, ["view"], limit: 1, depth: 1, now: 0, [tile])
  map.remove_view("view")
  _ = (map.size(), map.has(tile), map.get(tile))
}
