// Compares plans with a slow model that's written from the rules, and checks that they do no harm.
// All that the model takes from the package is the order of ties in a list to fetch.

import random
import tilemap { Plan, Tile, TileMap, View }
import ./generators { near, random_view, random_world }
import ./model { World, check_cover, points }

data Loader<n> {
  world: World<n>,
  views: Map<Text, View<n>> = Map(),
  open: Set<Tile<n>> = Set(),
  // The tiles that have been started since reports were last forgotten.
  fresh: Set<Tile<n>> = Set(),
  absent: Set<Tile<n>> = Set(),
  // The time of each failure that hasn't been cleared.
  failures: Map<Tile<n>, List<Int>> = Map(),
}

data Query { names: List<Text>, limit: Int, depth: Int, now: Int }

// A place in the order of useful tiles: the tile at a level, over a point of a tile to fetch.
data Place<n> { point: [Int; n], level: Int, shows_complete_set: Bool }

fn Loader.useful<n>(self, map: TileMap<Int, n>, query: Query) -> List<Tile<n>> {
  var previews = List<Place<n>>(), to_fetch = List<Place<n>>()
  for name in query.names {
    view = @views[name]
    cover = map.cover(view)
    check_cover(@world, view, cover)
    best = @world.best(view)
    for wanted in cover.fetch {
      inside = points(view.area).filter(point => @world.tile_over(point, view.level) == wanted)
      shows_complete_set = inside.all(point => (best[point]?.level else -1) > view.level)
      place = Place { point: inside[0], level: view.level, shows_complete_set }
      to_fetch.push(place)
      if inside.any(point => best[point] is none) and query.depth > 0 and view.level > 0 {
        previews.push(Place { ..place, level: max(view.level - query.depth, 0) })
      }
    }
  }

  var useful = List<Tile<n>>()
  for tile in (previews + to_fetch).filter_map(place => @holder_of(place)) {
    useful.push_unique(tile)
  }

  useful
}

fn Loader.holder_of<n>(self, place: Place<n>) -> Tile<n>? {
  stack = List.filled_by(place.level + 1, level => @world.tile_over(place.point, level))
  if not @absent.has(stack[place.level]) { return stack[place.level] }
  coarser = try stack.last_where(tile => not @absent.has(tile))
  if @world.stored.has(coarser) or place.shows_complete_set { none } else { coarser }
}

// When a tile's wait ends, or none if it isn't waiting.
fn Loader.wait_end<n>(self, tile: Tile<n>, now: Int) -> Int? {
  times = try @failures.get(tile)
  wait = [1000, 2000, 4000, 8000, 16_000, 32_000].get(times.size - 1) else 60_000
  end = times[times.size - 1] + wait
  if now < end and not @open.has(tile) { end } else { none }
}

fn Loader.plan<n>(edit self, map: TileMap<Int, n>, query: Query) -> Plan<n> {
  useful = @useful(map, query)
  var plan = Plan { cancel: @open.keys().filter(tile => not useful.has(tile)) }
  @open.retain(tile => useful.has(tile))
  for tile in useful {
    if @open.size < query.limit and not @open.has(tile) and @wait_end(tile, query.now) is none {
      @open.add(tile)
      @fresh.add(tile)
      plan.start.push(tile)
    }
  }

  plan.ask_again_at = useful.filter_map(tile => @wait_end(tile, query.now)).min()
  plan
}

fn Loader.store<n>(edit self, edit map: TileMap<Int, n>, tile: Tile<n>) {
  map.put(tile, 0)
  @world.stored[tile] = 0
  @open.swap_remove(tile)
  @absent.swap_remove(tile)
  @failures.swap_remove(tile)
}

fn ask<n>(edit map: TileMap<Int, n>, query: Query) -> Plan<n> {
  map.plan(query.names, query.limit, query.depth, query.now)
}

fn check_plan<n>(
  edit loader: Loader<n>,
  edit map: TileMap<Int, n>,
  query: Query,
  edit rng: random.Rng,
) {
  expected = loader.plan(map, query)
  var smaller = copy map
  for tile in map.unneeded() {
    if rng.below(4) > 0 { smaller.remove(tile) }
  }

  var trimmed = copy map
  trimmed.trim(rng.below(map.size() + 1))

  plan = ask(edit map, query)
  expect plan.start == expected.start and plan.ask_again_at == expected.ask_again_at
  expect Set.of(plan.cancel) == Set.of(expected.cancel) and plan.cancel.size == expected.cancel.size
  expect ask(edit smaller, query) == plan and ask(edit trimmed, query) == plan

  for tile in plan.start {
    var arrived = copy map
    expect arrived.put(tile, 0) is none
    expect query.names.any(name => {
      arrived.cover(loader.views[name]).pieces.any(piece => piece.tile == tile)
    })
  }
}

// Answers requests in any order, while trimming to a budget, or else removing every unneeded tile.
// No tile may be answered twice, and there are only so many, so loading ends. An absence is only
// an answer if its request is fresh, so it wasn't yet open when reports were last forgotten.
fn check_loading_ends<n>(
  take map: TileMap<Int, n>,
  take not_fresh: Set<Tile<n>>,
  query: Query,
  budget: Int?,
  edit rng: random.Rng,
) {
  var answered = Set<Tile<n>>()
  loop {
    for tile in ask(edit map, query).cancel { not_fresh.swap_remove(tile) }
    open = map.open_requests()
    tile = rng.choice(open) else return
    (is_absent, is_fresh) = (rng.below(3) == 0, not not_fresh.swap_remove(tile))
    expect (is_absent and not is_fresh) or answered.add(tile)
    if is_absent { map.report_absent(tile) } else { map.put(tile, 0) }
    if budget is some(size) {
      map.trim(size)
    } else {
      for unneeded in map.unneeded() { map.remove(unneeded) }
    }
  }
}

fn random_query(edit rng: random.Rng, names: [Text], now: Int) -> Query {
  named = List.filled_by([0, 1, 2, 2, 3, 3, 4, 4][rng.below(8)], _ => names[rng.below(names.size)])
  Query {
    names: named,
    limit: [0, 1, 3, 8, 99][rng.below(5)],
    depth: [0, 1, 2, 99][rng.below(4)],
    now,
  }
}

fn compare<n>(empty: World<n>, reach: Int, seed: u64) {
  var loader = Loader { world: empty }, map = empty.to_map(), rng = random.new(seed), now = 0
  names: List<Text> = ["a", "b", "c"]
  for name in names {
    loader.views[name] = random_view(edit rng, empty, reach)
    map.set_view(name, loader.views[name])
  }

  for _ in 0..30 {
    // Time mostly goes forward.
    now += [0, 0, 1, 999, 1000, 2000, -1000][rng.below(7)]
    any_tile =
      empty.tile_over(near(edit rng, empty.center, reach), rng.below(empty.finest_level + 1))
    match rng.below(8) {
      0..=1 => loader.store(edit map, any_tile)
      2 => for tile in map.tiles().filter(_ => rng.below(3) == 0) {
        map.remove(tile)
        loader.world.stored.swap_remove(tile)
      }
      3 => {
        name = names[rng.below(3)]
        loader.views[name] = random_view(edit rng, empty, reach)
        map.set_view(name, loader.views[name])
      }
      else => for tile in loader.open.keys() {
        if rng.below(4) == 0 { loader.store(edit map, tile) }
      }
    }

    // From here on, there are only reports and a plan.
    looks = (loader.views.values().map(view => map.cover(view)), map.unneeded())
    for tile in loader.open.keys() + [any_tile] {
      match rng.below(6) {
        0 => {
          map.report_failure(tile, now)
          if loader.open.swap_remove(tile) { loader.failures.get_or_insert(tile, []).push(now) }
        }
        1 => {
          map.report_absent(tile)
          if loader.open.swap_remove(tile) and loader.fresh.has(tile) { loader.absent.add(tile) }
        }
        else => {}
      }
    }

    if rng.below(15) == 0 {
      map.forget_reports()
      loader.failures.clear()
      loader.absent.clear()
      loader.fresh.clear()
    }

    query = random_query(edit rng, names, now)
    check_plan(edit loader, edit map, query, edit rng)
    expect Set.of(map.open_requests()) == loader.open
      and map.open_requests().size == loader.open.size
    expect (loader.views.values().map(view => map.cover(view)), map.unneeded()) == looks
  }

  query = Query { names, limit: 1 + rng.below(6), depth: rng.below(4), now: Int.max_value() }
  not_fresh = loader.open.difference(loader.fresh)
  check_loading_ends(map, not_fresh, query, budget: none, edit rng)
  check_loading_ends(map, not_fresh, query, budget: rng.below(map.size() + 3), edit rng)
}

test "plans for a line agree with the model" (seed: u64) {
  compare(World { tile_size: [2], split: [2], finest_level: 4 }, 16, seed)
}

test "plans for a plane agree with the model" (seed: u64) {
  compare(World { tile_size: [1, 2], split: [2, 3], finest_level: 2 }, 4, seed)
}

fn compare_any_grid<n>(reach: Int, seed: u64) {
  var rng = random.new(seed)
  compare(random_world<n>(edit rng, reach), reach, seed)
}

test "plans for any line agree with the model, however deep and far out" (seed: u64) {
  compare_any_grid<1>(6, seed)
}

test "plans for any volume agree with the model, however deep and far out" (seed: u64) {
  compare_any_grid<3>(1, seed)
}
