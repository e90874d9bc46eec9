// A map of tiles, keyed by zoom level and position, that covers any area with the best tiles on
// hand.

pub module

import ./area
import ./best { is_shown }
import ./cover
import ./cover_rules { have_right_sources, lists_missing, shows_best, stay_in_tiles, times_covered }
import ./covering { cover_view }
import ./grid
import ./requests { Requests }
import ./shown { add_shown_tiles }
import ./store { Store }
import ./urgency { is_most_urgent_first }
import ./useful { useful_tiles }
import ./worth { is_useful_to }

pub type Area<n> = area.Area<n>
pub type Tile<n> = grid.Tile<n>
pub type Grid<n> = grid.Grid<n>
pub type GridError = grid.GridError
pub type NoSuchLevel = grid.NoSuchLevel
pub type TooFarOut = grid.TooFarOut
pub type View<n> = cover.View<n>
pub type Cover<n> = cover.Cover<n>
pub type Piece<n> = cover.Piece<n>
pub type Source<n> = cover.Source<n>
pub type Plan<n> = requests.Plan<n>
pub type PlanError = requests.PlanError

pub data NegativeBudget {}

NegativeBudget is Shown {
  fn text(self) -> Text { "a budget of tiles can't be negative" }
}

// Holds a value of type T, such as a picture or a texture, for each tile of an n-dimensional grid
// that has arrived.
pub type TileMap<T: Owned, n> {
  internal readonly store: Store<T, n>,
  views: Map<Text, View<n>>,
  internal readonly requests: Requests<n>,
}
  claim every _, view in @views { @store.grid.has_level(view.level) }
  claim every tile, _ in @store.values { @requests.knows_nothing_of(tile) }

pub fn TileMap.new(take grid: Grid<n>) -> TileMap<T, n> {
  claim result.size() == 0 and identical(result.grid(), old grid)
  claim every tile: Tile<n> { result.get(tile) is none }
  claim every name: Text { result.view(name) is none }
  claim every tile: Tile<n> { result.requests.knows_nothing_of(tile) }

  TileMap { store: Store(grid), views: Map(), requests: Requests() }
}

pub fn TileMap.grid(self) -> read Grid<n> { @store.grid }

// Returns the number of stored tiles.
pub fn TileMap.size(self) -> Size {
  claim result == @tiles().size

  @store.values.size
}

// Returns the stored tiles, in no particular order.
pub fn TileMap.tiles(self) -> List<Tile<n>> {
  claim every tile: Tile<n> { result.has(tile) == @has(tile) }
  claim result.all_distinct(tile => tile)

  @store.values.keys()
}

pub fn TileMap.has(self, tile: Tile<n>) -> Bool {
  claim result == (@get(tile) is not none)

  @store.has(tile)
}

pub fn TileMap.get(self, tile: Tile<n>) -> read T? { @store.values.get(tile) }

// Stores a tile's value, and returns the one that it replaces. That closes the tile's request,
// and clears its failures and absence.
pub fn TileMap.put(edit self, tile: Tile<n>, take value: T) -> ignorable T? fails NoSuchLevel {
  claim fails == not @grid().has_level(tile.level)
  claim if fails { identical(self, old self) }
  claim if succeeds {
    identical(@get(tile), some(old value)) and identical(result, (old self).get(tile))
  }

  claim @differs_only_at(old self, tile)
  claim @requests.differs_only_at(old @requests, tile)
  claim if succeeds {
    every other: Tile<n> {
      if other != tile and @has(other) { @store.is_older(other, tile) }
    }
  }

  replaced = @store.put(tile, value)
  @requests.arrive(tile)
  replaced
}

// Removes a tile and returns its value, or returns none if it wasn't stored.
pub fn TileMap.remove(edit self, tile: Tile<n>) -> ignorable T? {
  claim not @has(tile) and identical(result, (old self).get(tile))
  claim @differs_only_at(old self, tile)
  claim identical(@requests, old @requests)

  @store.remove(tile)
}

// Returns which part of which tile to draw for each piece of a view, and the tiles worth fetching.
pub fn TileMap.cover(self, view: View<n>) -> Cover<n> fails NoSuchLevel {
  claim terminates
  claim fails == not @grid().has_level(view.level)
  claim if succeeds {
    every point: [Int; n] {
      times_covered(result.pieces, result.holes, point) == Int(view.area.holds(point))
    }
  }

  claim if succeeds { shows_best(result.pieces, result.holes, @store, view) }
  claim if succeeds { have_right_sources(result.pieces, @grid()) }
  claim if succeeds {
    stay_in_tiles(result.pieces, result.holes, @grid(), view.level)
  }

  claim if succeeds { lists_missing(result.fetch, @store, view) }
  claim if succeeds { result.fetch.all_distinct(tile => tile) }
  claim if succeeds { is_most_urgent_first(result.fetch, @store, view) }

  // Whatever the ranking, no piece shows a missing or misplaced tile, and no hole hides a stored
  // one.
  claim if succeeds {
    every piece in result.pieces {
      @has(piece.tile) and every point: [Int; n] {
        if piece.area.holds(point) { @grid().lies_in(point, piece.tile) }
      }
    }
  }

  claim if succeeds {
    every hole in result.holes {
      every point: [Int; n] {
        every tile: Tile<n> {
          if hole.holds(point) and @grid().lies_in(point, tile) { not @has(tile) }
        }
      }
    }
  }

  @store.grid.check_level(view.level)
  cover_view(@store, view)
}

// Registers a view, or moves the one that has this name. The tiles that it shows count as needed.
pub fn TileMap.set_view(edit self, name: Str, view: View<n>) fails NoSuchLevel {
  claim fails == not @grid().has_level(view.level)
  claim if succeeds { @view(name) == view } else { identical(self, old self) }
  claim @differs_only_in_view(old self, name)

  @store.grid.check_level(view.level)
  @views[name] = view
}

// Returns the view that's registered under a name.
pub fn TileMap.view(self, name: Str) -> View<n>? { @views.get(name) }

// Forgets a view and returns it, or returns none if no view has this name. Its tiles stay stored.
pub fn TileMap.remove_view(edit self, name: Str) -> ignorable View<n>? {
  claim @view(name) is none and result == (old self).view(name)
  claim @differs_only_in_view(old self, name)

  @views.swap_remove(name)
}

// Lists the stored tiles that no registered view shows, in no particular order. Any or all of them
// can be removed without changing those views. Ask again once the tiles or views have changed.
pub fn TileMap.unneeded(self) -> List<Tile<n>> {
  claim every tile: Tile<n> { result.has(tile) == (@has(tile) and not @is_needed(tile)) }

  claim result.all_distinct(tile => tile)
  claim terminates

  needed = @needed()
  @tiles().filter(tile => not needed.has(tile))
}

// Removes unneeded tiles, oldest first, until no more than `budget` tiles are stored, and returns
// them with their values in that order. A tile that a registered view shows is never removed, so
// the map stays over a budget that's too small for its views.
pub fn TileMap.trim(edit self, budget: Int) -> ignorable List<(Tile<n>, T)> fails NegativeBudget {
  spec before = old self

  claim terminates
  claim fails == (budget < 0)
  claim if fails or before.size() <= budget { identical(self, before) }
  claim identical(@grid(), before.grid())
    and identical(@views, before.views)
    and identical(@requests, before.requests)

  // It removes no more than it has to, and only stays over the budget if all the rest is needed.
  claim if succeeds {
    @size() == before.size() - result.size and @size() >= min(budget, before.size())
  }

  claim if succeeds and @size() > budget {
    every tile: Tile<n> {
      if @has(tile) { before.is_needed(tile) }
    }
  }

  // Each tile is either handed back once, with its value, or left as it was.
  claim if succeeds { result.all_distinct(removed => removed.0) }
  claim if succeeds {
    every removed in result {
      identical(before.get(removed.0), some(removed.1))
        and not @has(removed.0)
        and not before.is_needed(removed.0)
    }
  }

  claim if succeeds {
    every tile: Tile<n> {
      @keeps(before, tile) or any removed in result { removed.0 == tile }
    }
  }

  // They come oldest first, and no unneeded tile that's left is older.
  claim if succeeds {
    before.store.are_oldest_first(result.map(removed => removed.0))
  }

  claim if succeeds {
    every tile: Tile<n> {
      if @has(tile) and not before.is_needed(tile) {
        every removed in result { before.store.is_older(removed.0, tile) }
      }
    }
  }

  if budget < 0 { fail NegativeBudget {} }
  if @size() <= budget { return [] }
  oldest = @store.oldest(@size() - budget, kept: @needed())
  var trimmed = List<(Tile<n>, T)>()
  for done, tile in oldest {
    invariant identical(@grid(), before.grid())
      and identical(@views, before.views)
      and identical(@requests, before.requests)
    invariant trimmed.size == done and @size() == before.size() - done
    invariant every i, removed in trimmed {
      removed.0 == oldest[i]
        and identical(before.get(oldest[i]), some(removed.1))
        and not @has(oldest[i])
    }

    invariant every other: Tile<n> { oldest[..done].has(other) or @keeps(before, other) }

    trimmed.push((tile, @remove(tile) else never))
  }

  trimmed
}

fn TileMap.needed(self) -> Set<Tile<n>> {
  claim every tile: Tile<n> { result.has(tile) == @is_needed(tile) }

  var needed = Set<Tile<n>>()
  for _, view in @views {
    invariant every tile in needed {
      any _, other in @views { is_shown(@store, other, tile) }
    }

    invariant every name, other in @views {
      _rest.has(name) or every tile: Tile<n> {
        if is_shown(@store, other, tile) { needed.has(tile) }
      }
    }

    add_shown_tiles(edit needed, @store, view)
  }

  needed
}

// Returns the requests to cancel and the tiles to start, so as to load the named views, most
// important first. It starts tiles while fewer than `limit` requests are open. Where there's a
// hole, it first starts a preview that's `preview_depth` levels coarser. `now` is in milliseconds.
pub fn TileMap.plan(edit self, names: [Text], limit: Int, preview_depth: Int, now: Int) -> Plan<n>
    fails PlanError {
  spec before = old self

  claim terminates
  claim fails == (limit < 0 or preview_depth < 0 or any name in names { @view(name) is none })
  claim if fails { identical(self, before) }
  claim @differs_only_in_requests(before)
  claim if succeeds { @requests.follows(before.requests, result, limit) }
  claim if succeeds {
    every tile: Tile<n> {
      result.cancel.has(tile)
        == (before.requests.open.has(tile) and not before.is_useful(tile, names, preview_depth))
    }
  }

  claim if succeeds {
    every tile in result.start {
      before.is_useful(tile, names, preview_depth)
        and before.requests.is_ready(tile, now)
        and @grid().has_level(tile.level)
        and not @has(tile)
        and not @requests.absent.has(tile)
    }
  }

  claim if succeeds and @requests.open.size < limit {
    every tile: Tile<n> {
      if before.is_useful(tile, names, preview_depth) { not @requests.is_ready(tile, now) }
    }
  }

  claim if succeeds {
    every tile: Tile<n> {
      if before.is_useful(tile, names, preview_depth) {
        @requests.is_asked_in_time(tile, now, result.ask_again_at)
      }
    }
  }

  claim if succeeds and result.ask_again_at is some(time) {
    any tile: Tile<n> {
      before.is_useful(tile, names, preview_depth) and @requests.wait_end(tile, now) == time
    }
  }

  if limit < 0 { fail :negative_limit }
  if preview_depth < 0 { fail :negative_depth }
  named = names.map(name => @view(name) else fail PlanError.no_such_view(name))
  useful = useful_tiles(@store, @requests.absent, named, preview_depth)
  @requests.plan(useful, limit, now)
}

// Returns the tiles that were started and not yet answered or canceled, in no particular order.
pub fn TileMap.open_requests(self) -> List<Tile<n>> {
  claim every tile: Tile<n> { result.has(tile) == @requests.open.has(tile) }
  claim result.all_distinct(tile => tile)

  @requests.open.keys()
}

// Closes a request that failed at a time in milliseconds. The tile waits a second from then, and
// twice as long after each further failure, up to a minute. Does nothing if it has no open request.
pub fn TileMap.report_failure(edit self, tile: Tile<n>, at: Int) {
  claim @differs_only_in_requests(old self) and @requests.differs_only_at(old @requests, tile)
  claim not @requests.open.has(tile) and identical(@requests.absent, old @requests.absent)
  claim if (old @requests).open.has(tile) {
    @requests.failures.get(tile) is some(failure)
      and failure.at == at
      and failure.wait_ms == match (old @requests).failures.get(tile) {
        some(last) => min(2 * last.wait_ms, 60_000)
        none => 1000
      }
  } else {
    identical(self, old self)
  }

  @requests.report_failure(tile, at)
}

// Closes a request for a tile that the server doesn't have. Plans load a coarser one in its place.
// If the request was open when reports were forgotten, it's only closed, so the tile can be started
// again. Does nothing if it has no open request.
pub fn TileMap.report_absent(edit self, tile: Tile<n>) {
  claim @differs_only_in_requests(old self) and @requests.differs_only_at(old @requests, tile)
  claim not @requests.open.has(tile) and identical(@requests.failures, old @requests.failures)
  claim if (old @requests).is_fresh(tile) {
    @requests.absent.has(tile)
  } else {
    identical(@requests.absent, old @requests.absent)
  }

  claim if not (old @requests).open.has(tile) { identical(self, old self) }

  @requests.report_absent(tile)
}

// Forgets every failure and absence, as when the network is back or a recording has grown. Open
// requests stay open, but an absence that answers one of them won't be recorded.
pub fn TileMap.forget_reports(edit self) {
  claim @differs_only_in_requests(old self) and identical(@requests.open, old @requests.open)
  claim @requests.failures.is_empty() and @requests.absent.is_empty()
  claim every tile: Tile<n> { not @requests.is_fresh(tile) }

  @requests.forget_reports()
}

// The claims are written in terms of these definitions.

pub spec fn TileMap.differs_only_at(self, before: TileMap<T, n>, tile: Tile<n>) -> Bool {
  identical(@grid(), before.grid())
    and identical(@views, before.views)
    and every other: Tile<n> { other == tile or @keeps(before, other) }
}

// Whether a tile has the value and the age that it had, or still isn't stored.
pub spec fn TileMap.keeps(self, before: TileMap<T, n>, tile: Tile<n>) -> Bool {
  identical(@get(tile), before.get(tile)) and @store.stamp(tile) == before.store.stamp(tile)
}

pub spec fn TileMap.is_needed(self, tile: Tile<n>) -> Bool {
  any _, view in @views { is_shown(@store, view, tile) }
}

pub spec fn TileMap.differs_only_in_view(self, before: TileMap<T, n>, name: Str) -> Bool {
  identical(@store, before.store)
    and identical(@requests, before.requests)
    and every other: Text { other == name or @view(other) == before.view(other) }
}

// Whether the tiles and views are the same, which are all that `cover` and `unneeded` read.
pub spec fn TileMap.differs_only_in_requests(self, before: TileMap<T, n>) -> Bool {
  identical(@store, before.store) and identical(@views, before.views)
}

pub spec fn TileMap.is_useful(self, tile: Tile<n>, names: [Text], depth: Int) -> Bool {
  any name in names {
    @view(name) is some(view) and is_useful_to(@store, @requests.absent, view, depth, tile)
  }
}
