// Keeps track of the tiles that have been asked for, and decides which to cancel and start.

import ./grid { Tile }

const first_wait_ms = 1000
const longest_wait_ms = 60_000

pub data Plan<n> {
  // The open requests that are no longer useful, in no particular order. They're now closed.
  cancel: List<Tile<n>> = [],
  // The tiles to ask for, most useful first. Their requests are now open.
  start: List<Tile<n>> = [],
  // The earliest time at which a useful tile's wait will end, or none if no such wait will.
  ask_again_at: Int? = none,
}

pub type PlanError = negative_limit | negative_depth | no_such_view(Text)

PlanError is Shown {
  fn text(self) -> Text {
    match self {
      :negative_limit => "the limit on open requests can't be negative"
      :negative_depth => "the preview depth can't be negative"
      :no_such_view(name) => "no view is registered as \"{name}\""
    }
  }
}

type Wait = Int where first_wait_ms <= it <= longest_wait_ms

// When a tile last failed, and how long it waits from then.
pub data Failure { at: Int, wait_ms: Wait }

// An open request is fresh until reports are next forgotten. After that the server's answer may be
// out of date. Each keeps a count and not a flag, so that forgetting needn't go through them all.
pub data Request { forgettings_before: Int }

pub type Requests<n> {
  pub readonly open: Map<Tile<n>, Request>,
  pub readonly failures: Map<Tile<n>, Failure>,
  // The tiles that the server doesn't have.
  pub readonly absent: Set<Tile<n>>,
  // The number of times that reports have been forgotten.
  forgettings: Int,
}
  claim every _, request in @open { request.forgettings_before <= @forgettings }

pub fn Requests.new() -> Requests<n> {
  Requests { open: Map(), failures: Map(), absent: Set(), forgettings: 0 }
}

// Cancels the requests that aren't useful, and then starts useful tiles, in order, up to the limit.
pub fn Requests.plan(edit self, useful: Set<Tile<n>>, limit: Int, now: Int) -> Plan<n> {
  claim every tile: Tile<n> {
    result.cancel.has(tile) == ((old @open).has(tile) and not useful.has(tile))
  }

  claim every tile in result.start { useful.has(tile) and (old self).is_ready(tile, now) }
  claim @follows(old self, result, limit)
  claim @open.size >= limit or every tile in useful { not @is_ready(tile, now) }
  claim every tile in useful { @is_asked_in_time(tile, now, result.ask_again_at) }
  claim if result.ask_again_at is some(time) {
    any tile in useful { @wait_end(tile, now) == time }
  }

  cancel = @open.keys().filter(tile => not useful.has(tile))
  for done, tile in cancel {
    invariant every other: Tile<n> {
      @open.get(other) == if cancel[..done].has(other) { none } else { (old @open).get(other) }
    }

    @open.swap_remove(tile)
  }

  var plan = Plan { cancel }
  tiles = useful.keys()
  for done, tile in tiles {
    invariant every other: Tile<n> {
      @open.has(other) == (plan.start.has(other) or ((old @open).has(other) and useful.has(other)))
    }

    invariant every other, request in @open {
      if plan.start.has(other) { @is_fresh(other) } else { (old @open).get(other) == request }
    }

    invariant every started in plan.start {
      useful.has(started) and (old self).is_ready(started, now)
    }

    invariant plan.start.all_distinct(started => started)
    invariant plan.start.is_empty() or @open.size <= limit
    invariant @open.size >= limit or every passed in tiles[..done] { not @is_ready(passed, now) }
    invariant every passed in tiles[..done] { @is_asked_in_time(passed, now, plan.ask_again_at) }
    invariant if plan.ask_again_at is some(time) {
      any other in useful { @wait_end(other, now) == time }
    }

    if @open.has(tile) { continue }
    if @failures.get(tile) is some(failure) and now < i128(failure.at) + failure.wait_ms {
      // No caller's time ever reaches the end of a wait that's beyond the range of an Int.
      end = failure.at.checked_add(failure.wait_ms) else continue
      plan.ask_again_at = min(plan.ask_again_at else end, end)
    } else if @open.size < limit {
      @open[tile] = Request { forgettings_before: @forgettings }
      plan.start.push(tile)
    }
  }

  plan
}

pub fn Requests.arrive(edit self, tile: Tile<n>) {
  @open.swap_remove(tile)
  @failures.swap_remove(tile)
  @absent.swap_remove(tile)
}

pub fn Requests.report_failure(edit self, tile: Tile<n>, at: Int) {
  if @open.swap_remove(tile) is none { return }
  wait_ms = match @failures.get(tile) {
    some(last) => min(2 * last.wait_ms, longest_wait_ms)
    none => first_wait_ms
  }

  @failures[tile] = Failure { at, wait_ms }
}

pub fn Requests.report_absent(edit self, tile: Tile<n>) {
  request = @open.swap_remove(tile) else return
  is_fresh = request.forgettings_before == @forgettings
  if is_fresh { @absent.add(tile) }
}

pub fn Requests.forget_reports(edit self) {
  @failures.clear()
  @absent.clear()
  @forgettings += 1
}

// The claims are written in terms of these definitions.

// When a tile's wait will end, which may be beyond any Int, or none if it isn't waiting.
pub spec fn Requests.wait_end(self, tile: Tile<n>, now: Int) -> Int? {
  last = try @failures.get(tile)
  if now < last.at + last.wait_ms and not @open.has(tile) { last.at + last.wait_ms } else { none }
}

// Whether a tile has an open request that was started after reports were last forgotten.
pub spec fn Requests.is_fresh(self, tile: Tile<n>) -> Bool {
  @open.get(tile) is some(request) and request.forgettings_before == @forgettings
}

// Whether a tile is neither open nor waiting.
pub spec fn Requests.is_ready(self, tile: Tile<n>, now: Int) -> Bool {
  not @open.has(tile) and @wait_end(tile, now) is none
}

// Whether a caller who asks again at `time` isn't late for the end of a tile's wait.
pub spec fn Requests.is_asked_in_time(self, tile: Tile<n>, now: Int, time: Int?) -> Bool {
  if @wait_end(tile, now) is some(end) and end <= Int.max_value() {
    time is some(asked) and asked <= end
  }
}

// Whether a plan closed and opened just the requests that it lists, and kept to a limit.
pub spec fn Requests.follows(self, before: Requests<n>, plan: Plan<n>, limit: Int) -> Bool {
  identical(@failures, before.failures)
    and identical(@absent, before.absent)
    and plan.cancel.all_distinct(tile => tile)
    and plan.start.all_distinct(tile => tile)
    and (plan.start.is_empty() or @open.size <= limit)
    and every tile: Tile<n> {
      @open.has(tile)
          == (plan.start.has(tile) or (before.open.has(tile) and not plan.cancel.has(tile)))
        and @is_fresh(tile)
          == (plan.start.has(tile) or (before.is_fresh(tile) and not plan.cancel.has(tile)))
    }
}

pub spec fn Requests.knows_nothing_of(self, tile: Tile<n>) -> Bool {
  not @open.has(tile) and not @failures.has(tile) and not @absent.has(tile)
}

pub spec fn Requests.differs_only_at(self, before: Requests<n>, tile: Tile<n>) -> Bool {
  every other: Tile<n> {
    other == tile
      or (@open.has(other) == before.open.has(other)
        and @is_fresh(other) == before.is_fresh(other)
        and @failures.get(other) == before.failures.get(other)
        and @absent.has(other) == before.absent.has(other))
  }
}
