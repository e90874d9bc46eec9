// Keeps track of the tiles that have been asked for, and decides which to cancel and start.

import ./grid { Tile }

const first_wait_ms = 1000
const longest_wait_ms = 60_000

pub data Plan<n> {
  // The open requests that are no longer useful, in no particular order. They're now closed.
  cancel: List<Tile<n>> = [],
  // The tiles to ask for, most useful first. Their requests are now open.
  start: List<Tile<n>> = [],
  // The earliest time at which a useful tile's wait will end, or none if no such wait will.
  ask_again_at: Int? = none,
}

pub type PlanError = negative_limit | negative_depth | no_such_view(Text)

PlanError is Shown {
  fn text(self) -> Text {
    match self {
      :negative_limit => "the limit on open requests can't be negative"
      :negative_depth => "the preview depth can't be negative"
      :no_such_view(name) => "no view is registered as \"{name}\""
    }
  }
}

type Wait = Int where first_wait_ms <= it <= longest_wait_ms

// When a tile last failed, and how long it waits from then.
pub data Failure { at: Int, wait_ms: Wait }

pub type Requests<n> {
  pub readonly open: Set<Tile<n>>,
  pub readonly failures: Map<Tile<n>, Failure>,
  // The tiles that the server doesn't have.
  pub readonly absent: Set<Tile<n>>,
}

pub fn Requests.new() -> Requests<n> { Requests { open: Set(), failures: Map(), absent: Set() } }

// Cancels the requests that aren't useful, and then starts useful tiles, in order, up to the limit.
pub fn Requests.plan(edit self, useful: Set<Tile<n>>, limit: Int, now: Int) -> Plan<n> {
  cancel = @open.keys().filter(tile => not useful.has(tile))
  for tile in cancel { @open.swap_remove(tile) }

  var plan = Plan { cancel }
  for tile in useful.keys() {
    if @open.has(tile) { continue }
    if @failures.get(tile) is some(failure) and now < i128(failure.at) + failure.wait_ms {
      // No caller's time ever reaches the end of a wait that's beyond the range of an Int.
      end = failure.at.checked_add(failure.wait_ms) else continue
      plan.ask_again_at = min(plan.ask_again_at else end, end)
    } else if @open.size < limit {
      @open.add(tile)
      plan.start.push(tile)
    }
  }

  plan
}

pub fn Requests.arrive(edit self, tile: Tile<n>) {
  @open.swap_remove(tile)
  @failures.swap_remove(tile)
  @absent.swap_remove(tile)
}

pub fn Requests.report_failure(edit self, tile: Tile<n>, at: Int) {
  if not @open.swap_remove(tile) { return }
  wait_ms = match @failures.get(tile) {
    some(last) => min(2 * last.wait_ms, longest_wait_ms)
    none => first_wait_ms
  }

  @failures[tile] = Failure { at, wait_ms }
}

pub fn Requests.report_absent(edit self, tile: Tile<n>) {
  if @open.swap_remove(tile) { @absent.add(tile) }
}

pub fn Requests.forget_reports(edit self) {
  @failures.clear()
  @absent.clear()
}
