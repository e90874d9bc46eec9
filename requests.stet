// Keeps track of the tiles that have been asked for, and decides which to cancel and start.

import ./grid { Tile }

pub data Plan<n> {
  // The open requests that are no longer useful, in no particular order. They're now closed.
  cancel: List<Tile<n>> = [],
  // The tiles to ask for, most useful first. Their requests are now open.
  start: List<Tile<n>> = [],
}

pub type PlanError = negative_limit | negative_depth | no_such_view(Text)

PlanError is Shown {
  fn text(self) -> Text {
    match self {
      :negative_limit => "the limit on open requests can't be negative"
      :negative_depth => "the preview depth can't be negative"
      :no_such_view(name) => "no view is registered as \"{name}\""
    }
  }
}

pub type Requests<n> { pub readonly open: Set<Tile<n>> }

pub fn Requests.new() -> Requests<n> { Requests { open: Set() } }

// Cancels the requests that aren't useful, and then starts useful tiles, in order, up to the limit.
pub fn Requests.plan(edit self, useful: Set<Tile<n>>, limit: Int) -> Plan<n> {
  cancel = @open.keys().filter(tile => not useful.has(tile))
  for tile in cancel { @open.swap_remove(tile) }

  idle = useful.keys().filter(tile => not @open.has(tile))
  start = copy idle.first_items(max(limit - @open.size, 0))
  @open.extend(start)
  Plan { cancel, start }
}

pub fn Requests.arrive(edit self, tile: Tile<n>) { @open.swap_remove(tile) }
