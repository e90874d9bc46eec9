// The order in which the entries of a Map were stored. An entry is known by its slot, which is its
// position in the Map. The slots are linked from oldest to newest, so any change is a few steps.

data Link { older: Size? = none, newer: Size? = none }

data Ends { oldest: Size? = none, newest: Size? = none }

pub type Ages { links: List<Link>, ends: Ends }

pub fn Ages.new() -> Ages { Ages { links: [], ends: Ends {} } }

pub fn Ages.size(self) -> Size { @links.size }

pub fn Ages.oldest(self) -> Size? { @ends.oldest }

// Returns the slot that was stored next after this one.
pub fn Ages.next(self, slot: Size) -> Size? {
  require slot < @size()

  @links[slot].newer
}

// Adds a slot at the end, as the newest.
pub fn Ages.push(edit self) {
  slot = @size()
  @links.push(Link {})
  join(edit @links, edit @ends, @ends.newest, slot)
  @ends.newest = slot
}

// Makes a slot the newest.
pub fn Ages.renew(edit self, slot: Size) {
  require slot < @size()

  link = @links[slot]
  join(edit @links, edit @ends, link.older, link.newer)
  join(edit @links, edit @ends, @ends.newest, slot)
  join(edit @links, edit @ends, slot, none)
}

// Removes an entry and moves the last one into its slot, as a Map does. That one keeps its age.
pub fn Ages.swap_remove(edit self, slot: Size) {
  require slot < @size()

  link = @links[slot]
  join(edit @links, edit @ends, link.older, link.newer)
  last = @size() - 1
  if slot != last {
    moved = @links[last]
    join(edit @links, edit @ends, moved.older, slot)
    join(edit @links, edit @ends, slot, moved.newer)
  }

  @links.truncate(last)
}

// Makes two slots neighbors. None stands for an end of the order.
fn join(edit links: List<Link>, edit ends: Ends, older: Size?, newer: Size?) {
  if older is some(slot) { links[slot].newer = newer } else { ends.oldest = newer }
  if newer is some(slot) { links[slot].older = older } else { ends.newest = older }
}
