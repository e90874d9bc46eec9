// The order in which the entries of a Map were stored. An entry is known by its slot, which is its
// position in the Map. The slots are linked from oldest to newest, so any change is a few steps.

data Link { older: Size? = none, newer: Size? = none }

data Ends { oldest: Size? = none, newest: Size? = none }

// Only proofs have these. A slot's stamp counts the entries that were stored before its own.
spec data Stamps { by_slot: List<Int>, next: Int }

pub type Ages { links: List<Link>, ends: Ends, stamps: ProofOnly<Stamps> }
  claim @stamps.by_slot.size == @links.size and are_valid(@stamps)
  claim are_neighbors(@stamps, none, @ends.oldest) and are_neighbors(@stamps, @ends.newest, none)
  claim every slot, link in @links {
    are_neighbors(@stamps, link.older, slot) and are_neighbors(@stamps, slot, link.newer)
  }

pub fn Ages.new() -> Ages {
  Ages { links: [], ends: Ends {}, stamps: proof_only(Stamps { by_slot: [], next: 0 }) }
}

pub fn Ages.size(self) -> Size { @links.size }

pub fn Ages.oldest(self) -> Size? { @ends.oldest }

// Returns the slot that was stored next after this one.
pub fn Ages.next(self, slot: Size) -> Size? {
  require slot < @size()

  @links[slot].newer
}

// Adds a slot at the end, as the newest.
pub fn Ages.push(edit self) {
  claim @size() == (old self).size() + 1 and @renews(old self, (old self).size())

  slot = @size()
  @links.push(Link {})
  join(edit @links, edit @ends, @ends.newest, slot)
  @ends.newest = slot
  @stamps = proof_only(Stamps { by_slot: @stamps.by_slot + [@stamps.next], next: @stamps.next + 1 })
}

// Makes a slot the newest.
pub fn Ages.renew(edit self, slot: Size) {
  require slot < @size()

  claim @size() == (old self).size() and @renews(old self, slot)

  link = @links[slot]
  join(edit @links, edit @ends, link.older, link.newer)
  join(edit @links, edit @ends, @ends.newest, slot)
  join(edit @links, edit @ends, slot, none)
  @stamps = proof_only(
    Stamps { by_slot: with_stamp(@stamps.by_slot, slot, @stamps.next), next: @stamps.next + 1 }
  )
}

// Removes an entry and moves the last one into its slot, as a Map does. That one keeps its age.
pub fn Ages.swap_remove(edit self, slot: Size) {
  require slot < @size()

  claim @size() == (old self).size() - 1
  claim every other in 0..@size() {
    @stamp(other) == (old self).stamp(if other == slot { @size() } else { other })
  }

  link = @links[slot]
  join(edit @links, edit @ends, link.older, link.newer)
  last = @links.size - 1
  if slot != last {
    moved = @links[last]
    join(edit @links, edit @ends, moved.older, slot)
    join(edit @links, edit @ends, slot, moved.newer)
  }

  @links.truncate(last)
  @stamps = proof_only(
    Stamps { ..@stamps, by_slot: with_stamp(@stamps.by_slot, slot, @stamps.by_slot[last])[..last] }
  )
}

// Makes two slots neighbors. None stands for an end of the order.
fn join(edit links: List<Link>, edit ends: Ends, older: Size?, newer: Size?) {
  proved require if older is some(slot) { slot < links.size }
  proved require if newer is some(slot) { slot < links.size }

  if older is some(slot) { links[slot].newer = newer } else { ends.oldest = newer }
  if newer is some(slot) { links[slot].older = older } else { ends.newest = older }
}

// The claims are written in terms of these definitions.

// A number that's greater for an entry that was stored later.
pub spec fn Ages.stamp(self, slot: Int) -> Int {
  require 0 <= slot < @size()

  @stamps.by_slot[slot]
}

// A number that's greater than every stamp.
spec fn Ages.next_stamp(self) -> Int { @stamps.next }

pub spec fn Ages.stamp_or_next(self, slot: Size?) -> Int {
  if slot is some(at) and at < @size() { @stamp(at) } else { @next_stamp() }
}

// The number of entries that are older than a slot's. None stands for the end of the order.
pub spec fn Ages.count_before(self, slot: Size?) -> Int {
  @stamps.by_slot.count(stamp => stamp < @stamp_or_next(slot))
}

// Whether a slot has become the newest, and the others have kept their ages.
pub spec fn Ages.renews(self, before: Ages, slot: Int) -> Bool {
  0 <= slot < @size() and every other in 0..@size() {
    other == slot
      or (other < before.size()
        and @stamp(other) == before.stamp(other)
        and @stamp(other) < @stamp(slot))
  }
}

spec fn are_valid(stamps: Stamps) -> Bool {
  every slot, stamp in stamps.by_slot {
    stamp < stamps.next and every other in 0..slot { stamps.by_slot[other] != stamp }
  }
}

// Whether one slot comes right before another. None stands for an end of the order.
spec fn are_neighbors(stamps: Stamps, older: Int?, newer: Int?) -> Bool {
  by_slot = stamps.by_slot
  (if older is some(a) { 0 <= a < by_slot.size })
    and (if newer is some(b) { 0 <= b < by_slot.size })
    and (if older is some(a) and newer is some(b) { by_slot[a] < by_slot[b] })
    and every stamp in by_slot {
      (older is some(a) and stamp <= by_slot[a]) or (newer is some(b) and by_slot[b] <= stamp)
    }
}

spec fn with_stamp(by_slot: [Int], slot: Int, stamp: Int) -> List<Int> {
  require 0 <= slot < by_slot.size

  claim result.size == by_slot.size
  claim every other in 0..by_slot.size {
    result[other] == if other == slot { stamp } else { by_slot[other] }
  }

  by_slot[..slot] + [stamp] + by_slot[slot + 1..]
}
