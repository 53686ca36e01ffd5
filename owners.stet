// The owner of each slot, as a position in a list of machines.

// An owner takes one byte if they all fit in one, so that more of the table stays in the cache.
// These are two lists and not two cases so that the test of an index also chooses between them.
pub type Owners { narrow: List<u8> = [], wide: List<u32> = [] }
  claim @wide.is_empty() or (@narrow.is_empty() and @wide.any(owner => owner > 255))

pub Owners is Equal

pub fn Owners.empty() -> Owners { Owners {} }

pub fn Owners.of(take positions: List<u32>) -> Owners {
  claim result.list() == old positions

  if (positions.max() else 0) > 255 { return Owners { wide: positions } }
  Owners { narrow: positions.map(position => u8(position)) }
}

// Returns a slot's owner, or none if there's no such slot.
pub inline fn Owners.get(self, slot: Int) -> Int? {
  claim result == @list().get(slot).map(owner => Int(owner))

  if @narrow.get(slot) is some(owner) { return Int(owner) }
  Int(try @wide.get(slot))
}

pub spec fn Owners.list(self) -> [u32] {
  if @wide.is_empty() { @narrow.map(owner => u32(owner)) } else { @wide }
}
