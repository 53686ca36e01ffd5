// A number for each slot of a table, which is an index in a list that's kept elsewhere. A SlotTable
// uses it for its list of machines, and Holds for its list of distinct holds.

// An index takes one byte if they all fit in one, so that more of the table stays in the cache.
// These are two lists and not two cases so that the test of a slot also chooses between them.
pub type SlotIndexes { narrow: List<u8> = [], wide: List<u32> = [] }
  claim @wide.is_empty() or (@narrow.is_empty() and @wide.any(index => index > 255))

pub SlotIndexes is Equal

pub fn SlotIndexes.empty() -> SlotIndexes { SlotIndexes {} }

pub fn SlotIndexes.of(take indexes: List<u32>) -> SlotIndexes {
  claim result.list() == old indexes

  if (indexes.max() else 0) > 255 { return SlotIndexes { wide: indexes } }
  SlotIndexes { narrow: indexes.map(index => u8(index)) }
}

// Returns a slot's index, or none if there's no such slot.
pub inline fn SlotIndexes.get(self, slot: Int) -> Int? {
  claim result == @list().get(slot).map(index => Int(index))

  if @narrow.get(slot) is some(index) { return Int(index) }
  Int(try @wide.get(slot))
}

pub spec fn SlotIndexes.list(self) -> [u32] {
  if @wide.is_empty() { @narrow.map(index => u32(index)) } else { @wide }
}
