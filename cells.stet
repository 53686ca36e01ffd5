// A bit for each of a group's cells. A hash picks a cell, and those in use are numbered from 0 by
// counting the bits before them. That number is the cell's rank.

// There are at least this many cells for each hash, and under twice as many.
const cells_per_hash = 16

// A hash of 32 bits can't reach more blocks than this.
const max_blocks = 1 << 27

// The number of `blocks` is a power of two, or 0.
pub type Cells { blocks: List<Block> = [] }
  claim @blocks.size <= max_blocks
  claim every block in @blocks { block.used_after() <= count_in(@blocks) }

// This has a bit for each of 32 cells, and the number of cells in use in earlier blocks.
type Block { used: u32 = 0, used_before: u32 = 0 }

inline fn Block.used_after(self) -> Int { Int(@used_before) + @used.count_ones() }

fn count_in(blocks: [Block]) -> Size {
  last = blocks.last() else return 0
  last.used_after()
}

pub fn Cells.empty() -> Cells {
  claim result.count() == 0

  Cells {}
}

// Returns cells of which just those that these hashes pick are in use.
pub fn Cells.of(pages: [[u32]]) -> Cells {
  proved require pages.sum(page => page.size) <= Int.max_value() / cells_per_hash

  claim every page in pages {
    every hash in page { result.rank_of(hash) is not none }
  }

  cell_count = max(pages.sum(page => page.size), 1) * cells_per_hash
  block_count = min(1 << ((cell_count - 1) / 32).bit_width(), max_blocks)
  var blocks = List.filled(block_count, Block {})
  for done, page in pages {
    invariant blocks.size == block_count
    invariant every earlier in pages[..done] {
      every hash in earlier { is_used(blocks, hash) }
    }

    use_all(edit blocks, page)
  }

  number(edit blocks)
  Cells { blocks }
}

inline fn use_all(edit blocks: [Block], hashes: [u32]) {
  proved require blocks.size > 0

  claim every hash in hashes { is_used(blocks, hash) }
  claim every hash: u32 {
    if is_used(old blocks, hash) { is_used(blocks, hash) }
  }

  spec start = blocks
  for done, hash in hashes {
    invariant every earlier in hashes[..done] { is_used(blocks, earlier) }
    invariant every other: u32 {
      if is_used(start, other) { is_used(blocks, other) }
    }

    use_cell(edit blocks, hash)
  }
}

inline fn use_cell(edit blocks: [Block], hash: u32) {
  proved require blocks.size > 0

  claim is_used(blocks, hash)
  claim every other: u32 {
    if is_used(old blocks, other) { is_used(blocks, other) }
  }

  blocks[block_of(hash, blocks.size)].used |= u32(1) << Int(hash & 31)
}

inline fn number(edit blocks: [Block]) {
  proved require blocks.size <= max_blocks

  claim every i, block in blocks { block.used == (old blocks)[i].used }
  claim every block in blocks { block.used_after() <= count_in(blocks) }

  var count = 0
  for done, edit block in blocks {
    invariant 0 <= count <= 32 * done and count == count_in(blocks[..done])
    invariant every earlier in blocks[..done] { earlier.used_after() <= count }

    block.used_before = u32(count)
    count += block.used.count_ones()
  }
}

// This uses the hash's low bits. The high ones choose the slot, and pins crowd into a few slots.
inline fn block_of(hash: u32, block_count: Size) -> Int { Int(hash >> 5) & (block_count - 1) }

// Returns how many cells are in use.
pub fn Cells.count(self) -> Size {
  claim result <= 1 << 33

  count_in(@blocks)
}

// The rank of a cell that isn't in use means nothing, but is harmless to prefetch. This isn't an
// optional so that an update can read either field without a branch, which it couldn't predict.
pub data Cell { is_used: Bool, rank: Int }

// Returns the cell that a hash picks. A block's ranks are in order from its highest cell down.
pub inline fn Cells.locate(self, hash: u32) -> Cell {
  claim -1 <= result.rank <= 1 << 33
  claim @rank_of(hash) == if result.is_used { result.rank } else { none }

  block = @blocks.get(block_of(hash, @blocks.size)) else return Cell { is_used: false, rank: 0 }
  from_cell = block.used >> Int(hash & 31)
  Cell { is_used: (from_cell & 1) != 0, rank: Int(block.used_before) + from_cell.count_ones() - 1 }
}

pub inline fn Cells.rank(self, hash: u32) -> Int? {
  claim result == @rank_of(hash)

  cell = @locate(hash)
  if cell.is_used { cell.rank } else { none }
}

pub spec fn Cells.rank_of(self, hash: u32) -> Int? {
  opaque

  claim if result is some(rank) { 0 <= rank < @count() }

  if not is_used(@blocks, hash) { return none }
  block = @blocks[block_of(hash, @blocks.size)]
  proof shift_drops_bits(block.used, Int(hash & 31))
  block.used_before + (block.used >> Int(hash & 31)).count_ones() - 1
}

spec fn is_used(blocks: [Block], hash: u32) -> Bool {
  blocks.get(block_of(hash, blocks.size)) is some(block) and has_bit32(block.used, Int(hash & 31))
}

proof fn shift_drops_bits(word: u32, shift: Int) {
  require 0 <= shift < 32

  claim (word >> shift).count_ones() <= word.count_ones() by bits
}
