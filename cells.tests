import random

// Pins would still be found if cells shared ranks, but most would be in the Map, and slower.
test "each cell in use has a rank of its own, and few hashes share a cell" {
  var rng = random.new(1)
  hashes = List.filled_by(each(1, 2, 3, 1000), _ => u32(rng.below(1 << 32)))
  cells = Cells.of([hashes[..1], hashes[1..]])
  cell_count = u32(32 * cells.blocks.size)
  expect hashes.size * cells_per_hash <= cell_count <= 2 * hashes.size * cells_per_hash

  in_use = Set.of(hashes.map(hash => hash % cell_count))
  ranks = in_use.keys().filter_map(cell => cells.rank(cell))
  expect ranks.sorted() == List.filled_by(in_use.size, rank => rank)
  expect cells.count() == in_use.size and in_use.size >= hashes.size * 95 / 100
  for cell in 0..cell_count { expect (cells.rank(cell) is not none) == in_use.has(cell) }
}

expect Cells.empty().rank(5) is none
