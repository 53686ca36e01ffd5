// Works out, for an update, which open connections need a pin and which are stranded. The rest are
// "settled": the new table suits them, so there's nothing to do for them.

part of balancer

// What an update has decided for the open connections that it has seen so far.
type Handover {
  // Where each of the old machines is in the new list.
  new_positions: List<Int?>,
  draft: Draft,
  stranded: List<List<u8>> = [],
}

// Connections are taken in batches, a step at a time, so that their cache misses overlap.
const batch_size = 256

// An index in a batch takes just a byte, so a larger batch would need a wider type here.
type BatchIndex = u8

claim batch_size - 1 <= BatchIndex.max_value()

// How many connections ahead to ask for, since they may be anywhere in the caller's memory.
const prefetch_distance = 24

fn Handover.of(open: [[u8]], before: Balancer, next: SlotTable, moved_slots: [Int]) -> Handover {
  proved require next.size == before.slots.size
  proved require every slot in moved_slots { 0 <= slot < next.size }
  proved require every slot in 0..next.size {
    if before.slots.changes_hands(slot, next) { moved_slots.has(slot) }
  }

  claim result.covers(open, before, next)

  var moved = BitSet.new()
  for i, slot in reverse moved_slots {  // The highest is first, so it grows once.
    invariant every added in moved_slots[i..] { moved.has(added) }

    moved.add(slot)
  }

  var handover = Handover {
    new_positions: roster.positions_in(before.slots.machines, next.machines),
    draft: Draft.new(next.machines.size),
  }

  var hashes = [u64(0); batch_size], unsettled = [BatchIndex(0); batch_size]
  for start in 0..open.size by batch_size {
    // The earlier batches have just the pins and the stranded connections that they should.
    invariant handover.covers(open[..start], before, next)

    batch = open[start..].first_items(batch_size)
    hash_batch(open[start..], edit hashes)
    count = before.find_unsettled(batch, hashes, next, moved, edit unsettled)
    for i in unsettled[..count] { before.pins.prefetch(batch[i].size, hashes[i]) }
    handover.add_batch(proof_only(open[..start]), batch, hashes, unsettled[..count], before, next)
  }

  handover
}

// Hashes the first batch of these connections.
inline fn hash_batch(rest: [[u8]], edit hashes: [u64; batch_size]) {
  claim every i in 0..min(rest.size, batch_size) { hashes[i] == true_hash(rest[i]) }

  for i, connection in rest.first_items(batch_size) {
    if rest.get(i + prefetch_distance) is some(later) {
      later.prefetch(0)
      later.prefetch(later.size - 1)
    }

    hashes[i] = hash_of(connection)
  }
}

// Most connections have no pin and a slot that hasn't moved, and there's nothing to do for those.
// This lists the rest and counts them, without a branch, which would be hard to predict.
inline fn Balancer.find_unsettled(
  self,
  batch: [[u8]],
  hashes: [u64; batch_size],
  next: SlotTable,
  moved: BitSet,
  edit unsettled: [BatchIndex; batch_size],
) -> Size {
  proved require are_hashes_of(hashes, batch), next.size == @slots.size
  proved require every slot in 0..next.size {
    if @slots.changes_hands(slot, next) { moved.has(slot) }
  }

  claim result <= batch.size and @skips_only_settled(unsettled[..result], batch, next)

  var count = 0
  for i, connection in batch {
    invariant 0 <= count <= i and @skips_only_settled(unsettled[..count], batch[..i], next)

    might_be_pinned = @pins.might_have(connection.size, hashes[i])
    has_moved = moved.has(next.slot_of_hash(hashes[i]))
    proof if not might_be_pinned and not has_moved { stays_settled(self, connection, next) }
    unsettled[count] = BatchIndex(i)
    count += Int(might_be_pinned | has_moved)
  }

  count
}

inline fn Handover.add_batch(
  edit self,
  seen: ProofOnly<List<[u8]>>,
  batch: [[u8]],
  hashes: [u64; batch_size],
  unsettled: [BatchIndex],
  before: Balancer,
  next: SlotTable,
) {
  proved require @covers(seen, before, next), seen.size + batch.size <= ledger.max_pins
  proved require are_hashes_of(hashes, batch), before.skips_only_settled(unsettled, batch, next)

  claim @covers(seen + batch, before, next)

  for done, i in unsettled {
    // It has dealt with the batch up to the last connection that was picked.
    invariant @covers(seen + batch[..after(unsettled, done)], before, next)

    spec earlier = seen + batch[..i]
    proof skip_settled(self, seen, batch, after(unsettled, done), i, before, next)
    connection = batch[i]
    if connection.size == ipv4_size {
      @add(proof_only(earlier), connection[..ipv4_size], hashes[i], before, next)
    } else if connection.size == ipv6_size {
      @add(proof_only(earlier), connection[..ipv6_size], hashes[i], before, next)
    } else {
      @add(proof_only(earlier), connection, hashes[i], before, next)
    }
  }

  proof skip_settled(self, seen, batch, after(unsettled, unsettled.size), batch.size, before, next)
}

// Keeps a connection on its machine, with a pin only if it needs one.
inline fn Handover.add(
  edit self,
  seen: ProofOnly<List<[u8]>>,
  connection: [u8],
  hash: u64,
  before: Balancer,
  next: SlotTable,
) {
  proved require @covers(seen, before, next), seen.size < ledger.max_pins
  proved require hash == true_hash(connection)

  claim @covers(seen + [connection], before, next)

  proof fate_by_positions(before, connection, next, @new_positions)
  old_position = before.position_by_hash(connection, hash) else return
  match @new_positions[old_position] {
    some(position) => {
      if next.owner_position(next.slot_of_hash(hash)) != position {
        @draft.add(connection, hash, position)
      }
    }
    none => @stranded.push(connection)
  }
}
