import ./clusters { cluster }
import ./roster

// Only one machine of each table has a weight, so every slot has the same story.
fn owned_by(owner: Str, others: [Str]) -> SlotTable {
  SlotTable.new(cluster([(owner, 1)] + others.map(name => (name, u32(0)))), 5)
}

fn changed(holds: Holds, before: SlotTable, next: SlotTable, now: u64, horizon: u64) -> Holds {
  new_positions = roster.positions_in(before.machines, next.machines)
  holds.after_change(before, next, new_positions, now, horizon)
}

const rock = owned_by("rock", [])
const zero = owned_by("zero", ["rock"])
const pi = owned_by("pi", ["rock", "zero"])

test "a slot is held for its old machine until the change is no longer recent" {
  var holds = changed(Holds.empty(), rock, zero, 10, 0)
  holds.sweep(10)
  expect holds.get(each(0..5), 10) == Hold { position: 0, since: 10 }
  expect holds.has_any_for(0, 10) and not holds.has_any_for(1, 10)
  expect holds.get(0, 11) is none and not holds.has_any_for(0, 11)

  holds.sweep(11)
  expect holds.is_empty()
}

test "a second change keeps a hold and its time, unless it has lapsed" {
  holds = changed(Holds.empty(), rock, zero, 10, 0)
  expect changed(holds, zero, pi, 20, 10).get(0, 10) == Hold { position: 1, since: 10 }
  expect changed(holds, zero, pi, 20, 11).get(0, 11) == Hold { position: 2, since: 20 }
}

test "a hold ends when its machine is left out, or gets the slot back" {
  holds = changed(Holds.empty(), rock, zero, 10, 0)
  expect changed(holds, zero, owned_by("pi", ["zero"]), 20, 0).is_empty()
  expect changed(holds, zero, rock, 20, 0).is_empty()
}

test "a slot that had no owner isn't held" {
  expect changed(Holds.empty(), SlotTable.new([], 5), rock, 10, 0).is_empty()
}
