// Clusters for the other tests to use.
import random { Rng }

import ./roster { Machine }

pub fn cluster(members: [(Str, u32)]) -> List<Machine> {
  members.map(((name, weight)) => Machine { name, weight })
}

// With so few names, two generated clusters usually have some machines in common.
pub type Board = banana | beagle | odroid | pi | rock | zero

// Makes a valid cluster from generated values, by keeping each board's last weight.
pub fn of_boards(members: [(Board, u32)]) -> List<Machine> {
  Map.of(members, member => member).map((board, weight) => Machine { name: board.name, weight })
}

pub fn board_names(count: Size) -> List<Text> { List.filled_by(count, i => "board{i}") }

// About a quarter of the names are missing. The rest have any weight up to `max_weight`, so some
// are draining.
pub fn any_cluster(edit rng: Rng, names: [Text], max_weight: u32) -> List<Machine> {
  machines = names.map(name => Machine { name, weight: u32(rng.below(Int(max_weight) + 1)) })
  machines.filter(_ => rng.below(4) > 0)
}
