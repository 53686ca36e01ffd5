// Clusters for the other tests to use.
import ./roster { Machine }

pub fn cluster(members: [(Str, u32)]) -> List<Machine> {
  members.map(((name, weight)) => Machine { name, weight })
}

// With so few names, two generated clusters usually have some machines in common.
pub type Board = banana | beagle | odroid | pi | rock | zero

// Makes a valid cluster from generated values, by keeping each board's last weight.
pub fn of_boards(members: [(Board, u32)]) -> List<Machine> {
  Map.of(members, member => member).map((board, weight) => Machine { name: board.name, weight })
}
