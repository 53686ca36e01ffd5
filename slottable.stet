// Shares connections among unequal machines through a flat table of slots. A SlotTable chooses the
// machine for a new connection. A Balancer holds one, and keeps open connections where they are
// when machines come and go. A LearningBalancer does that without being given a list of them.

pub module

must not panic

import ./balancer
import ./learning
import ./lookup
import ./roster
import ./shares

pub type SlotCount = shares.SlotCount

pub type Machine = roster.Machine
pub type SlotTable = lookup.SlotTable
pub type Balancer = balancer.Balancer
pub type Change = balancer.Change
pub type LearningBalancer = learning.LearningBalancer
pub type TableChange = learning.TableChange

pub type DuplicateName = roster.DuplicateName
pub type InvalidSize = lookup.InvalidSize

pub const default_size = lookup.default_size
pub const max_machines = roster.max_machines

// This is only for the claims about a LearningBalancer.
pub type Visit = learning.Visit
