// The rules that every change to a map has to keep, worded for claims. None of this runs, and it
// shares nothing with the checks that do.

import ../placement { PlacementMap }
import ./partition { Leftover, Partition, Transfer }
import ./cluster { Disk, DiskId, DiskState }

pub spec fn is_up(disks: [Disk], id: Int) -> Bool { disks.get(id)?.is_down == false }

// Whether a home has had every write.
pub spec fn is_current(partition: Partition, home: DiskId) -> Bool {
  every lag in partition.behind { lag.disk != home }
}

pub spec fn has_current_copy(partition: Partition) -> Bool {
  any home in partition.homes { is_current(partition, home) }
}

pub spec fn has_readable_copy(disks: [Disk], partition: Partition) -> Bool {
  any home in partition.homes { is_current(partition, home) and is_up(disks, home) }
}

pub spec fn readable_copies(disks: [Disk], partition: Partition) -> [DiskId] {
  partition.homes.filter(home => is_current(partition, home) and is_up(disks, home))
}

// Either the partition can't be written at all, or each of its current copies is up.
pub spec fn writes_reach_current_copies(disks: [Disk], partition: Partition) -> Bool {
  not has_readable_copy(disks, partition)
    or every home in partition.homes { is_up(disks, home) or not is_current(partition, home) }
}

// A partition never ends up with too many copies, and none of its ids is yet to be given out.
pub spec fn is_within(partition: Partition, copies: Int, epoch: Int) -> Bool {
  partition.homes.size <= copies
    and (has_current_copy(partition) or partition.homes.size < copies)
    and (every leftover in partition.leftovers { leftover.id <= epoch })
    and (every lag in partition.behind { lag.id <= epoch })
    and if partition.move is some(move) {
      move.id <= epoch and (move.replaces is not none or partition.homes.size < copies)
    }
}

// Any move that's underway either was already, or was safe to start.
pub spec fn starts_only_safe_moves(before: PlacementMap, after: PlacementMap) -> Bool {
  after.ledger.partitions.size == before.ledger.partitions.size
    and every index, was in before.ledger.partitions {
      if after.ledger.partitions[index].move is some(move) {
        if was.move is some(earlier) {
          carries_on(before, after.ledger.partitions[index], earlier, move)
        } else {
          has_readable_copy(before.cluster.disks, was)
            and could_receive(before, move.to)
            and spares_the_rack(before, was, move)
        }
      }
    }
}

// A move keeps its destination. If it stops replacing a copy, that one is lost or in another rack.
spec fn carries_on(map: PlacementMap, now: Partition, earlier: Transfer, move: Transfer) -> Bool {
  disks = map.cluster.disks
  move.id == earlier.id
    and move.to == earlier.to
    and if move.replaces != earlier.replaces {
      move.replaces is none
        and earlier.replaces is some(from)
        and (not now.homes.has(from) or disks.get(from)?.rack != disks.get(move.to)?.rack)
    }
}

// Each home is still a home.
pub spec fn keeps_every_home(before: PlacementMap, after: PlacementMap) -> Bool {
  after.ledger.partitions.size == before.ledger.partitions.size
    and every index, was in before.ledger.partitions {
      after.ledger.partitions[index].homes == was.homes
    }
}

// Data that's waiting to be deleted stays on record, so its partition can't return to that disk.
pub spec fn keeps_every_leftover(before: PlacementMap, after: PlacementMap) -> Bool {
  after.ledger.partitions.size == before.ledger.partitions.size
    and every index, was in before.ledger.partitions {
      was.leftovers.is_prefix_of(after.ledger.partitions[index].leftovers)
    }
}

// A copy that's behind stays so while it's a home. Its catch-up keeps its id, or gets a new one.
pub spec fn keeps_copies_behind(before: PlacementMap, after: PlacementMap) -> Bool {
  after.ledger.partitions.size == before.ledger.partitions.size
    and every index, was in before.ledger.partitions {
      now = after.ledger.partitions[index]
      (every home in now.homes { is_current(was, home) or not is_current(now, home) })
        and every lag in now.behind { was.behind.has(lag) or lag.id > before.epoch }
    }
}

pub spec fn only_down_copies_fall_behind(before: PlacementMap, after: PlacementMap) -> Bool {
  after.ledger.partitions.size == before.ledger.partitions.size
    and every index, was in before.ledger.partitions {
      every lag in after.ledger.partitions[index].behind {
        not is_current(was, lag.disk) or not is_up(after.cluster.disks, lag.disk)
      }
    }
}

pub spec fn loses_no_partition(before: PlacementMap, after: PlacementMap) -> Bool {
  after.ledger.partitions.size == before.ledger.partitions.size
    and every index, was in before.ledger.partitions {
      has_current_copy(after.ledger.partitions[index]) or not has_current_copy(was)
    }
}

// The disk of that name is now in this state, and nothing else about any disk has changed.
pub spec fn only_sets_state(
  before: PlacementMap,
  after: PlacementMap,
  name: Str,
  state: DiskState,
) -> Bool {
  after.cluster.disks.size == before.cluster.disks.size and every id, was in before.cluster.disks {
    after.cluster.disks[id] == if is_named(before, id, name) { Disk { ..was, state } } else { was }
  }
}

// The disk of that name now has this capacity, and nothing else about any disk has changed.
pub spec fn only_sets_capacity(
  before: PlacementMap,
  after: PlacementMap,
  name: Str,
  capacity: Int,
) -> Bool {
  after.cluster.disks.size == before.cluster.disks.size and every id, was in before.cluster.disks {
    now = after.cluster.disks[id]
    now == Disk { ..was, capacity: now.capacity }
      and now.capacity == if is_named(before, id, name) { capacity } else { Int(was.capacity) }
  }
}

// The disks with those names are now down, or up, and nothing else about any disk has changed.
pub spec fn only_marks(
  before: PlacementMap,
  after: PlacementMap,
  names: [Text],
  is_down: Bool,
) -> Bool {
  after.cluster.disks.size == before.cluster.disks.size and every id, was in before.cluster.disks {
    is_marked = names.has(was.name) and was.state is not :gone
    after.cluster.disks[id] == if is_marked { Disk { ..was, is_down } } else { was }
  }
}

pub spec fn is_named(map: PlacementMap, id: Int, name: Str) -> Bool {
  map.cluster.disks.get(id) is some(disk) and disk.name == name and disk.state is not :gone
}

pub spec fn has_disk(map: PlacementMap, name: Str) -> Bool {
  any id in 0..map.cluster.disks.size { is_named(map, id, name) }
}

pub spec fn only_changes(before: PlacementMap, after: PlacementMap, changed: Int) -> Bool {
  identical(after.cluster, before.cluster)
    and after.ledger.partitions.size == before.ledger.partitions.size
    and every index, was in before.ledger.partitions {
      index == changed or after.ledger.partitions[index] == was
    }
}

pub spec fn has_move(map: PlacementMap, id: Int, index: Int, to: Str) -> Bool {
  map.ledger.partitions.get(index)?.move is some(move)
    and move.id == id
    and map.cluster.disks.get(move.to)?.name == to
}

pub spec fn is_leftover(map: PlacementMap, leftover: Leftover, id: Int, disk: Str) -> Bool {
  leftover.id == id and map.cluster.disks.get(leftover.disk)?.name == disk
}

pub spec fn has_leftover(map: PlacementMap, id: Int, index: Int, disk: Str) -> Bool {
  map.ledger.partitions.get(index) is some(partition)
    and any leftover in partition.leftovers { is_leftover(map, leftover, id, disk) }
}

pub spec fn has_catch_up(map: PlacementMap, id: Int, index: Int, disk: Str) -> Bool {
  map.ledger.partitions.get(index) is some(partition) and any lag in partition.behind {
    lag.id == id and is_named(map, lag.disk, disk) and is_up(map.cluster.disks, lag.disk)
  }
}

pub spec fn has_ends(map: PlacementMap, move: Transfer, to: Str, replaces: Str?) -> Bool {
  is_named(map, move.to, to)
    and if replaces is some(name) {
      move.replaces is some(from) and is_named(map, from, name)
    } else {
      move.replaces is none
    }
}

pub spec fn may_start(map: PlacementMap, index: Int, move: Transfer) -> Bool {
  map.ledger.partitions.get(index) is some(partition)
    and has_readable_copy(map.cluster.disks, partition)
    and partition.move is none
    and (if move.replaces is some(from) {
      partition.homes.has(from)
    } else {
      partition.homes.size < map.copies
    })
    and not partition.homes.has(move.to)
    and not partition.leftovers.any(leftover => leftover.disk == move.to)
    and could_receive(map, move.to)
    and spares_the_rack(map, partition, move)
}

pub spec fn may_recover(map: PlacementMap, index: Int, disk: Int) -> Bool {
  map.ledger.partitions.get(index) is some(partition)
    and not has_current_copy(partition)
    and partition.move is none
    and is_up(map.cluster.disks, disk)
    and (partition.homes.any(home => home == disk)
      or partition.leftovers.any(leftover => leftover.disk == disk)
      or could_receive(map, disk))
}

pub spec fn could_receive(map: PlacementMap, id: Int) -> Bool {
  has_free_room(map, id) and is_up(map.cluster.disks, id)
}

spec fn has_free_room(map: PlacementMap, id: Int) -> Bool {
  map.cluster.disks.get(id) is some(disk)
    and disk.state is :active
    and (map.ledger.used.get(id) else 0) < disk.capacity
}

// If the move joins a copy that's staying, then so would a move to any disk that has room, up or
// down, and so would staying where it is.
pub spec fn spares_the_rack(map: PlacementMap, partition: Partition, move: Transfer) -> Bool {
  not joins_a_copy(map, partition, move, move.to) or every id in 0..map.cluster.disks.size {
    if has_free_room(map, id) or could_stay(map, move, id) {
      joins_a_copy(map, partition, move, id)
    }
  }
}

spec fn could_stay(map: PlacementMap, move: Transfer, id: Int) -> Bool {
  move.replaces is some(from)
    and from == id
    and map.cluster.disks.get(id)?.state == DiskState.active
}

pub spec fn joins_a_copy(map: PlacementMap, partition: Partition, move: Transfer, id: Int) -> Bool {
  any home in partition.homes {
    home != move.replaces and map.cluster.disks.get(home)?.rack == map.cluster.disks.get(id)?.rack
  }
}

// This leaves out only the cluster's two indexes, which its claims tie to its disks.
pub spec fn is_same_map(a: PlacementMap, b: PlacementMap) -> Bool {
  a.copies == b.copies
    and a.epoch == b.epoch
    and a.cluster.disks == b.cluster.disks
    and a.ledger == b.ledger
}
