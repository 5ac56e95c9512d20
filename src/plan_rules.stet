// The rules that every plan has to keep, worded for claims. None of this runs.

import ../placement { PlacementMap }
import ./batch { Limits, Proposal, Reason }
import ./cluster { Disk, DiskId, DiskState }
import ./rules { has_readable_copy, is_current, is_up, readable_copies }

// The batch isn't too long, and gives no disk too much at once or more than it has room for.
pub spec fn keeps_its_limits(map: PlacementMap, limits: Limits, batch: [Proposal]) -> Bool {
  batch.size <= limits.moves
    and (every proposal in batch {
      any disk in map.cluster.disks {
        disk.name == proposal.to and disk.state is :active and not disk.is_down
      }
    })
    and every id, disk in map.cluster.disks {
      given = batch.count(proposal => proposal.to == disk.name)
      if disk.state is :active and given > 0 {
        arriving_at(map, id) + given <= limits.per_disk and given <= room_on(map, id)
      }
    }
}

pub spec fn moves_each_partition_once(map: PlacementMap, batch: [Proposal]) -> Bool {
  every i, proposal in batch {
    is_idle(map, proposal.partition)
      and every j in 0..i { batch[j].partition != proposal.partition }
  }
}

// Restores come first, in order of how few readable copies they have, and then each of the other
// reasons.
pub spec fn is_most_urgent_first(map: PlacementMap, batch: [Proposal]) -> Bool {
  every i, later in batch {
    (later.reason is :restore) == (later.replaces is none)
      and has_the_copies_for(map, later.partition, later.reason)
      and every j in 0..i {
        Int(batch[j].reason) <= Int(later.reason)
          and if later.reason is :restore {
            readable_count(map, batch[j].partition) <= readable_count(map, later.partition)
          }
      }
  }
}

// Only a partition that's short is restored, and it gets no other move unless it may be waiting for
// a down disk.
pub spec fn has_the_copies_for(map: PlacementMap, index: Int, reason: Reason) -> Bool {
  if reason is :restore {
    copies_of(map, index) < map.copies
  } else {
    copies_of(map, index) == map.copies or any_down_disk_has_room(map)
  }
}

// A partition with a copy that's down or behind is only restored or drained.
pub spec fn leaves_degraded_alone(map: PlacementMap, batch: [Proposal]) -> Bool {
  every proposal in batch {
    proposal.reason is :restore
      or is_all_readable(map, proposal.partition)
      or any disk in map.cluster.disks {
        proposal.replaces == disk.name and disk.state is :draining
      }
  }
}

pub spec fn is_all_readable(map: PlacementMap, index: Int) -> Bool {
  map.ledger.partitions.get(index) is some(partition) and every home in partition.homes {
    is_current(partition, home) and is_up(map.cluster.disks, home)
  }
}

pub spec fn any_down_disk_has_room(map: PlacementMap) -> Bool {
  any id in 0..map.cluster.disks.size { is_down_with_room(map, id) }
}

// A down disk might crowd a missing copy less than this disk would.
pub spec fn may_be_passed_up(map: PlacementMap, index: Int, id: Int) -> Bool {
  any_down_disk_has_room(map)
    and map.ledger.partitions.get(index) is some(partition)
    and has_home_in_rack(map.cluster.disks, partition.homes, id)
}

pub spec fn has_home_in_rack(disks: [Disk], homes: [DiskId], id: Int) -> Bool {
  any home in homes { disks.get(home)?.rack == disks.get(id)?.rack }
}

pub spec fn is_down_with_room(map: PlacementMap, id: Int) -> Bool {
  map.cluster.disks.get(id) is some(disk)
    and disk.is_down
    and disk.state is :active
    and (map.ledger.used.get(id) else 0) < disk.capacity
}

// If the batch does anything else, each missing copy is on its way or has nowhere to go, since the
// batch's restores fill every disk that isn't already its partition's home. While a down disk has
// room, this leaves out the racks that have a copy, and a partition that's getting one already.
pub spec fn leaves_no_restore_waiting(map: PlacementMap, batch: [Proposal]) -> Bool {
  (every proposal in batch { proposal.reason is :restore })
    or every index in 0..map.ledger.partitions.size {
      copies_to_start(map, index) <= Int(any proposal in batch {
        proposal.partition == index and proposal.reason is :restore
      })
        or (any_down_disk_has_room(map)
          and (not is_idle(map, index) or any proposal in batch {
            proposal.partition == index and proposal.reason is :restore
          }))
        or every id, disk in map.cluster.disks {
          is_home(map, index, id)
            or may_be_passed_up(map, index, id)
            or room_on(map, id)
              <= batch.count(each => each.reason is :restore and each.to == disk.name)
        }
    }
}

// A copy on a disk that isn't draining never moves to where it would be more crowded.
pub spec fn crowds_no_partition(map: PlacementMap, batch: [Proposal]) -> Bool {
  every proposal in batch {
    every from, source in map.cluster.disks {
      every to, target in map.cluster.disks {
        if source.state is :active
            and target.state is :active
            and proposal.replaces == source.name
            and proposal.to == target.name {
          is_no_more_crowded(map, proposal.partition, from, to)
        }
      }
    }
  }
}

// It has fewer of the other copies in its rack, or as many and no more on its machine.
pub spec fn is_no_more_crowded(map: PlacementMap, index: Int, from: Int, to: Int) -> Bool {
  partition = map.ledger.partitions.get(index) else return false
  (disks, homes) = (map.cluster.disks, partition.homes)
  copies_in_rack(disks, to, homes, from) < copies_in_rack(disks, from, homes, from)
    or (copies_in_rack(disks, to, homes, from) == copies_in_rack(disks, from, homes, from)
      and copies_on_machine(disks, to, homes, from) <= copies_on_machine(disks, from, homes, from))
}

pub spec fn copies_in_rack(disks: [Disk], id: Int, homes: [DiskId], leaving: Int) -> Int {
  homes.count(home => home != leaving and disks.get(home)?.rack == disks.get(id)?.rack)
}

pub spec fn copies_on_machine(disks: [Disk], id: Int, homes: [DiskId], leaving: Int) -> Int {
  homes.count(home => {
    home != leaving
      and disks.get(home)?.rack == disks.get(id)?.rack
      and disks.get(home)?.machine == disks.get(id)?.machine
  })
}

// The copies that a partition is missing, and that no move is making. One with no source can't have
// any.
pub spec fn copies_to_start(map: PlacementMap, index: Int) -> Int {
  partition = map.ledger.partitions.get(index) else return 0
  if not has_readable_copy(map.cluster.disks, partition) { return 0 }
  map.copies - partition.homes.size - Int(partition.move is some(move) and move.replaces is none)
}

pub spec fn is_home(map: PlacementMap, index: Int, id: Int) -> Bool {
  map.ledger.partitions.get(index) is some(partition) and any home in partition.homes { home == id }
}

pub spec fn copies_of(map: PlacementMap, index: Int) -> Int {
  if map.ledger.partitions.get(index) is some(partition) { partition.homes.size } else { 0 }
}

pub spec fn readable_count(map: PlacementMap, index: Int) -> Int {
  partition = map.ledger.partitions.get(index) else return 0
  readable_copies(map.cluster.disks, partition).size
}

// The partition has a copy to copy from, and no move underway.
pub spec fn is_idle(map: PlacementMap, index: Int) -> Bool {
  map.ledger.partitions.get(index) is some(partition)
    and has_readable_copy(map.cluster.disks, partition)
    and partition.move is none
}

pub spec fn arriving_at(map: PlacementMap, id: Int) -> Int {
  map.ledger.partitions.count(partition => partition.move is some(move) and move.to == id)
}

pub spec fn room_on(map: PlacementMap, id: Int) -> Int {
  disk = map.cluster.disks.get(id) else return 0
  if disk.state is :active and not disk.is_down {
    disk.capacity - (map.ledger.used.get(id) else 0)
  } else {
    0
  }
}
