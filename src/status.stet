// Reports how the disks and the partitions stand.

import ../placement { PlacementMap }
import ./cluster { Disk, DiskId, DiskSpec }
import ./partition { Partition }
import ./remains {
  BehindCopy, OldCopy, are_the_lost_homes, homes_at, is_the_old_data, lost_behind, lost_homes,
  old_data,
}
import ./rules { has_current_copy, has_readable_copy, readable_copies }
import ./shares { fair_shares }
import ./topology { Topology, is_topology_of }

pub data DiskStatus {
  disk: DiskSpec,
  is_draining: Bool,
  // The copies that take space on it, including those that are arriving or waiting to be deleted.
  used: Int,
  // The copies that it should hold.
  share: Int,
  is_down: Bool,
  // How many of its copies may have missed a write.
  behind: Int,
}

pub data Status {
  epoch: Int,
  partitions: Int,
  copies: Int,
  // How many partitions are missing a copy, and aren't lost. One that's down or behind isn't
  // missing.
  short: Int,
  // The partitions that have no current copy.
  lost: List<Int>,
  // Their released data, and that of the unavailable partitions.
  old_data: List<OldCopy>,
  // How many partitions have two or more readable copies in one rack, avoidably or not.
  sharing_rack: Int,
  // How many of those have no readable copy in any other rack.
  in_one_rack: Int,
  // In the order that they were added.
  disks: List<DiskStatus>,
  // The partitions whose current copies are all down.
  unavailable: List<Int>,
  // How many partitions are readable, but have a copy that's down or behind.
  degraded: Int,
  // The lost partitions' copies, on disks that are up or down. They go by partition and then by the
  // order that the disks were added, which doesn't tell which is freshest.
  lost_behind: List<BehindCopy>,
}

export fn status(map: PlacementMap) -> Status {
  claim is_the_old_data(map, result.old_data)
  claim are_the_lost_homes(map, result.lost_behind)
  claim result.sharing_rack == map.ledger.partitions.count(
    each => has_two_in_a_rack(map.cluster.disks, readable_copies(map.cluster.disks, each))
  )
  claim result.in_one_rack == map.ledger.partitions.count(
    each => are_all_in_a_rack(map.cluster.disks, readable_copies(map.cluster.disks, each))
  )
  claim result.degraded == map.ledger.partitions.count(
    each => 0 < readable_copies(map.cluster.disks, each).size < each.homes.size
  )
  claim every index, each in map.ledger.partitions {
    result.lost.has(index) == not has_current_copy(each)
      and result.unavailable.has(index)
        == (has_current_copy(each) and not has_readable_copy(map.cluster.disks, each))
  }

  (partitions, disks) = (map.ledger.partitions, map.cluster.disks)
  topology = Topology.of(disks)
  var short = 0, lost = List<Int>(), sharing_rack = 0, in_one_rack = 0
  var unavailable = List<Int>(), degraded = 0, behind = List.filled(disks.size, 0)
  is_any_down = disks.any(disk => disk.is_down)
  for index, partition in partitions {
    invariant every i in lost { 0 <= i < index }
    invariant lost.sum(i => homes_at(map, i)) == partitions[..index].sum(each => lost_homes(each))
    invariant every i in unavailable { i < index }
    invariant every i in 0..index {
      lost.has(i) == not has_current_copy(partitions[i])
        and unavailable.has(i)
          == (has_current_copy(partitions[i]) and not has_readable_copy(disks, partitions[i]))
    }

    if partition.is_lost() {
      lost.push(index)
    } else if partition.homes.size < map.copies {
      short += 1
    }

    prove every home in partition.homes { partition.copies_on(home) > 0 and home < disks.size }
    reads = judge_reads(partition, disks, topology, is_any_down)
    if reads.share_a_rack { sharing_rack += 1 }
    if reads.are_in_one_rack { in_one_rack += 1 }
    if 0 < reads.count < partition.homes.size { degraded += 1 }
    if reads.count == 0 and not partition.is_lost() { unavailable.push(index) }
    for lag in partition.behind { behind[lag.disk] += 1 }
  }

  Status {
    epoch: map.epoch,
    partitions: partitions.size,
    copies: map.copies,
    short,
    lost,
    old_data: old_data(map),
    sharing_rack,
    in_one_rack,
    disks: disk_statuses(map, topology, behind),
    unavailable,
    degraded,
    lost_behind: lost_behind(map, lost),
  }
}

data Reads { count: Int, share_a_rack: Bool, are_in_one_rack: Bool }

fn judge_reads(
  partition: Partition,
  disks: [Disk],
  topology: Topology,
  is_any_down: Bool,
) -> Reads {
  proved require is_any_down or every disk in disks { not disk.is_down }
  proved require every home in partition.homes { home < disks.size }
  proved require is_topology_of(topology, disks)
  claim describes(result, disks, readable_copies(disks, partition))
  claim (result.count > 0) == has_readable_copy(disks, partition)

  if (is_any_down or not partition.behind.is_empty()) and partition.has_unreadable_home(disks) {
    return Reads.of(partition.reads(disks), topology)
  }

  // This is the usual case, and needs no new list.
  prove readable_copies(disks, partition) == partition.homes
  Reads.of(partition.homes, topology)
}

fn Reads.of(homes: [DiskId], topology: Topology) -> Reads {
  claim every disks: List<Disk> {
    if is_topology_of(topology, disks) { describes(result, disks, homes) }
  }

  Reads {
    count: homes.size,
    share_a_rack: topology.shares_a_rack(homes),
    are_in_one_rack: homes.size > 1 and topology.is_one_rack(homes),
  }
}

spec fn describes(reads: Reads, disks: [Disk], homes: [DiskId]) -> Bool {
  reads.count == homes.size
    and reads.share_a_rack == has_two_in_a_rack(disks, homes)
    and reads.are_in_one_rack == are_all_in_a_rack(disks, homes)
}

spec fn has_two_in_a_rack(disks: [Disk], homes: [DiskId]) -> Bool {
  any i, home in homes {
    any j in 0..i { disks.get(homes[j])?.rack == disks.get(home)?.rack }
  }
}

spec fn are_all_in_a_rack(disks: [Disk], homes: [DiskId]) -> Bool {
  homes.size >= 2 and every home in homes { disks.get(home)?.rack == disks.get(homes[0])?.rack }
}

fn disk_statuses(map: PlacementMap, topology: Topology, behind: [Int]) -> List<DiskStatus> {
  disks = map.cluster.disks
  shares = fair_shares(disks, topology, map.ledger.partitions.size, map.copies)
  var statuses = List<DiskStatus>()
  for id, disk in disks {
    if disk.state is :gone { continue }
    statuses.push(DiskStatus {
      disk: DiskSpec {
        name: disk.name,
        machine: disk.machine,
        rack: disk.rack,
        capacity: disk.capacity,
      },
      is_draining: disk.state is :draining,
      used: map.ledger.used[id],
      share: shares[id],
      is_down: disk.is_down,
      behind: behind[id],
    })
  }

  statuses
}
