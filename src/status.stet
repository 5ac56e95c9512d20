// Reports how the disks and the partitions stand.

import ../placement { PlacementMap }
import ./cluster { Disk, DiskId, DiskSpec }
import ./shares { fair_shares }
import ./topology { Topology }
import ./work { OldCopy, is_the_old_data, old_data }

pub data DiskStatus {
  disk: DiskSpec,
  is_draining: Bool,
  // The copies that take space on it, including those that are arriving or waiting to be deleted.
  used: Int,
  // The copies that it should hold.
  share: Int,
  is_down: Bool,
}

pub data Status {
  epoch: Int,
  partitions: Int,
  copies: Int,
  // How many partitions are missing a copy, and aren't lost. One that's down or behind isn't
  // missing.
  short: Int,
  // The partitions that have no current copy.
  lost: List<Int>,
  // Their released data.
  old_data: List<OldCopy>,
  // How many partitions have two or more complete copies in one rack, avoidably or not.
  sharing_rack: Int,
  // How many of those have no complete copy in any other rack.
  in_one_rack: Int,
  // In the order that they were added.
  disks: List<DiskStatus>,
}

export fn status(map: PlacementMap) -> Status {
  claim is_the_old_data(map, result.old_data)
  claim result.sharing_rack
    == map.ledger.partitions.count(each => has_two_in_a_rack(map.cluster.disks, each.homes))
  claim result.in_one_rack
    == map.ledger.partitions.count(each => are_all_in_a_rack(map.cluster.disks, each.homes))

  partitions = map.ledger.partitions
  topology = Topology.of(map.cluster.disks)
  var short = 0, lost = List<Int>(), sharing_rack = 0, in_one_rack = 0
  for index, partition in partitions {
    if partition.is_lost() {
      lost.push(index)
    } else if partition.homes.size < map.copies {
      short += 1
    }

    if topology.shares_a_rack(partition.homes) { sharing_rack += 1 }
    if partition.homes.size > 1 and topology.is_one_rack(partition.homes) { in_one_rack += 1 }
  }

  Status {
    epoch: map.epoch,
    partitions: partitions.size,
    copies: map.copies,
    short,
    lost,
    old_data: old_data(map),
    sharing_rack,
    in_one_rack,
    disks: disk_statuses(map, topology),
  }
}

spec fn has_two_in_a_rack(disks: [Disk], homes: [DiskId]) -> Bool {
  any i, home in homes {
    any j in 0..i { disks.get(homes[j])?.rack == disks.get(home)?.rack }
  }
}

spec fn are_all_in_a_rack(disks: [Disk], homes: [DiskId]) -> Bool {
  homes.size >= 2 and every home in homes { disks.get(home)?.rack == disks.get(homes[0])?.rack }
}

fn disk_statuses(map: PlacementMap, topology: Topology) -> List<DiskStatus> {
  disks = map.cluster.disks
  shares = fair_shares(disks, topology, map.ledger.partitions.size, map.copies)
  var statuses = List<DiskStatus>()
  for id, disk in disks {
    if disk.state is :gone { continue }
    statuses.push(DiskStatus {
      disk: DiskSpec {
        name: disk.name,
        machine: disk.machine,
        rack: disk.rack,
        capacity: disk.capacity,
      },
      is_draining: disk.state is :draining,
      used: map.ledger.used[id],
      share: shares[id],
      is_down: disk.is_down,
    })
  }

  statuses
}
