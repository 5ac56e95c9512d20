// Reports how the disks and the partitions stand.

import ../placement { PlacementMap }
import ./cluster { DiskSpec }
import ./shares { fair_shares }
import ./topology { Topology }

pub data DiskStatus {
  disk: DiskSpec,
  is_draining: Bool,
  // The copies that take space on it, including those that are arriving or waiting to be deleted.
  used: Int,
  // The copies that it should hold.
  share: Int,
}

pub data Status {
  epoch: Int,
  partitions: Int,
  copies: Int,
  // How many partitions have some of their copies, but not all.
  short: Int,
  // The partitions that have none.
  lost: List<Int>,
  // In the order that they were added.
  disks: List<DiskStatus>,
}

export fn status(map: PlacementMap) -> Status {
  partitions = map.ledger.partitions
  var short = 0, lost = List<Int>()
  for index, partition in partitions {
    if partition.homes.is_empty() {
      lost.push(index)
    } else if partition.homes.size < map.copies {
      short += 1
    }
  }

  disks = disk_statuses(map)
  Status { epoch: map.epoch, partitions: partitions.size, copies: map.copies, short, lost, disks }
}

fn disk_statuses(map: PlacementMap) -> List<DiskStatus> {
  disks = map.cluster.disks
  shares = fair_shares(disks, Topology.of(disks), map.ledger.partitions.size, map.copies)
  var statuses = List<DiskStatus>()
  for id, disk in disks {
    if disk.state is :gone { continue }
    statuses.push(DiskStatus {
      disk: DiskSpec {
        name: disk.name,
        machine: disk.machine,
        rack: disk.rack,
        capacity: disk.capacity,
      },
      is_draining: disk.state is :draining,
      used: map.ledger.used[id],
      share: shares[id],
    })
  }

  statuses
}
