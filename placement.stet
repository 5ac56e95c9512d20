// A map of data partitions across weighted disks and racks. This file has the map, and every call
// that changes it. Those that only read it are in the modules below.

import ./src/cluster { Cluster, DiskSpec }
import ./src/layout { first_layout }
import ./src/ledger { Ledger }
import ./src/lookup
import ./src/partition { Partition }
import ./src/problem { Problem }

pub type PartitionCount = u32 where it >= 1
pub type CopyCount = u8 where it >= 1

pub type PlacementMap {
  // How many copies each partition should have.
  pub readonly copies: CopyCount,
  // Goes up with every change.
  pub readonly epoch: Int,
  pub readonly cluster: Cluster,
  pub readonly ledger: Ledger,
}
  claim @ledger.used.size == @cluster.disks.size

  // No disk is given more than it can hold, and nothing is on one that's gone.
  claim every id, disk in @cluster.disks {
    @ledger.used[id] <= if disk.state is :gone { 0 } else { Int(disk.capacity) }
  }

// Makes a map for partitions that have no data yet, and gives each of them its homes at once.
export fn PlacementMap.new(partitions: Int, copies: Int, disks: [DiskSpec]) -> PlacementMap
    fails Problem {
  partition_count = PartitionCount.of(partitions) else fail Problem.bad_partition_count
  copy_count = CopyCount.of(copies) else fail Problem.bad_copy_count
  cluster = Cluster.of(disks)
  placed = first_layout(cluster.disks, partition_count, copy_count)
    .map(homes => Partition.of(homes) else panic("a first layout repeats no disk"))

  assemble(copy_count, 0, cluster, placed) else panic("a first layout fits its disks")
}

// Returns none if the parts don't fit together.
pub fn assemble(
  copies: CopyCount,
  epoch: Int,
  take cluster: Cluster,
  take partitions: List<Partition>,
) -> PlacementMap? {
  ledger = try Ledger.of(partitions, cluster.disks.size)
  for id, disk in cluster.disks {
    if ledger.used[id] > if disk.state is :gone { 0 } else { Int(disk.capacity) } { return none }
  }

  PlacementMap { copies, epoch, cluster, ledger }
}

pub fn PlacementMap.partition(self, index: Int) -> read Partition fails Problem {
  @ledger.partitions.get(index) else fail Problem.unknown_partition
}
