// Tells the controller which copies have to be brought up to date.

import ../placement { PlacementMap }

pub data CatchUp {
  id: Int,
  partition: Int,
  disk: Text,
  // The data can be copied from any of these disks. With none, the copy has to wait.
  sources: List<Text>,
}

// The copies that are behind on disks that are up. Those with the fewest sources come first, and
// then they go by partition, and by the order that the disks were added.
export fn catch_ups(map: PlacementMap) -> List<CatchUp> {
  disks = map.cluster.disks
  var found = List<CatchUp>()
  for index, partition in map.ledger.partitions {
    if partition.behind.is_empty() { continue }

    sources = partition.reads(disks).map(home => disks[home].name)
    for lag in partition.behind.sorted_by(each => each.disk) {
      if disks[lag.disk].is_down { continue }
      found.push(CatchUp { id: lag.id, partition: index, disk: disks[lag.disk].name, sources })
    }
  }

  found.sort_by_int(each => each.sources.size)
  found
}
