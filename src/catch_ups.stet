// Tells the controller which copies have to be brought up to date.

import ../placement { PlacementMap }
import ./partition { Lag }
import ./rules { is_up, readable_copies }

pub data CatchUp {
  id: Int,
  partition: Int,
  disk: Text,
  // The data can be copied from any of these disks. With none, the copy has to wait.
  sources: List<Text>,
}

// The copies that are behind on disks that are up. Those with the fewest sources come first, and
// then they go by partition, and by the order that the disks were added.
export fn catch_ups(map: PlacementMap) -> List<CatchUp> {
  claim every each in result { is_on_record(map, each) }
  claim every index in 0..map.ledger.partitions.size { lists_its_catch_ups(map, index, result) }

  var found = List<CatchUp>()
  for index, partition in map.ledger.partitions {
    if not partition.behind.is_empty() { found += catch_ups_of(map, index) }
  }

  found.sort_by_int(each => each.sources.size)
  found
}

fn catch_ups_of(map: PlacementMap, index: Int) -> List<CatchUp> {
  claim (every each in result { is_on_record(map, each) })
    and lists_its_catch_ups(map, index, result)

  (disks, partition) = (map.cluster.disks, map.ledger.partitions[index])
  sources = partition.reads(disks).map(home => disks[home].name)
  partition.behind
    .filter(lag => not disks[lag.disk].is_down)
    .sorted_by(lag => lag.disk)
    .map(lag => CatchUp { id: lag.id, partition: index, disk: disks[lag.disk].name, sources })
}

// Each of the partition's copies that's behind on an up disk is listed.
spec fn lists_its_catch_ups(map: PlacementMap, index: Int, listed: [CatchUp]) -> Bool {
  map.ledger.partitions.get(index) is some(partition) and every lag in partition.behind {
    not is_up(map.cluster.disks, lag.disk)
      or any each in listed { each.partition == index and is_entry_for_lag(map, each, lag) }
  }
}

// It's for a copy that's behind on an up disk, and its sources are the readable copies.
spec fn is_on_record(map: PlacementMap, entry: CatchUp) -> Bool {
  disks = map.cluster.disks
  map.ledger.partitions.get(entry.partition) is some(partition)
    and (any lag in partition.behind {
      is_up(disks, lag.disk) and is_entry_for_lag(map, entry, lag)
    })
    and entry.sources.size == readable_copies(disks, partition).size
    and every i, home in readable_copies(disks, partition) {
      disks.get(home)?.name == entry.sources[i]
    }
}

spec fn is_entry_for_lag(map: PlacementMap, entry: CatchUp, lag: Lag) -> Bool {
  entry.id == lag.id and map.cluster.disks.get(lag.disk)?.name == entry.disk
}
