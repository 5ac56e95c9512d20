// Says where to read and write.

import xxh
import ../placement { PlacementMap }
import ./problem { Problem }
import ./rules { has_readable_copy, is_up, readable_copies }

pub data Route {
  // Any one of these disks has all of the partition's data.
  reads: List<Text>,
  // A write has to reach all of these, or a copy that's being made or catching up would miss it.
  writes: List<Text>,
  epoch: Int,
}

export fn lookup(map: PlacementMap, partition: Int) -> Route fails Problem {
  claim succeeds
    == (map.ledger.partitions.get(partition) is some(p) and has_readable_copy(map.cluster.disks, p))
  claim if succeeds { result.epoch == map.epoch }
  claim if succeeds and map.ledger.partitions.get(partition) is some(p) {
    all = map.cluster.disks
    up = p.homes.filter(home => is_up(all, home)).map(home => all[home].name)
    result.reads == readable_copies(all, p).map(home => all[home].name)
      and if p.move is some(move) {
        result.writes == up + [all[move.to].name]
      } else {
        result.writes == up
      }
  }

  found = map.partition(partition)
  map.check_available(found)

  disks = map.cluster.disks
  var reads = List<Text>(), writes = List<Text>()
  for home in found.homes {
    if not disks[home].is_down { writes.push(disks[home].name) }
    if found.is_readable(home, disks) { reads.push(disks[home].name) }
  }

  if found.move is some(move) { writes.push(disks[move.to].name) }
  Route { reads, writes, epoch: map.epoch }
}

// The partition that a key belongs to. Stored data depends on this, so it can never change.
export fn partition_of(map: PlacementMap, key: [u8]) -> Int {
  Int(xxh.xxh64(key) % u64(map.ledger.partitions.size))
}
