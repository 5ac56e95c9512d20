// Says where to read and write.

import xxh
import ../placement { PlacementMap }
import ./problem { Problem }

pub data Route {
  // Any one of these disks has all of the partition's data.
  reads: List<Text>,
  // A write has to reach all of these, or a copy that's being made would miss it.
  writes: List<Text>,
  epoch: Int,
}

export fn lookup(map: PlacementMap, partition: Int) -> Route fails Problem {
  claim succeeds == (map.ledger.partitions.get(partition) is some(p) and not p.homes.is_empty())
  claim if succeeds { result.epoch == map.epoch }
  claim if succeeds and map.ledger.partitions.get(partition) is some(p) {
    result.reads == p.homes.map(home => map.cluster.disks[home].name)
      and if p.move is some(move) {
        result.writes == result.reads + [map.cluster.disks[move.to].name]
      } else {
        result.writes == result.reads
      }
  }

  found = map.partition(partition)
  if found.homes.is_empty() { fail Problem.partition_lost }

  reads = found.homes.map(home => map.cluster.disks[home].name)
  var writes = copy reads
  if found.move is some(move) { writes.push(map.cluster.disks[move.to].name) }
  Route { reads, writes, epoch: map.epoch }
}

// The partition that a key belongs to. Stored data depends on this, so it can never change.
export fn partition_of(map: PlacementMap, key: [u8]) -> Int {
  Int(xxh.xxh64(key) % u64(map.ledger.partitions.size))
}
