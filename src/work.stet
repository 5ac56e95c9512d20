// Tells the controller what it has to copy, and what it may delete.

import ../placement { PlacementMap }
import ./partition { Transfer }

pub data Move {
  id: Int,
  partition: Int,
  to: Text,
  // The copy that will be released once this move is confirmed, if there is one.
  replaces: Text?,
  // The data can be copied from any of these disks.
  sources: List<Text>,
}

// Permission to delete a partition's data from a disk.
pub data Release { id: Int, partition: Int, disk: Text }

pub fn describe(map: PlacementMap, partition: Int, move: Transfer) -> Move {
  disks = map.cluster.disks
  Move {
    id: move.id,
    partition,
    to: disks[move.to].name,
    replaces: move.replaces.map(from => copy disks[from].name),
    sources: map.ledger.partitions[partition].homes.map(home => disks[home].name),
  }
}

export fn moves_underway(map: PlacementMap) -> List<Move> {
  var moves = List<Move>()
  for index, partition in map.ledger.partitions {
    if partition.move is some(move) { moves.push(describe(map, index, move)) }
  }

  moves
}

// Nothing is released from a partition that has lost all of its homes, since a leftover may be the
// last of its data.
export fn releases(map: PlacementMap) -> List<Release> {
  claim every release in result { is_safe_to_delete(map, release) }

  var found = List<Release>()
  for index, partition in map.ledger.partitions {
    if partition.homes.is_empty() { continue }
    for leftover in partition.leftovers {
      disk = map.cluster.disks[leftover.disk].name
      proof only_copy_with_its_name(map, index, leftover.disk)
      found.push(Release { id: leftover.id, partition: index, disk })
    }
  }

  found
}

// The partition has a copy elsewhere, and isn't read or written on any disk of that name.
spec fn is_safe_to_delete(map: PlacementMap, release: Release) -> Bool {
  disks = map.cluster.disks
  map.ledger.partitions.get(release.partition) is some(partition)
    and not partition.homes.is_empty()
    and (every home in partition.homes { disks.get(home)?.name != release.disk })
    and if partition.move is some(move) { disks.get(move.to)?.name != release.disk }
}

// A disk that has data isn't gone, and no two disks that aren't gone have the same name.
proof fn only_copy_with_its_name(map: PlacementMap, index: Int, id: Int) {
  require 0 <= index < map.ledger.partitions.size and 0 <= id < map.cluster.disks.size
  require map.ledger.partitions[index].copies_on(id) > 0
  claim every other, disk in map.cluster.disks {
    if other != id and map.ledger.partitions[index].copies_on(other) > 0 {
      disk.name != map.cluster.disks[id].name
    }
  }
}
