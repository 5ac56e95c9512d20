// Tells the controller what it has to copy, and what it may delete.

import ../placement { PlacementMap }
import ./lookup { lookup }
import ./partition { Transfer }
import ./rules { has_leftover, has_readable_copy, is_leftover, readable_copies }

pub data Move {
  id: Int,
  partition: Int,
  to: Text,
  // The copy that will be released once this move is confirmed, if there is one.
  replaces: Text?,
  // The data can be copied from any of these disks.
  sources: List<Text>,
}

// Permission to delete a partition's data from a disk.
pub data Release { id: Int, partition: Int, disk: Text }

pub fn describe(map: PlacementMap, partition: Int, move: Transfer) -> Move {
  proved require map.ledger.partitions.get(partition)?.move == move
  claim result.partition == partition and is_underway(map, result)

  disks = map.cluster.disks
  Move {
    id: move.id,
    partition,
    to: disks[move.to].name,
    replaces: move.replaces.map(from => copy disks[from].name),
    sources: map.ledger.partitions[partition].reads(disks).map(home => disks[home].name),
  }
}

export fn moves_underway(map: PlacementMap) -> List<Move> {
  claim are_underway(map, result)
  claim every index, partition in map.ledger.partitions {
    partition.move is none or any move in result { move.partition == index }
  }

  var moves = List<Move>()
  for index, partition in map.ledger.partitions {
    if partition.move is some(move) { moves.push(describe(map, index, move)) }
  }

  moves
}

pub fn moves_to(map: PlacementMap, disks: [Text]) -> List<Move> {
  claim are_the_moves_to(map, disks, result)

  names = Set.of(disks)
  moves_underway(map).filter(move => names.has(move.to))
}

// Each of the move's fields says what the map has on record.
pub spec fn is_underway(map: PlacementMap, move: Move) -> Bool {
  disks = map.cluster.disks
  map.ledger.partitions.get(move.partition) is some(partition)
    and partition.move is some(transfer)
    and move.id == transfer.id
    and disks.get(transfer.to)?.name == move.to
    and (if transfer.replaces is some(from) {
      disks.get(from) is some(disk) and move.replaces == disk.name
    } else {
      move.replaces is none
    })
    and move.sources.size == readable_copies(disks, partition).size
    and every i, home in readable_copies(disks, partition) {
      disks.get(home)?.name == move.sources[i]
    }
}

// They're in the order of their partitions, so none is there twice.
spec fn are_underway(map: PlacementMap, moves: [Move]) -> Bool {
  every i, move in moves {
    is_underway(map, move) and every j in 0..i { moves[j].partition < move.partition }
  }
}

pub spec fn are_the_moves_to(map: PlacementMap, disks: [Text], moves: [Move]) -> Bool {
  are_underway(map, moves)
    and (every move in moves { disks.has(move.to) })
    and every index, partition in map.ledger.partitions {
      if partition.move is some(transfer)
          and map.cluster.disks.get(transfer.to) is some(to)
          and disks.has(to.name) {
        any move in moves { move.partition == index }
      }
    }
}

// A controller that follows a move copies from complete data, overwrites none that's being read,
// and makes a copy that new writes reach too.
pub proof fn copying_is_safe(map: PlacementMap, move: Move) {
  require is_underway(map, move)
  claim if lookup(map, move.partition) returns route {
    move.sources == route.reads and not route.reads.has(move.to) and route.writes.has(move.to)
  }

  if map.ledger.partitions[move.partition].move is some(transfer) {
    only_copy_with_its_name(map, move.partition, transfer.to)
  }
}

// Nothing is released from a partition that can't be read, since a leftover may be the last of its
// data.
export fn releases(map: PlacementMap) -> List<Release> {
  claim every release in result { is_safe_to_delete(map, release) }
  claim result.size
    == map.ledger.partitions.sum(each => if has_readable_copy(map.cluster.disks, each) {
      each.leftovers.size
    } else {
      0
    })

  claim every release in result {
    has_leftover(map, release.id, release.partition, release.disk)
  }

  claim every index, partition in map.ledger.partitions {
    not has_readable_copy(map.cluster.disks, partition) or every leftover in partition.leftovers {
      any release in result {
        release.partition == index and is_leftover(map, leftover, release.id, release.disk)
      }
    }
  }

  var found = List<Release>()
  for index, partition in map.ledger.partitions {
    if partition.leftovers.is_empty() or not partition.is_available(map.cluster.disks) { continue }
    for leftover in partition.leftovers {
      disk = map.cluster.disks[leftover.disk].name
      proof only_copy_with_its_name(map, index, leftover.disk)
      found.push(Release { id: leftover.id, partition: index, disk })
    }
  }

  found
}

// The partition can be read elsewhere, and isn't read or written on any disk of that name.
spec fn is_safe_to_delete(map: PlacementMap, release: Release) -> Bool {
  disks = map.cluster.disks
  map.ledger.partitions.get(release.partition) is some(partition)
    and has_readable_copy(disks, partition)
    and (every home in partition.homes { disks.get(home)?.name != release.disk })
    and if partition.move is some(move) { disks.get(move.to)?.name != release.disk }
}

// A disk that has data isn't gone, and no two disks that aren't gone have the same name.
pub proof fn only_copy_with_its_name(map: PlacementMap, index: Int, id: Int) {
  require 0 <= index < map.ledger.partitions.size and 0 <= id < map.cluster.disks.size
  require map.ledger.partitions[index].copies_on(id) > 0
  claim every other, disk in map.cluster.disks {
    if other != id and map.ledger.partitions[index].copies_on(other) > 0 {
      disk.name != map.cluster.disks[id].name
    }
  }
}
