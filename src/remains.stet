// Lists what's left of the partitions that can't be read, for the controller to recover them from.

import ../placement { PlacementMap }
import ./partition { Leftover, Partition }
import ./rules { has_current_copy, has_readable_copy, is_leftover }
import ./work { Release }

// Released data of a partition that's lost or unavailable, which may be all that's left of it.
pub data OldCopy { release: Release, was_complete: Bool }

// A lost partition's copy that may have missed a write.
pub data BehindCopy { partition: Int, disk: Text }

// The released data that `releases` leaves out, by partition and then with the latest first. A copy
// that was behind when it was replaced may be staler than those listed after it.
pub fn old_data(map: PlacementMap) -> List<OldCopy> {
  claim is_the_old_data(map, result)

  var found = List<OldCopy>()
  for index, partition in map.ledger.partitions {
    if partition.leftovers.is_empty() or partition.is_available(map.cluster.disks) { continue }
    for leftover in reverse partition.leftovers {
      disk = map.cluster.disks[leftover.disk].name
      release = Release { id: leftover.id, partition: index, disk }
      found.push(OldCopy { release, was_complete: leftover.was_complete })
    }
  }

  found
}

// The leftovers of each partition that can't be read are listed, and by the count, none twice.
pub spec fn is_the_old_data(map: PlacementMap, listed: [OldCopy]) -> Bool {
  partitions = map.ledger.partitions
  listed.size == partitions.sum(each => if has_readable_copy(map.cluster.disks, each) {
    0
  } else {
    each.leftovers.size
  })
    and (every entry in listed {
      partitions.get(entry.release.partition) is some(partition)
        and not has_readable_copy(map.cluster.disks, partition)
        and any leftover in partition.leftovers { is_entry_for_leftover(map, entry, leftover) }
    })
    and every index, partition in partitions {
      has_readable_copy(map.cluster.disks, partition) or every leftover in partition.leftovers {
        any entry in listed {
          entry.release.partition == index and is_entry_for_leftover(map, entry, leftover)
        }
      }
    }
}

spec fn is_entry_for_leftover(map: PlacementMap, entry: OldCopy, leftover: Leftover) -> Bool {
  is_leftover(map, leftover, entry.release.id, entry.release.disk)
    and entry.was_complete == leftover.was_complete
}

// The copies of the lost partitions, which the caller has already found.
pub fn lost_behind(map: PlacementMap, lost: [Int]) -> List<BehindCopy> {
  proved require every index in lost { 0 <= index < map.ledger.partitions.size }
  proved require every index, each in map.ledger.partitions {
    lost.has(index) == not has_current_copy(each)
  }

  proved require lost.sum(i => homes_at(map, i))
    == map.ledger.partitions.sum(each => lost_homes(each))
  claim are_the_lost_homes(map, result)

  var found = List<BehindCopy>()
  for at, index in lost {
    invariant found.size == lost[..at].sum(i => homes_at(map, i))
    invariant every seen in lost[..at] { lists_its_lost_homes(map, seen, found) }

    found += copies_left(map, index)
  }

  found
}

pub spec fn homes_at(map: PlacementMap, index: Int) -> Int {
  map.ledger.partitions.get(index)?.homes.size else 0
}

// All of a lost partition's homes are behind.
fn copies_left(map: PlacementMap, index: Int) -> List<BehindCopy> {
  proved require map.ledger.partitions.get(index) is some(lost) and not has_current_copy(lost)
  claim result.size == map.ledger.partitions[index].homes.size
  claim (every entry in result { is_a_lost_home(map, entry) })
    and lists_its_lost_homes(map, index, result)

  map.ledger.partitions[index].homes.sorted()
    .map(home => BehindCopy { partition: index, disk: map.cluster.disks[home].name })
}

// Every home that a lost partition still has is listed, and nothing else. By the count, none is
// there twice.
pub spec fn are_the_lost_homes(map: PlacementMap, listed: [BehindCopy]) -> Bool {
  listed.size == map.ledger.partitions.sum(each => lost_homes(each))
    and (every entry in listed { is_a_lost_home(map, entry) })
    and every index in 0..map.ledger.partitions.size { lists_its_lost_homes(map, index, listed) }
}

pub spec fn lost_homes(partition: Partition) -> Int {
  if has_current_copy(partition) { 0 } else { partition.homes.size }
}

spec fn is_a_lost_home(map: PlacementMap, entry: BehindCopy) -> Bool {
  map.ledger.partitions.get(entry.partition) is some(partition)
    and not has_current_copy(partition)
    and any home in partition.homes { map.cluster.disks.get(home)?.name == entry.disk }
}

spec fn lists_its_lost_homes(map: PlacementMap, index: Int, listed: [BehindCopy]) -> Bool {
  partition = map.ledger.partitions.get(index) else return false
  has_current_copy(partition) or every home in partition.homes {
    any entry in listed {
      entry.partition == index and map.cluster.disks.get(home)?.name == entry.disk
    }
  }
}
