// Says whether it's safe to take some disks down.

import ../placement { PlacementMap }
import ./cluster { Disk }
import ./partition { Partition }
import ./problem { Problem }
import ./rules { has_disk, is_current, is_up }

// The partitions that are read from any of these disks, and would have fewer than `least` readable
// copies without them.
export fn at_risk(map: PlacementMap, names: [Text], least: Int) -> List<Int> fails Problem {
  claim succeeds == (least >= 0 and every name in names { has_disk(map, name) })
  claim if succeeds {
    (every i, index in result {
      0 <= index < map.ledger.partitions.size and every j in 0..i { result[j] < index }
    })
      and every index, partition in map.ledger.partitions {
        result.has(index) == is_at_risk(map.cluster.disks, partition, names, least)
      }
  }

  disks = map.cluster.disks
  is_going = going_disks(map, names)
  if least < 0 { fail Problem.bad_limit }

  var found = List<Int>()
  for index, partition in map.ledger.partitions {
    invariant every i, each in found {
      0 <= each < index and every j in 0..i { found[j] < each }
    }

    invariant every i in 0..index {
      found.has(i) == is_at_risk(disks, map.ledger.partitions[i], names, least)
    }

    prove every home in partition.homes {
      partition.copies_on(home) > 0 and disks.get(home) is some(disk) and disk.state is not :gone
    }

    if cannot_spare(partition, disks, is_going, least) { found.push(index) }
  }

  found
}

fn going_disks(map: PlacementMap, names: [Text]) -> List<Bool> fails Problem {
  claim succeeds == every name in names { has_disk(map, name) }
  claim if succeeds {
    result.size == map.cluster.disks.size and every id, disk in map.cluster.disks {
      result[id] == (names.has(disk.name) and disk.state is not :gone)
    }
  }

  var is_going = List.filled(map.cluster.disks.size, false)
  for id in map.cluster.ids_of(names) { is_going[id] = true }
  is_going
}

fn cannot_spare(partition: Partition, disks: [Disk], is_going: [Bool], least: Int) -> Bool {
  claim every names: List<Text> {
    if every home in partition.homes { is_going.get(home) == is_one_of(disks, home, names) } {
      result == is_at_risk(disks, partition, names, least)
    }
  }

  partition.homes.any(home => is_going[home] and partition.is_readable(home, disks))
    and partition.homes.count(home => not is_going[home] and partition.is_readable(home, disks))
      < least
}

spec fn is_at_risk(disks: [Disk], partition: Partition, names: [Text], least: Int) -> Bool {
  (any home in partition.homes {
    is_current(partition, home) and is_up(disks, home) and is_one_of(disks, home, names)
  })
    and partition.homes.count(home => {
      is_current(partition, home) and is_up(disks, home) and not is_one_of(disks, home, names)
    }) < least
}

spec fn is_one_of(disks: [Disk], id: Int, names: [Text]) -> Bool {
  disks.get(id) is some(disk) and names.has(disk.name)
}
