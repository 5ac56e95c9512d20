// Every partition, and a running total of the space that they take on each disk.

import ./partition { Partition }

pub type Ledger { pub readonly partitions: List<Partition>, pub readonly used: List<Int> }
  claim every disk in 0..@used.size {
    @used[disk] == @partitions.sum(partition => partition.copies_on(disk))
  }
  claim every partition in @partitions { names_only_below(partition, @used.size) }

spec fn names_only_below(partition: Partition, disk_count: Int) -> Bool {
  every disk: Int { disk < disk_count or partition.copies_on(disk) == 0 }
}

// Returns none if a partition names a disk that doesn't exist.
pub fn Ledger.of(take partitions: List<Partition>, disk_count: Size) -> Ledger? {
  claim if result is some(ledger) {
    ledger.partitions == old partitions and ledger.used.size == disk_count
  }

  var used = List.filled(disk_count, 0)
  for at, partition in partitions {
    invariant used.size == disk_count
    invariant every disk in 0..disk_count {
      used[disk] == partitions[..at].sum(each => each.copies_on(disk))
    }

    invariant every each in partitions[..at] { names_only_below(each, disk_count) }

    if partition.disks().any(disk => disk >= disk_count) { return none }
    tally(edit used, partition, 1)
  }

  Ledger { partitions, used }
}

pub fn Ledger.add_disk(edit self) {
  claim @partitions == old @partitions and @used == old @used + [0]

  @used.push(0)
}

// Replaces a partition. This is the only way that one changes.
pub fn Ledger.put(edit self, index: Int, take partition: Partition) {
  require 0 <= index < @partitions.size
  proved require names_only_below(partition, @used.size)
  claim @partitions == (old @partitions).with_item_at(index, old partition)
  claim @used.size == old @used.size
  claim every disk in 0..@used.size {
    @used[disk]
      == (old @used)[disk]
        - (old @partitions)[index].copies_on(disk)
        + (old partition).copies_on(disk)
  }

  tally(edit @used, @partitions[index], -1)
  tally(edit @used, partition, 1)
  @partitions[index] = partition
}

fn tally(edit used: [Int], partition: Partition, step: Int) {
  require step == 1 or step == -1
  claim every disk in 0..used.size {
    used[disk] == (old used)[disk] + step * partition.copies_on(disk)
  }

  disks = partition.disks()
  for at, disk in disks {
    invariant every each in 0..used.size {
      used[each] == (old used)[each] + step * disks[..at].count(other => other == each)
    }

    used[disk] += step
  }
}
