// Every partition, and a running total of the space that they take on each disk.

import ./cluster { Disk, DiskId }
import ./partition { Partition, Transfer, is_canceled, is_passed_by, keeps_who_is_current }
import ./rules { is_up }

pub type Ledger { pub readonly partitions: List<Partition>, pub readonly used: List<Int> }
  claim every disk in 0..@used.size {
    @used[disk] == @partitions.sum(partition => partition.copies_on(disk))
  }
  claim every partition in @partitions { names_only_below(partition, @used.size) }

spec fn names_only_below(partition: Partition, disk_count: Int) -> Bool {
  every disk: Int { disk < disk_count or partition.copies_on(disk) == 0 }
}

// Returns none if a partition names a disk that doesn't exist.
pub fn Ledger.of(take partitions: List<Partition>, disk_count: Size) -> Ledger? {
  claim if result is some(ledger) {
    ledger.partitions == old partitions and ledger.used.size == disk_count
  } else {
    any partition in old partitions { not names_only_below(partition, disk_count) }
  }

  var used = List.filled(disk_count, 0)
  for partition in partitions {
    if partition.disks().any(disk => disk >= disk_count) { return none }
    tally(edit used, partition, 1)
  }

  Ledger { partitions, used }
}

pub fn Ledger.add_disk(edit self) {
  claim @partitions == old @partitions and @used == old @used + [0]

  @used.push(0)
}

// Replaces a partition. This is the only way that one changes.
pub fn Ledger.put(edit self, index: Int, take partition: Partition) {
  require 0 <= index < @partitions.size
  proved require names_only_below(partition, @used.size)
  claim @partitions == (old @partitions).with_item_at(index, old partition)
  claim @used.size == old @used.size
  claim every disk in 0..@used.size {
    @used[disk]
      == (old @used)[disk]
        - (old @partitions)[index].copies_on(disk)
        + (old partition).copies_on(disk)
  }

  tally(edit @used, @partitions[index], -1)
  tally(edit @used, partition, 1)
  @partitions[index] = partition
}

pub fn Ledger.cancel_moves_to(edit self, disk: DiskId) {
  claim @used == old @used and @partitions.size == old @partitions.size
  claim every index, was in old @partitions { is_diverted(was, @partitions[index], disk) }

  for index in 0..@partitions.size {
    invariant every i, was in old @partitions {
      if i < index { is_diverted(was, @partitions[i], disk) } else { @partitions[i] == was }
    }

    if @partitions[index].move?.to == disk {
      var changed = copy @partitions[index]
      changed.cancel()
      @put(index, changed)
    }
  }
}

// Brings every partition into line with which disks are down.
pub fn Ledger.note_outages(edit self, disks: [Disk], id: Int) {
  claim @used == old @used and @partitions.size == old @partitions.size
  claim every index, was in old @partitions { has_noted(was, @partitions[index], disks, id) }

  for index in 0..@partitions.size {
    invariant every i, was in old @partitions {
      if i < index { has_noted(was, @partitions[i], disks, id) } else { @partitions[i] == was }
    }

    if touches_a_down_disk(@partitions[index], disks) {
      @put(index, noted(@partitions[index], disks, id))
    }
  }
}

fn touches_a_down_disk(partition: Partition, disks: [Disk]) -> Bool {
  claim result or every id: Int { has_noted(partition, partition, disks, id) }

  partition.homes.any(home => disks[home].is_down)
    or (partition.move is some(move) and disks[move.to].is_down)
}

fn noted(partition: Partition, disks: [Disk], id: Int) -> Partition {
  claim has_noted(partition, result, disks, id)
  claim every disk: Int { result.copies_on(disk) == partition.copies_on(disk) }

  var changed = copy partition
  if changed.move is some(move) and disks[move.to].is_down { changed.cancel() }
  changed.pass_by_down_disks(disks, id)
  changed
}

// A move to a down disk has been canceled, and no copy has changed except by falling behind.
pub spec fn has_noted(was: Partition, now: Partition, disks: [Disk], id: Int) -> Bool {
  is_passed_by(was, now, disks, id)
    and if was.move is some(move) and not is_up(disks, move.to) {
      is_canceled(was, now)
    } else {
      now.homes == was.homes and now.move == was.move and now.leftovers == was.leftovers
    }
}

// A move that was heading to the disk has been canceled, and that's all that has changed.
pub spec fn is_diverted(was: Partition, now: Partition, disk: DiskId) -> Bool {
  if was.move?.to == disk { is_canceled(was, now) and now.behind == was.behind } else { now == was }
}

pub fn Ledger.forget_disk(edit self, lost: DiskId, disks: [Disk]) {
  require lost < @used.size
  claim @used == (old @used).with_item_at(lost, 0) and @partitions.size == old @partitions.size
  claim every index, was in old @partitions { has_forgotten(was, @partitions[index], lost, disks) }

  for index in 0..@partitions.size {
    invariant every disk, used in @used { disk == lost or used == (old @used)[disk] }
    invariant every i, was in old @partitions {
      if i < index {
        has_forgotten(was, @partitions[i], lost, disks)
      } else {
        @partitions[i] == was
      }
    }

    if @partitions[index].copies_on(lost) > 0 {
      @put(index, without(@partitions[index], lost, disks))
    }
  }
}

// If a partition loses a home while another is being replaced, the quickest way to restore it is to
// keep both ends of that move. That's ruled out if they're in one rack.
fn without(partition: Partition, lost: DiskId, disks: [Disk]) -> Partition {
  claim has_forgotten(partition, result, lost, disks)
  claim every disk: Int {
    disk == lost or result.copies_on(disk) == partition.copies_on(disk)
  }

  var changed = copy partition
  changed.forget(lost)
  if partition.homes.has(lost) and changed.move is some(move) and move.replaces is some(from) {
    if disks[from].rack != disks[move.to].rack { changed.keep_old_copy() }
  }

  changed
}

// Nothing is left on the lost disk, and all that was on the others is still there.
pub spec fn has_forgotten(was: Partition, now: Partition, lost: DiskId, disks: [Disk]) -> Bool {
  now.copies_on(lost) == 0
    and now.homes == was.homes.filter(home => home != lost)
    and now.leftovers == was.leftovers.filter(leftover => leftover.disk != lost)
    and now.behind == was.behind.filter(lag => lag.disk != lost)
    and keeps_who_is_current(was, now)
    and (now.homes.size < was.homes.size or now.homes == was.homes)
    and if was.move is some(earlier) and earlier.to != lost {
      now_restores = earlier.replaces is some(from)
        and (from == lost
          or (was.homes.has(lost) and disks.get(from)?.rack != disks.get(earlier.to)?.rack))
      now.move == if now_restores { Transfer { ..earlier, replaces: none } } else { earlier }
    } else {
      now.move is none
    }
}

fn tally(edit used: [Int], partition: Partition, step: Int) {
  require step == 1 or step == -1
  claim every disk in 0..used.size {
    used[disk] == (old used)[disk] + step * partition.copies_on(disk)
  }

  disks = partition.disks()
  for at, disk in disks {
    invariant every each in 0..used.size {
      used[each] == (old used)[each] + step * disks[..at].count(other => other == each)
    }

    used[disk] += step
  }
}
