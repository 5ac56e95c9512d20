// A map of data partitions across weighted disks and racks. This file has the map, and every call
// that changes it. Those that only read it are in the modules below.

import ./src/catch_ups
import ./src/cluster { Capacity, Cluster, Disk, DiskId, DiskSpec, DiskState, is_made_from, may_add }
import ./src/layout { first_layout }
import ./src/ledger { Ledger, has_forgotten, has_noted, is_diverted }
import ./src/lookup
import ./src/partition { Lag, Partition, Transfer, is_canceled, is_confirmed }
import ./src/planner
import ./src/problem { Problem }
import ./src/reboots
import ./src/rules {
  has_catch_up, has_disk, has_ends, has_leftover, has_move, has_readable_copy, is_current,
  is_leftover, is_named, is_same_map, is_up, is_within, joins_a_copy, keeps_copies_behind,
  keeps_every_home, keeps_every_leftover, loses_no_partition, may_recover, may_start, only_changes,
  only_down_copies_fall_behind, only_marks, only_sets_capacity, only_sets_state, readable_copies,
  spares_the_rack, starts_only_safe_moves, writes_reach_current_copies,
}
import ./src/saving
import ./src/status
import ./src/work {
  Move, are_the_moves_to, describe, is_underway, moves_to, only_copy_with_its_name,
}

pub type PartitionCount = u32 where it >= 1
pub type CopyCount = u8 where it >= 1

pub type PlacementMap {
  // How many copies each partition should have.
  pub readonly copies: CopyCount,
  // Goes up with every change.
  pub readonly epoch: Int,
  pub readonly cluster: Cluster,
  pub readonly ledger: Ledger,
}
  claim @ledger.used.size == @cluster.disks.size

  // No disk is given more than it can hold, and nothing is on one that's gone.
  claim every id, disk in @cluster.disks {
    @ledger.used[id] <= if disk.state is :gone { 0 } else { Int(disk.capacity) }
  }

  // Nothing is ever on its way to a disk that's draining or down.
  claim every partition in @ledger.partitions {
    if partition.move is some(move) {
      @cluster.disks.get(move.to) is some(disk) and disk.state is :active and not disk.is_down
    }
  }

  // No write can pass a current copy by.
  claim every partition in @ledger.partitions {
    writes_reach_current_copies(@cluster.disks, partition)
  }

  claim @epoch >= 0 and not @ledger.partitions.is_empty()
  claim every partition in @ledger.partitions { is_within(partition, @copies, @epoch) }

  claim every method {
    if fails { identical(self, old self) }
  }
  claim every method { identical(self, old self) or @epoch > old @epoch }
  claim every method { @copies == old @copies }
  claim every method { starts_only_safe_moves(old self, self) }
  claim every method except [confirm, lose_disk, recover] { keeps_every_home(old self, self) }
  claim every method except [deleted, lose_disk, recover] { keeps_every_leftover(old self, self) }
  claim every method except [caught_up, recover] { keeps_copies_behind(old self, self) }
  claim every method { only_down_copies_fall_behind(old self, self) }
  claim every method except [lose_disk] { loses_no_partition(old self, self) }

  // A disk stays draining, or down. Each of these seven changes only the disks that it names.
  claim every method except [
    set_capacity,
    drain_disk,
    resume_disk,
    remove_disk,
    lose_disk,
    mark_down,
    mark_up,
  ] { (old @cluster.disks).is_prefix_of(@cluster.disks) }

// Makes a map for partitions that have no data yet, and gives each of them its homes at once.
export fn PlacementMap.new(partitions: Int, copies: Int, disks: [DiskSpec]) -> PlacementMap
    fails Problem {
  partition_count = PartitionCount.of(partitions) else fail Problem.bad_partition_count
  copy_count = CopyCount.of(copies) else fail Problem.bad_copy_count
  cluster = Cluster.of(disks)
  placed = first_layout(cluster.disks, partition_count, copy_count)
    .map(homes => Partition.of(homes) else panic("a first layout repeats no disk"))

  assemble(copy_count, 0, cluster, placed) else panic("a first layout fits its disks")
}

// Returns none if the parts don't fit together.
pub fn assemble(
  copies: CopyCount,
  epoch: Int,
  take cluster: Cluster,
  take partitions: List<Partition>,
) -> PlacementMap? {
  claim every map: PlacementMap {
    if map.copies == copies
        and map.epoch == epoch
        and map.cluster.disks == old cluster.disks
        and map.ledger.partitions == old partitions {
      result is some(made) and is_same_map(made, map)
    }
  }

  if partitions.is_empty() or epoch < 0 { return none }

  ledger = try Ledger.of(partitions, cluster.disks.size)
  for id, disk in cluster.disks {
    if ledger.used[id] > if disk.state is :gone { 0 } else { Int(disk.capacity) } { return none }
  }

  for partition in ledger.partitions {
    if partition.move is some(move) and cluster.disks[move.to].state is not :active { return none }
    if partition.move is some(move) and cluster.disks[move.to].is_down { return none }

    restoring = Int(partition.move is some(move) and move.replaces is none)
    if partition.homes.size + restoring > copies { return none }

    // Ids come from the epoch, so a later one would be given out twice.
    if partition.move is some(move) and move.id > epoch { return none }
    if partition.leftovers.any(leftover => leftover.id > epoch) { return none }
    if partition.behind.any(lag => lag.id > epoch) { return none }

    // Only a loss takes away the last current copy, and that leaves room to recover one.
    if partition.is_lost() and partition.homes.size >= copies { return none }
    if partition.homes.any(home => cluster.disks[home].is_down and not partition.is_behind(home))
        and partition.is_available(cluster.disks) {
      return none
    }
  }

  PlacementMap { copies, epoch, cluster, ledger }
}

pub fn PlacementMap.partition(self, index: Int) -> read Partition fails Problem {
  @ledger.partitions.get(index) else fail Problem.unknown_partition
}

// Fails if the partition has no copy to read from.
pub fn PlacementMap.check_available(self, partition: Partition) fails Problem {
  if partition.is_available(@cluster.disks) { return }
  fail if partition.is_lost() { Problem.partition_lost } else { Problem.partition_unavailable }
}

// A disk that's down has room too, though it can't be used yet.
pub fn PlacementMap.has_room(self, id: Int) -> Bool {
  @cluster.disks[id].state is :active and @ledger.used[id] < @cluster.disks[id].capacity
}

// Starts copying a partition to a disk, in place of one of its copies or of one that's missing.
// The move is judged by the map as it is now, whoever proposed it and whenever they did.
export fn PlacementMap.start(edit self, partition: Int, to: Str, replaces: Str?) -> Move
    fails Problem {
  claim only_changes(old self, self, partition)
  claim every move: Transfer {
    if has_ends(old self, move, to, replaces) { succeeds == may_start(old self, partition, move) }
  }

  // The id is newer than any on record, so a late call about an earlier move can't end this one.
  claim if succeeds {
    (old self).ledger.partitions[partition].move is none
      and @ledger.partitions[partition].leftovers == (old @ledger.partitions)[partition].leftovers
      and is_underway(self, result)
      and result.id > old @epoch
      and result.partition == partition
      and result.to == to
      and result.replaces == replaces
  }

  var changed = copy @partition(partition)
  from = if replaces is some(name) { some(@cluster.id_of(name)) } else { none }
  move = Transfer { id: @epoch + 1, to: @cluster.id_of(to), replaces: from }
  @check_move(changed, move)

  changed.start(move)
  @ledger.put(partition, changed)
  @epoch += 1
  describe(self, partition, move)
}

fn PlacementMap.check_move(self, partition: Partition, move: Transfer) fails Problem {
  @check_available(partition)
  if partition.move is not none { fail Problem.already_moving }
  if move.replaces is some(from) {
    if not partition.homes.has(from) { fail Problem.not_a_home }
  } else if partition.homes.size >= @copies {
    fail Problem.no_copy_missing
  }

  @check_destination(partition, move.to)
  if @crowds_a_rack(partition, move) { fail Problem.crowds_rack }
}

fn PlacementMap.check_destination(self, partition: Partition, to: DiskId) fails Problem {
  if partition.copies_on(to) > 0 { fail Problem.already_there }
  if @cluster.disks[to].state is not :active { fail Problem.disk_draining }
  if @cluster.disks[to].is_down { fail Problem.disk_down }
  if not @has_room(to) { fail Problem.disk_full }
}

fn PlacementMap.crowds_a_rack(self, partition: Partition, move: Transfer) -> Bool {
  claim result == not spares_the_rack(self, partition, move)

  if not @rack_keeps_a_copy(move.to, partition, move) { return false }
  for id, disk in @cluster.disks {
    // However full it is, a disk that isn't draining has room for the copy that's on it.
    is_open = @has_room(id) or (move.replaces == DiskId(id) and disk.state is :active)
    if is_open and not @rack_keeps_a_copy(id, partition, move) { return true }
  }

  false
}

// Whether a disk's rack has a copy that the move doesn't replace.
fn PlacementMap.rack_keeps_a_copy(self, id: Int, partition: Partition, move: Transfer) -> Bool {
  claim result == joins_a_copy(self, partition, move, id)

  rack = @cluster.disks[id].rack
  for home in partition.homes {
    if home != move.replaces and @cluster.disks[home].rack == rack { return true }
  }

  false
}

// Records that a move's copy is complete. The copy that it replaces is then released.
export fn PlacementMap.confirm(edit self, id: Int, partition: Int, to: Str) fails Problem {
  claim only_changes(old self, self, partition)
  claim succeeds == has_move(old self, id, partition, to)
  claim if succeeds {
    is_confirmed((old @ledger.partitions)[partition], @ledger.partitions[partition])
  }

  var changed = copy @moving(id, partition, to)
  changed.confirm()
  changed.pass_by_down_disks(@cluster.disks, @epoch + 1)
  @ledger.put(partition, changed)
  @epoch += 1
}

// Gives a move up. Whatever reached its destination is then released.
export fn PlacementMap.cancel(edit self, id: Int, partition: Int, to: Str) fails Problem {
  claim only_changes(old self, self, partition)
  claim succeeds == has_move(old self, id, partition, to)
  claim if succeeds {
    is_canceled((old @ledger.partitions)[partition], @ledger.partitions[partition])
  }

  var changed = copy @moving(id, partition, to)
  changed.cancel()
  @ledger.put(partition, changed)
  @epoch += 1
}

// The id alone would do, except that a map which is loaded from an older save gives ids out again.
fn PlacementMap.moving(self, id: Int, index: Int, to: Str) -> read Partition fails Problem {
  partition = @partition(index)
  move = partition.move else fail Problem.not_underway
  if move.id != id or @cluster.disks[move.to].name != to { fail Problem.not_underway }
  partition
}

// Records that a copy which was behind has every write again, which makes it current.
export fn PlacementMap.caught_up(edit self, id: Int, partition: Int, disk: Str) fails Problem {
  claim only_changes(old self, self, partition)
  claim succeeds
    == (has_catch_up(old self, id, partition, disk)
      and has_readable_copy(old @cluster.disks, (old @ledger.partitions)[partition]))
  claim if succeeds {
    (was, now) = ((old @ledger.partitions)[partition], @ledger.partitions[partition])
    now.move == was.move
      and now.leftovers == was.leftovers
      and @cluster.id_of(disk) returns home
      and now.behind == was.behind.filter(lag => lag.disk != home)
  }

  var changed = copy @partition(partition)
  home = @cluster.id_of(disk) catch _ { fail Problem.not_catching_up }
  if @cluster.disks[home].is_down or not changed.behind.has(Lag { id, disk: home }) {
    fail Problem.not_catching_up
  }

  @check_available(changed)
  changed.catch_up(home)
  @ledger.put(partition, changed)
  @epoch += 1
}

// Records that released data has been deleted, which frees its space.
export fn PlacementMap.deleted(edit self, id: Int, partition: Int, disk: Str) fails Problem {
  claim only_changes(old self, self, partition)
  claim succeeds == has_leftover(old self, id, partition, disk)
  claim if succeeds {
    (was, now) = ((old @ledger.partitions)[partition], @ledger.partitions[partition])
    now.move == was.move
      and now.leftovers == was.leftovers.filter(each => not is_leftover(old self, each, id, disk))
  }

  var changed = copy @partition(partition)
  leftover = changed.leftovers.first_where(
    each => each.id == id and @cluster.disks[each.disk].name == disk
  ) else fail Problem.not_released

  // The leftover is all that the partition has on that disk, so nothing else is forgotten.
  proof only_copy_with_its_name(self, partition, leftover.disk)
  prove every each in changed.leftovers {
    is_leftover(self, each, id, disk) == (each.disk == leftover.disk)
  }

  spec was = changed
  prove not was.homes.has(leftover.disk) and was.move?.to != leftover.disk
  changed.forget(leftover.disk)
  prove changed.homes == was.homes and changed.move == was.move and changed.behind == was.behind
  prove changed.leftovers == was.leftovers.filter(each => not is_leftover(self, each, id, disk))
  @ledger.put(partition, changed)
  @epoch += 1
}

// Adds an empty disk. Its rack and its machine are added with it, if they're new.
export fn PlacementMap.add_disk(edit self, disk: DiskSpec) fails Problem {
  claim succeeds == may_add(old @cluster.disks, disk)
  claim @ledger.partitions == old @ledger.partitions
  claim if succeeds {
    @cluster.disks.size == old @cluster.disks.size + 1
      and @cluster.disks.last() is some(added)
      and is_made_from(added, disk)
  }

  _ = @cluster.add(disk)
  @ledger.add_disk()
  @epoch += 1
}

// Gives a disk a new capacity, and so a new share. All that's on it has to fit, including the
// copies that are arriving or waiting to be deleted.
export fn PlacementMap.set_capacity(edit self, name: Str, capacity: Int) fails Problem {
  claim succeeds
    == (1 <= capacity < 1 << 32
      and any id, used in old @ledger.used { is_named(old self, id, name) and used <= capacity })
  claim if succeeds {
    only_sets_capacity(old self, self, name, capacity) and @epoch == old @epoch + 1
  }

  // No copy, move or catch-up changes, and each partition is read where it was.
  claim @ledger == old @ledger
  claim every partition in @ledger.partitions {
    readable_copies(@cluster.disks, partition) == readable_copies(old @cluster.disks, partition)
  }

  id = @cluster.id_of(name)
  checked = Capacity.of(capacity) else fail Problem.bad_capacity
  if checked < @ledger.used[id] { fail Problem.capacity_below_use }
  @cluster.set_capacity(id, checked)
  @epoch += 1
  prove every partition in @ledger.partitions {
    readable_copies(@cluster.disks, partition) == readable_copies(old @cluster.disks, partition)
  } by {
    reads_are_the_same(partition, @cluster.disks, old @cluster.disks)
  }
}

proof fn reads_are_the_same(partition: Partition, now: [Disk], was: [Disk]) {
  require every id: Int { is_up(now, id) == is_up(was, id) }
  claim readable_copies(now, partition) == readable_copies(was, partition)

  filter_same(
    partition.homes,
    home => is_current(partition, home) and is_up(now, home),
    home => is_current(partition, home) and is_up(was, home),
  )
}

// Stops giving a disk copies, so that plans empty it. The moves that were heading to it are
// canceled, and returned.
export fn PlacementMap.drain_disk(edit self, name: Str) -> List<Move> fails Problem {
  claim if succeeds { are_the_moves_to(old self, [name], result) }
  claim succeeds == has_disk(old self, name)
  claim if succeeds { only_sets_state(old self, self, name, :draining) }
  claim if succeeds {
    @cluster.id_of(name) returns id
      and @cluster.disks[id].state is :draining
      and every index, was in old @ledger.partitions {
        is_diverted(was, @ledger.partitions[index], id)
      }
  }

  id = @cluster.id_of(name)
  canceled = moves_to(self, [name])
  @ledger.cancel_moves_to(id)
  @cluster.set_state(id, :draining)
  @epoch += 1
  canceled
}

// Lets a draining disk take its share again.
export fn PlacementMap.resume_disk(edit self, name: Str) fails Problem {
  claim succeeds == has_disk(old self, name)
  claim if succeeds {
    only_sets_state(old self, self, name, :active) and @ledger == old @ledger
  }

  @cluster.set_state(@cluster.id_of(name), :active)
  @epoch += 1
}

// Takes disks out of service for a while, as one change. The moves that were heading to them are
// canceled, and returned.
export fn PlacementMap.mark_down(edit self, names: [Text]) -> List<Move> fails Problem {
  claim if succeeds { are_the_moves_to(old self, names, result) }
  claim succeeds == every name in names { has_disk(old self, name) }
  claim if succeeds { only_marks(old self, self, names, true) }
  claim if succeeds {
    every index, was in old @ledger.partitions {
      has_noted(was, @ledger.partitions[index], @cluster.disks, @epoch)
    }
  }

  ids = @cluster.ids_of(names)
  canceled = moves_to(self, names)
  @cluster.set_down(ids, true)
  @ledger.note_outages(@cluster.disks, @epoch + 1)
  @epoch += 1
  canceled
}

// Puts disks back in service, as one change.
export fn PlacementMap.mark_up(edit self, names: [Text]) fails Problem {
  claim succeeds == every name in names { has_disk(old self, name) }
  claim if succeeds { only_marks(old self, self, names, false) }
  claim if succeeds {
    every index, was in old @ledger.partitions {
      has_noted(was, @ledger.partitions[index], @cluster.disks, @epoch)
    }
  }

  @cluster.set_down(@cluster.ids_of(names), false)
  @ledger.note_outages(@cluster.disks, @epoch + 1)
  @epoch += 1
}

// Takes an empty disk out of the map.
export fn PlacementMap.remove_disk(edit self, name: Str) fails Problem {
  claim succeeds == any id, used in old @ledger.used { is_named(old self, id, name) and used == 0 }
  claim if succeeds {
    only_sets_state(old self, self, name, :gone) and @ledger == old @ledger
  }

  id = @cluster.id_of(name)
  if @ledger.used[id] > 0 { fail Problem.disk_in_use }
  @cluster.set_state(id, :gone)
  @epoch += 1
}

// Takes a failed disk out of the map, with all that was on it. The moves that were heading to it
// end, and are returned.
export fn PlacementMap.lose_disk(edit self, name: Str) -> List<Move> fails Problem {
  claim if succeeds { are_the_moves_to(old self, [name], result) }
  claim succeeds == has_disk(old self, name)
  claim if succeeds { only_sets_state(old self, self, name, :gone) }
  claim if succeeds {
    (old self).cluster.id_of(name) returns id and every index, was in (old self).ledger.partitions {
      has_forgotten(was, @ledger.partitions[index], id, old @cluster.disks)
    }
  }

  id = @cluster.id_of(name)
  ended = moves_to(self, [name])
  @ledger.forget_disk(id, @cluster.disks)
  prove every index, was in old @ledger.partitions {
    is_within(@ledger.partitions[index], @copies, @epoch)
      and writes_reach_current_copies(@cluster.disks, @ledger.partitions[index])
  } by {
    losing_keeps_the_rules(was, @ledger.partitions[index], id, @cluster.disks, @copies, @epoch)
  }

  @cluster.set_state(id, :gone)
  @epoch += 1
  ended
}

// A partition that loses its last current copy has one home fewer, and so has room to recover one.
proof fn losing_keeps_the_rules(
  was: Partition,
  now: Partition,
  lost: DiskId,
  disks: [Disk],
  copies: Int,
  epoch: Int,
) {
  require is_within(was, copies, epoch) and has_forgotten(was, now, lost, disks)
  require writes_reach_current_copies(disks, was)
  claim is_within(now, copies, epoch) and writes_reach_current_copies(disks, now)
}

// Records that a lost partition now has a complete copy on this disk, from a backup, or from a
// leftover or a copy that was behind there.
export fn PlacementMap.recover(edit self, partition: Int, disk: Str) fails Problem {
  claim only_changes(old self, self, partition)
  claim succeeds
    == ((old self).cluster.id_of(disk) returns id and may_recover(old self, partition, id))
  claim if succeeds {
    (was, now) = ((old @ledger.partitions)[partition], @ledger.partitions[partition])
    @cluster.id_of(disk) returns home
      and now.homes == (if was.homes.has(home) { was.homes } else { was.homes + [home] })
      and (every lag in now.behind { lag.id > old @epoch })
      and (every each in now.homes { is_current(now, each) == (each == home) })
      and now.move is none
      and now.leftovers == was.leftovers.filter(leftover => leftover.disk != home)
  }

  var changed = copy @partition(partition)
  id = @cluster.id_of(disk)
  if not changed.is_lost() { fail Problem.not_lost }
  if changed.move is not none { fail Problem.already_moving }
  if @cluster.disks[id].is_down { fail Problem.disk_down }
  if changed.copies_on(id) == 0 { @check_destination(changed, id) }

  changed.recover(id, @epoch + 1)
  @ledger.put(partition, changed)
  @epoch += 1
}
