// Proposes the next moves. It changes nothing, and the map checks each move again when it's
// started.

import splitmix
import ../placement { PlacementMap, assemble }
import ./batch { Batch, Limits, Proposal, Reason, none_is_waiting }
import ./chains { Chains, Need }
import ./cluster { DiskId }
import ./partition { Partition }
import ./picker { first_moves }
import ./plan_rules {
  copies_of, crowds_no_partition, any_down_disk_has_room, is_most_urgent_first, keeps_its_limits,
  leaves_degraded_alone, leaves_no_restore_waiting, moves_each_partition_once, reads_of,
}
import ./problem { Problem }
import ./relays { Relays }
import ./topology { alone }

// Returns a batch of moves that can be started in order, with the most urgent first.
export fn plan(map: PlacementMap, limits: Limits) -> List<Proposal> fails Problem {
  claim fails == (limits.moves < 0 or limits.per_disk < 0)
  claim if succeeds { keeps_its_limits(map, limits, result) }
  claim if succeeds { moves_each_partition_once(map, result) }
  claim if succeeds { is_most_urgent_first(map, result) }
  claim if succeeds { leaves_no_restore_waiting(map, result) }
  claim if succeeds { crowds_no_partition(map, result) }
  claim if succeeds { leaves_degraded_alone(map, result) }

  if limits.moves < 0 or limits.per_disk < 0 { fail Problem.bad_limit }

  var batch = Batch.new(map, limits)
  var (short, whole) = short_and_whole(map)
  restore(edit batch, map, short)

  // While a missing copy waits, no other move may take the room or the bandwidth.
  if short.any(index => batch.is_waiting_to_restore(index)) { return batch.proposals() }

  prove none_is_waiting(map, batch.choices)

  // One that waits for a down disk holds back nothing, even its own partition's other moves.
  excused = short.filter(index => {
    homes = map.ledger.partitions[index].homes
    batch.can_move(index) and batch.waits_for_down_disk(homes, none)
  })

  whole += excused
  prove are_whole(map, whole)

  // A copy that's been parted can't be moved back, so it waits for room to be made for those that
  // are missing or draining.
  var is_room_owed = false

  // A drain uses up room, so it waits until no more can be made for a copy that has nowhere to go.
  if short.count(index => batch.can_move(index)) > excused.size {
    is_room_owed = make_room(edit batch, map, :restoring)
    if is_room_owed and has_work(batch) { return batch.proposals() }

    // With no room to be made here, spreading could only take what a draining copy is waiting for.
    if not has_copies_to_drain(batch) { _ = spread(edit batch, map, whole) }
    if has_work(batch) { return batch.proposals() }
  }

  drain(edit batch, map, whole)
  if make_room(edit batch, map, :draining) { is_room_owed = true }
  if is_room_owed and has_work(batch) { return batch.proposals() }

  has_crowded = spread(edit batch, map, whole)

  // Balancing waits for any chain that could part copies, since it would fill the room that's made.
  if has_crowded and batch.choices.is_empty() and not is_room_owed {
    if make_room(edit batch, map, :parting) and has_work(batch) { return batch.proposals() }
  }

  balance(edit batch, map, whole, (_, surplus) => surplus > 0)
  relay(edit batch, map, whole)
  batch.proposals()
}

// The partitions that are missing a copy, and the rest. Each epoch starts at a different one, so
// that the same few aren't moved again and again.
fn short_and_whole(map: PlacementMap) -> (List<Int>, List<Int>) {
  claim every index in result.0 { copies_of(map, index) < map.copies }
  claim are_whole(map, result.1)
  claim every index in 0..map.ledger.partitions.size {
    if copies_of(map, index) < map.copies { result.0.has(index) }
  }

  partitions = map.ledger.partitions
  first = Int(splitmix.mix(u64(map.epoch)) % u64(partitions.size))
  var short = List<Int>(), whole = List<Int>()
  for step in 0..partitions.size {
    invariant every seen in 0..partitions.size {
      if (first <= seen < first + step or seen + partitions.size < first + step)
          and copies_of(map, seen) < map.copies {
        short.has(seen)
      }
    }

    index = (first + step) % partitions.size
    if partitions[index].homes.size < map.copies { short.push(index) } else { whole.push(index) }
  }

  (short, whole)
}

// The batch is for this map, and has nothing that's less urgent than this reason. It only gets
// past restoring if no missing copy is waiting.
spec fn is_up_to(batch: Batch, map: PlacementMap, reason: Reason) -> Bool {
  identical(batch.map, map)
    and (reason is :restore or none_is_waiting(map, batch.choices))
    and every choice in batch.choices { Int(choice.reason) <= Int(reason) }
}

// A partition whose missing copy waits for a down disk is planned as if it were whole.
spec fn are_whole(map: PlacementMap, indexes: [Int]) -> Bool {
  every index in indexes {
    copies_of(map, index) == map.copies or any_down_disk_has_room(map)
  }
}

// Those with the fewest readable copies go first.
fn restore(edit batch: Batch, map: PlacementMap, short: [Int]) {
  proved require identical(batch.map, map) and batch.choices.is_empty()
  proved require every index in short { copies_of(map, index) < map.copies }
  claim is_up_to(batch, map, :restore) and batch.limits == old batch.limits

  var queue =
    short.map(index => (map.ledger.partitions[index].read_count(map.cluster.disks), index))
  queue.sort_by_int(entry => entry.0)
  prove every entry in queue {
    entry.0 == reads_of(map, entry.1) and copies_of(map, entry.1) < map.copies
  }

  for at, (_, index) in queue {
    invariant every choice in batch.choices {
      every later in at..queue.size { reads_of(map, choice.partition) <= queue[later].0 }
    }

    batch.offer(index, none, :restore)
  }
}

fn drain(edit batch: Batch, map: PlacementMap, whole: [Int]) {
  proved require is_up_to(batch, map, :drain) and are_whole(map, whole)
  claim is_up_to(batch, map, :drain) and batch.limits == old batch.limits

  is_draining = map.cluster.disks.map(disk => disk.state is :draining)
  if not is_draining.has(true) { return }

  for index in whole {
    if batch.is_full() { return }
    for home in map.ledger.partitions[index].homes {
      if is_draining[home] { batch.offer(index, home, :drain) }
    }
  }
}

// Parts copies that had to share a rack or a machine, now that there may be room elsewhere. Returns
// whether it came across any.
fn spread(edit batch: Batch, map: PlacementMap, whole: [Int]) -> Bool {
  proved require is_up_to(batch, map, :spread) and are_whole(map, whole)
  claim is_up_to(batch, map, :spread) and batch.limits == old batch.limits

  var has_crowded = false
  for index in whole {
    if batch.is_full() { break }
    homes = map.ledger.partitions[index].homes
    crowded = homes.filter(home => {
      batch.topology.crowding(home, homes, home) != alone
        and map.cluster.disks[home].state is :active
    })

    if not crowded.is_empty() { has_crowded = true }
    for home in fullest_first(batch, crowded) { batch.offer(index, home, :spread) }
  }

  has_crowded
}

// Returns whether there's a chain of moves to follow, and starts some if nothing else is going on.
fn make_room(edit batch: Batch, map: PlacementMap, need: Need) -> Bool {
  proved require is_up_to(batch, map, :balance)
  claim is_up_to(batch, map, :balance) and batch.limits == old batch.limits
  claim result or batch.choices == old batch.choices

  if batch.is_full() { return false }

  chains = Chains.find(batch, need) else return false
  if not has_work(batch) {
    // With five copies or more, an outage can turn up a chain that wasn't followed before it.
    if has_outage(batch.map) and would_be_settled(batch.map, batch.limits) { return false }

    // allow(slow-guard): it looks through one partition's homes for each move.
    for (index, leaving) in first_moves(batch, chains) { batch.move_aside(index, leaving) }
  }

  true
}

// Moves copies to disks that are under their shares, from those that may give, by id and surplus.
fn balance(edit batch: Batch, map: PlacementMap, whole: [Int], may_give: fn(DiskId, Int) -> Bool) {
  proved require is_up_to(batch, map, :balance) and are_whole(map, whole)
  claim is_up_to(batch, map, :balance) and batch.limits == old batch.limits

  for index in whole {
    if not batch.can_balance() { return }
    givers = map.ledger.partitions[index].homes.filter(home => may_give(home, batch.surplus[home]))
    for home in fullest_first(batch, givers) { batch.offer(index, home, :balance) }
  }
}

// This is a last resort, since it moves two copies or more where one would usually do. It has to
// follow `spread`, since a copy that could be spread isn't passed along, and would break its chain.
fn relay(edit batch: Batch, map: PlacementMap, whole: [Int]) {
  proved require is_up_to(batch, map, :balance) and are_whole(map, whole)
  claim is_up_to(batch, map, :balance) and batch.limits == old batch.limits

  if not (batch.choices.is_empty() and batch.can_balance() and is_at_rest(map)) { return }

  var relays = Relays.new(map, batch.topology, batch.surplus)
  while batch.choices.is_empty() and relays.extend(batch) {
    balance(edit batch, map, whole, (disk, _) => relays.has(disk))
  }
}

fn fullest_first(batch: Batch, take homes: List<DiskId>) -> List<DiskId> {
  homes.sort_by(home => -batch.surplus[home])
  homes
}

// It leaves out those that have no source, or that wait for a down disk.
fn has_copies_to_drain(batch: Batch) -> Bool {
  disks = batch.map.cluster.disks
  is_draining = disks.map(disk => disk.state is :draining)
  batch.map.ledger.partitions.any(partition => {
    partition.homes.any(
      home => is_draining[home] and not batch.waits_for_down_disk(partition.homes, home)
    ) and partition.is_available(disks)
  })
}

// A lost partition's copies that are behind don't count, since only a recovery can mend those.
fn has_outage(map: PlacementMap) -> Bool {
  map.cluster.disks.any(disk => disk.is_down and disk.state is not :gone)
    or map.ledger.partitions.any(each => not each.behind.is_empty() and not each.is_lost())
}

// Whether there'd be nothing to do if every disk were up, and every copy had caught up.
fn would_be_settled(map: PlacementMap, limits: Limits) -> Bool {
  var cluster = copy map.cluster
  cluster.set_down(List.filled_by(cluster.disks.size, id => DiskId(id)), false)
  partitions = map.ledger.partitions.map(each => {
    if each.is_lost() { return copy each }
    Partition.of(each.homes, each.move, each.leftovers) else panic("it's still a partition")
  })

  mended = assemble(map.copies, map.epoch, cluster, partitions) else panic("it's still a map")

  // allow(may-not-terminate): this map has no outage, so its plan doesn't come back here.
  is_at_rest(mended)
    and (plan(mended, limits) catch _ { panic("the limits have passed") }).is_empty()
}

fn has_work(batch: Batch) -> Bool {
  claim result or batch.choices.is_empty()

  not (batch.choices.is_empty() and is_at_rest(batch.map))
}

// The controller has nothing left to finish. It isn't told to delete the leftovers of a partition
// that can't be read, and can't reach those on a down disk.
fn is_at_rest(map: PlacementMap) -> Bool {
  map.ledger.partitions.all(partition => {
    partition.move is none
      and (partition.leftovers.all(each => map.cluster.disks[each.disk].is_down)
        or not partition.is_available(map.cluster.disks))
  })
}
