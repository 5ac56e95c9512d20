// Proposes the next moves. It changes nothing, and the map checks each move again when it's
// started.

import splitmix
import ../placement { PlacementMap }
import ./batch { Batch, Limits, Proposal, Reason, none_is_waiting }
import ./chains { Chains, Need }
import ./cluster { DiskId }
import ./picker { first_moves }
import ./plan_rules {
  copies_of, crowds_no_partition, any_down_disk_has_room, is_most_urgent_first, keeps_its_limits,
  leaves_degraded_alone, leaves_no_restore_waiting, moves_each_partition_once, readable_count,
}
import ./problem { Problem }
import ./relays { Relays }
import ./rest { has_outage, is_at_rest, is_settled_but_for_outage }
import ./topology { alone }

// Returns a batch of moves that can be started in order, with the most urgent first.
export fn plan(map: PlacementMap, limits: Limits) -> List<Proposal> fails Problem {
  claim fails == (limits.moves < 0 or limits.per_disk < 0)
  claim if succeeds { keeps_its_limits(map, limits, result) }
  claim if succeeds { moves_each_partition_once(map, result) }
  claim if succeeds { is_most_urgent_first(map, result) }
  claim if succeeds { leaves_no_restore_waiting(map, result) }
  claim if succeeds { crowds_no_partition(map, result) }
  claim if succeeds { leaves_degraded_alone(map, result) }

  if limits.moves < 0 or limits.per_disk < 0 { fail Problem.bad_limit }

  var batch = Batch.new(map, limits)
  (short, whole) = short_and_whole(map)

  // 1. Restore missing copies. While one waits, no other move may take the room or the bandwidth.
  restore(edit batch, map, short)
  if short.any(index => batch.is_waiting_to_restore(index)) { return batch.proposals() }

  prove none_is_waiting(map, batch.choices)

  // One that waits for a down disk holds back nothing, even its own partition's other moves.
  excused = short.filter(index => waits_for_down_disk(batch, index))
  movable = whole + excused
  prove are_movable(map, movable)

  // Any other that's still free to move is stranded, unless room can be made for it.
  var unmet = Unmet {}
  if short.count(index => batch.can_move(index)) > excused.size {
    unmet.stranded = if has_copies_to_drain(batch) { :with_drains } else { :without_drains }

    // allow(may-not-terminate): this may plan a second map, but that one plans no third.
    unmet.to_restore = chains_for(batch, :restoring)
    start_chains(edit batch, map, unmet.to_restore)
  }

  // 2. Empty draining disks.
  if unmet.holds_back(:drain, batch) { return batch.proposals() }
  if unmet.stranded is not :without_drains {
    drain(edit batch, map, movable)
    unmet.to_drain = chains_for(batch, :draining)
    start_chains(edit batch, map, unmet.to_drain)
  }

  // 3. Part copies that share a rack or a machine.
  if unmet.holds_back(:spread, batch) { return batch.proposals() }
  has_crowded = spread(edit batch, map, movable)
  if has_crowded and unmet.allows_room_for_parting(batch) {
    unmet.to_part = chains_for(batch, :parting)
    start_chains(edit batch, map, unmet.to_part)
  }

  // 4. Even out the disks.
  if unmet.holds_back(:balance, batch) { return batch.proposals() }
  balance(edit batch, map, movable, (_, surplus) => surplus > 0)
  relay(edit batch, map, movable)
  batch.proposals()
}

// The needs that direct moves couldn't meet, which the later priorities may have to wait for.
data Unmet {
  stranded: Stranded = :no,
  // The chains that could make room for each need.
  to_restore: Chains? = none,
  to_drain: Chains? = none,
  to_part: Chains? = none,
}

// Whether a missing copy has nowhere to go, and if so, whether there are copies to drain as well.
type Stranded = no | with_drains | without_drains

// Whether the batch has to end before this priority. That's only ever to let some work finish, so a
// need that can't be met holds nothing back for good.
fn Unmet.holds_back(self, next: Reason, batch: Batch) -> Bool {
  would_take_their_room = match next {
    :restore => false
    // A drain uses up room, so it waits until no more can be made for a stranded copy. Spreading
    // waits with it, or it could take the room that the drain needs.
    :drain => @stranded is :with_drains or @has_urgent_chain()
    // A copy that's been parted can't be moved back.
    :spread => @has_urgent_chain()
    // With nothing to drain, a stranded copy has let spreading go on, and stops the batch here.
    :balance => @stranded is :without_drains or @to_part is not none
  }

  would_take_their_room and has_work(batch)
}

fn Unmet.has_urgent_chain(self) -> Bool { @to_restore is not none or @to_drain is not none }

// It comes after every direct move, and after any chain for a missing or a draining copy, even one
// that can't be followed. There's no use in looking if the batch is about to end anyway.
fn Unmet.allows_room_for_parting(self, batch: Batch) -> Bool {
  batch.choices.is_empty() and not @has_urgent_chain() and not @holds_back(:balance, batch)
}

// The partitions that are missing a copy, and the rest. Each epoch starts at a different one, so
// that the same few aren't moved again and again.
fn short_and_whole(map: PlacementMap) -> (List<Int>, List<Int>) {
  claim every index in result.0 { copies_of(map, index) < map.copies }
  claim are_movable(map, result.1)
  claim every index in 0..map.ledger.partitions.size {
    if copies_of(map, index) < map.copies { result.0.has(index) }
  }

  partitions = map.ledger.partitions
  first = Int(splitmix.mix(u64(map.epoch)) % u64(partitions.size))
  var short = List<Int>(), whole = List<Int>()
  for step in 0..partitions.size {
    invariant every seen in 0..partitions.size {
      if (first <= seen < first + step or seen + partitions.size < first + step)
          and copies_of(map, seen) < map.copies {
        short.has(seen)
      }
    }

    index = (first + step) % partitions.size
    if partitions[index].homes.size < map.copies { short.push(index) } else { whole.push(index) }
  }

  (short, whole)
}

// The batch is for this map, and has nothing that's less urgent than this reason. It only gets
// past restoring if no missing copy is waiting.
spec fn is_up_to(batch: Batch, map: PlacementMap, reason: Reason) -> Bool {
  identical(batch.map, map)
    and (reason is :restore or none_is_waiting(map, batch.choices))
    and every choice in batch.choices { Int(choice.reason) <= Int(reason) }
}

// A partition's copies may be moved if none is missing, or if that one waits for a down disk.
spec fn are_movable(map: PlacementMap, indexes: [Int]) -> Bool {
  every index in indexes {
    copies_of(map, index) == map.copies or any_down_disk_has_room(map)
  }
}

// Those with the fewest readable copies go first.
fn restore(edit batch: Batch, map: PlacementMap, short: [Int]) {
  proved require identical(batch.map, map) and batch.choices.is_empty()
  proved require every index in short { copies_of(map, index) < map.copies }
  claim is_up_to(batch, map, :restore) and batch.limits == old batch.limits

  var queue =
    short.map(index => (map.ledger.partitions[index].read_count(map.cluster.disks), index))
  queue.sort_by_int(entry => entry.0)
  prove every entry in queue {
    entry.0 == readable_count(map, entry.1) and copies_of(map, entry.1) < map.copies
  }

  for at, (_, index) in queue {
    invariant every choice in batch.choices {
      every later in at..queue.size { readable_count(map, choice.partition) <= queue[later].0 }
    }

    batch.offer(index, none, :restore)
  }
}

// Whether a short partition is only waiting for a down disk's room.
fn waits_for_down_disk(batch: Batch, index: Int) -> Bool {
  batch.can_move(index)
    and batch.waits_for_down_disk(batch.map.ledger.partitions[index].homes, none)
}

fn drain(edit batch: Batch, map: PlacementMap, movable: [Int]) {
  proved require is_up_to(batch, map, :drain) and are_movable(map, movable)
  claim is_up_to(batch, map, :drain) and batch.limits == old batch.limits

  is_draining = map.cluster.disks.map(disk => disk.state is :draining)
  if not is_draining.has(true) { return }

  for index in movable {
    if batch.is_full() { return }
    for home in map.ledger.partitions[index].homes {
      if is_draining[home] { batch.offer(index, home, :drain) }
    }
  }
}

// Parts copies that had to share a rack or a machine, now that there may be room elsewhere. Returns
// whether it came across any.
fn spread(edit batch: Batch, map: PlacementMap, movable: [Int]) -> Bool {
  proved require is_up_to(batch, map, :spread) and are_movable(map, movable)
  claim is_up_to(batch, map, :spread) and batch.limits == old batch.limits

  var has_crowded = false
  for index in movable {
    if batch.is_full() { break }
    homes = map.ledger.partitions[index].homes
    crowded = homes.filter(home => {
      batch.topology.crowding(home, homes, home) != alone
        and map.cluster.disks[home].state is :active
    })

    if not crowded.is_empty() { has_crowded = true }
    for home in fullest_first(batch, crowded) { batch.offer(index, home, :spread) }
  }

  has_crowded
}

// The chains that could make room for a need, to start now or once the work in hand has finished.
fn chains_for(batch: Batch, need: Need) -> Chains? {
  if batch.is_full() { return none }

  chains = try Chains.find(batch, need)

  // NOTES.md has the rule that an outage alone moves no data. With five copies or more, an outage
  // can turn up a chain that plans couldn't follow before it, so that one is ignored.
  if has_outage(batch.map)
      and not has_work(batch)
      and is_settled_but_for_outage(batch.map, batch.limits) {
    return none
  }

  chains
}

// Adds the chains' first moves, if nothing else is going on.
fn start_chains(edit batch: Batch, map: PlacementMap, found: Chains?) {
  proved require is_up_to(batch, map, :balance)
  claim is_up_to(batch, map, :balance) and batch.limits == old batch.limits
  claim found is not none or batch.choices == old batch.choices

  chains = found else return
  if has_work(batch) { return }

  // allow(slow-guard): it looks through one partition's homes for each move.
  for (index, leaving) in first_moves(batch, chains) { batch.move_aside(index, leaving) }
}

// Moves copies to disks that are under their shares, from those that may give, by id and surplus.
fn balance(
  edit batch: Batch,
  map: PlacementMap,
  movable: [Int],
  may_give: fn(DiskId, Int) -> Bool,
) {
  proved require is_up_to(batch, map, :balance) and are_movable(map, movable)
  claim is_up_to(batch, map, :balance) and batch.limits == old batch.limits

  for index in movable {
    if not batch.can_balance() { return }
    givers = map.ledger.partitions[index].homes.filter(home => may_give(home, batch.surplus[home]))
    for home in fullest_first(batch, givers) { batch.offer(index, home, :balance) }
  }
}

// This is a last resort, since it moves two copies or more where one would usually do. It has to
// follow `spread`, since a copy that could be spread isn't passed along, and would break its chain.
fn relay(edit batch: Batch, map: PlacementMap, movable: [Int]) {
  proved require is_up_to(batch, map, :balance) and are_movable(map, movable)
  claim is_up_to(batch, map, :balance) and batch.limits == old batch.limits

  if not (batch.choices.is_empty() and batch.can_balance() and is_at_rest(map)) { return }

  var relays = Relays.new(map, batch.topology, batch.surplus)
  while batch.choices.is_empty() and relays.extend(batch) {
    balance(edit batch, map, movable, (disk, _) => relays.has(disk))
  }
}

fn fullest_first(batch: Batch, take homes: List<DiskId>) -> List<DiskId> {
  homes.sort_by(home => -batch.surplus[home])
  homes
}

// It leaves out those that have no source, or that wait for a down disk.
fn has_copies_to_drain(batch: Batch) -> Bool {
  disks = batch.map.cluster.disks
  is_draining = disks.map(disk => disk.state is :draining)
  batch.map.ledger.partitions.any(partition => {
    partition.homes.any(
      home => is_draining[home] and not batch.waits_for_down_disk(partition.homes, home)
    ) and partition.is_available(disks)
  })
}

// The batch has a move, or the controller has something to finish.
fn has_work(batch: Batch) -> Bool {
  claim result or batch.choices.is_empty()

  not (batch.choices.is_empty() and is_at_rest(batch.map))
}
