// A batch of moves as it's being put together. The planner says which copies it would like to move,
// and this module finds each one a destination, within the limits.

import ../placement { PlacementMap }
import ./cluster { DiskId, DiskState }
import ./openings { Openings }
import ./plan_rules {
  arriving_at, copies_in_rack, copies_of, copies_on_machine, copies_to_start, crowds_no_partition,
  has_home_in_rack, any_down_disk_has_room, has_the_copies_for, is_all_readable, is_down_with_room,
  is_home, is_idle, is_most_urgent_first, is_no_more_crowded, keeps_its_limits,
  leaves_degraded_alone, leaves_no_restore_waiting, may_be_passed_up, moves_each_partition_once,
  readable_count, room_on,
}
import ./shares { fair_shares }
import ./topology { Crowding, Topology, is_topology_of }

pub data Limits {
  // The most moves in the batch.
  moves: Int,
  // The most copies that may be arriving at one disk, counting those that are already underway.
  per_disk: Int,
}

// Why a move is proposed, most urgent first.
pub type Reason = restore | drain | spread | balance

pub data Proposal { partition: Int, to: Text, replaces: Text?, reason: Reason }

// A proposal, before its disks are given their names.
pub data Choice { partition: Int, to: DiskId, replaces: DiskId?, reason: Reason }

pub type Batch {
  pub readonly map: read PlacementMap,
  pub readonly limits: Limits,
  pub readonly topology: Topology,
  pub readonly choices: List<Choice> = [],
  // Each choice's destination, by its partition.
  chosen: Map<Int, DiskId> = Map(),

  // These are by disk, and count the batch's own moves. A surplus is how far a disk will be over
  // its share once all the moves have finished.
  pub readonly surplus: List<Int>,
  space: List<Int>,
  arriving: List<Int>,

  // The disks that are up and have room, and those of them that are under their shares.
  pub readonly roomy: Openings,
  wanting: Openings,
  // The same two, without the disks that are too busy for another move.
  ready: Openings,
  ready_and_wanting: Openings,
  // The disks that are down and have room. A copy may wait for one, but is never sent there.
  down_with_room: Openings,
}
  claim @choices.size <= @limits.moves
  claim every index: Int {
    @chosen.has(index) == any choice in @choices { choice.partition == index }
  }
  claim every i, choice in @choices {
    is_idle(@map, choice.partition)
      and room_on(@map, choice.to) > 0
      and suits(@map, choice.partition, choice.replaces, choice.reason)
      and every j in 0..i {
        @choices[j].partition != choice.partition
          and may_follow(@map, @choices[j], choice.partition, choice.reason)
      }
  }

  // Each disk's running totals are right, and it's only ready while one more move would fit.
  claim every id in 0..@map.cluster.disks.size {
    given = @choices.count(choice => choice.to == id)
    room = room_on(@map, id) - given
    arriving = arriving_at(@map, id) + given
    (given == 0 or (room >= 0 and arriving <= @limits.per_disk))
      and (@arriving.get(id) else -1) == arriving
      and @roomy.is_open.get(id) == (room > 0)
      and (if room > 0 { (@space.get(id) else -1) == room })
      and if @ready.is_open.get(id) == true or @ready_and_wanting.is_open.get(id) == true {
        room > 0 and arriving < @limits.per_disk
      }
  }

  claim @down_with_room.is_open.size == @map.cluster.disks.size
    and every id, is_open in @down_with_room.is_open { is_open == is_down_with_room(@map, id) }

  claim @roomy.counts_racks(@topology)
  claim is_topology_of(@topology, @map.cluster.disks)
  claim every choice in @choices { spares_its_partition(@map, choice) }

  claim @surplus.size == @map.cluster.disks.size
  claim every method { identical(@map, old @map) and @limits == old @limits }
  claim every method {
    if none_is_waiting(@map, old @choices) { none_is_waiting(@map, @choices) }
  }

// A partition that's missing a copy is restored, and any other has a copy replaced.
spec fn suits(map: PlacementMap, index: Int, leaving: DiskId?, reason: Reason) -> Bool {
  (reason is :restore) == (leaving is none) and has_the_copies_for(map, index, reason)
}

spec fn spares_its_partition(map: PlacementMap, choice: Choice) -> Bool {
  if choice.replaces is some(from) {
    is_home(map, choice.partition, from)
      and (map.cluster.disks.get(from)?.state == DiskState.draining
        or (is_all_readable(map, choice.partition)
          and is_no_more_crowded(map, choice.partition, from, choice.to)))
  }
}

spec fn may_follow(map: PlacementMap, earlier: Choice, index: Int, reason: Reason) -> Bool {
  Int(earlier.reason) <= Int(reason)
    and if reason is :restore {
      readable_count(map, earlier.partition) <= readable_count(map, index)
    }
}

pub spec fn none_is_waiting(map: PlacementMap, choices: [Choice]) -> Bool {
  every index in 0..map.ledger.partitions.size {
    if copies_of(map, index) < map.copies { is_not_waiting(map, choices, index) }
  }
}

// The partition's missing copies are all on their way, or the restores have left no room for them.
// It has the same exceptions for down disks as `leaves_no_restore_waiting`.
pub spec fn is_not_waiting(map: PlacementMap, choices: [Choice], index: Int) -> Bool {
  copies_to_start(map, index)
      <= Int(any choice in choices { choice.partition == index and choice.reason is :restore })
    or (any_down_disk_has_room(map)
      and (not is_idle(map, index)
        or any choice in choices { choice.partition == index and choice.reason is :restore }))
    or every id in 0..map.cluster.disks.size {
      is_home(map, index, id)
        or may_be_passed_up(map, index, id)
        or room_on(map, id) <= restores_to(choices, id)
    }
}

spec fn restores_to(choices: [Choice], id: Int) -> Int {
  choices.count(choice => choice.reason is :restore and choice.to == id)
}

pub fn Batch.new(map: PlacementMap, limits: Limits) -> Batch {
  require limits.moves >= 0
  claim identical(result.map, map) and result.limits == limits and result.choices.is_empty()

  (disks, used) = (map.cluster.disks, map.ledger.used)
  topology = Topology.of(disks)
  shares = fair_shares(disks, topology, map.ledger.partitions.size, map.copies)
  var surplus = List.filled_by(disks.size, id => used[id] - shares[id])
  var arriving = List.filled(disks.size, 0)
  for at, partition in map.ledger.partitions {
    invariant every id, count in arriving {
      count == map.ledger.partitions[..at].count(each => each.move is some(move) and move.to == id)
    }

    for leftover in partition.leftovers { surplus[leftover.disk] -= 1 }
    move = partition.move else continue
    arriving[move.to] += 1
    if move.replaces is some(from) { surplus[from] -= 1 }
  }

  roomy = Openings.of(topology, id => map.has_room(id) and not disks[id].is_down)
  down_with_room = Openings.of(topology, id => map.has_room(id) and disks[id].is_down)
  wanting = Openings.of(topology, id => roomy.has(id) and surplus[id] < 0)
  ready = Openings.of(topology, id => roomy.has(id) and arriving[id] < limits.per_disk)
  ready_and_wanting = Openings.of(topology, id => ready.has(id) and wanting.has(id))
  space = List.filled_by(disks.size, id => disks[id].capacity - used[id])
  Batch {
    map,
    limits,
    topology,
    surplus,
    space,
    arriving,
    roomy,
    wanting,
    ready,
    ready_and_wanting,
    down_with_room,
  }
}

pub fn Batch.proposals(self) -> List<Proposal> {
  claim keeps_its_limits(@map, @limits, result) and moves_each_partition_once(@map, result)
  claim is_most_urgent_first(@map, result)
  claim crowds_no_partition(@map, result) and leaves_degraded_alone(@map, result)
  claim if (every choice in @choices { choice.reason is :restore })
      or none_is_waiting(@map, @choices) {
    leaves_no_restore_waiting(@map, result)
  }

  disks = @map.cluster.disks
  proposals = @choices.map(choice => Proposal {
    partition: choice.partition,
    to: disks[choice.to].name,
    replaces: choice.replaces.map(from => copy disks[from].name),
    reason: choice.reason,
  })

  // A home isn't gone, so no other disk that's in use has its name.
  prove every choice in @choices {
    if choice.replaces is some(from) {
      @map.ledger.partitions[choice.partition].copies_on(from) > 0
        and disks[from].state is not :gone
    }
  }

  prove every id, disk in disks {
    if disk.state is :active {
      proposals.count(proposal => proposal.to == disk.name)
          == @choices.count(choice => choice.to == id)
        and proposals.count(each => each.reason is :restore and each.to == disk.name)
          == restores_to(@choices, id)
    }
  } by {
    same_counts(proposals, @choices, disk.name, id)
  }

  proposals
}

// Counting by a disk's name is the same as counting by its id.
proof fn same_counts(proposals: [Proposal], choices: [Choice], name: Str, id: Int) {
  require proposals.size == choices.size
  require every i, choice in choices {
    (proposals[i].to == name) == (choice.to == id) and proposals[i].reason == choice.reason
  }

  claim proposals.count(each => each.reason is :restore and each.to == name)
    == restores_to(choices, id)
  claim proposals.count(proposal => proposal.to == name) == choices.count(choice => choice.to == id)

  if not choices.is_empty() { same_counts(proposals[1..], choices[1..], name, id) }
}

pub fn Batch.is_full(self) -> Bool { @choices.size >= @limits.moves or @ready.is_empty() }

// Whether any disk that's under its share can take another move.
pub fn Batch.can_balance(self) -> Bool { not @is_full() and not @ready_and_wanting.is_empty() }

pub fn Batch.can_move(self, index: Int) -> Bool {
  partition = @map.ledger.partitions[index]
  partition.is_available(@map.cluster.disks) and partition.move is none and not @chosen.has(index)
}

// The least crowding that a copy could have on a down disk with room.
pub fn Batch.best_on_down_disk(self, homes: [DiskId], leaving: DiskId?) -> Crowding? {
  if @down_with_room.is_empty() { none } else { @down_with_room.best(@topology, homes, leaving) }
}

// Whether a down disk has room for a copy, and every up disk with room would crowd it more.
pub fn Batch.waits_for_down_disk(self, homes: [DiskId], leaving: DiskId?) -> Bool {
  claim if result { any_down_disk_has_room(@map) }
  claim if result and leaving is none {
    every id, is_open in @roomy.is_open {
      not is_open or has_home_in_rack(@map.cluster.disks, homes, id)
    }
  }

  best_if_waiting = @best_on_down_disk(homes, leaving) else return false
  best = @roomy.best(@topology, homes, leaving) else return true
  best_if_waiting < best
}

// Whether a partition that's short has a missing copy that this batch doesn't make, and that's only
// waiting for an up disk with room to be ready, or for the partition's own move to finish.
pub fn Batch.is_waiting_to_restore(self, index: Int) -> Bool {
  proved require every choice in @choices { choice.reason is :restore }
  claim result or is_not_waiting(@map, @choices, index)

  // So far, restores are all that has taken any room.
  prove every id in 0..@map.cluster.disks.size {
    restores_to(@choices, id) == @choices.count(choice => choice.to == id)
  }

  partition = @map.ledger.partitions[index]
  if not partition.is_available(@map.cluster.disks) { return false }

  to = partition.move?.to else @chosen.get(index)
  if to is some(arriving) {
    homes_after = partition.homes.filter(home => home != partition.move?.replaces) + [arriving]
    return homes_after.size < @map.copies and not @waits_for_down_disk(homes_after, none)
  }

  @roomy.best(@topology, partition.homes, none) is not none
    and not @waits_for_down_disk(partition.homes, none)
}

// Adds a move if there's a destination for it now. A copy only ever goes to the least crowded place
// that has room, so if those disks are busy or down, it waits for a later batch.
pub fn Batch.offer(edit self, index: Int, leaving: DiskId?, reason: Reason) {
  proved require suits(@map, index, leaving, reason)
  proved require if leaving is some(from) {
    is_home(@map, index, from)
      and (reason is not :drain or @map.cluster.disks.get(from)?.state == DiskState.draining)
  }

  proved require every earlier in @choices { may_follow(@map, earlier, index, reason) }
  claim @choices == old @choices
    or (@choices.last() is some(added)
      and @choices == old @choices + [added]
      and added.partition == index
      and added.reason == reason)

  if @is_full() or not @can_move(index) { return }

  partition = @map.ledger.partitions[index]
  homes = partition.homes
  best = @roomy.best(@topology, homes, leaving) else return
  is_worth_moving = match reason {
    :restore => @ready.best(@topology, homes, leaving) == best
    :drain => @has_lasting_place(homes, leaving, best)
    :spread => best < @crowding_now(homes, leaving) and @has_lasting_place(homes, leaving, best)
    :balance => best <= @crowding_now(homes, leaving)
      and @ready_and_wanting.best(@topology, homes, leaving) == best
  }

  if not is_worth_moving or @waits_for_down_disk(homes, leaving) { return }
  if reason is :spread | :balance and partition.has_unreadable_home(@map.cluster.disks) { return }

  found = if reason is :balance {
    @emptiest(@ready_and_wanting, index, leaving, best)
  } else {
    @emptiest(@ready, index, leaving, best)
  }

  if found is some(to) {
    @add(Choice { partition: index, to, replaces: leaving, reason })
  }
}

// Adds a move that only makes room on the disk that it leaves, whatever that does to the shares.
pub fn Batch.move_aside(edit self, index: Int, leaving: DiskId) {
  require @map.ledger.partitions[index].homes.size == @map.copies
  require @map.ledger.partitions[index].homes.has(leaving)
  require not @map.ledger.partitions[index].has_unreadable_home(@map.cluster.disks)

  if @is_full() or not @can_move(index) { return }

  homes = @map.ledger.partitions[index].homes
  best = @roomy.best(@topology, homes, leaving) else return
  if best > @crowding_now(homes, leaving) or not @has_lasting_place(homes, leaving, best) { return }
  if @emptiest(@ready, index, leaving, best) is some(to) {
    @add(Choice { partition: index, to, replaces: leaving, reason: :balance })
  }
}

fn Batch.crowding_now(self, homes: [DiskId], leaving: DiskId?) -> Crowding {
  claim leaving is some(from) and is_crowding_of(result, @map, from, homes, from)

  @topology.crowding(leaving else panic("only a restore replaces nothing"), homes, leaving)
}

spec fn is_crowding_of(
  crowding: Crowding,
  map: PlacementMap,
  id: Int,
  homes: [DiskId],
  leaving: Int,
) -> Bool {
  crowding.in_rack == copies_in_rack(map.cluster.disks, id, homes, leaving)
    and crowding.on_machine == copies_on_machine(map.cluster.disks, id, homes, leaving)
}

// If a disk that's under its share could take the copy, it's better to wait for that one than to
// put the copy where it would have to move again.
fn Batch.has_lasting_place(self, homes: [DiskId], leaving: DiskId?, best: Crowding) -> Bool {
  if @wanting.best(@topology, homes, leaving) == best {
    @ready_and_wanting.best(@topology, homes, leaving) == best
  } else {
    @ready.best(@topology, homes, leaving) == best
  }
}

// The disk that's furthest under its share, of those where the copy would have this crowding.
fn Batch.emptiest(
  self,
  among: Openings,
  index: Int,
  leaving: DiskId?,
  crowding: Crowding,
) -> DiskId? {
  claim if result is some(id) { id < @surplus.size and among.is_open.get(id) == true }
  claim if result is some(id) and leaving is some(from) {
    is_crowding_of(crowding, @map, id, @map.ledger.partitions[index].homes, from)
  }

  partition = @map.ledger.partitions[index]
  var found: DiskId? = none, lowest = Int.max_value()
  for id, surplus in @surplus {
    if surplus < lowest
        and among.has(id)
        and @topology.crowding(DiskId(id), partition.homes, leaving) == crowding
        and partition.copies_on(id) == 0 {
      (found, lowest) = (some(DiskId(id)), surplus)
    }
  }

  found
}

fn Batch.add(edit self, choice: Choice) {
  proved require @choices.size < @limits.moves, choice.to < @surplus.size
  proved require is_idle(@map, choice.partition) and not @chosen.has(choice.partition)
  proved require @ready.is_open.get(choice.to) == true
    or @ready_and_wanting.is_open.get(choice.to) == true
  proved require suits(@map, choice.partition, choice.replaces, choice.reason)
  proved require spares_its_partition(@map, choice)
  proved require every earlier in @choices {
    may_follow(@map, earlier, choice.partition, choice.reason)
  }

  claim @choices == old @choices + [choice]

  to = choice.to
  @choices.push(choice)
  @chosen[choice.partition] = to
  if choice.replaces is some(from) { @surplus[from] -= 1 }
  @surplus[to] += 1
  @space[to] -= 1
  @arriving[to] += 1

  is_full = @space[to] == 0
  is_busy = @arriving[to] >= @limits.per_disk
  has_share = @surplus[to] >= 0
  if is_full { @roomy.close(@topology, to) }
  if is_full or has_share { @wanting.close(@topology, to) }
  if is_full or is_busy { @ready.close(@topology, to) }
  if is_full or is_busy or has_share { @ready_and_wanting.close(@topology, to) }
}
