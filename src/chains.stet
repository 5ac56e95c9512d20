// Finds chains of moves that make room for a missing or a draining copy, or to part copies that
// share a rack.
//
// A chain's first move goes into free room, each later one goes into the room that the one before
// it left, and the last meets the need. A batch only has first moves, and the next plan finds the
// rest of each chain again. The search is breadth first, from the last move back, so each such
// batch shortens the shortest chain, and planning ends.
//
// The search judges each hop by where its partition is now, though a chain may move two of its
// copies. If moving the first rules out moving the second, then the second could have gone to the
// first's disk, in a shorter chain. That only fails with five copies or more, if the first lands on
// a machine that's too crowded for the second. Then the two clash. Such a chain could be started
// and undone forever, so it's never picked.

import ../placement { PlacementMap }
import ./batch { Batch }
import ./cluster { DiskId }
import ./hops { Hop }
import ./openings { Openings }
import ./topology { Crowding, any_crowding }

// What a chain's last move does.
pub type Need = restoring | draining | parting

// A partition, and the disk that it's to leave.
type Departure = (Int, DiskId)

pub type Chains {
  need: Need,
  // The moves aside that these chains do without.
  barred: Set<Departure>,
  // The full disks that a chain's last move could go to, then those for the move before it, and so
  // on. A first move leaves one of the last stage's disks.
  stages: List<Openings>,
}

// Returns none if no chain ends in room that's free, or that the controller is about to free.
pub fn Chains.find(batch: Batch, need: Need, barred: Set<Departure> = Set()) -> Chains? {
  (map, topology) = (batch.map, batch.topology)
  if need is :draining and not map.cluster.disks.any(disk => disk.state is :draining) {
    return none
  }

  var unreached =
    Openings.of(topology, id => map.cluster.disks[id].is_in_service() and not batch.roomy.has(id))

  var reached = Set<DiskId>()
  for index, partition in map.ledger.partitions {
    if unreached.is_empty() { break }
    for home in partition.homes {
      hop = need.last_hop(batch, index, home) else continue
      if hop.fits(batch, unreached)
          and not hop.fits(batch, batch.roomy)
          and not hop.fits_a_down_disk(batch) {
        reached.extend(hop.reach(batch, edit unreached))
      }
    }
  }

  if reached.is_empty() { return none }

  is_being_freed = disks_being_freed(map)
  var stages = List<Openings>()
  while not reached.is_empty() {
    stage = stages.size
    stages.push(Openings.of(topology, id => reached.has(DiskId(id))))
    if reached.any(disk => is_being_freed[disk]) { return Chains { need, barred, stages } }

    reached.clear()
    for index, partition in map.ledger.partitions {
      for home in partition.homes {
        if not stages[stage].has(home) or barred.has((index, home)) { continue }
        var hop = need.hop_aside(batch, index, home) else continue

        // A more urgent need is found even if its chain won't be picked, so that parting gives way.
        if need is :parting { hop = made_safe(hop, batch, stages[..stage]) }
        if hop.fits(batch, batch.roomy) { return Chains { need, barred, stages } }
        reached.extend(hop.reach(batch, edit unreached))
      }
    }
  }

  none
}

fn disks_being_freed(map: PlacementMap) -> List<Bool> {
  var is_being_freed = List.filled(map.cluster.disks.size, false)
  for partition in map.ledger.partitions {
    if partition.is_lost() { continue }
    if partition.move?.replaces is some(from) { is_being_freed[from] = true }
    for leftover in partition.leftovers {
      if partition.is_available(map.cluster.disks) { is_being_freed[leftover.disk] = true }
    }
  }

  is_being_freed
}

// The move that would meet the need, if this copy has it. A missing copy goes by the first home.
fn Need.last_hop(self, batch: Batch, index: Int, home: DiskId) -> Hop? {
  (partition, disks) = (batch.map.ledger.partitions[index], batch.map.cluster.disks)
  homes = partition.homes
  if homes.size < batch.map.copies {
    if self is not :restoring or home != homes[0] or not partition.is_available(disks) {
      return none
    }

    return @hop(index, none, any_crowding)
  }

  if disks[home].state is :draining {
    if self is not :draining or not partition.is_available(disks) { return none }
    return @hop(index, home, any_crowding)
  }

  if self is not :parting { return none }
  now = batch.topology.crowding(home, homes, home)
  if now.in_rack == 0 or partition.has_unreadable_home(disks) { return none }
  @hop(index, home, Crowding { ..now, in_rack: now.in_rack - 1 })
}

// The move that would take a copy off its disk without crowding it, or passing up a better place
// on a down disk.
fn Need.hop_aside(self, batch: Batch, index: Int, home: DiskId) -> Hop? {
  hop = try Hop.aside(batch, index, home)
  @hop(index, home, min(hop.worst, hop.best_on_down_disk(batch) else hop.worst))
}

// Only parting isn't worth a move to an emptier rack that puts more copies on one machine.
fn Need.hop(self, partition: Int, leaving: DiskId?, worst: Crowding) -> Hop {
  most_on_machine = if self is :parting { worst.on_machine } else { Int.max_value() }
  Hop { partition, leaving, worst, most_on_machine }
}

// Keeps the hop off the machines where it might clash with any other that its partition could make.
fn made_safe(hop: Hop, batch: Batch, stages_to_come: [Openings]) -> Hop {
  homes = batch.map.ledger.partitions[hop.partition].homes
  if homes.size < 5 { return hop }

  var most_on_machine = hop.most_on_machine
  for home in homes {
    if not stages_to_come.any(stage => stage.has(home)) { continue }
    second = batch.topology.crowding(home, homes, home)
    if second.in_rack == hop.worst.in_rack {
      most_on_machine = min(most_on_machine, second.on_machine)
    }
  }

  Hop { ..hop, most_on_machine }
}

// Picks chains through the stages. No two have a partition in common, so none can break another.
type Picker {
  chains: read Chains,
  // The stages, without the disks that no more chains can pass through.
  open: List<Openings>,
  // By disk: the partitions on it that haven't been tried, and the chains that pass through it.
  untried: List<List<Int>>,
  passing: List<Int>,
  picked: Set<Int> = Set(),
  first_moves: List<Departure> = [],
  // The moves aside that will follow the one that's being looked for, with the last one first.
  to_come: List<Aside> = [],
  // Those that an earlier move has clashed with.
  clashes: Set<Departure> = Set(),
}

type Aside { partition: Int, leaving: DiskId, to: DiskId }

// The first moves of as many chains as a batch could start. Each makes room for one copy.
pub fn Chains.first_moves(take self, batch: Batch) -> List<Departure> {
  loop {
    (first_moves, clashes) = @pick_all(batch)
    if not first_moves.is_empty() or clashes.is_empty() { return first_moves }

    // Another partition may be able to make the later move, or a longer chain may do without it.
    self = Chains.find(batch, @need, @barred.union(clashes)) else return []
  }
}

fn Chains.pick_all(self, batch: Batch) -> (List<Departure>, Set<Departure>) {
  (partitions, disk_count) = (batch.map.ledger.partitions, batch.map.cluster.disks.size)
  var untried = List.filled(disk_count, List<Int>())
  for index, partition in partitions {
    for home in partition.homes {
      if not batch.roomy.has(home) { untried[home].push(index) }
    }
  }

  var picker = Picker { chains: self, open: @stages, untried, passing: List.filled(disk_count, 0) }
  for index, partition in partitions {
    if picker.first_moves.size >= batch.limits.moves or picker.open[0].is_empty() { break }
    for home in partition.homes {
      if @need.last_hop(batch, index, home) is some(hop) and not hop.fits_a_down_disk(batch) {
        _ = picker.pick(batch, hop, 0)
      }
    }
  }

  (picker.first_moves, picker.clashes)
}

// Picks a hop to one of this stage's disks, with the moves that have to come before it. Returns
// false if there's no way left to make room for it.
fn Picker.pick(edit self, batch: Batch, hop: Hop, stage: Int) -> Bool {
  if @picked.has(hop.partition) { return false }

  // allow(may-not-terminate): each call is a stage further on, and there are few stages.
  if not @find_room(batch, hop, stage) { return false }

  // This comes last, since a chain may move one partition more than once.
  @picked.add(hop.partition)
  true
}

fn Picker.find_room(edit self, batch: Batch, hop: Hop, stage: Int) -> Bool {
  if stage == @open.size {
    return hop.fits(batch, batch.roomy) and @may_go_first(batch, hop)
  }

  if not hop.fits(batch, @open[stage]) { return false }

  for id in 0..@untried.size {
    disk = DiskId(id)
    if not (@open[stage].has(disk) and hop.may_land_on(batch, disk)) { continue }
    if not @spares_moves_to_come(batch, hop, disk) { continue }

    following = @to_come.size
    if stage > 0 and hop.leaving is some(leaving) {
      @to_come.push(Aside { partition: hop.partition, leaving, to: disk })
    }

    has_room = @vacate(batch, disk, stage)
    @to_come.truncate(following)
    if has_room { return true }
  }

  false
}

// Picks a move off one of this stage's disks, with those that have to come before it.
fn Picker.vacate(edit self, batch: Batch, disk: DiskId, stage: Int) -> Bool {
  while @untried[disk].pop() is some(index) {
    if @chains.barred.has((index, disk)) { continue }
    var aside = @chains.need.hop_aside(batch, index, disk) else continue
    if @chains.need is :parting { aside = made_safe(aside, batch, @chains.stages[..stage]) }
    if @pick(batch, aside, stage + 1) {
      if stage + 1 == @open.size { @first_moves.push((index, disk)) }

      // A disk gives up no more than one batch can refill, or balancing could take the rest.
      @passing[disk] += 1
      if @passing[disk] >= batch.limits.per_disk { @open[stage].close(batch.topology, disk) }
      return true
    }
  }

  @open[stage].close(batch.topology, disk)
  false
}

// The batch may send a first move to any of the least crowded disks with room.
fn Picker.may_go_first(edit self, batch: Batch, hop: Hop) -> Bool {
  if not @to_come.any(later => later.partition == hop.partition) { return true }

  homes = batch.map.ledger.partitions[hop.partition].homes
  best = batch.roomy.best(batch.topology, homes, hop.leaving)
  for id in 0..@untried.size {
    disk = DiskId(id)
    if batch.roomy.has(disk)
        and not homes.has(disk)
        and batch.topology.crowding(disk, homes, hop.leaving) == best
        and not @spares_moves_to_come(batch, hop, disk) {
      return false
    }
  }

  true
}

// Whether its partition's later moves would still crowd nothing, if the hop landed on this disk. If
// one would, that's noted as a clash.
fn Picker.spares_moves_to_come(edit self, batch: Batch, hop: Hop, to: DiskId) -> Bool {
  var homes =
    batch.map.ledger.partitions[hop.partition].homes.filter(home => home != hop.leaving) + [to]
  for later in reverse @to_come {
    if later.partition != hop.partition { continue }
    homes.retain(home => home != later.leaving)
    if batch.topology.crowding(later.to, homes, none)
        > batch.topology.crowding(later.leaving, homes, none) {
      @clashes.add((later.partition, later.leaving))
      return false
    }

    homes.push(later.to)
  }

  true
}
