// Finds chains of moves that make room to part copies that share a rack.
//
// A chain's first move goes into free room, each later one goes into the room that the one before
// it left, and the last parts two copies. A batch only has first moves, and the next plan finds the
// rest of each chain again. The search is breadth first, from the last move back, so each such
// batch shortens the shortest chain, and planning ends.

import ../placement { PlacementMap }
import ./batch { Batch }
import ./cluster { DiskId }
import ./openings { Openings }
import ./topology { Crowding }

// A copy that's to move, and how crowded it may be where it lands.
pub type Hop {
  pub readonly partition: Int,
  pub readonly leaving: DiskId,
  worst: Crowding,
  most_on_machine: Int,
}

pub type Chains {
  // The full disks that a chain's last move could go to, then those for the move before it, and so
  // on. A first move leaves one of the last stage's disks.
  stages: List<Openings>,
}

// Returns none if no chain ends in room that's free, or that the controller is about to free.
pub fn Chains.find(batch: Batch) -> Chains? {
  (map, topology) = (batch.map, batch.topology)
  var unreached =
    Openings.of(topology, id => map.cluster.disks[id].state is :active and not batch.roomy.has(id))

  var reached = Set<DiskId>()
  for index, partition in map.ledger.partitions {
    if unreached.is_empty() { break }
    for home in partition.homes {
      hop = last_hop(batch, index, home) else continue
      if hop.fits(batch, unreached) and not hop.fits(batch, batch.roomy) {
        reached.extend(hop.reach(batch, edit unreached))
      }
    }
  }

  if reached.is_empty() { return none }

  is_being_freed = disks_being_freed(map)
  var stages = List<Openings>()
  while not reached.is_empty() {
    stage = stages.size
    stages.push(Openings.of(topology, id => reached.has(DiskId(id))))
    if reached.any(disk => is_being_freed[disk]) { return Chains { stages } }

    reached.clear()
    for index, partition in map.ledger.partitions {
      for home in partition.homes {
        if not stages[stage].has(home) { continue }
        hop = hop_aside(batch, index, home, stage) else continue
        if hop.fits(batch, batch.roomy) { return Chains { stages } }
        reached.extend(hop.reach(batch, edit unreached))
      }
    }
  }

  none
}

fn disks_being_freed(map: PlacementMap) -> List<Bool> {
  var is_being_freed = List.filled(map.cluster.disks.size, false)
  for partition in map.ledger.partitions {
    if partition.homes.is_empty() { continue }
    for leftover in partition.leftovers { is_being_freed[leftover.disk] = true }
    if partition.move?.replaces is some(from) { is_being_freed[from] = true }
  }

  is_being_freed
}

// The move that would part this copy from the others in its rack.
fn last_hop(batch: Batch, index: Int, home: DiskId) -> Hop? {
  homes = batch.map.ledger.partitions[index].homes
  now = batch.topology.crowding(home, homes, home)
  if now.in_rack == 0 or homes.size < batch.map.copies { return none }
  if batch.map.cluster.disks[home].state is :draining { return none }

  worst = Crowding { ..now, in_rack: now.in_rack - 1 }
  Hop { partition: index, leaving: home, worst, most_on_machine: now.on_machine }
}

// The move that would take a copy off one of this stage's disks, without crowding it.
fn hop_aside(batch: Batch, index: Int, home: DiskId, stage: Int) -> Hop? {
  homes = batch.map.ledger.partitions[index].homes
  if homes.size < batch.map.copies or (stage > 0 and is_tangled(batch, index)) { return none }

  now = batch.topology.crowding(home, homes, home)
  Hop { partition: index, leaving: home, worst: now, most_on_machine: now.on_machine }
}

// The search judges each hop by where its partition is now, though a chain may move it twice. If
// the first of those moves rules out the second, there's a shorter chain without it, except for a
// partition like this. Its chain could be started and undone forever.
fn is_tangled(batch: Batch, index: Int) -> Bool {
  homes = batch.map.ledger.partitions[index].homes
  homes.size >= 5 and homes.any(home => batch.topology.crowding(home, homes, home).on_machine > 0)
}

fn Hop.fits(self, batch: Batch, among: Openings) -> Bool {
  homes = batch.map.ledger.partitions[@partition].homes
  among.best(batch.topology, homes, @leaving, @most_on_machine) is some(best) and best <= @worst
}

fn Hop.may_land_on(self, batch: Batch, disk: DiskId) -> Bool {
  homes = batch.map.ledger.partitions[@partition].homes
  crowding = batch.topology.crowding(disk, homes, @leaving)
  crowding <= @worst and crowding.on_machine <= @most_on_machine and not homes.has(disk)
}

// Removes and returns the unreached disks that the hop may land on.
fn Hop.reach(self, batch: Batch, edit unreached: Openings) -> List<DiskId> {
  if not @fits(batch, unreached) { return [] }

  reached = List
    .filled_by(unreached.is_open.size, id => DiskId(id))
    .filter(disk => unreached.has(disk) and @may_land_on(batch, disk))
  for disk in reached { unreached.close(batch.topology, disk) }
  reached
}

// Picks chains through the stages. No two have a partition in common, so none can break another.
type Picker {
  // These leave out the disks that no more chains can pass through.
  stages: List<Openings>,
  // By disk: the partitions on it that haven't been tried, and the chains that pass through it.
  untried: List<List<Int>>,
  passing: List<Int>,
  picked: Set<Int> = Set(),
  first_hops: List<Hop> = [],
}

// The first moves of as many chains as a batch could start. Each makes room for one copy.
pub fn Chains.first_hops(take self, batch: Batch) -> List<Hop> {
  (partitions, disk_count) = (batch.map.ledger.partitions, batch.map.cluster.disks.size)
  var untried = List.filled(disk_count, List<Int>())
  for index, partition in partitions {
    for home in partition.homes {
      if not batch.roomy.has(home) { untried[home].push(index) }
    }
  }

  var picker = Picker { stages: take @stages, untried, passing: List.filled(disk_count, 0) }
  for index, partition in partitions {
    if picker.first_hops.size >= batch.limits.moves or picker.stages[0].is_empty() { break }
    for home in partition.homes {
      if last_hop(batch, index, home) is some(hop) { _ = picker.pick(batch, hop, 0) }
    }
  }

  picker.first_hops
}

// Picks a hop to one of this stage's disks, with the moves that have to come before it. Returns
// false if there's no way left to make room for it.
fn Picker.pick(edit self, batch: Batch, hop: Hop, stage: Int) -> Bool {
  if @picked.has(hop.partition) { return false }
  if stage < @stages.size {
    // allow(may-not-terminate): each call is a stage further on, and there are few stages.
    if not @make_room(batch, hop, stage) { return false }
  } else {
    if not hop.fits(batch, batch.roomy) { return false }
    @first_hops.push(hop)
  }

  // This comes last, since a chain may move one partition more than once.
  @picked.add(hop.partition)
  true
}

fn Picker.make_room(edit self, batch: Batch, hop: Hop, stage: Int) -> Bool {
  if not hop.fits(batch, @stages[stage]) { return false }

  for id in 0..@untried.size {
    disk = DiskId(id)
    if not (@stages[stage].has(disk) and hop.may_land_on(batch, disk)) { continue }

    while @untried[disk].pop() is some(index) {
      if hop_aside(batch, index, disk, stage) is some(aside) and @pick(batch, aside, stage + 1) {
        // A disk gives up no more than one batch can refill, or balancing could take the rest.
        @passing[disk] += 1
        if @passing[disk] >= batch.limits.per_disk { @stages[stage].close(batch.topology, disk) }
        return true
      }
    }

    @stages[stage].close(batch.topology, disk)
  }

  false
}
