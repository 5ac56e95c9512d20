// Searches for chains of moves that make room for a missing or a draining copy, or to part copies
// that share a rack. It finds the disks that they could pass through, and picker.stet picks the
// moves.
//
// A chain's first move goes into free room, each later one goes into the room that the one before
// it left, and the last meets the need. A batch only has first moves, and the next plan finds the
// rest of each chain again. The search is breadth first, from the last move back, so each such
// batch shortens the shortest chain, and planning ends.
//
// The search judges each hop by where its partition is now, though a chain may move two of its
// copies. If moving the first rules out moving the second, then the second could have gone to the
// first's disk, in a shorter chain. That only fails with five copies or more, if the first lands on
// a machine that's too crowded for the second. Then the two clash, and the chain could be started
// and undone forever. How that's avoided depends on what's worse for the need:
//
// - For a missing or a draining copy, it's worse to miss a chain. So the search allows hops that
//   might clash, and the picker turns down those that do, and searches again with them `barred`.
// - For parting, it's worse to find a chain that can't be followed, since balancing waits for any
//   that's found. So the search leaves out every hop that might clash, by `without_clashes`.

import ../placement { PlacementMap }
import ./batch { Batch }
import ./cluster { DiskId }
import ./hops { Hop }
import ./openings { Openings }
import ./topology { Crowding, any_crowding }

// What a chain's last move does.
pub type Need = restoring | draining | parting

// A partition, and the disk that it's to leave.
pub type Departure = (Int, DiskId)

pub type Chains {
  need: Need,
  // The moves aside that these chains do without, since an earlier move has clashed with each.
  barred: Set<Departure>,
  // The full disks that a chain's last move could go to, then those for the move before it, and so
  // on. A first move leaves one of the last stage's disks.
  pub readonly stages: List<Openings> = [],
}

// Returns none if no chain ends in room that's free, or that the controller is about to free.
pub fn Chains.find(batch: Batch, need: Need, take barred: Set<Departure> = Set()) -> Chains? {
  (map, topology) = (batch.map, batch.topology)
  if need is :draining and not map.cluster.disks.any(disk => disk.state is :draining) {
    return none
  }

  var chains = Chains { need, barred }
  var unreached =
    Openings.of(topology, id => map.cluster.disks[id].is_in_service() and not batch.roomy.has(id))

  var reached = Set<DiskId>()
  for index, partition in map.ledger.partitions {
    if unreached.is_empty() { break }
    for home in partition.homes {
      hop = chains.last_hop(batch, index, home) else continue
      if hop.fits(batch, unreached)
          and not hop.fits(batch, batch.roomy)
          and not hop.fits_a_down_disk(batch) {
        reached.extend(hop.reach(batch, edit unreached))
      }
    }
  }

  if reached.is_empty() { return none }

  is_being_freed = disks_being_freed(map)
  while not reached.is_empty() {
    stage = chains.stages.size
    chains.stages.push(Openings.of(topology, id => reached.has(DiskId(id))))
    if reached.any(disk => is_being_freed[disk]) { return chains }

    reached.clear()
    for index, partition in map.ledger.partitions {
      for home in partition.homes {
        if not chains.stages[stage].has(home) { continue }
        hop = chains.hop_aside(batch, index, home, stage) else continue
        if hop.fits(batch, batch.roomy) { return chains }
        reached.extend(hop.reach(batch, edit unreached))
      }
    }
  }

  none
}

// Searches again, with these moves barred too.
pub fn Chains.find_without(take self, batch: Batch, clashes: Set<Departure>) -> Chains? {
  Chains.find(batch, @need, @barred.union(clashes))
}

fn disks_being_freed(map: PlacementMap) -> List<Bool> {
  var is_being_freed = List.filled(map.cluster.disks.size, false)
  for partition in map.ledger.partitions {
    if partition.is_lost() { continue }
    if partition.move?.replaces is some(from) { is_being_freed[from] = true }
    for leftover in partition.leftovers {
      if partition.is_available(map.cluster.disks) { is_being_freed[leftover.disk] = true }
    }
  }

  is_being_freed
}

// The move that would meet the need, if this copy has it. A missing copy goes by the first home.
pub fn Chains.last_hop(self, batch: Batch, index: Int, home: DiskId) -> Hop? {
  (partition, disks) = (batch.map.ledger.partitions[index], batch.map.cluster.disks)
  homes = partition.homes
  if homes.size < batch.map.copies {
    if @need is not :restoring or home != homes[0] or not partition.is_available(disks) {
      return none
    }

    return Hop { partition: index, leaving: none, worst: any_crowding }
  }

  if disks[home].state is :draining {
    if @need is not :draining or not partition.is_available(disks) { return none }
    return Hop { partition: index, leaving: home, worst: any_crowding }
  }

  if @need is not :parting { return none }
  now = batch.topology.crowding(home, homes, home)
  if now.in_rack == 0 or partition.has_unreadable_home(disks) { return none }
  worst = Crowding { ..now, in_rack: now.in_rack - 1 }
  sparing_machines(Hop { partition: index, leaving: home, worst })
}

// The move that would take a copy off one of this stage's disks without crowding it, or passing up
// a better place on a down disk.
pub fn Chains.hop_aside(self, batch: Batch, index: Int, home: DiskId, stage: Int) -> Hop? {
  if @barred.has((index, home)) { return none }

  var hop = try Hop.aside(batch, index, home)
  if hop.best_on_down_disk(batch) is some(best) { hop.worst = min(hop.worst, best) }
  if @need is :parting {
    without_clashes(sparing_machines(hop), batch, @stages[..stage])
  } else {
    hop
  }
}

// Parting isn't worth a move to an emptier rack that puts more copies on one machine.
fn sparing_machines(hop: Hop) -> Hop { Hop { ..hop, most_on_machine: hop.worst.on_machine } }

// Keeps the hop off the machines where it might clash with any other that its partition could make.
fn without_clashes(hop: Hop, batch: Batch, stages_to_come: [Openings]) -> Hop {
  homes = batch.map.ledger.partitions[hop.partition].homes
  if homes.size < 5 { return hop }

  var most_on_machine = hop.most_on_machine
  for home in homes {
    if not stages_to_come.any(stage => stage.has(home)) { continue }
    second = batch.topology.crowding(home, homes, home)
    if second.in_rack == hop.worst.in_rack {
      most_on_machine = min(most_on_machine, second.on_machine)
    }
  }

  Hop { ..hop, most_on_machine }
}
