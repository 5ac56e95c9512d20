// Picks chains through the stages that the search in chains.stet found. No two have a partition in
// common, so none can break another, and none has two moves that clash.

import ./batch { Batch }
import ./chains { Chains, Departure }
import ./cluster { DiskId }
import ./hops { Hop }
import ./openings { Openings }

type Picker {
  chains: read Chains,
  // The stages, without the disks that no more chains can pass through.
  open: List<Openings>,
  // By disk: the partitions on it that haven't been tried, and the chains that pass through it.
  untried: List<List<Int>>,
  passing: List<Int>,
  picked: Set<Int> = Set(),
  first_moves: List<Departure> = [],
  // The moves aside that will follow the one that's being looked for, with the last one first.
  to_come: List<Aside> = [],
  // Those that an earlier move has clashed with.
  clashes: Set<Departure> = Set(),
}

type Aside { partition: Int, leaving: DiskId, to: DiskId }

// The first moves of as many chains as a batch could start. Each makes room for one copy.
pub fn first_moves(batch: Batch, take chains: Chains) -> List<Departure> {
  loop {
    (moves, clashes) = pick_all(batch, chains)
    if not moves.is_empty() or clashes.is_empty() { return moves }

    // Another partition may be able to make the later move, or a longer chain may do without it.
    chains = chains.find_without(batch, clashes) else return []
  }
}

fn pick_all(batch: Batch, chains: Chains) -> (List<Departure>, Set<Departure>) {
  (partitions, disk_count) = (batch.map.ledger.partitions, batch.map.cluster.disks.size)
  var untried = List.filled(disk_count, List<Int>())
  for index, partition in partitions {
    for home in partition.homes {
      if not batch.roomy.has(home) { untried[home].push(index) }
    }
  }

  var picker = Picker { chains, open: chains.stages, untried, passing: List.filled(disk_count, 0) }
  for index, partition in partitions {
    if picker.first_moves.size >= batch.limits.moves or picker.open[0].is_empty() { break }
    for home in partition.homes {
      if chains.last_hop(batch, index, home) is some(hop) and not hop.fits_a_down_disk(batch) {
        _ = picker.pick(batch, hop, 0)
      }
    }
  }

  (picker.first_moves, picker.clashes)
}

// Picks a hop to one of this stage's disks, with the moves that have to come before it. Returns
// false if there's no way left to make room for it.
fn Picker.pick(edit self, batch: Batch, hop: Hop, stage: Int) -> Bool {
  if @picked.has(hop.partition) { return false }

  // allow(may-not-terminate): each call is a stage further on, and there are few stages.
  if not @find_room(batch, hop, stage) { return false }

  // This comes last, since a chain may move one partition more than once.
  @picked.add(hop.partition)
  true
}

fn Picker.find_room(edit self, batch: Batch, hop: Hop, stage: Int) -> Bool {
  if stage == @open.size {
    return hop.fits(batch, batch.roomy) and @may_go_first(batch, hop)
  }

  if not hop.fits(batch, @open[stage]) { return false }

  for id in 0..@untried.size {
    disk = DiskId(id)
    if not (@open[stage].has(disk) and hop.may_land_on(batch, disk)) { continue }
    if not @spares_moves_to_come(batch, hop, disk) { continue }

    following = @to_come.size
    if stage > 0 and hop.leaving is some(leaving) {
      @to_come.push(Aside { partition: hop.partition, leaving, to: disk })
    }

    has_room = @vacate(batch, disk, stage)
    @to_come.truncate(following)
    if has_room { return true }
  }

  false
}

// Picks a move off one of this stage's disks, with those that have to come before it.
fn Picker.vacate(edit self, batch: Batch, disk: DiskId, stage: Int) -> Bool {
  while @untried[disk].pop() is some(index) {
    aside = @chains.hop_aside(batch, index, disk, stage) else continue
    if @pick(batch, aside, stage + 1) {
      if stage + 1 == @open.size { @first_moves.push((index, disk)) }

      // A disk gives up no more than one batch can refill, or balancing could take the rest.
      @passing[disk] += 1
      if @passing[disk] >= batch.limits.per_disk { @open[stage].close(batch.topology, disk) }
      return true
    }
  }

  @open[stage].close(batch.topology, disk)
  false
}

// The batch may send a first move to any of the least crowded disks with room.
fn Picker.may_go_first(edit self, batch: Batch, hop: Hop) -> Bool {
  if not @to_come.any(later => later.partition == hop.partition) { return true }

  homes = batch.map.ledger.partitions[hop.partition].homes
  best = batch.roomy.best(batch.topology, homes, hop.leaving)
  for id in 0..@untried.size {
    disk = DiskId(id)
    if batch.roomy.has(disk)
        and not homes.has(disk)
        and batch.topology.crowding(disk, homes, hop.leaving) == best
        and not @spares_moves_to_come(batch, hop, disk) {
      return false
    }
  }

  true
}

// Whether its partition's later moves would still crowd nothing, if the hop landed on this disk. If
// one would, that's noted as a clash.
fn Picker.spares_moves_to_come(edit self, batch: Batch, hop: Hop, to: DiskId) -> Bool {
  var homes =
    batch.map.ledger.partitions[hop.partition].homes.filter(home => home != hop.leaving) + [to]
  for later in reverse @to_come {
    if later.partition != hop.partition { continue }
    homes.retain(home => home != later.leaving)
    if batch.topology.crowding(later.to, homes, none)
        > batch.topology.crowding(later.leaving, homes, none) {
      @clashes.add((later.partition, later.leaving))
      return false
    }

    homes.push(later.to)
  }

  true
}
