// A hop is a move that a search is thinking of, before it has a destination. Chains and relays are
// both made of them.

import ./batch { Batch }
import ./cluster { DiskId }
import ./openings { Openings }
import ./topology { Crowding }

pub data Hop {
  partition: Int,
  // This is none for a missing copy.
  leaving: DiskId?,
  // How crowded the copy may be where it lands, and how many others may be on that machine.
  worst: Crowding,
  most_on_machine: Int = Int.max_value(),
}

// The hop that takes a copy off its disk, to anywhere that's no more crowded. A partition has none
// while one of its copies is missing, down or behind.
pub fn Hop.aside(batch: Batch, index: Int, home: DiskId) -> Hop? {
  partition = batch.map.ledger.partitions[index]
  homes = partition.homes
  if homes.size < batch.map.copies or partition.has_unreadable_home(batch.map.cluster.disks) {
    return none
  }

  Hop { partition: index, leaving: home, worst: batch.topology.crowding(home, homes, home) }
}

pub fn Hop.fits(self, batch: Batch, among: Openings) -> Bool {
  homes = batch.map.ledger.partitions[@partition].homes
  among.best(batch.topology, homes, @leaving, @most_on_machine) is some(best) and best <= @worst
}

// The least crowding that the copy could have on a down disk with room.
pub fn Hop.best_on_down_disk(self, batch: Batch) -> Crowding? {
  batch.best_on_down_disk(batch.map.ledger.partitions[@partition].homes, @leaving)
}

pub fn Hop.fits_a_down_disk(self, batch: Batch) -> Bool {
  @best_on_down_disk(batch) is some(best) and best <= @worst
}

pub fn Hop.may_land_on(self, batch: Batch, disk: DiskId) -> Bool {
  homes = batch.map.ledger.partitions[@partition].homes
  crowding = batch.topology.crowding(disk, homes, @leaving)
  crowding <= @worst and crowding.on_machine <= @most_on_machine and not homes.has(disk)
}

// Removes and returns the unreached disks that the hop may land on.
pub fn Hop.reach(self, batch: Batch, edit unreached: Openings) -> List<DiskId> {
  if not @fits(batch, unreached) { return [] }

  reached = List
    .filled_by(unreached.is_open.size, id => DiskId(id))
    .filter(disk => unreached.has(disk) and @may_land_on(batch, disk))
  for disk in reached { unreached.close(batch.topology, disk) }
  reached
}
