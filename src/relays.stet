// Finds the disks that can pass a copy along when no direct move is left to reach the shares.
//
// Say that disk A is over its share and C is under, but every partition on A already has a copy in
// C's rack. If B could take a copy from A, and has another that C could take, then B is a relay. It
// gives first, and a later batch finds it under its share and refills it from A.
//
// The search is breadth first, so each such batch shortens the shortest chain, and planning ends.

import ../placement { PlacementMap }
import ./batch { Batch }
import ./cluster { DiskId }
import ./openings { Openings }
import ./topology { Topology }

pub type Relays {
  // The relays that have been found, and the disks that are over their shares.
  can_give: List<Bool>,
  // The other disks that aren't draining or down.
  unreached: Openings,
}

pub fn Relays.new(map: PlacementMap, topology: Topology, surplus: [Int]) -> Relays {
  can_give = surplus.map(each => each > 0)
  unreached =
    Openings.of(topology, id => map.cluster.disks[id].is_in_service() and not can_give[id])
  Relays { can_give, unreached }
}

pub fn Relays.has(self, disk: DiskId) -> Bool { @can_give[disk] }

// Adds the disks that are one move further along. Returns false if there are none.
pub fn Relays.extend(edit self, batch: Batch) -> Bool {
  map = batch.map
  var found = List<DiskId>()
  for partition in map.ledger.partitions {
    homes = partition.homes
    if @unreached.is_empty() { break }
    if homes.size < map.copies or partition.has_unreadable_home(map.cluster.disks) { continue }
    for home in homes {
      if @can_give[home] { found += @reach(batch, homes, home) }
    }
  }

  for disk in found { @can_give[disk] = true }
  not found.is_empty()
}

// Removes and returns the unreached disks where a copy would be no more crowded than it is. No room
// is made for one that has a better place on a down disk.
fn Relays.reach(edit self, batch: Batch, homes: [DiskId], leaving: DiskId) -> List<DiskId> {
  topology = batch.topology
  worst = topology.crowding(leaving, homes, leaving)
  best = @unreached.best(topology, homes, leaving) else return []
  if best > worst { return [] }
  if batch.best_on_down_disk(homes, leaving) is some(better) and better < worst { return [] }

  reached = List.filled_by(topology.spots.size, id => DiskId(id)).filter(disk => {
    @unreached.has(disk)
      and not homes.has(disk)
      and topology.crowding(disk, homes, leaving) <= worst
  })

  for disk in reached { @unreached.close(topology, disk) }
  reached
}
