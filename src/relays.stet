// Finds the disks that can pass a copy along when no direct move is left to reach the shares.
//
// Say that disk A is over its share and C is under, but every partition on A already has a copy in
// C's rack. If B could take a copy from A, and has another that C could take, then B is a relay. It
// gives first, and a later batch finds it under its share and refills it from A.
//
// The search is breadth first, so each such batch shortens the shortest chain, and planning ends.

import ../placement { PlacementMap }
import ./batch { Batch }
import ./cluster { DiskId }
import ./hops { Hop }
import ./openings { Openings }
import ./topology { Topology }

pub type Relays {
  // The relays that have been found, and the disks that are over their shares.
  can_give: List<Bool>,
  // The other disks that aren't draining or down.
  unreached: Openings,
}

pub fn Relays.new(map: PlacementMap, topology: Topology, surplus: [Int]) -> Relays {
  can_give = surplus.map(each => each > 0)
  unreached =
    Openings.of(topology, id => map.cluster.disks[id].is_in_service() and not can_give[id])
  Relays { can_give, unreached }
}

pub fn Relays.has(self, disk: DiskId) -> Bool { @can_give[disk] }

// Adds the disks that are one move further along. Returns false if there are none.
pub fn Relays.extend(edit self, batch: Batch) -> Bool {
  var found = List<DiskId>()
  for index, partition in batch.map.ledger.partitions {
    if @unreached.is_empty() { break }
    for home in partition.homes {
      if not @can_give[home] { continue }
      hop = Hop.aside(batch, index, home) else break
      if hop.fits(batch, @unreached) and not has_better_place_on_down_disk(batch, hop) {
        found += hop.reach(batch, edit @unreached)
      }
    }
  }

  for disk in found { @can_give[disk] = true }
  not found.is_empty()
}

// Such a copy isn't passed along at all.
fn has_better_place_on_down_disk(batch: Batch, hop: Hop) -> Bool {
  hop.best_on_down_disk(batch) is some(best) and best < hop.worst
}
