// Finds the disks that can pass a copy along when no direct move is left.
//
// Say that disk A is over its share and C is under, but every partition on A already has a copy in
// C's rack. If B could take a copy from A, and has another that C could take, then B is a relay. It
// gives first, and a later batch finds it under its share and refills it from A. The same makes
// room for a copy that has to be restored or drained when the disks that could take it are full.
//
// The search is breadth first, so each such batch shortens the shortest chain, and planning ends.

import ../placement { PlacementMap }
import ./batch { Batch }
import ./cluster { DiskId }
import ./openings { Openings }
import ./topology { Crowding, Topology, any_crowding }

// What a search makes way for.
pub type Goal = restores | every_move

pub type Relays {
  goal: Goal,
  // The relays that have been found, and any disks that the goal is to bring down to their shares.
  can_give: List<Bool>,
  // The other disks that aren't draining or down.
  unreached: Openings,
}

pub fn Relays.new(map: PlacementMap, topology: Topology, surplus: [Int], goal: Goal) -> Relays {
  can_give = surplus.map(each => each > 0 and goal is :every_move)
  unreached =
    Openings.of(topology, id => map.cluster.disks[id].is_in_service() and not can_give[id])
  Relays { goal, can_give, unreached }
}

pub fn Relays.has(self, disk: DiskId) -> Bool { @can_give[disk] }

// Adds the disks that are one move further along. Returns false if there are none.
pub fn Relays.extend(edit self, batch: Batch) -> Bool {
  (map, topology) = (batch.map, batch.topology)
  var found = List<DiskId>()
  for partition in map.ledger.partitions {
    homes = partition.homes
    if @unreached.is_empty() { break }
    if not partition.is_available(map.cluster.disks) { continue }
    if homes.size < map.copies {
      found += @reach(batch, homes, none, any_crowding)
      continue
    }

    for home in homes {
      if map.cluster.disks[home].state is :draining and @goal is :every_move {
        found += @reach(batch, homes, home, any_crowding)
      } else if @can_give[home] and not partition.has_unreadable_home(map.cluster.disks) {
        found += @reach(batch, homes, home, topology.crowding(home, homes, home))
      }
    }
  }

  for disk in found { @can_give[disk] = true }
  not found.is_empty()
}

// Removes and returns the unreached disks where a copy would be no more crowded than `worst`. No
// room is made for one that has a better place on a down disk.
fn Relays.reach(
  edit self,
  batch: Batch,
  homes: [DiskId],
  leaving: DiskId?,
  worst: Crowding,
) -> List<DiskId> {
  topology = batch.topology
  best = @unreached.best(topology, homes, leaving) else return []
  if best > worst { return [] }
  if batch.best_away(homes, leaving) is some(away) and away < worst { return [] }

  reached = List.filled_by(topology.spots.size, id => DiskId(id)).filter(disk => {
    @unreached.has(disk)
      and not homes.has(disk)
      and topology.crowding(disk, homes, leaving) <= worst
  })

  for disk in reached { @unreached.close(topology, disk) }
  reached
}
