// Says whether a map is at rest, and whether an outage is all that's wrong with it.

import ../placement { PlacementMap, assemble }
import ./batch { Limits }
import ./cluster { DiskId }
import ./partition { Partition }
import ./planner { plan }

// The controller has nothing left to finish. It isn't told to delete the leftovers of a partition
// that can't be read, and can't reach those on a down disk.
pub fn is_at_rest(map: PlacementMap) -> Bool {
  map.ledger.partitions.all(partition => {
    partition.move is none
      and (partition.leftovers.all(each => map.cluster.disks[each.disk].is_down)
        or not partition.is_available(map.cluster.disks))
  })
}

// A lost partition's copies that are behind don't count, since only a recovery can mend those.
pub fn has_outage(map: PlacementMap) -> Bool {
  map.cluster.disks.any(disk => disk.is_down and disk.state is not :gone)
    or map.ledger.partitions.any(each => not each.behind.is_empty() and not each.is_lost())
}

// Whether there'd be nothing to do if every disk were up, and every copy had caught up.
pub fn is_settled_but_for_outage(map: PlacementMap, limits: Limits) -> Bool {
  var cluster = copy map.cluster
  cluster.set_down(List.filled_by(cluster.disks.size, id => DiskId(id)), false)
  partitions = map.ledger.partitions.map(each => {
    if each.is_lost() { return copy each }
    Partition.of(each.homes, each.move, each.leftovers) else panic("it's still a partition")
  })

  mended = assemble(map.copies, map.epoch, cluster, partitions) else panic("it's still a map")

  // allow(may-not-terminate): this map has no outage, so its plan doesn't come back here.
  is_at_rest(mended)
    and (plan(mended, limits) catch _ { panic("the limits have passed") }).is_empty()
}
