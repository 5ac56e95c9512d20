// A set of disks, counted by rack and by machine. The counts show how good a place the set has for
// a copy without looking at its disks, which lets a plan pass over millions of partitions.

import ./cluster { DiskId }
import ./topology { Crowding, Topology, alone }

pub type Openings {
  pub readonly is_open: List<Bool>,
  in_rack: List<Int>,
  on_machine: List<Int>,
  total: Int = 0,
}

pub fn Openings.of(topology: Topology, is_open: pure fn(Int) -> Bool) -> Openings {
  claim result.is_open.size == topology.spots.size
  claim every disk in 0..topology.spots.size { result.is_open[disk] == is_open(disk) }

  var openings = Openings {
    is_open: List.filled_by(topology.spots.size, is_open),
    in_rack: List.filled(topology.rack_machines.size, 0),
    on_machine: List.filled(topology.machine_disks.size, 0),
  }

  for disk in 0..topology.spots.size {
    if openings.has(disk) { openings.tally(topology, disk, 1) }
  }

  openings
}

pub fn Openings.has(self, disk: Int) -> Bool { @is_open[disk] }

pub fn Openings.is_empty(self) -> Bool { @total == 0 }

pub fn Openings.close(edit self, topology: Topology, disk: Int) {
  claim @is_open == (old @is_open).with_item_at(disk, false)

  if replace(edit @is_open[disk], false) { @tally(topology, disk, -1) }
}

fn Openings.tally(edit self, topology: Topology, disk: Int, step: Int) {
  @total += step
  @in_rack[topology.spots[disk].rack] += step
  @on_machine[topology.spots[disk].machine] += step
}

// The least crowding that a new copy could have on one of these disks, or none if they're all
// homes.
pub fn Openings.best(self, topology: Topology, homes: [DiskId], leaving: DiskId?) -> Crowding? {
  spots = topology.spots
  var in_other_racks = @total - homes.count(home => @has(home)), best: Crowding? = none
  for i, home in homes {
    spot = spots[home]
    is_counted = homes[..i].any(other => other != leaving and spots[other].rack == spot.rack)
    if home == leaving or is_counted { continue }

    in_rack =
      @in_rack[spot.rack] - homes.count(other => @has(other) and spots[other].rack == spot.rack)

    in_other_racks -= in_rack
    if in_rack > 0 {
      crowding = @best_in_rack(topology, spot.rack, in_rack, homes, leaving)
      best = min(crowding, best else crowding)
    }
  }

  if in_other_racks > 0 { alone } else { best }
}

// The same, in a rack that has a copy and `open` disks that aren't homes.
fn Openings.best_in_rack(
  self,
  topology: Topology,
  rack: Size,
  open: Int,
  homes: [DiskId],
  leaving: DiskId?,
) -> Crowding {
  spots = topology.spots
  var on_other_machines = open, neighbors = 0, fewest = homes.size
  for i, home in homes {
    spot = spots[home]
    if home == leaving or spot.rack != rack { continue }
    neighbors += 1
    if homes[..i].any(other => other != leaving and spots[other] == spot) { continue }

    on_machine =
      @on_machine[spot.machine] - homes.count(other => @has(other) and spots[other] == spot)
    on_other_machines -= on_machine
    if on_machine > 0 {
      fewest = min(fewest, topology.crowding(home, homes, leaving).on_machine)
    }
  }

  Crowding { in_rack: neighbors, on_machine: if on_other_machines > 0 { 0 } else { fewest } }
}
