// A set of disks, counted by rack and by machine. The counts show how good a place the set has for
// a copy without looking at its disks, which lets a plan pass over millions of partitions.

import ./cluster { DiskId }
import ./topology { Crowding, Topology, alone }

pub type Openings {
  pub readonly is_open: List<Bool>,
  in_rack: List<Int>,
  on_machine: List<Int>,
  total: Int,
}
  claim @total == @is_open.count(is_open => is_open)

pub fn Openings.of(topology: Topology, is_open: pure fn(Int) -> Bool) -> Openings {
  claim result.is_open.size == topology.spots.size
  claim every disk in 0..topology.spots.size { result.is_open[disk] == is_open(disk) }

  open = List.filled_by(topology.spots.size, is_open)
  var in_rack = List.filled(topology.rack_machines.size, 0)
  var on_machine = List.filled(topology.machine_disks.size, 0)
  for disk, spot in topology.spots {
    in_rack[spot.rack] += Int(open[disk])
    on_machine[spot.machine] += Int(open[disk])
  }

  total = open.count(each => each)
  Openings { is_open: open, in_rack, on_machine, total }
}

pub fn Openings.has(self, disk: Int) -> Bool { @is_open[disk] }

pub fn Openings.is_empty(self) -> Bool { @total == 0 }

pub fn Openings.close(edit self, topology: Topology, disk: Int) {
  claim @is_open == (old @is_open).with_item_at(disk, false)

  if not replace(edit @is_open[disk], false) { return }
  @total -= 1
  @in_rack[topology.spots[disk].rack] -= 1
  @on_machine[topology.spots[disk].machine] -= 1
}

// The least crowding that a new copy could have on one of these disks, or none if they're all
// homes. It leaves out any machine that has more of the other copies than `most_on_machine`.
pub fn Openings.best(
  self,
  topology: Topology,
  homes: [DiskId],
  leaving: DiskId?,
  most_on_machine: Int = Int.max_value(),
) -> Crowding? {
  claim if result is none and are_distinct(homes) and most_on_machine == Int.max_value() {
    every disk, is_open in @is_open {
      not is_open or any home in homes { home == disk }
    }
  }

  proof {
    if are_distinct(homes) { homes_are_all_that_is_open(@is_open, homes) }
  }

  spots = topology.spots
  var in_other_racks = @total - homes.count(home => @has(home)), best: Crowding? = none
  for i, home in homes {
    // An open disk is only counted off once a place has been found.
    invariant best is not none
      or most_on_machine < Int.max_value()
      or in_other_racks >= @total - homes.count(each => @is_open.get(each) == true)

    spot = spots[home]
    is_counted = homes[..i].any(other => other != leaving and spots[other].rack == spot.rack)
    if home == leaving or is_counted { continue }

    in_rack =
      @in_rack[spot.rack] - homes.count(other => @has(other) and spots[other].rack == spot.rack)

    in_other_racks -= in_rack
    if in_rack > 0 {
      crowding = @best_in_rack(topology, spot.rack, in_rack, homes, leaving)
      if crowding.on_machine <= most_on_machine { best = min(crowding, best else crowding) }
    }
  }

  if in_other_racks > 0 { alone } else { best }
}

// The same, in a rack that has a copy and `open` disks that aren't homes.
fn Openings.best_in_rack(
  self,
  topology: Topology,
  rack: Size,
  open: Int,
  homes: [DiskId],
  leaving: DiskId?,
) -> Crowding {
  spots = topology.spots
  var on_other_machines = open, neighbors = 0, fewest = homes.size
  for i, home in homes {
    spot = spots[home]
    if home == leaving or spot.rack != rack { continue }
    neighbors += 1
    if homes[..i].any(other => other != leaving and spots[other] == spot) { continue }

    on_machine =
      @on_machine[spot.machine] - homes.count(other => @has(other) and spots[other] == spot)
    on_other_machines -= on_machine
    if on_machine > 0 {
      fewest = min(fewest, topology.crowding(home, homes, leaving).on_machine)
    }
  }

  Crowding { in_rack: neighbors, on_machine: if on_other_machines > 0 { 0 } else { fewest } }
}

spec fn are_distinct(homes: [DiskId]) -> Bool {
  every disk: Int { homes.count(home => home == disk) <= 1 }
}

// If as many homes are open as there are open disks, then every open disk is a home.
proof fn homes_are_all_that_is_open(open: [Bool], homes: [DiskId]) {
  require are_distinct(homes)
  claim homes.count(home => open.get(home) == true) <= open.count(is_open => is_open)
  claim if homes.count(home => open.get(home) == true) == open.count(is_open => is_open) {
    every disk, is_open in open {
      not is_open or any home in homes { home == disk }
    }
  }

  decreases homes.size

  if homes.last() is some(last) {
    rest = homes[..homes.size - 1]
    closed = if last < open.size { open.with_item_at(last, false) } else { open }
    homes_are_all_that_is_open(closed, rest)
    count_same(rest, home => open.get(home) == true, home => closed.get(home) == true)
  }
}
