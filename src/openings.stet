// A set of disks, counted by rack and by machine. The counts show how good a place the set has for
// a copy without looking at its disks, which lets a plan pass over millions of partitions.

import ./cluster { DiskId }
import ./topology { Crowding, Topology, alone }

pub type Openings {
  pub readonly is_open: List<Bool>,
  in_rack: List<Int>,
  on_machine: List<Int>,
  total: Int,
}
  claim @total == @is_open.count(is_open => is_open)

// Each rack's count is that of its open disks.
pub spec fn Openings.counts_racks(self, topology: Topology) -> Bool {
  @is_open.size == topology.spots.size and every rack, count in @in_rack {
    count == range_list(0, @is_open.size).count(disk => is_open_in(@is_open, topology, disk, rack))
  }
}

spec fn is_open_in(open: [Bool], topology: Topology, disk: Int, rack: Int) -> Bool {
  open.get(disk) == true and topology.spots.get(disk) is some(spot) and spot.rack == rack
}

// The disk is open, and none of these homes is in its rack.
pub spec fn is_open_apart(open: [Bool], topology: Topology, disk: Int, homes: [DiskId]) -> Bool {
  open.get(disk) == true and every home in homes {
    topology.spots.get(home)?.rack != topology.spots.get(disk)?.rack
  }
}

// The open disks that are apart from the first few homes, less the homes among them.
spec fn left_apart(open: [Bool], topology: Topology, homes: [DiskId], first: [DiskId]) -> Int {
  range_list(0, open.size).count(disk => is_open_apart(open, topology, disk, first))
    - homes.count(home => is_open_apart(open, topology, home, first))
}

pub fn Openings.of(topology: Topology, is_open: pure fn(Int) -> Bool) -> Openings {
  claim result.is_open.size == topology.spots.size and result.counts_racks(topology)
  claim every disk in 0..topology.spots.size { result.is_open[disk] == is_open(disk) }

  open = List.filled_by(topology.spots.size, is_open)
  var in_rack = List.filled(topology.rack_machines.size, 0)
  var on_machine = List.filled(topology.machine_disks.size, 0)
  for disk, spot in topology.spots {
    invariant every rack, count in in_rack {
      count == range_list(0, disk).count(each => is_open_in(open, topology, each, rack))
    }

    in_rack[spot.rack] += Int(open[disk])
    on_machine[spot.machine] += Int(open[disk])
  }

  total = open.count(each => each)
  Openings { is_open: open, in_rack, on_machine, total }
}

pub fn Openings.has(self, disk: Int) -> Bool { @is_open[disk] }

pub fn Openings.is_empty(self) -> Bool { @total == 0 }

pub fn Openings.close(edit self, topology: Topology, disk: Int) {
  claim @is_open == (old @is_open).with_item_at(disk, false)
  claim if (old self).counts_racks(topology) { @counts_racks(topology) }

  spec was = @is_open
  if not replace(edit @is_open[disk], false) { return }
  prove every rack in 0..@in_rack.size {
    range_list(0, was.size).count(each => is_open_in(@is_open, topology, each, rack))
      == range_list(0, was.size).count(each => is_open_in(was, topology, each, rack))
        - Int(is_open_in(was, topology, disk, rack))
  } by {
    count_differs_at(
      range_list(0, was.size),
      disk,
      each => is_open_in(@is_open, topology, each, rack),
      each => is_open_in(was, topology, each, rack),
    )
  }

  @total -= 1
  @in_rack[topology.spots[disk].rack] -= 1
  @on_machine[topology.spots[disk].machine] -= 1
}

// The least crowding that a new copy could have on one of these disks, or none if they're all
// homes. It leaves out any machine that has more of the other copies than `most_on_machine`.
pub fn Openings.best(
  self,
  topology: Topology,
  homes: [DiskId],
  leaving: DiskId?,
  most_on_machine: Int = Int.max_value(),
) -> Crowding? {
  claim if result is none and are_distinct(homes) and most_on_machine == Int.max_value() {
    every disk, is_open in @is_open {
      not is_open or any home in homes { home == disk }
    }
  }

  // If a rack with no copy has an open disk, that's found, and nothing is better.
  claim if result is some(crowding) { crowding >= alone }
  claim if leaving is none and @counts_racks(topology) and result != alone {
    every disk in 0..@is_open.size { not is_open_apart(@is_open, topology, disk, homes) }
  }

  proof {
    if are_distinct(homes) { homes_are_all_that_is_open(@is_open, homes) }
  }

  spots = topology.spots
  var in_other_racks = @total - homes.count(home => @has(home)), best: Crowding? = none
  for i, home in homes {
    // An open disk is only counted off once a place has been found.
    invariant best is not none
      or most_on_machine < Int.max_value()
      or in_other_racks >= @total - homes.count(each => @is_open.get(each) == true)

    invariant if best is some(crowding) { crowding >= alone }
    invariant if leaving is none and @counts_racks(topology) {
      in_other_racks == left_apart(@is_open, topology, homes, homes[..i])
    }

    spot = spots[home]
    proof pass_a_home(@is_open, topology, homes, i)
    is_counted = homes[..i].any(other => other != leaving and spots[other].rack == spot.rack)
    if home == leaving or is_counted { continue }

    in_rack =
      @in_rack[spot.rack] - homes.count(other => @has(other) and spots[other].rack == spot.rack)

    in_other_racks -= in_rack
    if in_rack > 0 {
      crowding = @best_in_rack(topology, spot.rack, in_rack, homes, leaving)
      if crowding.on_machine <= most_on_machine { best = min(crowding, best else crowding) }
    }
  }

  prove homes.count(home => is_open_apart(@is_open, topology, home, homes)) == 0
  if in_other_racks > 0 { alone } else { best }
}

// The same, in a rack that has a copy and `open` disks that aren't homes.
fn Openings.best_in_rack(
  self,
  topology: Topology,
  rack: Size,
  open: Int,
  homes: [DiskId],
  leaving: DiskId?,
) -> Crowding {
  claim result >= alone

  spots = topology.spots
  var on_other_machines = open, neighbors = 0, fewest = homes.size
  for i, home in homes {
    spot = spots[home]
    if home == leaving or spot.rack != rack { continue }
    neighbors += 1
    if homes[..i].any(other => other != leaving and spots[other] == spot) { continue }

    on_machine =
      @on_machine[spot.machine] - homes.count(other => @has(other) and spots[other] == spot)
    on_other_machines -= on_machine
    if on_machine > 0 {
      fewest = min(fewest, topology.crowding(home, homes, leaving).on_machine)
    }
  }

  Crowding { in_rack: neighbors, on_machine: if on_other_machines > 0 { 0 } else { fewest } }
}

spec fn are_distinct(homes: [DiskId]) -> Bool {
  every disk: Int { homes.count(home => home == disk) <= 1 }
}

// If as many homes are open as there are open disks, then every open disk is a home.
proof fn homes_are_all_that_is_open(open: [Bool], homes: [DiskId]) {
  require are_distinct(homes)
  claim homes.count(home => open.get(home) == true) <= open.count(is_open => is_open)
  claim if homes.count(home => open.get(home) == true) == open.count(is_open => is_open) {
    every disk, is_open in open {
      not is_open or any home in homes { home == disk }
    }
  }

  decreases homes.size

  if homes.last() is some(last) {
    rest = homes[..homes.size - 1]
    closed = if last < open.size { open.with_item_at(last, false) } else { open }
    homes_are_all_that_is_open(closed, rest)
    count_same(rest, home => open.get(home) == true, home => closed.get(home) == true)
  }
}

// The first home in a rack takes that rack's open disks out of the count, and a later one takes
// none.
proof fn pass_a_home(open: [Bool], topology: Topology, homes: [DiskId], i: Int) {
  require 0 <= i < homes.size
  claim if open.size == topology.spots.size and topology.spots.get(homes[i]) is some(spot) {
    left_apart(open, topology, homes, homes[..i])
        - left_apart(open, topology, homes, homes[..i + 1])
      == if any other in homes[..i] { topology.spots.get(other)?.rack == spot.rack } {
        0
      } else {
        range_list(0, open.size).count(disk => is_open_in(open, topology, disk, spot.rack))
          - homes.count(home => is_open_in(open, topology, home, spot.rack))
      }
  }

  if open.size == topology.spots.size and topology.spots.get(homes[i]) is some(spot) {
    (before, after) = (homes[..i], homes[..i + 1])
    if any other in before { topology.spots.get(other)?.rack == spot.rack } {
      count_same(
        range_list(0, open.size),
        d => is_open_apart(open, topology, d, before),
        d => is_open_apart(open, topology, d, after),
      )
    } else {
      count_splits(
        homes,
        d => is_open_apart(open, topology, d, before),
        d => is_open_apart(open, topology, d, after),
        d => is_open_in(open, topology, d, spot.rack),
      )
    }
  }
}

proof fn count_splits<T: Exact>(
  items: [T],
  all: fn(T) -> Bool,
  one: fn(T) -> Bool,
  other: fn(T) -> Bool,
) {
  require every item in items { Int(all(item)) == Int(one(item)) + Int(other(item)) }
  claim items.count(all) == items.count(one) + items.count(other)

  if not items.is_empty() { count_splits(items[1..], all, one, other) }
}
