// Numbers a cluster's racks and machines, so that planning doesn't have to compare names.

import ./cluster { Disk, DiskId }

pub data Spot { rack: Size, machine: Size }

pub data Topology {
  spots: List<Spot>,  // by disk
  rack_machines: List<List<Size>>,
  machine_disks: List<List<DiskId>>,
}

pub fn Topology.of(disks: [Disk]) -> Topology {
  claim result.spots.size == disks.size
  claim every i, one in result.spots {
    every j, other in result.spots { (one.rack == other.rack) == (disks[i].rack == disks[j].rack) }
  }

  var topology = Topology { spots: [], rack_machines: [], machine_disks: [] }
  var racks = Map<Text, Size>(), machines = Map<(Size, Text), Size>()
  for id, disk in disks {
    invariant every i, spot in topology.spots { racks.get(disks[i].rack) == spot.rack }
    invariant every name, number in racks {
      number < racks.size and every other, same in racks { same != number or other == name }
    }

    rack = racks.get_or_insert(disk.rack, racks.size)
    if rack == topology.rack_machines.size { topology.rack_machines.push([]) }

    machine = machines.get_or_insert((rack, disk.machine), machines.size)
    if machine == topology.machine_disks.size {
      topology.machine_disks.push([])
      topology.rack_machines[rack].push(machine)
    }

    topology.machine_disks[machine].push(DiskId(id))
    topology.spots.push(Spot { rack, machine })
  }

  topology
}

pub fn Topology.shares_a_rack(self, homes: [DiskId]) -> Bool {
  for i, home in homes {
    rack = @spots[home].rack
    if homes[..i].any(other => @spots[other].rack == rack) { return true }
  }

  false
}

pub fn Topology.is_one_rack(self, homes: [DiskId]) -> Bool {
  homes.all(home => @spots[home].rack == @spots[homes[0]].rack)
}

// How many other copies of a partition share a place's rack, and its machine. Less is better, and
// the rack counts first.
pub data Crowding { in_rack: Int, on_machine: Int }

pub Crowding is Ordered

pub const alone = Crowding { in_rack: 0, on_machine: 0 }
pub const any_crowding = Crowding { in_rack: Int.max_value(), on_machine: 0 }

// The crowding of a copy on `disk`, among all of `homes` but the one that's `leaving`.
pub fn Topology.crowding(self, disk: DiskId, homes: [DiskId], leaving: DiskId?) -> Crowding {
  spot = @spots[disk]
  var crowding = alone
  for home in homes {
    if home != leaving and @spots[home].rack == spot.rack {
      crowding.in_rack += 1
      if @spots[home].machine == spot.machine { crowding.on_machine += 1 }
    }
  }

  crowding
}
