// Numbers a cluster's racks and machines, so that planning doesn't have to compare names.

import ./cluster { Disk, DiskId }

pub data Spot { rack: Size, machine: Size }

pub data Topology {
  spots: List<Spot>,  // by disk
  rack_machines: List<List<Size>>,
  machine_disks: List<List<DiskId>>,
}

pub fn Topology.of(disks: [Disk]) -> Topology {
  claim is_topology_of(result, disks)

  var topology = Topology { spots: [], rack_machines: [], machine_disks: [] }
  var racks = Map<Text, Size>(), machines = Map<(Size, Text), Size>()
  for id, disk in disks {
    invariant every i, spot in topology.spots { racks.get(disks[i].rack) == spot.rack }
    invariant every name, number in racks {
      number < racks.size and every other, same in racks { same != number or other == name }
    }

    invariant every i, spot in topology.spots {
      machines.get((spot.rack, disks[i].machine)) == spot.machine
    }

    invariant every key, number in machines {
      number < machines.size and every other, same in machines { same != number or other == key }
    }

    rack = racks.get_or_insert(disk.rack, racks.size)
    if rack == topology.rack_machines.size { topology.rack_machines.push([]) }

    machine = machines.get_or_insert((rack, disk.machine), machines.size)
    if machine == topology.machine_disks.size {
      topology.machine_disks.push([])
      topology.rack_machines[rack].push(machine)
    }

    topology.machine_disks[machine].push(DiskId(id))
    topology.spots.push(Spot { rack, machine })
  }

  topology
}

// Two disks have the same numbers just if they're in the same rack, or on the same machine.
pub spec fn is_topology_of(topology: Topology, disks: [Disk]) -> Bool {
  topology.spots.size == disks.size and every i, one in topology.spots {
    every j, other in topology.spots {
      (one.rack == other.rack) == (disks[i].rack == disks[j].rack)
        and if one.rack == other.rack {
          (one.machine == other.machine) == (disks[i].machine == disks[j].machine)
        }
    }
  }
}

pub fn Topology.shares_a_rack(self, homes: [DiskId]) -> Bool {
  for i, home in homes {
    rack = @spots[home].rack
    if homes[..i].any(other => @spots[other].rack == rack) { return true }
  }

  false
}

pub fn Topology.is_one_rack(self, homes: [DiskId]) -> Bool {
  homes.all(home => @spots[home].rack == @spots[homes[0]].rack)
}

// How many other copies of a partition share a place's rack, and its machine. Less is better, and
// the rack counts first.
pub data Crowding { in_rack: Int, on_machine: Int }

pub Crowding is Ordered

pub const alone = Crowding { in_rack: 0, on_machine: 0 }
pub const any_crowding = Crowding { in_rack: Int.max_value(), on_machine: 0 }

// The crowding of a copy on `disk`, among all of `homes` but the one that's `leaving`.
pub fn Topology.crowding(self, disk: DiskId, homes: [DiskId], leaving: DiskId?) -> Crowding {
  claim result.in_rack
    == homes.count(home => home != leaving and @spots.get(home)?.rack == @spots.get(disk)?.rack)
  claim result.on_machine
    == homes.count(home => home != leaving and @spots.get(home) == @spots.get(disk))

  spot = @spots[disk]
  var crowding = alone
  for home in homes {
    if home != leaving and @spots[home].rack == spot.rack {
      crowding.in_rack += 1
      if @spots[home].machine == spot.machine { crowding.on_machine += 1 }
    }
  }

  crowding
}
