// Numbers a cluster's racks and machines, so that planning doesn't have to compare names.

import ./cluster { Disk, DiskId }

pub data Spot { rack: Size, machine: Size }

pub data Topology {
  spots: List<Spot>,  // by disk
  rack_machines: List<List<Size>>,
  machine_disks: List<List<DiskId>>,
}

pub fn Topology.of(disks: [Disk]) -> Topology {
  var topology = Topology { spots: [], rack_machines: [], machine_disks: [] }
  var racks = Map<Text, Size>(), machines = Map<(Size, Text), Size>()
  for id, disk in disks {
    rack = racks.get_or_insert(disk.rack, racks.size)
    if rack == topology.rack_machines.size { topology.rack_machines.push([]) }

    machine = machines.get_or_insert((rack, disk.machine), machines.size)
    if machine == topology.machine_disks.size {
      topology.machine_disks.push([])
      topology.rack_machines[rack].push(machine)
    }

    topology.machine_disks[machine].push(DiskId(id))
    topology.spots.push(Spot { rack, machine })
  }

  topology
}
