// The racks, machines and disks. This module knows nothing of what's stored on them.

import ./problem { Problem }

// A disk's position in `Cluster.disks`. It's never used again for another disk.
pub type DiskId = u32

// How many partition copies a disk can hold. This is also its weight.
pub type Capacity = u32 where it >= 1

pub type DiskState = active | draining | gone

// A disk as the controller describes it, before anything has been checked.
pub data DiskSpec { name: Text, machine: Text, rack: Text, capacity: Int }

pub data Disk { name: Text, machine: Text, rack: Text, capacity: Capacity, state: DiskState }

data Machine { rack: Text, disk_count: Int }

pub type Cluster {
  pub readonly disks: List<Disk> = [],
  // These two leave out the disks that are gone, so that their names can be used again.
  ids: Map<Text, DiskId> = Map(),
  machines: Map<Text, Machine> = Map(),
}
  claim every name, id in @ids {
    id < @disks.size and @disks[id].name == name and @disks[id].state is not :gone
  }

  claim every id, disk in @disks {
    disk.state is :gone or (@ids.get(disk.name) is some(found) and found == id)
  }

pub fn Cluster.new() -> Cluster {
  claim result.disks.is_empty()

  Cluster {}
}

pub fn Cluster.of(specs: [DiskSpec]) -> Cluster fails Problem {
  var cluster = Cluster.new()
  for spec in specs { _ = cluster.add(spec) }
  cluster
}

pub fn Cluster.id_of(self, name: Str) -> DiskId fails Problem {
  claim succeeds == any disk in @disks { disk.name == name and disk.state is not :gone }
  claim if succeeds {
    result < @disks.size and @disks[result].name == name and @disks[result].state is not :gone
  }

  @ids.get(name) else fail Problem.unknown_disk
}

pub fn Cluster.add(edit self, new: DiskSpec) -> DiskId fails Problem {
  claim if fails { identical(self, old self) }
  claim if succeeds {
    result == old @disks.size
      and @disks.size == result + 1
      and @disks[..result] == old @disks
      and is_made_from(@disks[result], new)
  }

  if new.name.is_blank() or new.machine.is_blank() or new.rack.is_blank() {
    fail Problem.blank_name
  }

  capacity = Capacity.of(new.capacity) else fail Problem.bad_capacity
  if @ids.has(new.name) { fail Problem.duplicate_disk }

  // A mistyped rack would let two copies on one machine pass for being in different racks.
  if @machines.get(new.machine) is some(known) and known.rack != new.rack {
    fail Problem.machine_in_another_rack
  }

  id = DiskId(@disks.size)
  @disks.push(Disk {
    name: new.name,
    machine: new.machine,
    rack: new.rack,
    capacity,
    state: :active,
  })

  @ids[new.name] = id
  @machines.get_or_insert(new.machine, Machine { rack: new.rack, disk_count: 0 }).disk_count += 1
  id
}

pub spec fn is_made_from(disk: Disk, given: DiskSpec) -> Bool {
  disk.name == given.name
    and disk.machine == given.machine
    and disk.rack == given.rack
    and disk.capacity == given.capacity
    and disk.state is :active
}

pub fn Cluster.set_state(edit self, id: DiskId, state: DiskState) {
  require id < @disks.size, @disks[id].state is not :gone
  claim @disks.size == old @disks.size and @disks[id] == Disk { ..old @disks[id], state }
  claim every other, disk in @disks { other == id or disk == (old @disks)[other] }

  @disks[id].state = state
  if state is :gone {
    disk = @disks[id]
    @ids.swap_remove(disk.name)
    @machines[disk.machine].disk_count -= 1
    if @machines[disk.machine].disk_count == 0 { @machines.swap_remove(disk.machine) }
  }
}
