// The racks, machines and disks. This module knows nothing of what's stored on them.

import ./problem { Problem }

// A disk's position in `Cluster.disks`. It's never used again for another disk.
pub type DiskId = u32

// How many partition copies a disk can hold. This is also its weight.
pub type Capacity = u32 where it >= 1

pub type DiskState = active | draining | gone

// A disk as the controller describes it, before anything has been checked.
pub data DiskSpec { name: Text, machine: Text, rack: Text, capacity: Int }

pub data Disk {
  name: Text,
  machine: Text,
  rack: Text,
  capacity: Capacity,
  state: DiskState,
  // It's out of reach for a while, and still has its data.
  is_down: Bool = false,
}

// It may be given copies, if it has room.
pub fn Disk.is_in_service(self) -> Bool { @state is :active and not @is_down }

data Machine { rack: Text, disk_count: Int }

pub type Cluster {
  pub readonly disks: List<Disk> = [],
  // These two leave out the disks that are gone, so that their names can be used again.
  ids: Map<Text, DiskId> = Map(),
  machines: Map<Text, Machine> = Map(),
}
  claim every name, id in @ids {
    id < @disks.size and @disks[id].name == name and @disks[id].state is not :gone
  }

  claim every id, disk in @disks {
    disk.state is :gone or (@ids.get(disk.name) is some(found) and found == id)
  }

  // All the disks of a machine are in its rack.
  claim every disk in @disks {
    disk.state is :gone or @machines.get(disk.machine)?.rack == disk.rack
  }
  claim every name, machine in @machines {
    0 < machine.disk_count and machine.disk_count == disks_on(@disks, name)
  }
  claim could_be_added_in_order(@disks)

spec fn disks_on(disks: [Disk], machine: Str) -> Int {
  disks.count(disk => disk.state is not :gone and disk.machine == machine)
}

// Loading a map relies on this, since it adds the disks again.
spec fn could_be_added_in_order(disks: [Disk]) -> Bool {
  every id, disk in disks {
    not (disk.name.is_blank() or disk.machine.is_blank() or disk.rack.is_blank())
      and every earlier in 0..id {
        not rules_out(disks[earlier], disk.name, disk.machine, disk.rack)
      }
  }
}

spec fn rules_out(disk: Disk, name: Str, machine: Str, rack: Str) -> Bool {
  disk.state is not :gone and (disk.name == name or (disk.machine == machine and disk.rack != rack))
}

pub spec fn may_add(disks: [Disk], new: DiskSpec) -> Bool {
  not (new.name.is_blank() or new.machine.is_blank() or new.rack.is_blank())
    and 1 <= new.capacity < 1 << 32
    and every disk in disks { not rules_out(disk, new.name, new.machine, new.rack) }
}

pub fn Cluster.new() -> Cluster {
  claim result.disks.is_empty()

  Cluster {}
}

pub fn Cluster.of(specs: [DiskSpec]) -> Cluster fails Problem {
  var cluster = Cluster.new()
  for spec in specs { _ = cluster.add(spec) }
  cluster
}

// Makes a cluster again from its disks. Returns none if no cluster could have them.
pub fn Cluster.rebuild(disks: [Disk]) -> Cluster? {
  claim if result is some(cluster) {
    cluster.disks == disks
  } else {
    not could_be_added_in_order(disks)
  }

  var cluster = Cluster.new()
  for at, disk in disks {
    invariant cluster.disks == disks[..at]

    Disk { name, machine, rack, capacity, state, is_down } = disk
    id = cluster.add(DiskSpec { name, machine, rack, capacity }) catch _ { return none }
    cluster.set_down([id], is_down)
    cluster.set_state(id, state)
  }

  cluster
}

pub fn Cluster.id_of(self, name: Str) -> DiskId fails Problem {
  claim succeeds == any disk in @disks { disk.name == name and disk.state is not :gone }
  claim if succeeds {
    result < @disks.size and @disks[result].name == name and @disks[result].state is not :gone
  }

  @ids.get(name) else fail Problem.unknown_disk
}

pub fn Cluster.ids_of(self, names: [Text]) -> List<DiskId> fails Problem {
  claim succeeds == every name in names {
    any disk in @disks { disk.name == name and disk.state is not :gone }
  }

  claim if succeeds {
    (every id in result { id < @disks.size }) and every id, disk in @disks {
      (any each in result { each == id }) == (names.has(disk.name) and disk.state is not :gone)
    }
  }

  names.map(name => @id_of(name))
}

pub fn Cluster.add(edit self, new: DiskSpec) -> DiskId fails Problem {
  claim succeeds == may_add(old @disks, new)
  claim if fails { identical(self, old self) }
  claim if succeeds {
    result == old @disks.size
      and @disks.size == result + 1
      and @disks[..result] == old @disks
      and is_made_from(@disks[result], new)
  }

  if new.name.is_blank() or new.machine.is_blank() or new.rack.is_blank() {
    fail Problem.blank_name
  }

  capacity = Capacity.of(new.capacity) else fail Problem.bad_capacity
  if @ids.has(new.name) { fail Problem.duplicate_disk }

  // A mistyped rack would let two copies on one machine pass for being in different racks.
  if @machines.get(new.machine) is some(known) and known.rack != new.rack {
    fail Problem.machine_in_another_rack
  }

  id = DiskId(@disks.size)
  @disks.push(Disk {
    name: new.name,
    machine: new.machine,
    rack: new.rack,
    capacity,
    state: :active,
  })

  @ids[new.name] = id
  @machines.get_or_insert(new.machine, Machine { rack: new.rack, disk_count: 0 }).disk_count += 1
  id
}

pub spec fn is_made_from(disk: Disk, given: DiskSpec) -> Bool {
  disk.name == given.name
    and disk.machine == given.machine
    and disk.rack == given.rack
    and disk.capacity == given.capacity
    and disk.state is :active
    and not disk.is_down
}

pub fn Cluster.set_state(edit self, id: DiskId, state: DiskState) {
  require id < @disks.size, @disks[id].state is not :gone
  claim @disks.size == old @disks.size and @disks[id] == Disk { ..old @disks[id], state }
  claim every other, disk in @disks { other == id or disk == (old @disks)[other] }

  @disks[id].state = state
  if state is :gone {
    disk = @disks[id]
    @ids.swap_remove(disk.name)
    @machines[disk.machine].disk_count -= 1
    if @machines[disk.machine].disk_count == 0 { @machines.swap_remove(disk.machine) }
  }
}

pub fn Cluster.set_capacity(edit self, id: DiskId, capacity: Capacity) {
  require id < @disks.size
  claim @disks == (old @disks).with_item_at(id, Disk { ..old @disks[id], capacity })

  @disks[id].capacity = capacity
}

pub fn Cluster.set_down(edit self, ids: [DiskId], is_down: Bool) {
  claim @disks.size == old @disks.size and every id, was in old @disks {
    @disks[id] == if (any each in ids { each == id }) { Disk { ..was, is_down } } else { was }
  }

  for id in ids { @disks[id].is_down = is_down }
}
