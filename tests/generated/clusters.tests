// Makes the clusters that generated tests start from. All but the first are small and nearly full.

import random { Rng }
import ../../placement { CopyCount, PlacementMap }
import ../../src/cluster { DiskSpec }
import ../../src/helpers { DrawnDisk, map_with, specs_of }
import ./steps { Copies, Small, Step, random_disk, random_picks }
import ./world { World }

pub type Disks = List<DrawnDisk> where 1 <= it.size <= 10

// A new map on these disks. There are no more partitions or copies than fit.
pub fn fresh_world(drawn: Disks, most_partitions: Small, most_copies: Copies) -> World {
  disks = specs_of(drawn)
  copies = min(most_copies, disks.size)
  var partitions: Int = most_partitions
  while disks.sum(disk => min(disk.capacity, partitions)) < partitions * copies { partitions -= 1 }

  World.of(PlacementMap.new(partitions, copies, disks), disks)
}

// Its copies are placed with no regard for racks, and it has hardly any room. The first partition
// may be short or on a draining disk, and the only room is often on its own disks.
pub fn badly_placed_world(edit rng: Rng, copies: Int) -> World {
  var names = List.filled_by(min(copies + rng.between(1, 4), 10), i => "d{i}")
  layout = List.filled_by(rng.between(2, 5), index => {
    rng.shuffle(edit names)
    names[..copies - Int(index == 0 and rng.chance(0.3))].join(" ")
  })

  stuck = layout[0].words().map(name => copy name)
  roomy = if rng.chance(0.6) { stuck } else { names }
  spare = List.filled_by(rng.between(1, 2), _ => roomy[rng.below(roomy.size)])
  disks = names.filter_map(name => {
    capacity = (layout + spare).count(homes => homes.contains(name))
    if capacity == 0 { return none }
    some(DrawnDisk { ..random_disk(edit rng), capacity }.named(name))
  })

  var world = World.of(map_with(disks, CopyCount(copies), layout.map(homes => homes[..])), disks)
  if rng.chance(0.4) { world.step(:drain(u8(rng.below(256)))) }
  world
}

// It begins from a first layout, so its copies are well apart. Then the first partition has a copy
// lost or draining, and the only room is on its other disks.
pub fn well_placed_world_with_a_stuck_copy(edit rng: Rng) -> World {
  copies = rng.between(2, 8)
  drawn = List.filled_by(copies + rng.between(2, 5), _ => {
    DrawnDisk { rack: rng.below(3), machine: rng.below(3), capacity: rng.between(1, 3) }
  })

  var disks = specs_of(drawn), partitions = rng.between(2, 3)
  while disks.sum(disk => min(disk.capacity, partitions)) < partitions * copies { partitions -= 1 }

  var world = World.of(PlacementMap.new(partitions, copies, disks), disks)
  stuck = copy world.model.homes[0]
  leaving = stuck[rng.below(copies)]
  for id, disk in reverse disks {
    used = world.model.stored(disk.name).size
    if disk.name == leaving {
      world.step(if rng.chance(0.5) { :lose(u8(id)) } else { :drain(u8(id)) })
    } else if used == 0 {
      world.step(:remove(u8(id)))
    } else {
      world.resize(disk.name, used + if stuck.has(disk.name) { rng.below(3) } else { 0 })
    }
  }

  world
}

// Most of its disks are full. Some are draining, and some partitions are short or lost.
pub fn damaged_world(edit rng: Rng, shares_racks: Bool) -> World {
  var names = List.filled_by(rng.between(4, 8), i => "d{i}")
  copies = rng.between(2, 4)
  layout = List.filled_by(rng.between(2, 6), _ => {
    rng.shuffle(edit names)
    names[..if rng.chance(0.3) { 1 } else { copies }].join(" ")
  })

  disks = names.map(name => {
    spare = if rng.chance(0.3) { rng.between(1, 4) } else { 0 }
    capacity = max(layout.count(homes => homes.contains(name)) + spare, 1)
    if shares_racks {
      DrawnDisk { ..random_disk(edit rng), capacity }.named(name)
    } else {
      DiskSpec { name, machine: name, rack: name, capacity }
    }
  })

  var world = World.of(map_with(disks, CopyCount(copies), layout.map(homes => homes[..])), disks)
  for _ in 0..rng.between(1, 3) {
    (n, to) = (u8(rng.below(256)), u8(rng.below(256)))
    for step in [Step.start(n, to, 0), :cancel(0)] { world.step(step) }
    world.step(if rng.chance(0.4) { :drain(n) } else { :lose(n) })
  }

  world
}

pub fn badly_placed_or_damaged_world(edit rng: Rng) -> World {
  if rng.chance(0.5) {
    badly_placed_world(edit rng, copies: rng.between(2, 7))
  } else {
    damaged_world(edit rng, shares_racks: rng.chance(0.8))
  }
}

// Takes a few disks down, which are often new and empty. One may come back with its copies behind.
pub fn start_outage(edit world: World, edit rng: Rng) {
  for _ in 0..rng.below(3) {
    world.step(:add(DrawnDisk { ..random_disk(edit rng), capacity: rng.between(1, 2) }))
    if rng.chance(0.7) { world.step(:mark_down([u8(world.model.disks.size - 1)])) }
  }

  if rng.chance(0.6) { world.step(:mark_down(random_picks(edit rng))) }
  if rng.chance(0.3) { world.step(:mark_up([u8(rng.below(256))])) }
}
