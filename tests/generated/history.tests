// Runs generated histories on both the map and the model, starting from a new map.

import random
import ../../src/batch { Limits }
import ../../src/fairness { Holding, expect_fair }
import ../../src/helpers { DrawnDisk }
import ../../src/shares { fair_shares }
import ../../src/topology { Topology }
import ./clusters { Disks, fresh_world }
import ./steps {
  Copies, DrawnCapacity, Small, Step, Steps, random_disk, random_limits, random_outage_step,
  random_step,
}
import ./world { run_history }

test "the map agrees with the model, and settles with nothing left to mend" (
  disks: Disks,
  partitions: Small,
  copies: Copies,
  steps: Steps,
  moves: Small,
) {
  run_history(fresh_world(disks, partitions, copies), steps, moves)
}

// A generated list is short, and seldom gets far enough to have a stale call or a lost partition
// with a leftover.
test "the map agrees with the model through a long, busy history on a few disks" (seed: u64) {
  var rng = random.new(seed)
  disks = List.filled_by(rng.between(3, 7), _ => random_disk(edit rng))
  world = fresh_world(disks, rng.between(1, 8), rng.between(1, 4))
  run_history(world, List.filled_by(150, _ => random_step(edit rng)), rng.between(1, 6))
}

test "the map agrees with the model through a long history of outages" (seed: u64) {
  var rng = random.new(seed)
  disks = List.filled_by(rng.between(3, 7), _ => random_disk(edit rng))
  world = fresh_world(disks, rng.between(1, 8), rng.between(1, 4))
  steps = List.filled_by(150, _ => if rng.chance(0.4) {
    random_outage_step(edit rng)
  } else {
    random_step(edit rng)
  })

  run_history(world, steps, rng.between(1, 6))
}

test "after several disks are lost, each small batch restores those with the fewest copies" (
  seed: u64,
) {
  var rng = random.new(seed)
  var world = fresh_world(List.filled_by(10, _ => random_disk(edit rng)), 12, 4)
  for _ in 0..rng.between(2, 5) {
    world.step(:lose(u8(rng.below(256))))
    world.step(:add(random_disk(edit rng)))
  }

  world.settle(random_limits(edit rng, most_moves: 4))
}

test "a less urgent move doesn't take the room that a missing copy is waiting for" {
  disks = [2, 2, 2, 1, 2].map(capacity => DrawnDisk { rack: 0, machine: 0, capacity })
  var world = fresh_world(disks, 3, 3)
  world.step(:lose(4))
  world.step(:add(DrawnDisk { rack: 0, machine: 1, capacity: 3 }))
  world.step(:add(DrawnDisk { rack: 0, machine: 0, capacity: 1 }))
  for step in [Step.plan(2, 2), :confirm(0), :cancel(0)] { world.step(step) }
  expect world.start_batch(Limits { moves: 2, per_disk: 1 }) == 0
}

test "with room to spare, every disk settles at exactly its share" (
  disks: Disks,
  partitions: Small,
  copies: Copies,
  steps: Steps,
  moves: Small,
) {
  var world = fresh_world(disks.map(with_spare_room), partitions, copies)
  for step in steps {
    world.step(match step {
      :add(disk) => :add(with_spare_room(disk))
      :add_again(n, disk) => :add_again(n, with_spare_room(disk))
      :resize(n, capacity) => :resize(n, spare_capacity(capacity))
      else => step
    })
  }

  // Neither a lost partition nor a cluster with too few disks can be brought up to its copies.
  active = world.model.disks.filter(disk => not world.model.draining.has(disk.name))
  if active.size < world.model.copies { return }
  world.end_outage()
  world.finish_all()
  for index in world.model.lost() { world.recover(index, active[0].name) }
  world.end_outage()
  expect world.model.lost() == []

  world.settle(Limits { moves, per_disk: 2 })
  map = world.map
  topology = Topology.of(map.cluster.disks)
  expect map.ledger.used
    == fair_shares(map.cluster.disks, topology, world.model.homes.size, map.copies)

  held = active.map(disk => Holding { disk, copies: world.model.stored(disk.name).size })
  expect_fair(held, world.model.homes.size, world.model.copies)
}

fn with_spare_room(disk: DrawnDisk) -> DrawnDisk {
  DrawnDisk { ..disk, capacity: spare_capacity(disk.capacity) }
}

// It could hold every partition.
fn spare_capacity(drawn: DrawnCapacity) -> Int { 12 + drawn * 7 % 29 }
