// Rebalances small, nearly full clusters, and checks that it ends and leaves nothing undone.

import random
import ../../src/planner { plan }
import ../../src/status { status }
import ./clusters {
  badly_placed_or_damaged_world, badly_placed_world, damaged_world, start_outage,
  well_placed_world_with_a_stuck_copy,
}
import ./search { Gain, can_gain }
import ./steps { Step, random_limits, random_outage_step, random_picks }
import ./world { expect_nothing_to_mend, pick, run_history }

// Each disk has a rack of its own, so no move is ruled out for crowding.
test "a nearly full cluster restores all the copies that it could, and drains if they all fit" (
  seed: u64,
) {
  var rng = random.new(seed)
  for _ in 0..30 {
    var world = damaged_world(edit rng, shares_racks: false)
    most_copies = world.model.most_copies()

    // The first plans are made while other work is outstanding.
    for _ in 0..rng.below(6) {
      world.step([Step.plan(2, 2), :confirm(0), :delete(0)][rng.below(3)])
    }

    world.settle(random_limits(edit rng))
    model = world.model
    expect model.homes.sum(homes => homes.size) == most_copies
    if model.could_be_whole() {
      expect model.short() == []
      expect model.homes.all(homes => not homes.any(home => model.draining.has(home)))
    }
  }
}

test "a copy is restored or drained whenever room can be made without crowding another" (
  seed: u64,
) {
  var rng = random.new(seed)
  for _ in 0..100 {
    var world = well_placed_world_with_a_stuck_copy(edit rng)
    before = copy world.model
    world.settle(random_limits(edit rng))

    // No chain is left, and if nothing was gained, then there never was one for plans to spoil.
    for model in [world.model, before] {
      expect world.model.short() == [] or not can_gain(model, :restored)
      expect world.model.draining_copies() == 0 or not can_gain(model, :drained)
      if world.model.owed() < before.owed() { break }
    }
  }
}

test "a nearly full cluster settles even if its copies share racks and machines" (seed: u64) {
  var rng = random.new(seed)
  for _ in 0..30 {
    world = damaged_world(edit rng, shares_racks: true)
    run_history(world, [], rng.between(1, 6))
  }
}

test "a nearly full cluster settles with no copies in one rack that any moves could part" (
  seed: u64,
) {
  var rng = random.new(seed)
  for _ in 0..30 {
    var world = badly_placed_world(edit rng, copies: rng.between(2, 6))
    world.settle(random_limits(edit rng))

    // With five copies or more, parting may give way for good to a chain that plans can't follow.
    model = world.model
    if model.copies >= 5 and not (model.short() == [] and model.draining.is_empty()) { continue }
    expect not can_gain(model, :parted)
  }
}

test "parting copies never takes the room that a missing or a draining copy could have had" (
  seed: u64,
) {
  var rng = random.new(seed)
  for _ in 0..30 {
    var world = badly_placed_world(edit rng, copies: rng.between(2, 4))
    limits = random_limits(edit rng)
    while plan(world.map, limits).first() is some(first) {
      before = world.model
      _ = world.start_batch(limits)
      world.finish_all()
      if first.reason is :restore | :drain { continue }
      if world.model.pairs_in_racks() < before.pairs_in_racks() {
        owed = [Gain.restored, :drained].first_where(gain => can_gain(before, gain)) else continue
        expect can_gain(world.model, owed)
      }
    }
  }
}

test "rebalancing ends, even if a plan is made each time that any work is finished" (seed: u64) {
  var rng = random.new(seed)
  for _ in 0..30 {
    var world = badly_placed_world(edit rng, copies: rng.between(2, 7))
    limits = random_limits(edit rng)
    while world.start_batch(limits) + world.model.moves.size + world.released().size > 0 {
      n = u8(rng.below(256))
      world.step(if rng.chance(0.4) { :confirm(n) } else { :delete(n) })
      expect world.past_moves.size < 100
    }
  }
}

test "a nearly full cluster uses new room, even if capacities change in the middle of its work" (
  seed: u64,
) {
  var rng = random.new(seed)
  for _ in 0..10 {
    shares_racks = rng.chance(0.5)
    var world = if shares_racks {
      badly_placed_world(edit rng, copies: rng.between(2, 4))
    } else {
      damaged_world(edit rng, shares_racks)
    }

    limits = random_limits(edit rng)
    for _ in 0..3 {
      if rng.chance(0.5) { world.settle(limits) } else { _ = world.start_batch(limits) }
      name = world.name(u8(rng.below(256)))
      world.resize(name, world.model.stored(name).size + rng.between(-1, 1))
      world.compare()
    }

    world.settle(limits)
    expect_nothing_to_mend(world.model)

    // The search is slow where there's room, so it's only run if there's something to look for.
    model = world.model
    if shares_racks {
      expect model.pairs_in_racks() == 0 or not can_gain(model, :parted)
    } else {
      expect model.short() == [] or not can_gain(model, :restored)
      expect model.draining_copies() == 0 or not can_gain(model, :drained)
    }
  }
}

test "an outage alone moves no data and loses no partition" (seed: u64) {
  var rng = random.new(seed)
  for _ in 0..20 {
    var world = badly_placed_or_damaged_world(edit rng)
    limits = random_limits(edit rng)
    world.settle(limits)
    before = copy world.model
    for _ in 0..10 {
      world.step(random_outage_step(edit rng))
      expect plan(world.map, limits) == [] and status(world.map).lost == before.lost()
    }

    world.end_outage()
    expect world.model.homes == before.homes and status(world.map).degraded == 0
    world.compare()
  }
}

test "rebalancing ends during an outage, with nothing left to mend" (seed: u64) {
  var rng = random.new(seed)
  for _ in 0..20 {
    var world = badly_placed_or_damaged_world(edit rng)
    start_outage(edit world, edit rng)
    limits = random_limits(edit rng)
    while world.start_batch(limits) + world.model.moves.size + world.deletable().size > 0 {
      if rng.chance(0.4) {
        world.step(:confirm(u8(rng.below(256))))
      } else if pick(world.deletable(), u8(rng.below(256))) is some(leftover) {
        world.delete(leftover)
      }

      expect world.past_moves.size < 100
    }

    expect_nothing_to_mend(world.model)
  }
}

test "during an outage, room is still made for the copies that no down disk has room for" (
  seed: u64,
) {
  var rng = random.new(seed)
  for _ in 0..30 {
    var world = damaged_world(edit rng, shares_racks: false)
    world.step(:mark_down(random_picks(edit rng)))
    world.settle(random_limits(edit rng))
    expect not can_gain(world.model, :restored) and not can_gain(world.model, :drained)
  }
}
