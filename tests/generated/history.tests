// Runs generated histories on both the map and the model.

import random { Rng }
import ../../placement { CopyCount, PlacementMap }
import ../../src/batch { Limits }
import ../../src/catch_ups { CatchUp, catch_ups }
import ../../src/cluster { DiskSpec }
import ../../src/fairness { Holding, expect_fair }
import ../../src/helpers { DrawnDisk, map_with, specs_of }
import ../../src/lookup { lookup }
import ../../src/planner { plan }
import ../../src/reboots { at_risk }
import ../../src/saving { load, save }
import ../../src/shares { fair_shares }
import ../../src/status { status }
import ../../src/topology { Topology }
import ../../src/work { Move, moves_underway, releases }
import ./model { Model, ModelLeftover, ModelMove }
import ./search { Gain, can_gain }

type Small = Int where 1 <= it <= 12
type Copies = Int where 1 <= it <= 4
type DrawnCapacity = Int where 0 <= it <= 40
type Disks = List<DrawnDisk> where 1 <= it.size <= 10
type Picks = List<u8> where it.size <= 4
type Steps = List<Step> where it.size <= 30

// A u8 picks one of the disks, partitions, moves or releases that there are at the time. In a step
// that's done `again`, it picks from all that there have ever been.
type Step =
  | add(DrawnDisk)
  | add_again(u8, DrawnDisk)
  | resize(u8, DrawnCapacity)
  | drain(u8)
  | resume(u8)
  | lose(u8)
  | remove(u8)
  | plan(Small, Copies)
  | start(u8, u8, u8?)
  | confirm(u8)
  | cancel(u8)
  | delete(u8)
  | confirm_again(u8)
  | cancel_again(u8)
  | delete_again(u8)
  | recover(u8, u8)
  | mark_down(Picks)
  | mark_up(Picks)
  | catch_up(u8)
  | catch_up_again(u8)
  | ask(Picks, Copies)
  | finish_all
  | restart

data World {
  map: PlacementMap,
  model: Model,
  past_names: List<Text>,
  past_moves: List<ModelMove> = [],
  past_catch_ups: List<CatchUp> = [],
  // The copies that a write has passed by, as a partition and a disk. This goes by the real routes,
  // and by none of the model's rules.
  stale: Set<(Int, Text)> = Set(),
}

// There are no more partitions or copies than fit.
fn World.new(drawn: Disks, most_partitions: Small, most_copies: Copies) -> World {
  disks = specs_of(drawn)
  copies = min(most_copies, disks.size)
  var partitions: Int = most_partitions
  while disks.sum(disk => min(disk.capacity, partitions)) < partitions * copies { partitions -= 1 }

  World.of(PlacementMap.new(partitions, copies, disks), disks)
}

fn World.of(map: PlacementMap, disks: List<DiskSpec>) -> World {
  homes = List.filled_by(map.ledger.partitions.size, index => lookup(map, index).reads)
  model = Model { copies: map.copies, disks, homes }
  World { map, model, past_names: disks.map(disk => disk.name) }
}

fn World.name(self, n: u8) -> Text { @model.disks[n % @model.disks.size].name }

fn pick<T: Copy + Owned>(items: [T], n: u8) -> T? {
  if items.is_empty() { none } else { items[n % items.size] }
}

fn World.step(edit self, step: Step) {
  if @model.disks.is_empty() and step is not :add(_) | :add_again(_, _) { return }
  match step {
    :add(drawn) => @add(drawn.named("n{@map.epoch}"))
    :add_again(n, drawn) => @add(drawn.named(@past_names[n % @past_names.size]))
    :resize(n, capacity) => @resize(@name(n), capacity)
    :drain(n) => {
      expect @map.drain_disk(@name(n)) == @model.moves_to(@name(n))
      @model.drain(@name(n))
    }
    :resume(n) => {
      @map.resume_disk(@name(n))
      @model.draining.swap_remove(@name(n))
    }
    :lose(n) => {
      expect @map.lose_disk(@name(n)) == @model.moves_to(@name(n))
      @model.lose(@name(n))
    }
    :remove(n) => if @model.stored(@name(n)).is_empty() {
      @map.remove_disk(@name(n))
      @model.lose(@name(n))
    } else {
      expect @map.remove_disk(@name(n)) fails :disk_in_use
    }
    :plan(moves, per_disk) => _ = @start_batch(Limits { moves, per_disk })
    :start(n, to, from) => {
      index = n % @model.homes.size
      replaces = from.map(each => @model.homes[index].get(each % 4) else @name(each))
      _ = @start(index, @name(to), replaces)
    }
    :confirm(n) => if pick(@model.moves, n) is some(move) { @confirm(move) }
    :cancel(n) => if pick(@model.moves, n) is some(move) { @cancel(move) }
    :delete(n) => if pick(@released(), n) is some(leftover) { @delete(leftover) }
    :confirm_again(n) => if pick(@past_moves, n) is some(move) { @confirm(move) }
    :cancel_again(n) => if pick(@past_moves, n) is some(move) { @cancel(move) }
    :delete_again(n) => if pick(@past_moves, n) is some(move) {
      for disk in [move.to, move.replaces else move.to] {
        @delete(ModelLeftover { id: move.id, partition: move.partition, disk })
      }
    }
    :recover(n, to) => @recover(pick(@model.lost(), n) else (n % @model.homes.size), @name(to))
    :mark_down(picks) => @mark_down(picks.map(n => @name(n)))
    :mark_up(picks) => @mark_up(
      picks.map(n => pick(@model.down.keys(), n) else @name(n))
        + picks.first_items(1).map(n => @name(n))
    )
    :catch_up(n) => if pick(catch_ups(@map), n) is some(done) { @catch_up(done) }
    :catch_up_again(n) => if pick(@past_catch_ups, n) is some(done) { @catch_up(done) }
    :ask(picks, least) => {
      names = picks.map(n => @name(n))
      expect at_risk(@map, names, least) == @model.at_risk(names, least)
    }
    :finish_all => @finish_all()
    :restart => {
      loaded = load(save(@map))
      expect loaded == @map
      @map = loaded
    }
  }
}

fn World.mark_down(edit self, names: [Text]) {
  expect @map.mark_down(names) == @model.underway().filter(move => names.has(move.to))
  @model.mark_down(names)
}

fn World.mark_up(edit self, names: [Text]) {
  @map.mark_up(names)
  @model.mark_up(names)
}

// Keeps each listed catch-up for a later report. No id may come back once it's been spoiled.
fn World.list_catch_ups(edit self) {
  for each in catch_ups(@map) {
    listed = CatchUp { ..each, sources: [] }
    if not @past_catch_ups.has(listed) {
      @past_catch_ups.push(listed)
      @model.valid_catch_ups.push(listed)
    }

    expect @model.valid_catch_ups.has(listed)
  }
}

fn World.catch_up(edit self, done: CatchUp) {
  @list_catch_ups()
  if @model.valid_catch_ups.has(CatchUp { ..done, sources: [] })
      and not @model.reads(done.partition).is_empty() {
    @map.caught_up(done.id, done.partition, done.disk)
    @model.catch_up(done)
    @stale.swap_remove((done.partition, done.disk))
  } else {
    expect @map.caught_up(done.id, done.partition, done.disk) fails _
  }
}

// Writes to every partition that can be written, and checks that each read would see every write.
fn World.write_and_read(edit self) {
  for index in 0..@model.homes.size {
    route = lookup(@map, index) catch _ { continue }
    for disk in @model.disks {
      if not route.writes.has(disk.name) { @stale.add((index, copy disk.name)) }
    }

    expect not route.reads.any(disk => @stale.has((index, disk)))
    expect not route.writes.any(disk => @model.down.has(disk))
  }
}

fn World.add(edit self, disk: DiskSpec) {
  if @model.disks.any(each => each.name == disk.name) {
    expect @map.add_disk(disk) fails :duplicate_disk
    return
  }

  @map.add_disk(disk)
  @model.disks.push(disk)
  @past_names.push_unique(disk.name)
}

fn World.resize(edit self, name: Str, capacity: Int) {
  if capacity < 1 {
    expect @map.set_capacity(name, capacity) fails :bad_capacity
  } else if capacity < @model.stored(name).size {
    expect @map.set_capacity(name, capacity) fails :capacity_below_use
  } else {
    @map.set_capacity(name, capacity)
    @model.set_capacity(name, capacity)
  }
}

fn World.recover(edit self, partition: Int, disk: Str) {
  if @model.allows_recovery(partition, disk) {
    @map.recover(partition, disk)
    @model.recover(partition, disk)
    @stale.swap_remove((partition, disk))
  } else {
    expect @map.recover(partition, disk) fails _
  }
}

fn World.start(edit self, partition: Int, to: Str, replaces: Text?) -> Bool {
  is_allowed = @model.allows(partition, to, replaces)
  move = @map.start(partition, to, replaces) catch _ {
    expect not is_allowed
    return false
  }

  expect is_allowed
  expect move == Move { id: move.id, partition, to, replaces, sources: @model.reads(partition) }
  expect @past_moves.all(earlier => earlier.id != move.id)
  started = ModelMove { id: move.id, partition, to, replaces }
  @model.moves.push(started)
  @past_moves.push(started)

  // The copying is done at once, so the new copy has to get every write from here on.
  expect not move.sources.any(disk => @stale.has((partition, disk)))
  @stale.swap_remove((partition, to))
  true
}

fn World.start_batch(edit self, limits: Limits) -> Int {
  batch = plan(@map, limits)
  expect batch.size <= limits.moves and batch.map(each => Int(each.reason)).is_sorted()

  // A missing copy may be passed over only if it's been held up at some point in the batch.
  var held_up = Set.of(@model.held_up(limits.per_disk))
  for each in batch {
    for other in @model.short() {
      expect held_up.has(other)
        or (each.reason is :restore
          and @model.reads(other).size >= @model.reads(each.partition).size)
    }

    expect @model.best_places(each.partition, each.replaces).has(each.to)
    expect each.reason is :restore or not @model.has_room_for_a_missing_copy()
    homes = @model.homes[each.partition]
    expect each.reason is :restore | :drain or @model.reads(each.partition) == homes
    expect each.reason is :restore
      or homes.size == @model.copies
      or @model.has_down_disk_for(each.partition)
    if each.replaces is some(from) and not @model.draining.has(from) {
      expect @model.neighbors(each.partition, each.to, from)
        <= @model.neighbors(each.partition, from, from)
    }

    expect @start(each.partition, each.to, each.replaces)
    expect @model.moves.count(move => move.to == each.to) <= limits.per_disk
    held_up.extend(@model.held_up(limits.per_disk))
  }

  expect batch.size == limits.moves or @model.short().all(index => held_up.has(index))
  batch.size
}

fn World.confirm(edit self, move: ModelMove) {
  if @model.move_with(move.id) is some(underway) {
    @map.confirm(move.id, move.partition, move.to)
    @model.confirm(underway)
  } else {
    expect @map.confirm(move.id, move.partition, move.to) fails :not_underway
  }
}

fn World.cancel(edit self, move: ModelMove) {
  if @model.move_with(move.id) is some(underway) {
    @map.cancel(move.id, move.partition, move.to)
    @model.cancel(underway)
  } else {
    expect @map.cancel(move.id, move.partition, move.to) fails :not_underway
  }
}

fn World.released(self) -> List<ModelLeftover> {
  @model.leftovers.filter(each => not @model.reads(each.partition).is_empty())
}

fn World.delete(edit self, leftover: ModelLeftover) {
  if @model.leftovers.has(leftover) {
    @map.deleted(leftover.id, leftover.partition, leftover.disk)
    @model.leftovers.retain(each => each != leftover)
  } else {
    expect @map.deleted(leftover.id, leftover.partition, leftover.disk) fails :not_released
  }
}

// Nothing is deleted from a disk that's down.
fn World.deletable(self) -> List<ModelLeftover> {
  @released().filter(each => not @model.down.has(each.disk))
}

fn World.finish_all(edit self) {
  for move in copy @model.moves { @confirm(move) }
  for leftover in @deletable() { @delete(leftover) }
}

fn World.compare(self) {
  for index in 0..@model.homes.size {
    if @model.is_lost(index) {
      expect lookup(@map, index) fails :partition_lost
    } else if @model.reads(index).is_empty() {
      expect lookup(@map, index) fails :partition_unavailable
    } else {
      route = lookup(@map, index)
      expect route.reads == @model.reads(index) and route.writes == @model.writes(index)
    }
  }

  expect catch_ups(@map).map(each => (each.partition, each.disk, each.sources))
    == @model.catch_ups()
  expect moves_underway(@map) == @model.underway()
  for each in releases(@map) { expect lookup(@map, each.partition) succeeds }
  expect releases(@map).map(each => (each.id, each.partition, each.disk)).sorted()
    == @released().map(each => (each.id, each.partition, each.disk)).sorted()

  @compare_status()
}

fn World.compare_status(self) {
  report = status(@map)
  homes = @model.homes
  expect (report.epoch, report.partitions, report.copies) == (@map.epoch, homes.size, @model.copies)
  reads = List.filled_by(homes.size, i => @model.reads(i))
  expect report.short
    == @model.partitions_where(i => not @model.is_lost(i) and homes[i].size < @model.copies).size
  expect report.unavailable
    == @model.partitions_where(i => not @model.is_lost(i) and reads[i].is_empty())
  expect report.degraded == @model.partitions_where(i => 0 < reads[i].size < homes[i].size).size
  expect report.lost == @model.lost() and report.old_data == @model.old_data()
  expect report.lost_behind == @model.lost_behind()

  // Whatever a lost partition takes space for is shown, unless it's still arriving.
  for index in report.lost {
    shown = report.old_data
        .filter(each => each.release.partition == index)
        .map(each => each.release.disk)
      + report.lost_behind.filter(each => each.partition == index).map(each => each.disk)
      + @model.moves.filter(move => move.partition == index).map(move => move.to)
    for disk in @model.disks {
      expect shown.has(disk.name) == @model.stored(disk.name).has(index)
    }
  }

  sharing = reads.filter(each => @model.rack_count(each) < each.size)
  expect report.sharing_rack == sharing.size
  expect report.in_one_rack == sharing.count(each => @model.rack_count(each) == 1)
  expect report.disks.map(each => each.disk) == @model.disks
  for each in report.disks {
    expect each.is_draining == @model.draining.has(each.disk.name)
    expect each.is_down == @model.down.has(each.disk.name)
    expect each.behind == @model.behind.count(((_, disk)) => disk == each.disk.name)
    expect each.used == @model.stored(each.disk.name).size
    expect each.share == 0 or not each.is_draining
  }

  active = report.disks.filter(each => not each.is_draining)
  shares = active.map(each => Holding { disk: each.disk, copies: each.share })
  expect_fair(shares, homes.size, @model.copies)
}

// Carries out batches until there are no more.
fn World.settle(edit self, limits: Limits) {
  var batches = 0
  @finish_all()
  while @start_batch(limits) > 0 {
    @finish_all()
    batches += 1
    expect batches < 300
  }
}

fn run_history(take world: World, steps: [Step], moves: Int) {
  for step in steps {
    world.step(step)
    world.compare()
    world.list_catch_ups()
    world.write_and_read()
  }

  world.settle(Limits { moves, per_disk: 2 })
  expect_nothing_to_mend(world.model)
  world.end_outage()
  world.settle(Limits { moves, per_disk: 2 })
  expect_nothing_to_mend(world.model)
}

fn World.end_outage(edit self) {
  @mark_up(@model.down.keys())
  for done in catch_ups(@map) { @catch_up(done) }
}

fn expect_nothing_to_mend(model: Model) {
  for index, homes in model.homes {
    if model.reads(index).is_empty() { continue }
    if homes.size < model.copies { expect model.best_places(index, none) == [] }
    for home in homes {
      for place in model.best_places(index, home) {
        expect not model.draining.has(home)
        expect model.reads(index) != homes
          or model.neighbors(index, place, home) >= model.neighbors(index, home, home)
      }
    }
  }
}

test "the map agrees with the model, and settles with nothing left to mend" (
  disks: Disks,
  partitions: Small,
  copies: Copies,
  steps: Steps,
  moves: Small,
) {
  run_history(World.new(disks, partitions, copies), steps, moves)
}

// A generated list is short, and seldom gets far enough to have a stale call or a lost partition
// with a leftover.
test "the map agrees with the model through a long, busy history on a few disks" (seed: u64) {
  var rng = random.new(seed)
  disks = List.filled_by(rng.between(3, 7), _ => random_disk(edit rng))
  world = World.new(disks, rng.between(1, 8), rng.between(1, 4))
  run_history(world, List.filled_by(150, _ => random_step(edit rng)), rng.between(1, 6))
}

test "the map agrees with the model through a long history of outages" (seed: u64) {
  var rng = random.new(seed)
  disks = List.filled_by(rng.between(3, 7), _ => random_disk(edit rng))
  world = World.new(disks, rng.between(1, 8), rng.between(1, 4))
  steps = List.filled_by(150, _ => if rng.chance(0.4) {
    random_outage_step(edit rng)
  } else {
    random_step(edit rng)
  })

  run_history(world, steps, rng.between(1, 6))
}

fn random_picks(edit rng: Rng) -> Picks {
  List.filled_by(rng.between(1, 3), _ => u8(rng.below(256)))
}

fn random_limits(edit rng: Rng, most_moves: Int = 6) -> Limits {
  Limits { moves: rng.between(1, most_moves), per_disk: rng.between(1, 3) }
}

fn random_outage_step(edit rng: Rng) -> Step {
  match rng.below(10) {
    0..=2 => :mark_down(random_picks(edit rng))
    3..=5 => :mark_up(random_picks(edit rng))
    6 => :catch_up(u8(rng.below(256)))
    7..=8 => :catch_up_again(u8(rng.below(256)))
    else => :ask(random_picks(edit rng), rng.between(1, 4))
  }
}

fn random_disk(edit rng: Rng) -> DrawnDisk {
  DrawnDisk { rack: rng.below(4), machine: rng.below(2), capacity: rng.between(1, 8) }
}

fn random_step(edit rng: Rng) -> Step {
  (n, to, from) = (u8(rng.below(256)), u8(rng.below(256)), u8(rng.below(256)))
  match rng.below(33) {
    0 => :add(random_disk(edit rng))
    1..=3 => :add_again(n, random_disk(edit rng))
    4..=5 => :drain(n)
    6..=7 => :resume(n)
    8..=9 => :lose(n)
    10 => :remove(n)
    11..=14 => :plan(rng.between(1, 4), rng.between(1, 3))
    15..=17 => :start(n, to, from)
    18 => :start(n, to, none)
    19..=21 => :confirm(n)
    22 => :cancel(n)
    23 => :delete(n)
    24 => :confirm_again(n)
    25 => :cancel_again(n)
    26 => :delete_again(n)
    27..=28 => :recover(n, to)
    29..=31 => :resize(n, rng.between(0, 8))
    else => if rng.chance(0.5) { :finish_all } else { :restart }
  }
}

test "after several disks are lost, each small batch restores those with the fewest copies" (
  seed: u64,
) {
  var rng = random.new(seed)
  var world = World.new(List.filled_by(10, _ => random_disk(edit rng)), 12, 4)
  for _ in 0..rng.between(2, 5) {
    world.step(:lose(u8(rng.below(256))))
    world.step(:add(random_disk(edit rng)))
  }

  world.settle(random_limits(edit rng, most_moves: 4))
}

test "a less urgent move doesn't take the room that a missing copy is waiting for" {
  disks = [2, 2, 2, 1, 2].map(capacity => DrawnDisk { rack: 0, machine: 0, capacity })
  var world = World.new(disks, 3, 3)
  world.step(:lose(4))
  world.step(:add(DrawnDisk { rack: 0, machine: 1, capacity: 3 }))
  world.step(:add(DrawnDisk { rack: 0, machine: 0, capacity: 1 }))
  for step in [Step.plan(2, 2), :confirm(0), :cancel(0)] { world.step(step) }
  expect world.start_batch(Limits { moves: 2, per_disk: 1 }) == 0
}

// Each disk has a rack of its own, so no move is ruled out for crowding.
test "a nearly full cluster restores all the copies that it could, and drains if they all fit" (
  seed: u64,
) {
  var rng = random.new(seed)
  for _ in 0..30 {
    var world = damaged_world(edit rng, shares_racks: false)
    most_copies = world.model.most_copies()

    // The first plans are made while other work is outstanding.
    for _ in 0..rng.below(6) {
      world.step([Step.plan(2, 2), :confirm(0), :delete(0)][rng.below(3)])
    }

    world.settle(random_limits(edit rng))
    model = world.model
    expect model.homes.sum(homes => homes.size) == most_copies
    if model.could_be_whole() {
      expect model.short() == []
      expect model.homes.all(homes => not homes.any(home => model.draining.has(home)))
    }
  }
}

test "a copy is restored or drained whenever room can be made without crowding another" (
  seed: u64,
) {
  var rng = random.new(seed)
  for _ in 0..100 {
    var world = well_placed_world_with_a_stuck_copy(edit rng)
    before = copy world.model
    world.settle(random_limits(edit rng))

    // No chain is left, and if nothing was gained, then there never was one for plans to spoil.
    for model in [world.model, before] {
      expect world.model.short() == [] or not can_gain(model, :restored)
      expect world.model.draining_copies() == 0 or not can_gain(model, :drained)
      if world.model.owed() < before.owed() { break }
    }
  }
}

test "a nearly full cluster settles even if its copies share racks and machines" (seed: u64) {
  var rng = random.new(seed)
  for _ in 0..30 {
    world = damaged_world(edit rng, shares_racks: true)
    run_history(world, [], rng.between(1, 6))
  }
}

test "a nearly full cluster settles with no copies in one rack that any moves could part" (
  seed: u64,
) {
  var rng = random.new(seed)
  for _ in 0..30 {
    var world = badly_placed_world(edit rng, copies: rng.between(2, 6))
    world.settle(random_limits(edit rng))

    // With five copies or more, parting may give way for good to a chain that plans can't follow.
    model = world.model
    if model.copies >= 5 and not (model.short() == [] and model.draining.is_empty()) { continue }
    expect not can_gain(model, :parted)
  }
}

test "parting copies never takes the room that a missing or a draining copy could have had" (
  seed: u64,
) {
  var rng = random.new(seed)
  for _ in 0..30 {
    var world = badly_placed_world(edit rng, copies: rng.between(2, 4))
    limits = random_limits(edit rng)
    while plan(world.map, limits).first() is some(first) {
      before = world.model
      _ = world.start_batch(limits)
      world.finish_all()
      if first.reason is :restore | :drain { continue }
      if world.model.pairs_in_racks() < before.pairs_in_racks() {
        owed = [Gain.restored, :drained].first_where(gain => can_gain(before, gain)) else continue
        expect can_gain(world.model, owed)
      }
    }
  }
}

test "rebalancing ends, even if a plan is made each time that any work is finished" (seed: u64) {
  var rng = random.new(seed)
  for _ in 0..30 {
    var world = badly_placed_world(edit rng, copies: rng.between(2, 7))
    limits = random_limits(edit rng)
    while world.start_batch(limits) + world.model.moves.size + world.released().size > 0 {
      n = u8(rng.below(256))
      world.step(if rng.chance(0.4) { :confirm(n) } else { :delete(n) })
      expect world.past_moves.size < 100
    }
  }
}

test "a nearly full cluster uses new room, even if capacities change in the middle of its work" (
  seed: u64,
) {
  var rng = random.new(seed)
  for _ in 0..10 {
    shares_racks = rng.chance(0.5)
    var world = if shares_racks {
      badly_placed_world(edit rng, copies: rng.between(2, 4))
    } else {
      damaged_world(edit rng, shares_racks)
    }

    limits = random_limits(edit rng)
    for _ in 0..3 {
      if rng.chance(0.5) { world.settle(limits) } else { _ = world.start_batch(limits) }
      name = world.name(u8(rng.below(256)))
      world.resize(name, world.model.stored(name).size + rng.between(-1, 1))
      world.compare()
    }

    world.settle(limits)
    expect_nothing_to_mend(world.model)

    // The search is slow where there's room, so it's only run if there's something to look for.
    model = world.model
    if shares_racks {
      expect model.pairs_in_racks() == 0 or not can_gain(model, :parted)
    } else {
      expect model.short() == [] or not can_gain(model, :restored)
      expect model.draining_copies() == 0 or not can_gain(model, :drained)
    }
  }
}

test "an outage alone moves no data and loses no partition" (seed: u64) {
  var rng = random.new(seed)
  for _ in 0..20 {
    var world = badly_placed_or_damaged_world(edit rng)
    limits = random_limits(edit rng)
    world.settle(limits)
    before = copy world.model
    for _ in 0..10 {
      world.step(random_outage_step(edit rng))
      expect plan(world.map, limits) == [] and status(world.map).lost == before.lost()
    }

    world.end_outage()
    expect world.model.homes == before.homes and status(world.map).degraded == 0
    world.compare()
  }
}

test "rebalancing ends during an outage, with nothing left to mend" (seed: u64) {
  var rng = random.new(seed)
  for _ in 0..20 {
    var world = badly_placed_or_damaged_world(edit rng)
    world.start_outage(edit rng)
    limits = random_limits(edit rng)
    while world.start_batch(limits) + world.model.moves.size + world.deletable().size > 0 {
      if rng.chance(0.4) {
        world.step(:confirm(u8(rng.below(256))))
      } else if pick(world.deletable(), u8(rng.below(256))) is some(leftover) {
        world.delete(leftover)
      }

      expect world.past_moves.size < 100
    }

    expect_nothing_to_mend(world.model)
  }
}

test "during an outage, room is still made for the copies that no down disk has room for" (
  seed: u64,
) {
  var rng = random.new(seed)
  for _ in 0..30 {
    var world = damaged_world(edit rng, shares_racks: false)
    world.step(:mark_down(random_picks(edit rng)))
    world.settle(random_limits(edit rng))
    expect not can_gain(world.model, :restored) and not can_gain(world.model, :drained)
  }
}

// Takes a few disks down, which are often new and empty. One may come back with its copies behind.
fn World.start_outage(edit self, edit rng: Rng) {
  for _ in 0..rng.below(3) {
    @step(:add(DrawnDisk { ..random_disk(edit rng), capacity: rng.between(1, 2) }))
    if rng.chance(0.7) { @step(:mark_down([u8(@model.disks.size - 1)])) }
  }

  if rng.chance(0.6) { @step(:mark_down(random_picks(edit rng))) }
  if rng.chance(0.3) { @step(:mark_up([u8(rng.below(256))])) }
}

fn badly_placed_or_damaged_world(edit rng: Rng) -> World {
  if rng.chance(0.5) {
    badly_placed_world(edit rng, copies: rng.between(2, 7))
  } else {
    damaged_world(edit rng, shares_racks: rng.chance(0.8))
  }
}

// Its copies are placed with no regard for racks, and it has hardly any room. The first partition
// may be short or on a draining disk, and the only room is often on its own disks.
fn badly_placed_world(edit rng: Rng, copies: Int) -> World {
  var names = List.filled_by(min(copies + rng.between(1, 4), 10), i => "d{i}")
  layout = List.filled_by(rng.between(2, 5), index => {
    rng.shuffle(edit names)
    names[..copies - Int(index == 0 and rng.chance(0.3))].join(" ")
  })

  stuck = layout[0].words().map(name => copy name)
  roomy = if rng.chance(0.6) { stuck } else { names }
  spare = List.filled_by(rng.between(1, 2), _ => roomy[rng.below(roomy.size)])
  disks = names.filter_map(name => {
    capacity = (layout + spare).count(homes => homes.contains(name))
    if capacity == 0 { return none }
    some(DrawnDisk { ..random_disk(edit rng), capacity }.named(name))
  })

  var world = World.of(map_with(disks, CopyCount(copies), layout.map(homes => homes[..])), disks)
  if rng.chance(0.4) { world.step(:drain(u8(rng.below(256)))) }
  world
}

// It begins from a first layout, so its copies are well apart. Then the first partition has a copy
// lost or draining, and the only room is on its other disks.
fn well_placed_world_with_a_stuck_copy(edit rng: Rng) -> World {
  copies = rng.between(2, 8)
  drawn = List.filled_by(copies + rng.between(2, 5), _ => {
    DrawnDisk { rack: rng.below(3), machine: rng.below(3), capacity: rng.between(1, 3) }
  })

  var disks = specs_of(drawn), partitions = rng.between(2, 3)
  while disks.sum(disk => min(disk.capacity, partitions)) < partitions * copies { partitions -= 1 }

  var world = World.of(PlacementMap.new(partitions, copies, disks), disks)
  stuck = copy world.model.homes[0]
  leaving = stuck[rng.below(copies)]
  for id, disk in reverse disks {
    used = world.model.stored(disk.name).size
    if disk.name == leaving {
      world.step(if rng.chance(0.5) { :lose(u8(id)) } else { :drain(u8(id)) })
    } else if used == 0 {
      world.step(:remove(u8(id)))
    } else {
      world.resize(disk.name, used + if stuck.has(disk.name) { rng.below(3) } else { 0 })
    }
  }

  world
}

// Most of its disks are full. Some are draining, and some partitions are short or lost.
fn damaged_world(edit rng: Rng, shares_racks: Bool) -> World {
  var names = List.filled_by(rng.between(4, 8), i => "d{i}")
  copies = rng.between(2, 4)
  layout = List.filled_by(rng.between(2, 6), _ => {
    rng.shuffle(edit names)
    names[..if rng.chance(0.3) { 1 } else { copies }].join(" ")
  })

  disks = names.map(name => {
    spare = if rng.chance(0.3) { rng.between(1, 4) } else { 0 }
    capacity = max(layout.count(homes => homes.contains(name)) + spare, 1)
    if shares_racks {
      DrawnDisk { ..random_disk(edit rng), capacity }.named(name)
    } else {
      DiskSpec { name, machine: name, rack: name, capacity }
    }
  })

  var world = World.of(map_with(disks, CopyCount(copies), layout.map(homes => homes[..])), disks)
  for _ in 0..rng.between(1, 3) {
    (n, to) = (u8(rng.below(256)), u8(rng.below(256)))
    for step in [Step.start(n, to, 0), :cancel(0)] { world.step(step) }
    world.step(if rng.chance(0.4) { :drain(n) } else { :lose(n) })
  }

  world
}

test "with room to spare, every disk settles at exactly its share" (
  disks: Disks,
  partitions: Small,
  copies: Copies,
  steps: Steps,
  moves: Small,
) {
  var world = World.new(disks.map(with_spare_room), partitions, copies)
  for step in steps {
    world.step(match step {
      :add(disk) => :add(with_spare_room(disk))
      :add_again(n, disk) => :add_again(n, with_spare_room(disk))
      :resize(n, capacity) => :resize(n, spare_capacity(capacity))
      else => step
    })
  }

  // Neither a lost partition nor a cluster with too few disks can be brought up to its copies.
  active = world.model.disks.filter(disk => not world.model.draining.has(disk.name))
  if active.size < world.model.copies { return }
  world.end_outage()
  world.finish_all()
  for index in world.model.lost() { world.recover(index, active[0].name) }
  world.end_outage()
  expect world.model.lost() == []

  world.settle(Limits { moves, per_disk: 2 })
  map = world.map
  topology = Topology.of(map.cluster.disks)
  expect map.ledger.used
    == fair_shares(map.cluster.disks, topology, world.model.homes.size, map.copies)

  held = active.map(disk => Holding { disk, copies: world.model.stored(disk.name).size })
  expect_fair(held, world.model.homes.size, world.model.copies)
}

fn with_spare_room(disk: DrawnDisk) -> DrawnDisk {
  DrawnDisk { ..disk, capacity: spare_capacity(disk.capacity) }
}

// It could hold every partition.
fn spare_capacity(drawn: DrawnCapacity) -> Int { 12 + drawn * 7 % 29 }
