// A map and its model, side by side. Each step is taken on both, and their answers are compared.

import ../../placement { PlacementMap }
import ../../src/batch { Limits }
import ../../src/catch_ups { CatchUp, catch_ups }
import ../../src/cluster { DiskSpec }
import ../../src/fairness { Holding, expect_fair }
import ../../src/lookup { lookup }
import ../../src/planner { plan }
import ../../src/reboots { at_risk }
import ../../src/saving { load, save }
import ../../src/status { status }
import ../../src/work { Move, moves_underway, releases }
import ./model { Model, ModelLeftover, ModelMove }
import ./steps { Step }

pub data World {
  map: PlacementMap,
  model: Model,
  past_names: List<Text>,
  past_moves: List<ModelMove> = [],
  past_catch_ups: List<CatchUp> = [],
  // The copies that a write has passed by, as a partition and a disk. This goes by the real routes,
  // and by none of the model's rules.
  stale: Set<(Int, Text)> = Set(),
}

pub fn World.of(map: PlacementMap, disks: List<DiskSpec>) -> World {
  homes = List.filled_by(map.ledger.partitions.size, index => lookup(map, index).reads)
  model = Model { copies: map.copies, disks, homes }
  World { map, model, past_names: disks.map(disk => disk.name) }
}

pub fn World.name(self, n: u8) -> Text { @model.disks[n % @model.disks.size].name }

pub fn pick<T: Copy + Owned>(items: [T], n: u8) -> T? {
  if items.is_empty() { none } else { items[n % items.size] }
}

pub fn World.step(edit self, step: Step) {
  if @model.disks.is_empty() and step is not :add(_) | :add_again(_, _) { return }
  match step {
    :add(drawn) => @add(drawn.named("n{@map.epoch}"))
    :add_again(n, drawn) => @add(drawn.named(@past_names[n % @past_names.size]))
    :resize(n, capacity) => @resize(@name(n), capacity)
    :drain(n) => {
      expect @map.drain_disk(@name(n)) == @model.moves_to(@name(n))
      @model.drain(@name(n))
    }
    :resume(n) => {
      @map.resume_disk(@name(n))
      @model.draining.swap_remove(@name(n))
    }
    :lose(n) => {
      expect @map.lose_disk(@name(n)) == @model.moves_to(@name(n))
      @model.lose(@name(n))
    }
    :remove(n) => if @model.stored(@name(n)).is_empty() {
      @map.remove_disk(@name(n))
      @model.lose(@name(n))
    } else {
      expect @map.remove_disk(@name(n)) fails :disk_in_use
    }
    :plan(moves, per_disk) => _ = @start_batch(Limits { moves, per_disk })
    :start(n, to, from) => {
      index = n % @model.homes.size
      replaces = from.map(each => @model.homes[index].get(each % 4) else @name(each))
      _ = @start(index, @name(to), replaces)
    }
    :confirm(n) => if pick(@model.moves, n) is some(move) { @confirm(move) }
    :cancel(n) => if pick(@model.moves, n) is some(move) { @cancel(move) }
    :delete(n) => if pick(@released(), n) is some(leftover) { @delete(leftover) }
    :confirm_again(n) => if pick(@past_moves, n) is some(move) { @confirm(move) }
    :cancel_again(n) => if pick(@past_moves, n) is some(move) { @cancel(move) }
    :delete_again(n) => if pick(@past_moves, n) is some(move) {
      for disk in [move.to, move.replaces else move.to] {
        @delete(ModelLeftover { id: move.id, partition: move.partition, disk })
      }
    }
    :recover(n, to) => @recover(pick(@model.lost(), n) else (n % @model.homes.size), @name(to))
    :mark_down(picks) => @mark_down(picks.map(n => @name(n)))
    :mark_up(picks) => @mark_up(
      picks.map(n => pick(@model.down.keys(), n) else @name(n))
        + picks.first_items(1).map(n => @name(n))
    )
    :catch_up(n) => if pick(catch_ups(@map), n) is some(done) { @catch_up(done) }
    :catch_up_again(n) => if pick(@past_catch_ups, n) is some(done) { @catch_up(done) }
    :ask(picks, least) => {
      names = picks.map(n => @name(n))
      expect at_risk(@map, names, least) == @model.at_risk(names, least)
    }
    :finish_all => @finish_all()
    :restart => {
      loaded = load(save(@map))
      expect loaded == @map
      @map = loaded
    }
  }
}

fn World.mark_down(edit self, names: [Text]) {
  expect @map.mark_down(names) == @model.underway().filter(move => names.has(move.to))
  @model.mark_down(names)
}

fn World.mark_up(edit self, names: [Text]) {
  @map.mark_up(names)
  @model.mark_up(names)
}

// Keeps each listed catch-up for a later report. No id may come back once it's been spoiled.
fn World.list_catch_ups(edit self) {
  for each in catch_ups(@map) {
    listed = CatchUp { ..each, sources: [] }
    if not @past_catch_ups.has(listed) {
      @past_catch_ups.push(listed)
      @model.valid_catch_ups.push(listed)
    }

    expect @model.valid_catch_ups.has(listed)
  }
}

fn World.catch_up(edit self, done: CatchUp) {
  @list_catch_ups()
  if @model.valid_catch_ups.has(CatchUp { ..done, sources: [] })
      and not @model.reads(done.partition).is_empty() {
    @map.caught_up(done.id, done.partition, done.disk)
    @model.catch_up(done)
    @stale.swap_remove((done.partition, done.disk))
  } else {
    expect @map.caught_up(done.id, done.partition, done.disk) fails _
  }
}

// Writes to every partition that can be written, and checks that each read would see every write.
fn World.write_and_read(edit self) {
  for index in 0..@model.homes.size {
    route = lookup(@map, index) catch _ { continue }
    for disk in @model.disks {
      if not route.writes.has(disk.name) { @stale.add((index, copy disk.name)) }
    }

    expect not route.reads.any(disk => @stale.has((index, disk)))
    expect not route.writes.any(disk => @model.down.has(disk))
  }
}

fn World.add(edit self, disk: DiskSpec) {
  if @model.disks.any(each => each.name == disk.name) {
    expect @map.add_disk(disk) fails :duplicate_disk
    return
  }

  @map.add_disk(disk)
  @model.disks.push(disk)
  @past_names.push_unique(disk.name)
}

pub fn World.resize(edit self, name: Str, capacity: Int) {
  if capacity < 1 {
    expect @map.set_capacity(name, capacity) fails :bad_capacity
  } else if capacity < @model.stored(name).size {
    expect @map.set_capacity(name, capacity) fails :capacity_below_use
  } else {
    @map.set_capacity(name, capacity)
    @model.set_capacity(name, capacity)
  }
}

pub fn World.recover(edit self, partition: Int, disk: Str) {
  if @model.allows_recovery(partition, disk) {
    @map.recover(partition, disk)
    @model.recover(partition, disk)
    @stale.swap_remove((partition, disk))
  } else {
    expect @map.recover(partition, disk) fails _
  }
}

fn World.start(edit self, partition: Int, to: Str, replaces: Text?) -> Bool {
  is_allowed = @model.allows(partition, to, replaces)
  move = @map.start(partition, to, replaces) catch _ {
    expect not is_allowed
    return false
  }

  expect is_allowed
  expect move == Move { id: move.id, partition, to, replaces, sources: @model.reads(partition) }
  expect @past_moves.all(earlier => earlier.id != move.id)
  started = ModelMove { id: move.id, partition, to, replaces }
  @model.moves.push(started)
  @past_moves.push(started)

  // The copying is done at once, so the new copy has to get every write from here on.
  expect not move.sources.any(disk => @stale.has((partition, disk)))
  @stale.swap_remove((partition, to))
  true
}

pub fn World.start_batch(edit self, limits: Limits) -> Int {
  batch = plan(@map, limits)
  expect batch.size <= limits.moves and batch.map(each => Int(each.reason)).is_sorted()

  // A missing copy may be passed over only if it's been held up at some point in the batch.
  var held_up = Set.of(@model.held_up(limits.per_disk))
  for each in batch {
    for other in @model.short() {
      expect held_up.has(other)
        or (each.reason is :restore
          and @model.reads(other).size >= @model.reads(each.partition).size)
    }

    expect @model.best_places(each.partition, each.replaces).has(each.to)
    expect each.reason is :restore or not @model.has_room_for_a_missing_copy()
    homes = @model.homes[each.partition]
    expect each.reason is :restore | :drain or @model.reads(each.partition) == homes
    expect each.reason is :restore
      or homes.size == @model.copies
      or @model.has_down_disk_for(each.partition)
    if each.replaces is some(from) and not @model.draining.has(from) {
      expect @model.neighbors(each.partition, each.to, from)
        <= @model.neighbors(each.partition, from, from)
    }

    expect @start(each.partition, each.to, each.replaces)
    expect @model.moves.count(move => move.to == each.to) <= limits.per_disk
    held_up.extend(@model.held_up(limits.per_disk))
  }

  expect batch.size == limits.moves or @model.short().all(index => held_up.has(index))
  batch.size
}

fn World.confirm(edit self, move: ModelMove) {
  if @model.move_with(move.id) is some(underway) {
    @map.confirm(move.id, move.partition, move.to)
    @model.confirm(underway)
  } else {
    expect @map.confirm(move.id, move.partition, move.to) fails :not_underway
  }
}

fn World.cancel(edit self, move: ModelMove) {
  if @model.move_with(move.id) is some(underway) {
    @map.cancel(move.id, move.partition, move.to)
    @model.cancel(underway)
  } else {
    expect @map.cancel(move.id, move.partition, move.to) fails :not_underway
  }
}

pub fn World.released(self) -> List<ModelLeftover> {
  @model.leftovers.filter(each => not @model.reads(each.partition).is_empty())
}

pub fn World.delete(edit self, leftover: ModelLeftover) {
  if @model.leftovers.has(leftover) {
    @map.deleted(leftover.id, leftover.partition, leftover.disk)
    @model.leftovers.retain(each => each != leftover)
  } else {
    expect @map.deleted(leftover.id, leftover.partition, leftover.disk) fails :not_released
  }
}

// Nothing is deleted from a disk that's down.
pub fn World.deletable(self) -> List<ModelLeftover> {
  @released().filter(each => not @model.down.has(each.disk))
}

pub fn World.finish_all(edit self) {
  for move in copy @model.moves { @confirm(move) }
  for leftover in @deletable() { @delete(leftover) }
}

pub fn World.compare(self) {
  for index in 0..@model.homes.size {
    if @model.is_lost(index) {
      expect lookup(@map, index) fails :partition_lost
    } else if @model.reads(index).is_empty() {
      expect lookup(@map, index) fails :partition_unavailable
    } else {
      route = lookup(@map, index)
      expect route.reads == @model.reads(index) and route.writes == @model.writes(index)
    }
  }

  expect catch_ups(@map).map(each => (each.partition, each.disk, each.sources))
    == @model.catch_ups()
  expect moves_underway(@map) == @model.underway()
  for each in releases(@map) { expect lookup(@map, each.partition) succeeds }
  expect releases(@map).map(each => (each.id, each.partition, each.disk)).sorted()
    == @released().map(each => (each.id, each.partition, each.disk)).sorted()

  @compare_status()
}

fn World.compare_status(self) {
  report = status(@map)
  homes = @model.homes
  expect (report.epoch, report.partitions, report.copies) == (@map.epoch, homes.size, @model.copies)
  reads = List.filled_by(homes.size, i => @model.reads(i))
  expect report.short
    == @model.partitions_where(i => not @model.is_lost(i) and homes[i].size < @model.copies).size
  expect report.unavailable
    == @model.partitions_where(i => not @model.is_lost(i) and reads[i].is_empty())
  expect report.degraded == @model.partitions_where(i => 0 < reads[i].size < homes[i].size).size
  expect report.lost == @model.lost() and report.old_data == @model.old_data()
  expect report.lost_behind == @model.lost_behind()

  // Whatever a lost partition takes space for is shown, unless it's still arriving.
  for index in report.lost {
    shown = report.old_data
        .filter(each => each.release.partition == index)
        .map(each => each.release.disk)
      + report.lost_behind.filter(each => each.partition == index).map(each => each.disk)
      + @model.moves.filter(move => move.partition == index).map(move => move.to)
    for disk in @model.disks {
      expect shown.has(disk.name) == @model.stored(disk.name).has(index)
    }
  }

  sharing = reads.filter(each => @model.rack_count(each) < each.size)
  expect report.sharing_rack == sharing.size
  expect report.in_one_rack == sharing.count(each => @model.rack_count(each) == 1)
  expect report.disks.map(each => each.disk) == @model.disks
  for each in report.disks {
    expect each.is_draining == @model.draining.has(each.disk.name)
    expect each.is_down == @model.down.has(each.disk.name)
    expect each.behind == @model.behind.count(((_, disk)) => disk == each.disk.name)
    expect each.used == @model.stored(each.disk.name).size
    expect each.share == 0 or not each.is_draining
  }

  active = report.disks.filter(each => not each.is_draining)
  shares = active.map(each => Holding { disk: each.disk, copies: each.share })
  expect_fair(shares, homes.size, @model.copies)
}

// Carries out batches until there are no more.
pub fn World.settle(edit self, limits: Limits) {
  var batches = 0
  @finish_all()
  while @start_batch(limits) > 0 {
    @finish_all()
    batches += 1
    expect batches < 300
  }
}

pub fn World.end_outage(edit self) {
  @mark_up(@model.down.keys())
  for done in catch_ups(@map) { @catch_up(done) }
}

pub fn run_history(take world: World, steps: [Step], moves: Int) {
  for step in steps {
    world.step(step)
    world.compare()
    world.list_catch_ups()
    world.write_and_read()
  }

  world.settle(Limits { moves, per_disk: 2 })
  expect_nothing_to_mend(world.model)
  world.end_outage()
  world.settle(Limits { moves, per_disk: 2 })
  expect_nothing_to_mend(world.model)
}

pub fn expect_nothing_to_mend(model: Model) {
  for index, homes in model.homes {
    if model.reads(index).is_empty() { continue }
    if homes.size < model.copies { expect model.best_places(index, none) == [] }
    for home in homes {
      for place in model.best_places(index, home) {
        expect not model.draining.has(home)
        expect model.reads(index) != homes
          or model.neighbors(index, place, home) >= model.neighbors(index, home, home)
      }
    }
  }
}
