// A slow, plain model of the map, written from the spec and NOTES.md. It calls none of the library.

import ../../src/catch_ups { CatchUp }
import ../../src/cluster { DiskSpec }
import ../../src/remains { BehindCopy, OldCopy }
import ../../src/work { Move, Release }

pub data ModelMove { id: Int, partition: Int, to: Text, replaces: Text? }
pub data ModelLeftover { id: Int, partition: Int, disk: Text }

pub data Model {
  copies: Int,
  disks: List<DiskSpec>,
  homes: List<List<Text>>,
  draining: Set<Text> = Set(),
  moves: List<ModelMove> = [],
  leftovers: List<ModelLeftover> = [],
  confirmed_ids: Set<Int> = Set(),
  down: Set<Text> = Set(),
  // Each of these copies is a partition and a disk.
  behind: List<(Int, Text)> = [],
  // The catch-ups that have been listed, and that nothing has spoiled since.
  valid_catch_ups: List<CatchUp> = [],
}

pub fn Model.current(self, partition: Int) -> List<Text> {
  @homes[partition].filter(home => not @behind.has((partition, home)))
}

pub fn Model.reads(self, partition: Int) -> List<Text> {
  @current(partition).filter(home => not @down.has(home))
}

pub fn Model.writes(self, partition: Int) -> List<Text> {
  @homes[partition].filter(home => not @down.has(home))
    + @moves.filter(move => move.partition == partition).map(move => move.to)
}

pub fn Model.is_lost(self, partition: Int) -> Bool { @current(partition).is_empty() }

pub fn Model.partitions_where(self, is_wanted: fn(Int) -> Bool) -> List<Int> {
  List.filled_by(@homes.size, i => i).filter(is_wanted)
}

// Each one's partition, disk and sources.
pub fn Model.catch_ups(self) -> List<(Int, Text, List<Text>)> {
  @behind
    .filter(((_, disk)) => not @down.has(disk))
    .sorted_by(
      ((i, disk)) => (@reads(i).size, i, @disks.find_where(each => each.name == disk) else never)
    )
    .map(((i, disk)) => (i, copy disk, @reads(i)))
}

pub fn Model.at_risk(self, names: [Text], least: Int) -> List<Int> {
  @partitions_where(i => {
    left = @reads(i).count(home => not names.has(home))
    left < @reads(i).size and left < least
  })
}

// Applies the rules that hold after every change.
pub fn Model.leave_behind(edit self) {
  @behind = @behind.filter(((i, disk)) => @homes[i].has(disk))
  for i in @partitions_where(i => not @reads(i).is_empty()) {
    for home in @current(i) {
      if @down.has(home) { @behind.push((i, copy home)) }
    }
  }

  @valid_catch_ups = @valid_catch_ups.filter(each => {
    @behind.has((each.partition, each.disk)) and not @down.has(each.disk)
  })
}

fn Model.disk(self, name: Str) -> read DiskSpec {
  @disks.first_where(disk => disk.name == name) else panic("no disk {name}")
}

// The partitions that take space on a disk.
pub fn Model.stored(self, name: Str) -> List<Int> {
  List.filled_by(@homes.size, i => i).filter(i => @homes[i].has(name))
    + @moves.filter(move => move.to == name).map(move => move.partition)
    + @leftovers.filter(each => each.disk == name).map(each => each.partition)
}

pub fn Model.lost(self) -> List<Int> { @partitions_where(i => @is_lost(i)) }

pub fn Model.old_data(self) -> List<OldCopy> {
  @partitions_where(i => @reads(i).is_empty())
    .flat_map(index => @leftovers.reversed().filter(each => each.partition == index))
    .map(each => {
      ModelLeftover { id, partition, disk } = each
      OldCopy { release: Release { id, partition, disk }, was_complete: @confirmed_ids.has(id) }
    })
}

pub fn Model.lost_behind(self) -> List<BehindCopy> {
  @lost().flat_map(partition => {
    @disks
      .filter(disk => @behind.has((partition, disk.name)))
      .map(disk => BehindCopy { partition, disk: disk.name })
  })
}

pub fn Model.rack_count(self, names: [Text]) -> Int {
  Set.of(names.map(name => @disk(name).rack)).size
}

pub fn Model.underway(self) -> List<Move> {
  @moves.sorted_by(move => move.partition).map(move => {
    ModelMove { id, partition, to, replaces } = move
    Move { id, partition, to, replaces, sources: @reads(partition) }
  })
}

pub fn Model.moves_to(self, name: Str) -> List<Move> { @underway().filter(move => move.to == name) }

pub fn Model.has_room(self, name: Str) -> Bool {
  not @draining.has(name) and @stored(name).size < @disk(name).capacity
}

// How many of the copies that would stay are in a disk's rack, and on its machine.
pub fn Model.neighbors(self, partition: Int, name: Str, replaces: Text?) -> (Int, Int) {
  staying = @homes[partition].filter(home => home != replaces)
  (
    staying.count(home => @disk(home).rack == @disk(name).rack),
    staying.count(home => @disk(home).machine == @disk(name).machine),
  )
}

// How many times a copy has another of its partition's in its rack.
pub fn Model.pairs_in_racks(self) -> Int {
  List.filled_by(@homes.size, i => @homes[i].sum(home => @neighbors(i, home, home).0)).sum()
}

// The up disks with room where a new copy would have the fewest neighbors. It has none if it would
// have fewer on a down disk.
pub fn Model.best_places(self, partition: Int, replaces: Text?) -> List<Text> {
  open = @disks
    .map(disk => disk.name)
    .filter(name => @has_room(name) and not @homes[partition].has(name))

  fewest = open.map(name => @neighbors(partition, name, replaces)).min()
  open.filter(name => @neighbors(partition, name, replaces) == fewest and not @down.has(name))
}

pub fn Model.is_idle(self, partition: Int) -> Bool {
  not @reads(partition).is_empty() and not @moves.any(move => move.partition == partition)
}

// The partitions that are missing a copy, and are free to have it restored.
pub fn Model.short(self) -> List<Int> {
  List.filled_by(@homes.size, i => i).filter(i => @is_idle(i) and @homes[i].size < @copies)
}

// Those of them that have to wait, since each of their best places is busy or has their old data.
pub fn Model.held_up(self, per_disk: Int) -> List<Int> {
  @short().filter(partition => @best_places(partition, none).all(name => {
    @moves.count(move => move.to == name) >= per_disk or @stored(name).has(partition)
  }))
}

pub fn Model.draining_copies(self) -> Int {
  @homes.sum(homes => homes.count(home => @draining.has(home)))
}

// The copies that are missing or draining.
pub fn Model.owed(self) -> Int {
  @homes.sum(homes => @copies - homes.size) + @draining_copies()
}

// Whether a copy that no move is making has somewhere to go, now or after its partition's move.
pub fn Model.has_room_for_a_missing_copy(self) -> Bool {
  for index, homes in @homes {
    restoring = @moves.count(move => move.partition == index and move.replaces is none)
    is_missing = not @reads(index).is_empty() and homes.size + restoring < @copies
    if is_missing and not @best_places(index, none).is_empty() and not @will_wait(index) {
      return true
    }
  }

  false
}

// Whether a missing copy will wait for a down disk once its partition's move has finished.
fn Model.will_wait(self, partition: Int) -> Bool {
  move = @moves.first_where(each => each.partition == partition) else return false
  var later = copy self
  later.confirm(move)
  later.best_places(partition, none).is_empty() and later.has_down_disk_for(partition)
}

// Whether a down disk has room for another of its copies.
pub fn Model.has_down_disk_for(self, partition: Int) -> Bool {
  @down.any(name => @has_room(name) and not @homes[partition].has(name))
}

// How many copies of the partitions that aren't lost could be on each disk that isn't draining.
fn Model.usable_space(self) -> List<Int> {
  @disks
    .filter(disk => not @draining.has(disk.name))
    .map(disk => disk.capacity - @stored(disk.name).count(index => @homes[index].is_empty()))
}

// Whether some layout has all the copies of every partition that isn't lost, off draining disks.
pub fn Model.could_be_whole(self) -> Bool {
  live = @homes.count(homes => not homes.is_empty())
  @usable_space().sum(space => min(space, live)) >= live * @copies
}

// The most copies that any layout could have, if those on draining disks stayed. This is the
// smallest cut of a flow: the n neediest partitions get at most n from each disk, and the rest all
// they need.
pub fn Model.most_copies(self) -> Int {
  staying = @homes
    .filter(homes => not homes.is_empty())
    .map(homes => homes.count(home => @draining.has(home)))
    .sorted()

  cuts = List.filled_by(staying.size + 1, n => {
    @usable_space().sum(space => min(space, n)) + staying[n..].sum(kept => @copies - kept)
  })

  staying.sum() + cuts.sorted()[0]
}

pub fn Model.allows(self, partition: Int, to: Str, replaces: Text?) -> Bool {
  homes = @homes[partition]
  another_rack_has_room = @disks.any(disk => {
    could_stay = disk.name == replaces and not @draining.has(disk.name)
    (@has_room(disk.name) or could_stay) and @neighbors(partition, disk.name, replaces).0 == 0
  })

  @is_idle(partition)
    and (if replaces is some(from) { homes.has(from) } else { homes.size < @copies })
    and @has_room(to)
    and not @down.has(to)
    and not @stored(to).has(partition)
    and (@neighbors(partition, to, replaces).0 == 0 or not another_rack_has_room)
}

pub fn Model.allows_recovery(self, partition: Int, disk: Str) -> Bool {
  @is_lost(partition)
    and not @down.has(disk)
    and not @moves.any(move => move.partition == partition)
    and (@stored(disk).has(partition) or @has_room(disk))
}

pub fn Model.recover(edit self, partition: Int, disk: Str) {
  @leftovers.retain(each => each.partition != partition or each.disk != disk)
  @homes[partition].push_unique(disk)
  @behind.retain(each => each != (partition, disk))
  @valid_catch_ups.retain(each => each.partition != partition)
}

pub fn Model.move_with(self, id: Int) -> ModelMove? { @moves.first_where(move => move.id == id) }

pub fn Model.confirm(edit self, move: ModelMove) {
  @moves.retain(each => each != move)
  @homes[move.partition].retain(home => home != move.replaces)
  @homes[move.partition].push(move.to)
  @confirmed_ids.add(move.id)
  @leave_behind()
  if move.replaces is some(from) {
    @leftovers.push(ModelLeftover { id: move.id, partition: move.partition, disk: from })
  }
}

pub fn Model.cancel(edit self, move: ModelMove) {
  @moves.retain(each => each != move)
  @leftovers.push(ModelLeftover { id: move.id, partition: move.partition, disk: move.to })
}

pub fn Model.set_capacity(edit self, name: Str, capacity: Int) {
  for edit disk in @disks {
    if disk.name == name { disk.capacity = capacity }
  }
}

pub fn Model.drain(edit self, name: Str) {
  @draining.add(name)
  for move in @moves.filter(each => each.to == name) { @cancel(move) }
}

pub fn Model.mark_down(edit self, names: [Text]) {
  @down.extend(names)
  for move in @moves.filter(each => names.has(each.to)) { @cancel(move) }
  @leave_behind()
}

pub fn Model.mark_up(edit self, names: [Text]) {
  @down.retain(name => not names.has(name))
  @leave_behind()
}

pub fn Model.catch_up(edit self, done: CatchUp) {
  @behind.retain(each => each != (done.partition, done.disk))
  @leave_behind()
}

pub fn Model.lose(edit self, name: Str) {
  @moves = @moves.filter(move => move.to != name).map(move => {
    from = move.replaces else return move
    is_needed = @homes[move.partition].has(name) and @disk(from).rack != @disk(move.to).rack
    if from == name or is_needed { ModelMove { ..move, replaces: none } } else { move }
  })

  for edit homes in @homes { homes.retain(home => home != name) }
  @leftovers.retain(each => each.disk != name)
  @disks.retain(disk => disk.name != name)
  @draining.swap_remove(name)
  @down.swap_remove(name)
  @leave_behind()
}
