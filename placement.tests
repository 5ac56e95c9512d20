import ./src/helpers { alike, disk, map_with }
import ./src/lookup { lookup }
import ./src/work { Release, moves_underway, releases }

test "a map needs sensible counts, and room for every copy" {
  disks = alike("a1x b1x", 10)
  expect PlacementMap.new(10, 2, disks).ledger.used == [10, 10]
  expect PlacementMap.new(11, 2, disks) fails :not_enough_room
  expect PlacementMap.new(1, 3, disks) fails :not_enough_room
  expect PlacementMap.new(each(0, -1, 1 << 32), 2, disks) fails :bad_partition_count
  expect PlacementMap.new(10, each(0, -1, 256), disks) fails :bad_copy_count
  expect PlacementMap.new(10, 2, disks + disks) fails :duplicate_disk
}

// One partition, in racks a and b.
fn pair() -> PlacementMap { map_with(alike("a1x a2x b1x b2x c1x", 5), 2, ["a1x b1x"]) }

test "a move is written to at once, read once it's confirmed, and only then releases a copy" {
  var map = pair()
  move = map.start(0, "c1x", "a1x")
  expect move == Move { id: 1, partition: 0, to: "c1x", replaces: "a1x", sources: ["a1x", "b1x"] }
  expect moves_underway(map) == [move] and releases(map) == []
  expect lookup(map, 0).reads == ["a1x", "b1x"] and lookup(map, 0).writes == ["a1x", "b1x", "c1x"]

  map.confirm(1, 0, "c1x")
  expect lookup(map, 0).reads == ["b1x", "c1x"] and lookup(map, 0).writes == ["b1x", "c1x"]
  expect moves_underway(map) == []
    and releases(map) == [Release { id: 1, partition: 0, disk: "a1x" }]

  map.deleted(1, 0, "a1x")
  expect releases(map) == [] and map.ledger.used == [0, 0, 1, 0, 1] and map.epoch == 3
}

test "a canceled move releases its own copy, and can't be confirmed late" {
  var map = pair()
  _ = map.start(0, "c1x", "a1x")
  map.cancel(1, 0, "c1x")
  expect lookup(map, 0).writes == ["a1x", "b1x"]
  expect releases(map) == [Release { id: 1, partition: 0, disk: "c1x" }]

  map.deleted(1, 0, "c1x")
  again = map.start(0, "c1x", "a1x")
  expect map.confirm(1, 0, "c1x") fails :not_underway
  expect map.deleted(1, 0, "c1x") fails :not_released
  expect map.confirm(again.id, 0, "a2x") fails :not_underway
  expect map.confirm(again.id, 0, "c1x") succeeds
  expect map.confirm(again.id, 0, "c1x") fails :not_underway
  expect map.deleted(again.id, 0, "c1x") fails :not_released
}

test "a partition can't go back to a disk that may yet delete it" {
  var map = pair()
  map.confirm(map.start(0, "c1x", "a1x").id, 0, "c1x")
  expect map.start(0, "a1x", "c1x") fails :already_there
  map.deleted(1, 0, "a1x")
  expect map.start(0, "a1x", "c1x") succeeds
}

test "a move has to make sense, and be the only one" {
  var map = pair()
  expect map.start(1, "c1x", "a1x") fails :unknown_partition
  expect map.start(0, "z9z", "a1x") fails :unknown_disk
  expect map.start(0, "c1x", "a2x") fails :not_a_home
  expect map.start(0, "c1x", none) fails :no_copy_missing
  expect map.start(0, "b1x", "a1x") fails :already_there
  expect map.start(0, "a2x", "a1x") succeeds
  expect map.start(0, "c1x", "b1x") fails :already_moving
}

test "copies share a rack only when every other rack is full" {
  var map = map_with(alike("a1x a2x", 5) + [disk("b1x", 1)], 2, ["a1x", "a1x"])
  expect map.start(0, "a2x", none) fails :crowds_rack
  expect map.start(1, "b1x", none) succeeds
  expect map.start(0, "b1x", none) fails :disk_full
  expect map.start(0, "a2x", none) succeeds
}

test "a copy doesn't leave a rack of its own to join another, even from a full disk" {
  var map = map_with(alike("a1x a2x b1x", 1), 2, ["a1x b1x"])
  expect map.start(0, "a2x", "b1x") fails :crowds_rack
  _ = map.drain_disk("b1x")
  expect map.start(0, "a2x", "b1x") succeeds
}

test "draining a disk cancels the moves to it, and it takes no more until it's resumed" {
  var map = pair()
  move = map.start(0, "c1x", "a1x")
  expect map.drain_disk("c1x") == [move]
  expect map.confirm(move.id, 0, "c1x") fails :not_underway
  map.deleted(move.id, 0, "c1x")
  expect map.start(0, "c1x", "a1x") fails :disk_draining
  map.resume_disk("c1x")
  expect map.start(0, "c1x", "a1x") succeeds
}

test "draining or losing a disk returns each move to it, and leaves the others underway" {
  var map = map_with(alike("a1x b1x c1x d1x", 5), 2, ["a1x b1x", "c1x b1x", "b1x"])
  restoring = map.start(2, "c1x", none)
  leaving = map.start(1, "d1x", "c1x")
  replacing = map.start(0, "c1x", "a1x")
  ended = if each(true, false) { map.drain_disk("c1x") } else { map.lose_disk("c1x") }
  expect ended == [replacing, restoring]
  expect moves_underway(map).map(move => move.id) == [leaving.id]
}

test "a draining disk is read and written until its copy is replaced, and removed once it's empty" {
  var map = pair()
  expect map.drain_disk("a1x") == []
  expect lookup(map, 0).reads == ["a1x", "b1x"] and lookup(map, 0).writes == ["a1x", "b1x"]

  map.add_disk(disk("d1x", 5))
  move = map.start(0, "d1x", "a1x")
  map.confirm(move.id, 0, "d1x")
  expect map.remove_disk("a1x") fails :disk_in_use
  map.deleted(move.id, 0, "a1x")
  map.remove_disk("a1x")
  expect map.resume_disk("a1x") fails :unknown_disk
}

test "losing a move's destination ends the move, and releases nothing" {
  var map = pair()
  move = map.start(0, "c1x", "a1x")
  expect map.lose_disk("c1x") == [move]
  expect lookup(map, 0).writes == ["a1x", "b1x"] and releases(map) == []

  // It comes back as a new disk, which the old move didn't copy to.
  map.add_disk(disk("c1x", 5))
  expect map.confirm(move.id, 0, "c1x") fails :not_underway
}

test "a move restores a copy that's lost while it's underway" {
  var map = pair()
  move = map.start(0, "c1x", "a1x")
  (lost, kept) = each(("a1x", "b1x"), ("b1x", "a1x"))
  expect map.lose_disk(lost) == []
  map.confirm(move.id, 0, "c1x")
  expect lookup(map, 0).reads == [kept, "c1x"] and releases(map) == []
}

test "a move inside a rack doesn't become a second copy there" {
  var map = pair()
  move = map.start(0, "a2x", "a1x")
  _ = map.lose_disk("b1x")
  map.confirm(move.id, 0, "a2x")
  expect lookup(map, 0).reads == ["a2x"]
}

test "a partition with no home keeps its leftovers, and waits to be recovered" {
  var map = pair()
  map.confirm(map.start(0, "c1x", "a1x").id, 0, "c1x")
  expect map.recover(0, "a1x") fails :not_lost
  for name in ["b1x", "c1x"] { _ = map.lose_disk(name) }
  for name in ["a1x", "b2x"] { _ = map.drain_disk(name) }
  expect releases(map) == []
  expect lookup(map, 0) fails :partition_lost
  expect map.start(0, "a2x", none) fails :partition_lost
  expect map.recover(0, "b2x") fails :disk_draining

  (home, released) = each(("a1x", 0), ("a2x", 1))
  map.recover(0, home)
  expect lookup(map, 0).reads == [home] and releases(map).size == released
}

test "a copy that was finished before the others were lost can still be confirmed" {
  var map = pair()
  move = map.start(0, "c1x", "a1x")
  for name in ["a1x", "b1x"] { _ = map.lose_disk(name) }
  expect map.recover(0, "a2x") fails :already_moving
  map.confirm(move.id, 0, "c1x")
  expect lookup(map, 0).reads == ["c1x"]
}
