// What's left of a partition that can't be read, and recovering one that's lost.

import ../placement { PlacementMap }
import ../src/batch { Limits }
import ../src/helpers { alike, ample, disk, down, map_with, restart, route, settle, up }
import ../src/lookup { lookup }
import ../src/planner { plan }
import ../src/saving { load, save }
import ../src/status { status }
import ../src/work { Move, moves_underway, releases }

// The releases, the old data and the copies that are behind, which a restart mustn't change.
fn lists(edit map: PlacementMap) -> (Text, Text, Text) {
  restart(edit map)
  report = status(map)
  (
    releases(map).map(each => "{each.partition} on {each.disk}").join(", "),
    report.old_data.map(each => "{each.release.partition} on {each.release.disk}").join(", "),
    report.lost_behind.map(each => "{each.partition} on {each.disk}").join(", "),
  )
}

test "a lost partition's old data is listed, latest first, until it's deleted or recovered" {
  var map = PlacementMap.new(1, 1, [disk("a1", 1)])
  for added in alike("b1 c1 d1", 1) { map.add_disk(added) }
  map.confirm(map.start(0, "b1", "a1").id, 0, "b1")
  map.cancel(map.start(0, "c1", "b1").id, 0, "c1")
  map.confirm(map.start(0, "d1", "b1").id, 0, "d1")
  expect status(map).old_data == []

  _ = map.lose_disk("d1")
  listed = status(map).old_data
  expect listed.map(each => (each.release.disk, each.was_complete))
    == [("b1", true), ("c1", false), ("a1", true)]
  expect releases(map) == [] and status(load(save(map))).old_data == listed

  expect map.remove_disk("c1") fails :disk_in_use
  partial = listed[1].release
  map.deleted(partial.id, partial.partition, partial.disk)
  map.remove_disk("c1")
  map.recover(0, "b1")
  expect status(map).old_data == [] and releases(map) == [listed[2].release]
}

test "a copy that was behind when it was replaced is called complete, and may be listed first" {
  var map = map_with(alike("a1 b1 c1 d1", 1), 2, ["a1 b1"])
  _ = map.mark_down(["a1"])
  for (to, from) in [("c1", "b1"), ("d1", "a1")] { map.confirm(map.start(0, to, from).id, 0, to) }
  for name in ["c1", "d1"] { _ = map.lose_disk(name) }

  // b1 has the writes that a1 missed.
  expect status(map).old_data.map(each => (each.release.disk, each.was_complete))
    == [("a1", true), ("b1", true)]
}

test "a partition whose copies are all behind is lost, and keeps them and its old data" {
  var map = map_with(alike("a1 b1 c1 d1", 9), 2, ["a1 b1"])
  map.confirm(map.start(0, "c1", "b1").id, 0, "c1")
  down(edit map, "a1")
  _ = map.lose_disk("c1")
  expect lookup(map, 0) fails :partition_lost
  expect status(map).lost == [0] and status(map).old_data.size == 1 and releases(map) == []
  expect map.recover(0, "a1") fails :disk_down
  expect map.remove_disk("a1") fails :disk_in_use

  up(edit map, "a1")
  expect map.start(0, "d1", none) fails :partition_lost
  (home, writes) = each(("a1", "a1"), ("b1", "a1 b1"), ("d1", "a1 d1"))
  map.recover(0, home)
  expect route(map) == (home, writes)
}

test "a lost partition's copy that's behind is listed, whether its disk is down or up" {
  var map = PlacementMap.new(1, 2, alike("a1 b1 c1", 9))
  map.confirm(map.start(0, "c1", "a1").id, 0, "c1")
  _ = map.mark_down(["b1"])
  expect lists(edit map) == ("0 on a1", "", "")
  _ = map.lose_disk("c1")
  expect lists(edit map) == ("", "0 on a1", "0 on b1")
  map.mark_up(["b1"])
  expect lists(edit map) == ("", "0 on a1", "0 on b1")
  map.recover(0, "b1")
  expect lists(edit map) == ("0 on a1", "", "")
}

test "a copy that's behind is listed until its partition is recovered or its disk is lost" {
  var map = PlacementMap.new(2, 3, alike("a1 b1 c1", 9))
  for name in ["a1", "b1"] { _ = map.mark_down([name]) }
  _ = map.lose_disk("c1")
  expect lists(edit map) == ("", "", "0 on a1, 0 on b1, 1 on a1, 1 on b1")
  map.mark_up(["b1"])
  map.recover(0, "b1")
  expect lists(edit map) == ("", "", "1 on a1, 1 on b1")
  _ = map.lose_disk("a1")
  expect lists(edit map) == ("", "", "1 on b1")
}

test "copies that are behind go by the order that their disks were added, and not by freshness" {
  var map = map_with(alike("d1 a1 b1 c1", 9), 4, ["a1 b1 c1 d1"])
  for name in ["a1", "d1", "b1"] { _ = map.mark_down([name]) }
  _ = map.lose_disk("c1")
  expect lists(edit map) == ("", "", "0 on d1, 0 on a1, 0 on b1")
}

test "a disk that's added again comes last among the copies that are behind" {
  var map = PlacementMap.new(1, 3, alike("a1 b1 c1", 9))
  _ = map.lose_disk("a1")
  map.add_disk(disk("a1", 9))
  expect settle(edit map).size == 1

  down(edit map, "a1 b1")
  _ = map.lose_disk("c1")
  expect lists(edit map) == ("", "", "0 on b1, 0 on a1")
}

test "a lost partition's arriving copy is only a move, and is old data once that's canceled" {
  var map = PlacementMap.new(1, 2, alike("a1 b1 c1", 9))
  move = map.start(0, "c1", "a1")
  down(edit map, "b1")
  _ = map.lose_disk("a1")
  expect status(map).lost == [0] and lists(edit map) == ("", "", "0 on b1")
  expect moves_underway(map)
    == [Move { id: move.id, partition: 0, to: "c1", replaces: none, sources: [] }]
  expect map.recover(0, "c1") fails :already_moving

  map.cancel(move.id, 0, "c1")
  expect lists(edit map) == ("", "0 on c1", "0 on b1") and not status(map).old_data[0].was_complete
}

// Its only partition has just moved from a1 to b1, which is down.
fn unavailable_map() -> PlacementMap {
  var map = PlacementMap.new(1, 1, alike("a1 b1", 9))
  map.confirm(map.start(0, "b1", "a1").id, 0, "b1")
  _ = map.mark_down(["b1"])
  map
}

test "released data is old data for as long as its partition is unavailable" {
  var map = unavailable_map()
  expect lists(edit map) == ("", "0 on a1", "") and status(map).old_data[0].was_complete
  expect map.recover(0, "a1") fails :not_lost
  map.mark_up(["b1"])
  expect lists(edit map) == ("0 on a1", "", "")

  _ = map.mark_down(["b1"])
  _ = map.lose_disk("b1")
  expect lists(edit map) == ("", "0 on a1", "")
  map.recover(0, "a1")
  expect lists(edit map) == ("", "", "") and lookup(map, 0).reads == ["a1"]
}

test "what a canceled move left is old data until its partition can be read, even on a down disk" {
  var map = PlacementMap.new(1, 1, alike("a1 b1", 9))
  move = map.start(0, "b1", "a1")
  expect map.mark_down(["a1", "b1"]) == [move]
  expect lists(edit map) == ("", "0 on b1", "") and not status(map).old_data[0].was_complete

  up(edit map, "a1")
  expect lookup(map, 0).reads == ["a1"] and lists(edit map) == ("0 on b1", "", "")
  expect status(map).disks[1].is_down
}

test "an unavailable partition's old data can still be given up" {
  var map = unavailable_map()
  [kept] = status(map).old_data else panic("a1 has old data")
  expect map.remove_disk("a1") fails :disk_in_use
  map.deleted(kept.release.id, 0, "a1")
  expect lists(edit map) == ("", "", "") and map.remove_disk("a1") succeeds
}

test "no plan waits for an unavailable partition's old data, or counts on its room" {
  // Room for the first partition has to be made on b1 or c1, since the third's old data fills f1.
  specs = [disk("a1", 9)] + alike("b1 c1 e1 f1 g1", 1)
  var map = map_with(specs, 2, ["a1", "b1 c1", "e1 f1"])
  map.confirm(map.start(2, "g1", "f1").id, 2, "g1")
  _ = map.mark_down(["e1", "g1"])
  expect plan(map, Limits { moves: 9, per_disk: 9 }).map(each => (each.partition, each.to))
    == [(1, "a1")]
}

test "a lost partition's old data doesn't stop room from being made for another's copy" {
  specs = [disk("a1x", 9)] + alike("b1x c1x d1x e1x f1x g1x", 1)
  var map = map_with(specs, 2, ["a1x d1x", "b1x c1x", "e1x f1x"])
  map.confirm(map.start(2, "g1x", "f1x").id, 2, "g1x")
  for name in ["d1x", "e1x", "g1x"] { _ = map.lose_disk(name) }
  expect releases(map) == []

  _ = settle(edit map, ample)
  expect map.ledger.partitions.map(partition => partition.homes.size) == [2, 2, 0]
}
