// Changing a disk's capacity.

import ../placement { PlacementMap }
import ../src/batch { Proposal }
import ../src/catch_ups { catch_ups }
import ../src/helpers { alike, disk, even_cluster, map_with, restart, settle, shares, usual_limits }
import ../src/lookup { lookup }
import ../src/planner { plan }
import ../src/status { status }
import ../src/work { moves_underway, releases }

// This checks that it's one change, and that it survives a restart.
fn resize(edit map: PlacementMap, name: Str, capacity: Int) {
  epoch = map.epoch
  map.set_capacity(name, capacity)
  expect map.epoch == epoch + 1
  restart(edit map)
}

fn expect_moves(moves: [Proposal], count: Int, from: Str, to: Str) {
  expect moves.size == count and moves.all(each => each.replaces == from and each.to == to)
}

fn reads(map: PlacementMap) -> List<List<Text>> {
  List.filled_by(map.ledger.partitions.size, index => lookup(map, index).reads)
}

// Each disk holds 60.
fn pair() -> PlacementMap { PlacementMap.new(120, 1, alike("a1 b1", 200)) }

test "a disk that grows keeps its place, and is filled to its new share" {
  var map = pair()
  resize(edit map, "a1", 600)
  expect status(map).disks.map(each => each.disk) == [disk("a1", 600), disk("b1", 200)]
  expect shares(map) == [90, 30] and reads(map) == reads(pair())
  expect_moves(settle(edit map), 30, from: "b1", to: "a1")
}

test "a disk that shrinks gives copies up, and gets them back if it grows again" {
  var map = pair()
  resize(edit map, "a1", 100)
  expect shares(map) == [40, 80]
  expect_moves(settle(edit map), 20, from: "a1", to: "b1")
  resize(edit map, "a1", 200)
  expect_moves(settle(edit map), 20, from: "b1", to: "a1")
}

test "a new capacity takes a known disk, and any number that a new disk could have" {
  var map = pair()
  expect map.set_capacity("z9", each(200, 0)) fails :unknown_disk
  expect map.set_capacity("a1", each(0, -1, 4_294_967_296)) fails :bad_capacity
  expect map == pair()

  resize(edit map, "a1", 200)
  expect plan(map, usual_limits) == []
  resize(edit map, "a1", 4_294_967_295)
  expect shares(map) == [120, 0]
}

test "a draining disk stays draining when its capacity changes" {
  var map = pair()
  _ = map.drain_disk("a1")
  resize(edit map, "a1", 600)
  expect status(map).disks[0].is_draining and shares(map) == [0, 120]
  map.resume_disk("a1")
  expect shares(map) == [90, 30]
}

test "a down disk stays down when its capacity changes" {
  var map = pair()
  _ = map.mark_down(["a1"])
  resize(edit map, "a1", 600)
  expect status(map).disks[0].is_down and shares(map) == [90, 30] and plan(map, usual_limits) == []
  map.mark_up(["a1"])
  expect_moves(settle(edit map), 30, from: "b1", to: "a1")
}

test "new room restores a missing copy" {
  var map = PlacementMap.new(2, 2, alike("a1 b1 c1 d1", 1))
  expect reads(map)[0] == ["a1", "c1"]
  _ = map.lose_disk("c1")
  expect plan(map, usual_limits) == []
  resize(edit map, "b1", 2)
  expect plan(map, usual_limits)
    == [Proposal { partition: 0, to: "b1", replaces: none, reason: :restore }]
}

test "new room parts two copies" {
  var map = PlacementMap.new(2, 2, alike("a1 a2 a3 b1", 1))
  expect reads(map)[0] == ["a1", "a3"]
  expect plan(map, usual_limits) == [] and status(map).sharing_rack == 1
  resize(edit map, "b1", 2)
  [only] = plan(map, usual_limits) else panic("b1 has room for one copy")
  expect (only.partition, only.to, only.reason) == (0, "b1", :spread)
  map.confirm(map.start(0, only.to, only.replaces).id, 0, only.to)
  expect status(map).sharing_rack == 0
}

test "doubling one disk of 288 moves little more than its new copies" {
  var map = PlacementMap.new(16_384, 3, even_cluster())
  expect shares(map)[0] == 171
  resize(edit map, "d0", 500)
  expect shares(map)[0] == 341
  expect settle(edit map).size <= 200 and map.ledger.used == shares(map)
}

test "new room lets a drain finish" {
  var map = map_with(alike("a1 b1", 1), 1, ["a1", "b1"])
  _ = map.drain_disk("a1")
  expect plan(map, usual_limits) == []
  resize(edit map, "b1", 2)
  expect plan(map, usual_limits)
    == [Proposal { partition: 0, to: "b1", replaces: "a1", reason: :drain }]
}

test "a capacity can't be less than what the disk holds, so it's lowered in steps" {
  var map = pair()
  expect map.set_capacity("a1", 59) fails :capacity_below_use
  expect map == pair()

  resize(edit map, "a1", 60)
  expect_moves(settle(edit map), 32, from: "a1", to: "b1")
  resize(edit map, "a1", 28)
}

test "copies that are arriving or released have to fit too, even on a disk that's out of service" {
  var map = map_with(alike("a1 b1", 9), 1, ["a1", "a1", "b1"])
  map.confirm(map.start(1, "b1", "a1").id, 1, "b1")
  _ = map.start(2, "a1", "b1")
  match each(0..3) {
    0 => {}
    1 => _ = map.drain_disk("a1")
    else => _ = map.mark_down(["a1"])
  }

  expect map.set_capacity("a1", 2) fails :capacity_below_use
  resize(edit map, "a1", 3)
}

test "a move that's underway finishes, but one that was only planned has to fit" {
  var map = PlacementMap.new(4, 1, [disk("a1", 9)])
  map.add_disk(disk("b1", 9))
  [first, second] = plan(map, usual_limits) else panic("b1's share is 2")
  move = map.start(first.partition, first.to, first.replaces)
  resize(edit map, "b1", 1)
  expect moves_underway(map) == [move]
  expect map.start(second.partition, second.to, second.replaces) fails :disk_full
  expect map.confirm(move.id, move.partition, move.to) succeeds
}

test "a copy that's behind stays so, and its catch-up can still be reported" {
  var map = PlacementMap.new(1, 2, alike("a1 b1", 9))
  _ = map.mark_down(["a1"])
  map.mark_up(["a1"])
  [listed] = catch_ups(map) else panic("a1 is behind")
  resize(edit map, each("a1", "b1"), each(1, 20))
  expect reads(map) == [["b1"]] and catch_ups(map) == [listed]
  expect map.caught_up(listed.id, 0, "a1") succeeds
}

test "a disk that's gone can't be changed, and its name goes to the one that's added again" {
  var map = pair()
  _ = map.lose_disk("a1")
  expect map.set_capacity("a1", 200) fails :unknown_disk
  map.add_disk(disk("a1", 200))
  resize(edit map, "a1", 1)
  expect status(map).disks.map(each => each.disk) == [disk("b1", 200), disk("a1", 1)]
}
