// Disks that are down for a while: routes, catch-ups, reboots and plans.

import ../placement { PlacementMap }
import ../src/batch { Proposal }
import ../src/catch_ups { CatchUp, catch_ups }
import ../src/helpers {
  alike, ample, disk, down, map_with, planned, restart, route, settle, up, usual_limits,
}
import ../src/lookup { lookup }
import ../src/planner { plan }
import ../src/reboots { at_risk }
import ../src/status { status }
import ../src/work { Release, moves_underway, releases }

fn trio() -> PlacementMap { PlacementMap.new(1, 3, alike("a1 b1 c1", 10)) }

test "a list of disks is marked as one change, or refused whole" {
  var map = trio()
  expect map.mark_down(["a1", "z9"]) fails :unknown_disk
  expect map == trio()

  down(edit map, "a1 c1 a1")
  expect map.mark_up(["a1", "z9"]) fails :unknown_disk
  expect status(map).disks.map(each => each.is_down) == [true, false, true] and map.epoch == 1

  up(edit map, "a1 b1")
  expect status(map).disks.map(each => each.is_down) == [false, false, true] and map.epoch == 2
}

test "the moves to disks that go down are canceled and returned, and no others" {
  var map = map_with(alike("a1 b1 c1 d1", 9), 2, ["a1", "a1", "a1"])
  moves = [map.start(0, "d1", none), map.start(1, "c1", none), map.start(2, "b1", none)]
  expect map.mark_down(["b1", "d1"]) == [moves[0], moves[2]]
  expect moves_underway(map) == [moves[1]]
  expect releases(map)
    == [Release { id: 1, partition: 0, disk: "d1" }, Release { id: 3, partition: 2, disk: "b1" }]
}

test "a down disk receives nothing, but its room counts for the rack rule" {
  var map = map_with(alike("a1 a2 b1", 9), 2, ["a1", ""])
  down(edit map, "b1")
  expect map.start(0, "b1", none) fails :disk_down
  expect map.start(0, "a2", none) fails :crowds_rack
  expect map.recover(1, "b1") fails :disk_down
  up(edit map, "b1")
  expect map.start(0, "b1", none) succeeds
}

test "a down disk can be drained, resumed, removed or lost, and is up if it's added again" {
  var map = map_with(alike("a1 b1", 9), 1, ["a1"])
  down(edit map, "b1")
  _ = map.drain_disk("b1")
  map.resume_disk("b1")
  expect status(map).disks[1].is_down

  if each(true, false) { map.remove_disk("b1") } else { _ = map.lose_disk("b1") }
  expect map.mark_up(["b1"]) fails :unknown_disk
  map.add_disk(disk("b1", 9))
  restart(edit map)
  expect not status(map).disks[1].is_down
}

test "a copy that has been down is written, but isn't read or copied from" {
  var map = trio()
  down(edit map, "a1")
  expect route(map) == ("b1 c1", "b1 c1")
  up(edit map, "a1")
  expect route(map) == ("b1 c1", "a1 b1 c1")

  map.add_disk(disk("d1", 10))
  expect map.start(0, "d1", "c1").sources == ["b1", "c1"]
  down(edit map, "b1")
  expect moves_underway(map)[0].sources == ["c1"] and route(map) == ("c1", "a1 c1 d1")
}

test "copies that go down together and come back together are all still current" {
  var map = trio()
  down(edit map, "a1 b1 c1")
  expect lookup(map, 0) fails :partition_unavailable
  expect map.recover(0, "a1") fails :not_lost
  up(edit map, "c1 a1")
  expect route(map) == ("a1 c1", "a1 c1")
  up(edit map, "b1")
  expect route(map) == ("a1 c1", "a1 b1 c1")
}

test "no move of an unavailable partition starts, and confirming one leaves the others behind" {
  var map = map_with(alike("a1 b1 c1", 9), 2, ["a1 b1", "a1 b1"])
  move = map.start(0, "c1", "a1")
  down(edit map, "a1 b1")
  expect map.start(1, "c1", "a1") fails :partition_unavailable
  expect moves_underway(map)[0].sources == []

  map.confirm(move.id, 0, "c1")
  up(edit map, "a1 b1")
  expect route(map) == ("c1", "b1 c1")
}

fn report(edit map: PlacementMap, done: CatchUp) {
  map.caught_up(done.id, done.partition, done.disk)
  restart(edit map)
}

fn listed(map: PlacementMap) -> List<Text> {
  catch_ups(map).map(each => "{each.partition} on {each.disk} from [{each.sources.join(" ")}]")
}

test "a catch-up is refused if its disk has been down since, and is accepted only once" {
  var map = trio()
  down(edit map, "a1")
  expect route(map) == ("b1 c1", "b1 c1") and listed(map) == []
  up(edit map, "a1")
  expect route(map) == ("b1 c1", "a1 b1 c1") and listed(map) == ["0 on a1 from [b1 c1]"]

  kept = catch_ups(map)[0]
  down(edit map, "a1")
  expect map.caught_up(each(kept.id, map.epoch), 0, "a1") fails :not_catching_up
  up(edit map, "a1")
  expect report(edit map, kept) fails :not_catching_up

  fresh = catch_ups(map)[0]
  report(edit map, fresh)
  expect report(edit map, fresh) fails :not_catching_up
  expect route(map) == ("a1 b1 c1", "a1 b1 c1")
}

test "a lost partition is recovered to a copy that's behind, and the rest catch up" {
  var map = trio()
  down(edit map, "a1 b1")
  up(edit map, "a1 b1")
  kept = catch_ups(map)[1]
  _ = map.lose_disk("c1")
  restart(edit map)
  expect status(map).lost == [0] and releases(map) == []
  expect listed(map) == ["0 on a1 from []", "0 on b1 from []"]
  expect report(edit map, kept) fails :partition_lost

  map.recover(0, "a1")
  restart(edit map)
  expect route(map) == ("a1", "a1 b1")
  expect report(edit map, kept) fails :not_catching_up
  report(edit map, catch_ups(map)[0])
  expect route(map) == ("a1 b1", "a1 b1")
}

test "a catch-up outlasts other disks' outages, but not its own copy" {
  var map = trio()
  map.add_disk(disk("d1", 10))
  down(edit map, "a1")
  up(edit map, "a1")
  kept = catch_ups(map)[0]
  down(edit map, "b1 c1")
  expect report(edit map, kept) fails :partition_unavailable
  up(edit map, "a1 b1")

  match each(0..3) {
    0 => {
      report(edit map, kept)
      expect route(map) == ("a1 b1", "a1 b1")
    }
    1 => map.confirm(map.start(0, "d1", "a1").id, 0, "d1")
    else => _ = map.lose_disk("a1")
  }

  expect report(edit map, kept) fails :not_catching_up
}

test "catch-ups go by fewest sources, then partition, then the order that disks were added" {
  var map = map_with(alike("d1 a1 b1 c1", 9), 3, ["a1 b1 c1", "a1 d1 b1", "c1 a1 d1"])
  down(edit map, "a1")
  down(edit map, "d1")
  up(edit map, "a1 d1")
  expect listed(map) == [
    "1 on d1 from [b1]",
    "1 on a1 from [b1]",
    "2 on d1 from [c1]",
    "2 on a1 from [c1]",
    "0 on a1 from [b1 c1]",
  ]
}

fn behind(map: PlacementMap) -> List<Int> { status(map).disks.map(each => each.behind) }

test "the last copy to go down stays current" {
  var map = trio()
  for name in ["a1", "b1", "c1"] { down(edit map, name) }
  expect status(map).unavailable == [0] and status(map).lost == [] and status(map).degraded == 0

  up(edit map, "a1")
  expect status(map).unavailable == [0] and listed(map) == ["0 on a1 from []"]
  expect lookup(map, 0) fails :partition_unavailable
  expect report(edit map, catch_ups(map)[0]) fails :partition_unavailable

  up(edit map, "c1")
  expect route(map) == ("c1", "a1 c1") and status(map).unavailable == []
}

test "copies that went down together fall behind once one of them is back" {
  var map = trio()
  expect map.mark_down(["a1", "z9"]) fails :unknown_disk
  expect map.epoch == 0
  down(edit map, "a1 b1 c1")
  expect behind(map) == [0, 0, 0]
  up(edit map, "a1")
  expect route(map) == ("a1", "a1") and behind(map) == [0, 1, 1]
  up(edit map, "b1")
  expect route(map) == ("a1", "a1 b1")
}

test "a reboot is only a risk to what's read from its disks" {
  var map = trio()
  down(edit map, "a1")
  up(edit map, "a1")
  expect at_risk(map, ["b1"], 2) == [0] and at_risk(map, ["b1"], 1) == []
  expect at_risk(map, ["b1", "c1"], 1) == [0] and at_risk(map, ["a1"], 3) == []
  report(edit map, catch_ups(map)[0])
  expect at_risk(map, ["b1"], 2) == []
}

test "a question about a reboot needs known disks and a number that isn't negative" {
  expect at_risk(trio(), ["a1", "z9"], 1) fails :unknown_disk
  expect at_risk(trio(), ["a1"], -1) fails :bad_limit
  expect at_risk(trio(), [], 9) == [] and at_risk(trio(), ["a1", "b1", "c1"], 0) == []
  expect at_risk(trio(), ["a1", "a1"], 2) == []
}

test "a missing copy waits for a down disk, and holds nothing back" {
  var map = PlacementMap.new(2, 2, alike("a1 b1 c1 d1", 1))
  expect route(map) == ("a1 c1", "a1 c1")
  for added in alike("a2 e1", 1) { map.add_disk(added) }
  down(edit map, "e1")
  _ = map.lose_disk("c1")
  expect plan(map, ample) == []
  expect map.start(0, "a2", none) fails :crowds_rack
  expect map.start(0, "e1", none) fails :disk_down

  _ = map.drain_disk("b1")
  restart(edit map)
  expect plan(map, ample) == [Proposal { partition: 1, to: "a2", replaces: "b1", reason: :drain }]
  _ = map.start(1, "a2", "b1")
  up(edit map, "e1")
  expect plan(map, ample) == [Proposal { partition: 0, to: "e1", replaces: none, reason: :restore }]
}

test "a down disk is drained from the other copies" {
  var map = PlacementMap.new(1, 2, alike("a1 b1", 10))
  map.add_disk(disk("c1", 10))
  down(edit map, "a1")
  _ = map.drain_disk("a1")
  draining = Proposal { partition: 0, to: "c1", replaces: "a1", reason: :drain }
  expect plan(map, ample) == [draining]
  first = map.start(0, "c1", "a1")
  expect first.sources == ["b1"] and map.mark_down(["c1"]) == [first]
  restart(edit map)
  expect releases(map) == [Release { id: first.id, partition: 0, disk: "c1" }]

  up(edit map, "c1")
  map.deleted(first.id, 0, "c1")
  expect plan(map, ample) == [draining]
  second = map.start(0, "c1", "a1")
  map.confirm(second.id, 0, "c1")
  restart(edit map)
  expect route(map) == ("b1 c1", "b1 c1") and status(map).degraded == 0
  expect releases(map) == [Release { id: second.id, partition: 0, disk: "a1" }]
}

test "restores go by fewest readable copies, and an unavailable partition holds nothing back" {
  var map = map_with(alike("a1 b1 c1 d1 e1", 9), 4, ["c1 d1", "a1 b1 c1", "a1"])
  down(edit map, "a1 b1")
  expect plan(map, ample).map(each => each.partition) == [1, 0]

  map = map_with(alike("a1 b1 c1 d1", 9), 2, ["a1", "b1 c1"])
  down(edit map, "a1")
  _ = map.drain_disk("b1")
  expect planned(map) == ["drain 1 to d1"]
}

test "a partition with a copy that's down or behind isn't spread or balanced, but the rest are" {
  var map = map_with(alike("a1 a2 a3 b1", 9), 2, ["a1 a2", "a1 a3"])
  down(edit map, "a2")
  expect planned(map) == ["spread 1 to b1"]
  up(edit map, "a2")
  expect planned(map) == ["spread 1 to b1"]

  map = map_with(alike("a1 a2 b1 b2", 9), 2, ["a1 b1", "a1 b2"])
  down(edit map, "b1")
  expect planned(map) == ["balance 1 to a2"]
}

test "a copy waits for a down disk only if every up disk would crowd it more" {
  // b1x is the one that's under its share.
  var map = map_with(alike("a1x a1y b1x d1x", 90) + [disk("c1x", 1)], 2, ["a1x d1x"])
  _ = map.drain_disk("d1x")
  down(edit map, "b1x")
  expect planned(map) == ["drain 0 to c1x"]

  map = map_with(alike("a1x a1y a2x", 9), 2, ["a1x"])
  down(edit map, "a2x")
  expect planned(map) == []
}

test "one free place on a down disk holds back every restore that it would crowd less" {
  var map = PlacementMap.new(1000, 2, alike("a1 b1", 1000))
  for added in [disk("a2", 1000), disk("b2", 1)] { map.add_disk(added) }
  down(edit map, "b2")
  _ = map.lose_disk("b1")
  expect plan(map, usual_limits) == [] and status(map).short == 1000

  up(edit map, "b2")
  moves = settle(edit map, most_moves: 1000)
  expect moves.count(each => each.to == "b2") == 1 and moves.count(each => each.to == "a2") == 999
  expect moves.size == 1000 and status(map).short == 0 and status(map).in_one_rack == 999
}

test "a second missing copy that will wait for a down disk holds nothing back either" {
  var map = map_with(alike("a1 a2 b1 c1 d1 e1", 1) + [disk("b2", 9)], 3, ["a1", "a2 d1 e1"])
  down(edit map, "c1")
  _ = map.drain_disk("d1")
  expect planned(map) == ["restore 0 to b2", "drain 1 to b2"]
  _ = map.start(0, "b2", none)
  expect planned(map) == ["drain 1 to b2"]
}

test "a partition is drained while its missing copy waits for a down disk" {
  var map = map_with(alike("a1 a2 b1", 9), 2, ["a1"])
  down(edit map, "b1")
  _ = map.drain_disk("a1")
  expect planned(map) == ["drain 0 to a2"]
}
