// What's left of a partition that can't be read. A numbered case is one of those in the ticket that
// had the status show all of it.

import ../placement { PlacementMap }
import ../src/batch { Limits }
import ../src/helpers { alike, disk, map_with, restart }
import ../src/lookup { lookup }
import ../src/planner { plan }
import ../src/status { status }
import ../src/work { releases }

// The releases, the old data and the copies that are behind, which a restart mustn't change.
fn lists(edit map: PlacementMap) -> (Text, Text, Text) {
  restart(edit map)
  report = status(map)
  (
    releases(map).map(each => "{each.partition} on {each.disk}").join(", "),
    report.old_data.map(each => "{each.release.partition} on {each.release.disk}").join(", "),
    report.lost_behind.map(each => "{each.partition} on {each.disk}").join(", "),
  )
}

test "case 1: a lost partition's copy that's behind is listed, whether its disk is down or up" {
  var map = PlacementMap.new(1, 2, alike("a1 b1 c1", 9))
  map.confirm(map.start(0, "c1", "a1").id, 0, "c1")
  _ = map.mark_down(["b1"])
  expect lists(edit map) == ("0 on a1", "", "")
  _ = map.lose_disk("c1")
  expect lists(edit map) == ("", "0 on a1", "0 on b1")
  map.mark_up(["b1"])
  expect lists(edit map) == ("", "0 on a1", "0 on b1")
  map.recover(0, "b1")
  expect lists(edit map) == ("0 on a1", "", "")
}

test "case 2: a copy that's behind is listed until its partition is recovered or its disk is lost" {
  var map = PlacementMap.new(2, 3, alike("a1 b1 c1", 9))
  for name in ["a1", "b1"] { _ = map.mark_down([name]) }
  _ = map.lose_disk("c1")
  expect lists(edit map) == ("", "", "0 on a1, 0 on b1, 1 on a1, 1 on b1")
  map.mark_up(["b1"])
  map.recover(0, "b1")
  expect lists(edit map) == ("", "", "1 on a1, 1 on b1")
  _ = map.lose_disk("a1")
  expect lists(edit map) == ("", "", "1 on b1")
}

test "copies that are behind go by the order that their disks were added, and not by freshness" {
  var map = map_with(alike("d1 a1 b1 c1", 9), 4, ["a1 b1 c1 d1"])
  for name in ["a1", "d1", "b1"] { _ = map.mark_down([name]) }
  _ = map.lose_disk("c1")
  expect lists(edit map) == ("", "", "0 on d1, 0 on a1, 0 on b1")
}

// Its only partition has just moved from a1 to b1, which is down.
fn unavailable_map() -> PlacementMap {
  var map = PlacementMap.new(1, 1, alike("a1 b1", 9))
  map.confirm(map.start(0, "b1", "a1").id, 0, "b1")
  _ = map.mark_down(["b1"])
  map
}

test "case 3: released data is old data for as long as its partition is unavailable" {
  var map = unavailable_map()
  expect lists(edit map) == ("", "0 on a1", "") and status(map).old_data[0].was_complete
  expect map.recover(0, "a1") fails :not_lost
  map.mark_up(["b1"])
  expect lists(edit map) == ("0 on a1", "", "")

  _ = map.mark_down(["b1"])
  _ = map.lose_disk("b1")
  expect lists(edit map) == ("", "0 on a1", "")
  map.recover(0, "a1")
  expect lists(edit map) == ("", "", "") and lookup(map, 0).reads == ["a1"]
}

test "an unavailable partition's old data can still be given up" {
  var map = unavailable_map()
  [kept] = status(map).old_data else panic("a1 has old data")
  expect map.remove_disk("a1") fails :disk_in_use
  map.deleted(kept.release.id, 0, "a1")
  expect lists(edit map) == ("", "", "") and map.remove_disk("a1") succeeds
}

test "no plan waits for an unavailable partition's old data, or counts on its room" {
  // Room for the first partition has to be made on b1 or c1, since the third's old data fills f1.
  specs = [disk("a1", 9)] + alike("b1 c1 e1 f1 g1", 1)
  var map = map_with(specs, 2, ["a1", "b1 c1", "e1 f1"])
  map.confirm(map.start(2, "g1", "f1").id, 2, "g1")
  _ = map.mark_down(["e1", "g1"])
  expect plan(map, Limits { moves: 9, per_disk: 9 }).map(each => (each.partition, each.to))
    == [(1, "a1")]
}
