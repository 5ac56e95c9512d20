// What's left of a partition that can't be read. A numbered case is one of those in the ticket that
// had the status show all of it.

import ../placement { PlacementMap }
import ../src/helpers { alike, map_with }
import ../src/saving { load, save }
import ../src/status { status }
import ../src/work { releases }

// The releases, the old data and the copies that are behind, which a restart mustn't change.
fn lists(edit map: PlacementMap) -> (Text, Text, Text) {
  loaded = load(save(map))
  expect loaded == map
  map = loaded

  report = status(map)
  (
    releases(map).map(each => "{each.partition} on {each.disk}").join(", "),
    report.old_data.map(each => "{each.release.partition} on {each.release.disk}").join(", "),
    report.lost_behind.map(each => "{each.partition} on {each.disk}").join(", "),
  )
}

test "case 1: a lost partition's copy that's behind is listed, whether its disk is down or up" {
  var map = PlacementMap.new(1, 2, alike("a1 b1 c1", 9))
  map.confirm(map.start(0, "c1", "a1").id, 0, "c1")
  _ = map.mark_down(["b1"])
  expect lists(edit map) == ("0 on a1", "", "")
  _ = map.lose_disk("c1")
  expect lists(edit map) == ("", "0 on a1", "0 on b1")
  map.mark_up(["b1"])
  expect lists(edit map) == ("", "0 on a1", "0 on b1")
  map.recover(0, "b1")
  expect lists(edit map) == ("0 on a1", "", "")
}

test "case 2: a copy that's behind is listed until its partition is recovered or its disk is lost" {
  var map = PlacementMap.new(2, 3, alike("a1 b1 c1", 9))
  for name in ["a1", "b1"] { _ = map.mark_down([name]) }
  _ = map.lose_disk("c1")
  expect lists(edit map) == ("", "", "0 on a1, 0 on b1, 1 on a1, 1 on b1")
  map.mark_up(["b1"])
  map.recover(0, "b1")
  expect lists(edit map) == ("", "", "1 on a1, 1 on b1")
  _ = map.lose_disk("a1")
  expect lists(edit map) == ("", "", "1 on b1")
}

test "copies that are behind go by the order that their disks were added, and not by freshness" {
  var map = map_with(alike("d1 a1 b1 c1", 9), 4, ["a1 b1 c1 d1"])
  for name in ["a1", "d1", "b1"] { _ = map.mark_down([name]) }
  _ = map.lose_disk("c1")
  expect lists(edit map) == ("", "", "0 on d1, 0 on a1, 0 on b1")
}
