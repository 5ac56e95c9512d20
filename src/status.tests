import ./batch { Limits }
import ./helpers { alike, disk, map_with }
import ./planner { plan }

test "the status counts what's missing, and leaves out disks that are gone" {
  var map = map_with(alike("a1x b1x c1x d1x", 5), 2, ["a1x b1x", "a1x", "b1x c1x"])
  _ = map.lose_disk("a1x")
  _ = map.drain_disk("c1x")
  expect status(map) == Status {
    epoch: 2,
    partitions: 3,
    copies: 2,
    short: 1,
    lost: [1],
    old_data: [],
    sharing_rack: 0,
    in_one_rack: 0,
    disks: [
      DiskStatus {
        disk: disk("b1x", 5),
        is_draining: false,
        used: 2,
        share: 3,
        is_down: false,
        behind: 0,
      },
      DiskStatus {
        disk: disk("c1x", 5),
        is_draining: true,
        used: 1,
        share: 0,
        is_down: false,
        behind: 0,
      },
      DiskStatus {
        disk: disk("d1x", 5),
        is_draining: false,
        used: 0,
        share: 3,
        is_down: false,
        behind: 0,
      },
    ],
    unavailable: [],
    degraded: 0,
    lost_behind: [],
  }
}

fn rack_counts(map: PlacementMap) -> (Int, Int) {
  (status(map).sharing_rack, status(map).in_one_rack)
}

test "a copy only counts as sharing a rack once it's complete" {
  var map = PlacementMap.new(2, 2, alike("a1 b1 c1 d1", 1))
  map.add_disk(disk("a2", 1))
  _ = map.lose_disk("c1")
  move = map.start(0, "a2", none)
  expect move.sources == ["a1"] and rack_counts(map) == (0, 0)

  map.confirm(move.id, 0, "a2")
  expect rack_counts(map) == (1, 1) and plan(map, Limits { moves: 9, per_disk: 9 }) == []
}

test "copies that have to share a rack are counted too" {
  map = PlacementMap.new(100, 3, alike("a1 a2 b1 b2", 100))
  expect rack_counts(map) == (100, 0) and plan(map, Limits { moves: 9, per_disk: 9 }) == []
}

test "a partition counts once, however many of its copies share racks" {
  layout = ["a1 b1 a2 b2", "a1 a2 a3", "a1 b1", "a1", ""]
  expect rack_counts(map_with(alike("a1 a2 a3 b1 b2", 9), 4, layout)) == (2, 1)
}

test "the rack counts go by reads, and a copy that's down isn't missing" {
  var map = map_with(alike("a1 a2 b1", 9), 3, ["a1 a2 b1"])
  (name, counts) = each(("a1", (0, 0)), ("b1", (1, 1)))
  _ = map.mark_down([name])
  expect rack_counts(map) == counts and status(map).short == 0 and status(map).degraded == 1
  map.mark_up([name])
  expect rack_counts(map) == counts and status(map).short == 0 and status(map).degraded == 1
}
