import ./helpers { alike, disk, map_with }

test "the status counts what's missing, and leaves out disks that are gone" {
  var map = map_with(alike("a1x b1x c1x d1x", 5), 2, ["a1x b1x", "a1x", "b1x c1x"])
  _ = map.lose_disk("a1x")
  _ = map.drain_disk("c1x")
  expect status(map) == Status {
    epoch: 2,
    partitions: 3,
    copies: 2,
    short: 1,
    lost: [1],
    disks: [
      DiskStatus { disk: disk("b1x", 5), is_draining: false, used: 2, share: 3 },
      DiskStatus { disk: disk("c1x", 5), is_draining: true, used: 1, share: 0 },
      DiskStatus { disk: disk("d1x", 5), is_draining: false, used: 0, share: 3 },
    ],
  }
}
