import ./src/helpers { alike }

test "a map needs sensible counts, and room for every copy" {
  disks = alike("a1x b1x", 10)
  expect PlacementMap.new(10, 2, disks).ledger.used == [10, 10]
  expect PlacementMap.new(11, 2, disks) fails :not_enough_room
  expect PlacementMap.new(1, 3, disks) fails :not_enough_room
  expect PlacementMap.new(each(0, -1, 1 << 32), 2, disks) fails :bad_partition_count
  expect PlacementMap.new(10, each(0, -1, 256), disks) fails :bad_copy_count
  expect PlacementMap.new(10, 2, disks + disks) fails :duplicate_disk
}
