import ./helpers { alike }

test "a partition at rest is read and written on one disk in each rack" {
  map = PlacementMap.new(8, 3, alike("a1x a2x b1x b2x c1x c2x", 10))
  route = lookup(map, each(0..8))
  expect route.reads.map(name => name[..1]).sorted() == ["a", "b", "c"]
  expect route.writes == route.reads
  expect lookup(map, each(-1, 8)) fails :unknown_partition
}

test "a key's partition is its XXH64 hash, modulo the number of partitions" {
  map = PlacementMap.new(1000, 1, alike("a1x", 1000))
  expect partition_of(map, "") == 921     // The hash is 17241709254077376921.
  expect partition_of(map, "abc") == 249  // The hash is 4952883123889572249.
}
