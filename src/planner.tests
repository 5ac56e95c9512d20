import ./helpers { alike, ample, disk, map_with, run_batch, settle }

test "a new map needs no moves, and a limit can't be negative" {
  map = PlacementMap.new(60, 3, alike("a1x a2x b1x b2x c1x d1x", 100))
  expect plan(map, ample) == []
  expect plan(map, Limits { moves: -1, per_disk: 1 }) fails :bad_limit
  expect plan(map, Limits { moves: 1, per_disk: -1 }) fails :bad_limit
}

test "the partition with the fewest copies is restored first, and draining comes after" {
  layout = ["a1x b1x c1x", "b1x c1x", "c1x", ""]
  var map = map_with(alike("a1x b1x c1x d1x", 9), 3, layout)
  _ = map.drain_disk("a1x")
  moves = each(0..=3)
  for order in [[(2, Reason.restore), (1, :restore)], [(2, :restore), (0, :drain)]] {
    batch = plan(map, Limits { moves, per_disk: 9 })
    expect batch.map(each => (each.partition, each.reason)) == order.first_items(moves)
    _ = run_batch(edit map, ample)
  }
}

test "a copy waits for a busy rack, and doesn't join another copy" {
  var map = map_with(alike("a1x a2x b1x", 9), 2, ["a1x", "a1x"])
  one_each = Limits { moves: 9, per_disk: 1 }
  [first] = plan(map, one_each) else panic("b1x takes one move")
  expect first.to == "b1x"

  _ = map.start(first.partition, first.to, none)
  expect plan(map, one_each) == []
}

test "once the other racks are full, a copy goes to another machine in the same rack" {
  map = map_with(alike("a1x a1y", 9) + alike("a2x b1x", 1), 2, ["a1x", "a1x", "a1x"])
  expect plan(map, ample).map(each => each.to) == ["b1x", "a2x", "a1y"]
}

test "a copy waits for a leftover to be deleted from the only rack with room" {
  var map = map_with(alike("a1x a2x b1x", 9), 2, ["a1x"])
  map.cancel(map.start(0, "b1x", none).id, 0, "b1x")
  expect plan(map, ample) == []
  map.deleted(1, 0, "b1x")
  expect plan(map, ample).map(each => each.to) == ["b1x"]
}

test "replacing a disk moves each of its copies once, and nothing else" {
  var map = PlacementMap.new(60, 3, alike("a1x a2x b1x b2x c1x c2x", 100))
  map.add_disk(disk("a3x", 100))
  _ = map.drain_disk("a1x")
  expect settle(edit map, Limits { moves: 10, per_disk: 2 }).size == 30
  expect map.ledger.used == [0, 30, 30, 30, 30, 30, 30]
}

test "a new disk is filled to its share, and no other disk receives anything" {
  var map = PlacementMap.new(60, 3, alike("a1x a2x b1x b2x c1x c2x", 100))
  map.add_disk(disk("a3x", 200))
  expect settle(edit map, each(ample, Limits { moves: 1, per_disk: 1 })).size == 30
  expect map.ledger.used == [15, 15, 30, 30, 30, 30, 30]
}

test "a new rack parts the copies that had to share one" {
  var map = PlacementMap.new(20, 3, alike("a1x a2x b1x b2x", 100))
  map.add_disk(disk("c1x", 20))
  batch = run_batch(edit map, ample)
  expect batch.size == 20 and batch.all(each => each.reason is :spread and each.to == "c1x")
  expect map.ledger.used == [10, 10, 10, 10, 20]
}

test "a new machine parts the copies that had to share one" {
  var map = PlacementMap.new(10, 2, alike("a1x a1y", 100))
  map.add_disk(disk("a2x", 10))
  expect run_batch(edit map, ample).all(each => each.reason is :spread)
  expect map.ledger.used == [5, 5, 10]
}

test "moves that are underway count toward a disk's share" {
  var map = PlacementMap.new(10, 1, alike("a1x", 100))
  map.add_disk(disk("b1x", 100))
  moves = plan(map, Limits { moves: 3, per_disk: 9 })
    .map(each => map.start(each.partition, each.to, each.replaces))

  map.confirm(moves[0].id, moves[0].partition, moves[0].to)
  expect plan(map, ample).size == 2
  expect plan(map, Limits { moves: 9, per_disk: 3 }).size == 1
}

test "data that's waiting to be deleted doesn't count toward a disk's share" {
  var map = map_with(alike("a1x b1x c1x", 9), 1, ["a1x", "a1x", "a1x", "b1x", "b1x", "b1x"])
  (partition, gave, still_over) = each((0, "a1x", "b1x"), (3, "b1x", "a1x"))
  map.confirm(map.start(partition, "c1x", gave).id, partition, "c1x")
  [next] = plan(map, ample) else panic("c1x is one copy under its share")
  expect next.replaces == still_over
}

test "a copy that's drained or spread waits for a busy disk that's under its share" {
  // Of the two in rack b, only b1x has a share.
  specs = alike("a1x a2x b1x", 90) + [disk("b2x", 1)]
  var map = map_with(specs, 2, ["a1x a2x", "a1x a2x"])
  one_each = Limits { moves: 9, per_disk: 1 }
  expect plan(map, one_each).map(each => (each.to, each.reason)) == [("b1x", :spread)]
  _ = map.drain_disk("a2x")
  expect plan(map, one_each).map(each => (each.to, each.reason)) == [("b1x", :drain)]

  // A restore doesn't wait.
  _ = map.lose_disk("a2x")
  expect plan(map, one_each).map(each => each.to) == ["b1x", "b2x"]
}

test "a copy is relayed when no direct move is left" {
  // Each copy on a1x has its other copy in rack b, which is the one that's under its share.
  specs = [disk("a1x", 10), disk("b1x", 20), disk("b2x", 10), disk("c1x", 10), disk("d1x", 10)]
  var map = map_with(specs, 2, ["a1x b1x", "a1x b1x", "c1x d1x"])
  expect settle(edit map, each(ample, Limits { moves: 1, per_disk: 1 })).size == 2
  expect map.ledger.used == [1, 2, 1, 1, 1]
}

test "no copy is relayed while a move or a release is outstanding" {
  specs = alike("a1x b2x c1x d1x e1x f1x g1x", 10) + [disk("b1x", 20)]
  var map = map_with(specs, 2, ["a1x b1x", "a1x b1x", "c1x d1x", "e1x f1x"])
  _ = map.drain_disk("f1x")
  move = map.start(3, "g1x", "f1x")
  expect plan(map, ample) == []
  map.confirm(move.id, 3, "g1x")
  expect plan(map, ample) == []
  map.deleted(move.id, 3, "f1x")
  expect plan(map, ample).map(each => each.to) == ["b2x"]
}

test "a drain doesn't take the room for a partition's second missing copy" {
  specs = alike("a1x b1x d1x", 2) + [disk("c1x", 1)]
  var map = map_with(specs, 3, ["a1x", "a1x b1x d1x"])
  _ = map.drain_disk("d1x")
  _ = settle(edit map, ample)
  expect map.ledger.partitions.map(partition => partition.homes.size) == [3, 3]
}

test "a drain doesn't take the room for a missing copy whose partition is still moving" {
  specs = alike("a1x a2x b1x c1x d1x e1x", 1)
  var map = map_with(specs, 2, ["a1x b1x", "d1x e1x"])
  for name in ["a1x", "d1x"] { _ = map.drain_disk(name) }
  move = map.start(0, "a2x", "a1x")
  _ = map.lose_disk("b1x")
  _ = run_batch(edit map, ample)

  map.confirm(move.id, 0, "a2x")
  _ = settle(edit map, ample)
  expect map.ledger.partitions.map(partition => partition.homes.size) == [2, 2]
}

test "a draining copy goes before one is parted, even while a missing copy has nowhere to go" {
  specs = alike("a1 a2 a3 b2", 3) + alike("b1 c1", 2) + alike("d1 e1", 1)
  var map = map_with(specs, 6, ["a1 a2 a3 b1 b2", "a1 a2 a3 b2 c1 e1", "a1 a2 a3 b2 c1 d1"])
  _ = map.drain_disk("d1")
  expect plan(map, ample).map(each => (each.to, each.reason)) == [("b1", :drain)]
}

test "copies on one machine aren't spread into the room that a drain needs" {
  // The first partition's missing copy has nowhere to go, and the only room is on b1x.
  specs = alike("b2x b2y", 3) + alike("b1x c1x", 2) + alike("c2x d1x", 1)
  var map = map_with(specs, 4, ["b1x b2x b2y", "b2x b2y c1x c2x", "b2x b2y c1x d1x"])
  _ = map.drain_disk("d1x")
  expect settle(edit map) == [Proposal { partition: 2, to: "b1x", replaces: "d1x", reason: :drain }]
}
