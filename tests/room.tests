// Making room by chains of moves: for a missing or a draining copy, to part copies, and during an
// outage.

import ../placement { CopyCount, PlacementMap }
import ../src/batch { Limits, Proposal, Reason }
import ../src/helpers {
  alike, ample, disk, down, map_with, planned, restart, run_batch, settle, sized, up,
}
import ../src/lookup { lookup }
import ../src/planner { plan }
import ../src/saving { load }
import ../src/status { status }
import ../src/work { releases }

test "a copy moves to a disk that has its share, to make room for a missing one" {
  specs = sized("a1 1, a2 1, b1 2, b2 1, c1 2, c2 3, d1 1")
  var map = map_with(specs, 4, ["a1 b1 c1 c2", "a2 b2 c2 d1"])
  _ = map.lose_disk("a1")
  restart(edit map)
  expect settle(edit map) == [
    Proposal { partition: 1, to: "b1", replaces: "b2", reason: :balance },
    Proposal { partition: 0, to: "b2", replaces: none, reason: :restore },
  ]
  expect status(map).short == 0
}

// The first layout of 300 partitions of 5 copies, from when shares were divided rack by rack.
const five_copies: [u8] = embed "saves/five_copies.bin"

test "copies move inside a machine, to make room for a drain" {
  var map = load(five_copies)
  expect status(map).disks.map(each => each.disk) == sized(
    "a1x 300, a1y 350, b1x 150, b2x 50, b2y 50, b2z 100, c1x 150, c1y 250, c2x 200, c1z 100"
  )

  _ = map.drain_disk("c1z")
  _ = settle(edit map)
  expect map.remove_disk("c1z") succeeds
  for index in 0..300 {
    reads = lookup(map, index).reads
    expect reads.size == 5 and Set.of(reads.map(name => name[0])).size == 3
  }
}

test "room is made for a copy when the only disk with room has that partition already" {
  specs = [disk("a1x", 9), disk("b1x", 1), disk("c1x", 1), disk("d1x", 1)]
  var map = map_with(specs, 2, ["a1x d1x", "b1x c1x"])
  _ = if each(true, false) { map.lose_disk("d1x") } else { map.drain_disk("d1x") }
  expect settle(edit map, ample).size == 2
  expect map.ledger.used == [2, 1, 1, 0]
}

test "room is made for a missing copy before a drain can use it up" {
  // The only room is on a1x, which has the short partition already.
  draining = each("d1x", "b2x")
  specs = alike("a1x b1x", 2) + alike("c1x {draining}", 1)
  var map = map_with(specs, 2, ["a1x", "b1x c1x", "b1x {draining}"])
  _ = map.drain_disk(draining)
  _ = settle(edit map, ample)
  expect map.ledger.partitions.map(partition => partition.homes.size) == [2, 2, 2]
}

test "copies stay missing if room for them would crowd other partitions, until a disk is added" {
  var map = PlacementMap.new(1000, 3, sized("a1x 600, a2x 600, a3x 600, b1x 4000, b1y 4000"))
  _ = map.lose_disk("a1x")
  expect settle(edit map).size == 522 and status(map).short == 78

  map.add_disk(disk("c1x", 78))
  _ = settle(edit map)
  expect status(map).short == 0
}

// The first partition is missing a copy, which takes this many moves in all to restore.
fn expect_restored_in(moves: Int, disks: Str, layout: [Str]) {
  var map = map_with(sized(disks), CopyCount(layout[1].words().count()), layout)
  expect settle(edit map).find_where(each => each.reason is :restore) == moves - 1
  expect status(map).short == 0
}

test "a first move may land on a machine that has a copy, though its partition could move again" {
  expect_restored_in(3, "c1a 2, c1b 2, c1c 3, b1d 3, a2e 1, a2f 2, a2g 1, b2h 2, b1i 3", [
    "b1i c1c b1d c1b c1a",
    "b1i c1c a2f b2h a2g b1d",
    "b1i a2f c1a a2e c1b b2h",
  ])
}

test "a partition moves aside twice, if its first move doesn't rule out the second" {
  expect_restored_in(4, "c4a 2, b1b 2, c4c 3, c4d 2, d1f 2, d4g 2, b1h 2, a3j 2, c1k 1", [
    "b1b c4a c4c c4d b1h",
    "a3j b1h b1b d4g d1f c4c",
    "d1f a3j c4d d4g c1k c4a",
  ])
}

test "if a partition's first move would rule out its second, another partition makes the second" {
  expect_restored_in(4, "a1a 3, d2b 4, d1d 2, d1e 1, c2f 3, d2g 3, b2h 3, a2i 2, c2j 3", [
    "d2b d1d c2f c2j d2g",
    "a2i d1e c2j a1a b2h d2b",
    "d1d c2f d2b d2g b2h a1a",
    "c2j c2f d2b a2i b2h a1a",
  ])
}

test "a move to an emptier rack isn't made first if it would rule out a later one" {
  expect_restored_in(4, "c4a 2, c3b 6, c3c 6, b4d 5, d3e 5, b3f 6, d4g 2, a2h 5, b2i 6", [
    "b4d b2i c3c c3b b3f c4a",
    "b3f d3e b2i c3b a2h c4a c3c",
    "b3f d3e b2i c3b a2h b4d c3c",
    "c3b d3e b2i d4g a2h b4d c3c",
    "b3f d4g b2i c3b a2h b4d d3e",
    "b3f d3e b2i c3b a2h b4d c3c",
  ])
}

test "room is made to part two copies" {
  var map = PlacementMap.new(2, 2, alike("a1 b1 c1 d1", 1))
  map.add_disk(disk("a2", 1))
  _ = map.lose_disk("c1")
  expect settle(edit map, ample).size == 1 and status(map).in_one_rack == 1

  map.add_disk(disk("a3", 1))
  for _ in 0..2 { expect run_batch(edit map, ample).size == 1 }
  expect status(map).sharing_rack == 0

  // a3 has no share, so its copy moves on.
  expect settle(edit map, ample).size == 1 and map.ledger.used == [1, 1, 0, 1, 1, 0]
  expect status(map).sharing_rack == 0 and status(map).in_one_rack == 0
  for partition in map.ledger.partitions {
    expect partition.homes.count(home => map.cluster.disks[home].rack == "a") == 1
  }
}

test "no copies are left sharing a rack after a disk leaves a cluster that's 82% full" {
  var map = PlacementMap.new(1200, 3, alike("a1 a2 b1 b2 c1 c2 c3 d1 d2 d3 d4 d5", 400))
  _ = if each(true, false) { map.lose_disk("b1") } else { map.drain_disk("b1") }
  _ = settle(edit map, each(ample, Limits { moves: 100, per_disk: 16 }))

  expect status(map).short == 0 and status(map).sharing_rack == 0
  expect map.ledger.used == [400, 400, 0, 400, 400, 400, 400, 240, 240, 240, 240, 240]
}

test "no partition is crowded to part another's copies" {
  var map = PlacementMap.new(2, 2, alike("a1 a2 a3 b1", 1))
  map.add_disk(disk("a4", 1))
  expect plan(map, ample) == []
  expect status(map).sharing_rack == 1 and status(map).in_one_rack == 1
}

test "a chain may move the crowded partition's own copies" {
  // The only room is on a3, which has the second partition already.
  var map = map_with(alike("a1 a2 b1 c1 c2", 1) + [disk("a3", 2)], 3, ["a1 a2 b1", "c1 c2 a3"])
  for move in [(0, Reason.balance), (1, :balance), (0, :spread)] {
    expect run_batch(edit map, ample).map(each => (each.partition, each.reason)) == [move]
  }

  expect status(map).sharing_rack == 1
}

test "no partition's copies are put on one machine to part another's" {
  specs = alike("a1x a2x b1y c1x c2x", 1) + [disk("b1x", 9)]
  expect plan(map_with(specs, 3, ["a1x a2x b1x", "c1x c2x b1x"]), ample) == []
}

test "a batch makes room for many copies at once, and no more room than they need" {
  specs = alike("a1 a2", 99) + alike("b1 c1", 10)
  map = map_with(specs, 2, List.filled(4, "a1 a2"[..]) + List.filled(10, "b1 c1"[..]))
  expect plan(map, ample).size == 4
  expect plan(map, Limits { moves: 3, per_disk: 9 }).size == 3
}

test "room is made for a missing or a draining copy before another is parted into it" {
  // If the second partition left a1x or a1y for c1x, the first could never use the room.
  specs = alike("a1x a1y c1x", 2) + alike("a2x b1x d1x", 1)
  var map = map_with(specs, 4, ["a1x a1y c1x d1x", "a1x a1y a2x b1x"])
  _ = if each(true, false) { map.lose_disk("d1x") } else { map.drain_disk("d1x") }
  _ = settle(edit map, ample)
  expect map.ledger.used == [2, 2, 2, 1, 1, 0]
}

test "balancing doesn't wait for copies that no chain could part" {
  specs = alike("a1 a2 a3", 9) + [disk("b1", 1)]
  var map = map_with(specs, 2, ["a1 b1", "a1 a2", "a1 a2", "a1 a2", "a1 a2"])
  _ = map.start(1, "a3", "a1")
  expect plan(map, ample).map(each => each.to) == ["a3", "a3"]
}

test "balancing waits until the room that's being made has been used" {
  specs = alike("a1 a2 a3", 9) + alike("b1 c1", 1)
  var map = map_with(specs, 2, ["a1 a2", "a1 a2", "a1 a2", "b1 c1"])
  move = map.start(3, "a3", "b1")
  expect plan(map, ample) == []
  map.confirm(move.id, 3, "a3")
  expect plan(map, ample) == []
  map.deleted(move.id, 3, "b1")
  expect plan(map, ample)[0].reason is :spread
}

test "a partition of five copies moves aside, even onto a machine that it's on already" {
  specs = alike("a1x a1y a2y b1x b2x", 1) + alike("a2x c1x d1x", 2)
  var map = map_with(specs, 5, ["b1x b2x a2x c1x d1x", "a1x a1y a2x c1x d1x"])
  _ = settle(edit map, ample)
  for partition in map.ledger.partitions {
    expect partition.homes.count(home => map.cluster.disks[home].rack == "b") == 1
  }
}

test "a chain whose first move would rule out a later one isn't started and undone forever" {
  specs = alike("b1x c2x", 1) + alike("d2x b2x c1x", 2) + alike("c2y b2y c1y a1x a2x", 1)
  var map = map_with(specs, 6, ["b2y a2x a1x c1x c1y d2x", "b1x c2x d2x b2x c1x c2y"])
  expect settle(edit map, Limits { moves: 6, per_disk: 1 }).size < 10
}

test "no room is made for a copy that waits for a down disk, and no plan waits for a deletion there" {
  specs = [disk("a1", 2)] + alike("b1 c1 d1", 1)
  var map = map_with(specs, 2, ["a1", "b1 c1"])
  down(edit map, "d1")
  expect planned(map) == []

  // Its released data fills the down disk, so now room has to be made.
  up(edit map, "d1")
  _ = map.start(0, "d1", none)
  down(edit map, "d1")
  expect releases(map).size == 1 and planned(map) == ["balance 1 to a1"]
}

test "once a chain has restored one of five copies, an outage moves nothing" {
  specs = alike("c1x c2x b2y", 3) + alike("c1y b1x", 1) + [disk("b2x", 4), disk("a1x", 2)]
  var map = map_with(specs, 5, ["c1x c2x b2y b2x", "b1x c1x b2x a1x c2x", "b2x b2y a1x c1y c2x"])
  _ = settle(edit map)
  expect status(map).short == 0
  down(edit map, "b1x")
  expect planned(map) == []
  up(edit map, "b1x")
  expect planned(map) == []
}

// Without the check for an outage in `chains_for`, each of the last two plans would have a move.
test "an outage doesn't start a chain that plans couldn't follow before it" {
  specs = sized("d2a 4, d2b 6, b3c 5, c2d 2, a2e 5, a3f 1, b3g 5, e1h 5, b1i 3")
  var map = map_with(specs, 6, [
    "d2a b3c d2b b3g b1i",
    "d2b b3g b3c a2e e1h b1i",
    "d2b b3g a2e c2d e1h d2a",
    "d2b c2d b3c a2e e1h b1i",
    "d2b a3f b3c a2e e1h d2a",
    "d2b b3g b3c a2e e1h d2a",
  ])

  _ = settle(edit map)
  expect status(map).short == 1
  down(edit map, "a3f")
  expect planned(map) == []
  up(edit map, "a3f")
  expect planned(map) == []
}
