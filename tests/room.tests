// Making room for a missing or a draining copy. A numbered case is one of those in the ticket that
// found plans which didn't.

import ../placement { CopyCount }
import ../src/batch { Proposal }
import ../src/helpers { alike, map_with, restart, settle, sized }
import ../src/lookup { lookup }
import ../src/saving { load }
import ../src/status { status }

test "case 4: a copy moves to a disk that has its share, to make room for a missing one" {
  specs = sized("a1 1, a2 1, b1 2, b2 1, c1 2, c2 3, d1 1")
  var map = map_with(specs, 4, ["a1 b1 c1 c2", "a2 b2 c2 d1"])
  _ = map.lose_disk("a1")
  restart(edit map)
  expect settle(edit map) == [
    Proposal { partition: 1, to: "b1", replaces: "b2", reason: :balance },
    Proposal { partition: 0, to: "b2", replaces: none, reason: :restore },
  ]
  expect status(map).short == 0
}

// The first layout of 300 partitions of 5 copies, from when shares were divided rack by rack.
const five_copies: [u8] = embed "saves/five_copies.bin"

test "case 5: copies move inside a machine, to make room for a drain" {
  var map = load(five_copies)
  expect status(map).disks.map(each => each.disk) == sized(
    "a1x 300, a1y 350, b1x 150, b2x 50, b2y 50, b2z 100, c1x 150, c1y 250, c2x 200, c1z 100"
  )

  _ = map.drain_disk("c1z")
  _ = settle(edit map)
  expect map.remove_disk("c1z") succeeds
  for index in 0..300 {
    reads = lookup(map, index).reads
    expect reads.size == 5 and Set.of(reads.map(name => name[0])).size == 3
  }
}

test "copies on one machine aren't spread into the room that a drain needs" {
  // The first partition's missing copy has nowhere to go, and the only room is on b1x.
  specs = alike("b2x b2y", 3) + alike("b1x c1x", 2) + alike("c2x d1x", 1)
  var map = map_with(specs, 4, ["b1x b2x b2y", "b2x b2y c1x c2x", "b2x b2y c1x d1x"])
  _ = map.drain_disk("d1x")
  expect settle(edit map) == [Proposal { partition: 2, to: "b1x", replaces: "d1x", reason: :drain }]
}

// The first partition is missing a copy, which takes this many moves in all to restore.
fn expect_restored_in(moves: Int, disks: Str, layout: [Str]) {
  var map = map_with(sized(disks), CopyCount(layout[1].words().count()), layout)
  expect settle(edit map).find_where(each => each.reason is :restore) == moves - 1
  expect status(map).short == 0
}

test "a first move may land on a machine that has a copy, though its partition could move again" {
  expect_restored_in(3, "c1a 2, c1b 2, c1c 3, b1d 3, a2e 1, a2f 2, a2g 1, b2h 2, b1i 3", [
    "b1i c1c b1d c1b c1a",
    "b1i c1c a2f b2h a2g b1d",
    "b1i a2f c1a a2e c1b b2h",
  ])
}

test "a partition moves aside twice, if its first move doesn't rule out the second" {
  expect_restored_in(4, "c4a 2, b1b 2, c4c 3, c4d 2, d1f 2, d4g 2, b1h 2, a3j 2, c1k 1", [
    "b1b c4a c4c c4d b1h",
    "a3j b1h b1b d4g d1f c4c",
    "d1f a3j c4d d4g c1k c4a",
  ])
}

test "if a partition's first move would rule out its second, another partition makes the second" {
  expect_restored_in(4, "a1a 3, d2b 4, d1d 2, d1e 1, c2f 3, d2g 3, b2h 3, a2i 2, c2j 3", [
    "d2b d1d c2f c2j d2g",
    "a2i d1e c2j a1a b2h d2b",
    "d1d c2f d2b d2g b2h a1a",
    "c2j c2f d2b a2i b2h a1a",
  ])
}

test "a move to an emptier rack isn't made first if it would rule out a later one" {
  expect_restored_in(4, "c4a 2, c3b 6, c3c 6, b4d 5, d3e 5, b3f 6, d4g 2, a2h 5, b2i 6", [
    "b4d b2i c3c c3b b3f c4a",
    "b3f d3e b2i c3b a2h c4a c3c",
    "b3f d3e b2i c3b a2h b4d c3c",
    "c3b d3e b2i d4g a2h b4d c3c",
    "b3f d4g b2i c3b a2h b4d d3e",
    "b3f d3e b2i c3b a2h b4d c3c",
  ])
}
