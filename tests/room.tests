// Making room for a missing or a draining copy. A numbered case is one of those in the ticket that
// found plans which didn't.

import ../placement { PlacementMap }
import ../src/batch { Limits, Proposal }
import ../src/helpers { alike, disk, map_with, restart, settle }
import ../src/lookup { lookup }
import ../src/saving { load }
import ../src/status { status }

test "case 4: a copy moves to a disk that has its share, to make room for a missing one" {
  specs = [("a1", 1), ("a2", 1), ("b1", 2), ("b2", 1), ("c1", 2), ("c2", 3), ("d1", 1)].map(
    ((name, capacity)) => disk(name, capacity)
  )
  var map = map_with(specs, 4, ["a1 b1 c1 c2", "a2 b2 c2 d1"])
  _ = map.lose_disk("a1")
  restart(edit map)
  expect settle(edit map) == [
    Proposal { partition: 1, to: "b1", replaces: "b2", reason: :balance },
    Proposal { partition: 0, to: "b2", replaces: none, reason: :restore },
  ]
  expect status(map).short == 0
}

// The first layout of 300 partitions of 5 copies, from when shares were divided rack by rack.
const five_copies: [u8] = embed "saves/five_copies.bin"

test "case 5: copies move inside a machine, to make room for a drain" {
  var map = load(five_copies)
  expect status(map).disks.map(each => "{each.disk.name} {each.disk.capacity}").join(", ")
    == "a1x 300, a1y 350, b1x 150, b2x 50, b2y 50, b2z 100, c1x 150, c1y 250, c2x 200, c1z 100"

  _ = map.drain_disk("c1z")
  _ = settle(edit map)
  expect map.remove_disk("c1z") succeeds
  for index in 0..300 {
    reads = lookup(map, index).reads
    expect reads.size == 5 and Set.of(reads.map(name => name[0])).size == 3
  }
}

test "copies on one machine aren't spread into the room that a drain needs" {
  // The first partition's missing copy has nowhere to go, and the only room is on b1x.
  specs = alike("b2x b2y", 3) + alike("b1x c1x", 2) + alike("c2x d1x", 1)
  var map = map_with(specs, 4, ["b1x b2x b2y", "b2x b2y c1x c2x", "b2x b2y c1x d1x"])
  _ = map.drain_disk("d1x")
  expect settle(edit map) == [Proposal { partition: 2, to: "b1x", replaces: "d1x", reason: :drain }]
}
