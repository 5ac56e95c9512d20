// Shares on a whole map, as it settles and is saved. src/shares.tests has the arithmetic.

import xxh
import ../placement { PlacementMap }
import ../src/helpers { disk, down, even_cluster, restart, settle, shares, sized, usual_limits }
import ../src/lookup { lookup }
import ../src/planner { plan }
import ../src/saving { load, save }

fn expect_shares(map: PlacementMap, wanted: [Int]) {
  expect shares(map).size == wanted.size and shares(map).sum() == 1000 * Int(map.copies)
  for id, share in shares(map) { expect (share - wanted[id]).abs() <= 1 }
}

// Every disk is at its share, and every partition is in this many racks and on this many machines.
fn expect_settled(map: PlacementMap, racks: Int, machines: Int) {
  expect map.ledger.used == shares(map)
  for index in 0..1000 {
    reads = lookup(map, index).reads
    expect Set.of(reads.map(name => name[..1])).size == racks
    expect Set.of(reads.map(name => name[..2])).size == machines
  }
}

const four_large = "a1x 5000, a1y 5000, b1x 5000, b2x 5000"

test "a small disk that's added beside a large machine gets no more than is fair" {
  var map = PlacementMap.new(1000, 3, sized(four_large))
  map.add_disk(disk("a2x", 500))
  restart(edit map)
  expect_shares(map, [500, 500, 952, 952, 95])
  _ = settle(edit map)
  expect_settled(map, racks: 2, machines: 3)

  map.set_capacity("a2x", 250)
  restart(edit map)
  expect (shares(map)[4] - 49).abs() <= 1
}

// The same five disks, as they were settled when shares were divided rack by rack.
const small_disk_full: [u8] = embed "saves/small_disk_full.bin"

test "a map that was saved with the small disk full settles to the shares of a new one" {
  var map = load(small_disk_full), fresh = PlacementMap.new(1000, 3, sized("{four_large}, a2x 500"))
  expect map.ledger.used == [500, 500, 750, 750, 500] and shares(map) == shares(fresh)
  expect_shares(map, [500, 500, 952, 952, 95])
  expect settle(edit map).size == 500 - shares(map)[4] and settle(edit fresh) == []
  for each in [map, fresh] { expect_settled(each, racks: 2, machines: 3) }
}

test "a small disk keeps its share while it's down, and is needed in full once another is drained" {
  var map = PlacementMap.new(1000, 3, sized("{four_large}, a2x 500"))
  down(edit map, "a2x")
  expect shares(map) == [500, 500, 953, 952, 95] and plan(map, usual_limits) == []
  _ = map.drain_disk("b2x")
  expect shares(map) == [750, 750, 1000, 0, 500]
}

test "a first layout of four copies on three racks gives a small disk its fair share" {
  disks = sized("a1x 5000, a1y 5000, a2x 500, b1x 5000, b2x 5000, c1x 5000")
  var map = PlacementMap.new(1000, 4, disks)
  restart(edit map)
  expect_shares(map, [500, 500, 95, 952, 952, 1000])
  expect_settled(map, racks: 3, machines: 4)
}

test "a small disk beside a large one in its machine gets no more than is fair" {
  map = PlacementMap.new(1000, 3, sized("a1x 10000, a1y 500, a2x 5000, a2y 5000"))
  expect_shares(map, [1000, 95, 952, 952])
}

test "an even cluster is saved as it always was, and loads with nothing to move" {
  // This is the hash of the bytes from when shares were divided rack by rack.
  saved = save(PlacementMap.new(16_384, 3, even_cluster()))
  expect xxh.xxh64(saved) == 10885811037293330441

  var map = load(saved)
  expect map.ledger.used == shares(map) and settle(edit map) == []
}
