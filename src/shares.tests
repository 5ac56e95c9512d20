import xxh
import ./cluster { Cluster, DiskId, DiskSpec, DiskState }
import ./fairness { Holding, expect_fair }
import ./helpers { DrawnDisk, alike, disk, sized, specs_of }

fn shares_in(cluster: Cluster, copies: Size) -> List<Int> {
  fair_shares(cluster.disks, Topology.of(cluster.disks), 100, copies)
}

// It's for 100 partitions.
fn shares_of_100(specs: [DiskSpec], copies: Size) -> List<Int> {
  shares_in(Cluster.of(specs), copies)
}

test "shares follow capacity" {
  specs = [disk("a1x", 100), disk("a1y", 200), disk("b1x", 300), disk("c1x", 400)]
  expect shares_of_100(specs, 2) == [20, 40, 60, 80]
}

test "a large rack gets only one copy of each partition" {
  specs = alike("a1x a2x", 900) + [disk("b1x", 100), disk("c1x", 300)]
  expect shares_of_100(specs, 2) == [50, 50, 25, 75]
}

test "a large rack takes what the others have no room for" {
  expect shares_of_100(alike("a1x a2x", 900) + alike("b1x c1x", 30), 2) == [70, 70, 30, 30]
}

test "with more copies than racks, even a small rack gets one of each partition" {
  specs = alike("a1x a2x b1x b2x", 900) + alike("c1x c2x", 60)
  expect shares_of_100(specs, 4) == [75, 75, 75, 75, 50, 50]
}

test "a second copy goes to the rack that has a second machine" {
  expect shares_of_100(alike("a1x a1y", 900) + alike("b1x b2x", 100), 3) == [50, 50, 100, 100]
}

test "a large machine gets only one copy of each partition" {
  expect shares_of_100(alike("a1x a1y", 900) + alike("a2x a3x", 100), 2) == [50, 50, 50, 50]
}

test "a disk that's draining or gone has no share" {
  var cluster = Cluster.of(alike("a1x b1x c1x", 500))
  cluster.set_state(1, each(:draining, :gone))
  expect shares_in(cluster, 2) == [100, 0, 100]
}

test "without enough room, each disk's share is all that it can use" {
  expect shares_of_100([disk("a1x", 500), disk("b1x", 20)], 3) == [100, 20]
  expect shares_of_100([], 3) == []
}

// The answers in these three are from when shares were divided rack by rack. Maps have settled at
// them, so any change would move data.
test "even clusters of every small shape keep the shares that they had" {
  var all = ""
  for shape in 0..4 * 4 * 3 {
    (racks, machines, per_machine) = (1 + shape % 4, 1 + shape / 4 % 4, 1 + shape / 16)
    specs = List.filled_by(racks * machines * per_machine, i => {
      DiskSpec {
        name: "d{i}",
        machine: "m{i % (racks * machines)}",
        rack: "r{i % racks}",
        capacity: 170,
      }
    })

    for copies in 1..=7 { all.add("{shares_of_100(specs, copies)}") }
  }

  expect xxh.xxh64(all) == 4152990835427143589
}

test "shares stay if each disk is within a copy of what's fair, though its rack isn't" {
  specs = sized("a1w 8, b1x 81, a1x 11, b1y 9, a1y 218, b1z 100, a1z 5")
  expect shares_of_100(specs, 3) == [8, 75, 11, 8, 100, 93, 5]
}

test "shares stay if only the rounding of a rack and a machine puts a disk over what's fair" {
  // The last disk's exact share is 8.6.
  disks = Cluster.of(sized("c1x 2, d1x 2, a1x 1, d2x 2, b1x 60, d1y 44")).disks
  expect fair_shares(disks, Topology.of(disks), 10, 2) == [0, 0, 0, 0, 10, 10]
}

type Partitions = Int where 1 <= it <= 40
type Copies = Int where 1 <= it <= 12

test "no copy would be less crowded, or more fairly placed, in another disk's share" (
  drawn: [(DrawnDisk, DiskState?)],
  partitions: Partitions,
  copies: Copies,
) {
  // The last of these takes capacities and partitions close to their limits.
  for scale in [1, 1000, 100_000_000] {
    specs = specs_of(drawn.map(((each, _)) => each))
      .map(each => DiskSpec { ..each, capacity: each.capacity * scale })

    var cluster = Cluster.of(specs)
    for id, (_, state) in drawn { cluster.set_state(DiskId(id), state else :active) }

    var holdings = List<Holding>()
    for id, share in fair_shares(
      cluster.disks,
      Topology.of(cluster.disks),
      partitions * scale,
      copies,
    ) {
      if cluster.disks[id].state is :active {
        holdings.push(Holding { disk: specs[id], copies: share })
      } else {
        expect share == 0
      }
    }

    expect_fair(holdings, partitions * scale, copies)
  }
}

test "the shares are fair for every mix of small, middling and large disks" {
  names = ["a1x", "a1y", "a1z", "a2x", "b1x", "b1y", "c1x"]
  copies = each(1..=6)
  for mix in 0..3.pow(names.size) {
    specs = List.filled_by(names.size, i => disk(names[i], [4, 10, 45][mix / 3.pow(i) % 3]))
    disks = Cluster.of(specs).disks
    given = fair_shares(disks, Topology.of(disks), 10, copies)
    expect_fair(
      List.filled_by(specs.size, i => Holding { disk: specs[i], copies: given[i] }),
      10,
      copies,
    )
  }
}
