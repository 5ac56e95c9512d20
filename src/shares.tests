import ./cluster { Cluster, DiskSpec }
import ./helpers { alike, disk }

fn shares_in(cluster: Cluster, copies: Size) -> List<Int> {
  fair_shares(cluster.disks, Topology.of(cluster.disks), 100, copies)
}

// Every test has 100 partitions.
fn shares(specs: [DiskSpec], copies: Size) -> List<Int> { shares_in(Cluster.of(specs), copies) }

test "shares follow capacity" {
  specs = [disk("a1x", 100), disk("a1y", 200), disk("b1x", 300), disk("c1x", 400)]
  expect shares(specs, 2) == [20, 40, 60, 80]
}

test "a large rack gets only one copy of each partition" {
  specs = alike("a1x a2x", 900) + [disk("b1x", 100), disk("c1x", 300)]
  expect shares(specs, 2) == [50, 50, 25, 75]
}

test "a large rack takes what the others have no room for" {
  expect shares(alike("a1x a2x", 900) + alike("b1x c1x", 30), 2) == [70, 70, 30, 30]
}

test "with more copies than racks, even a small rack gets one of each partition" {
  specs = alike("a1x a2x b1x b2x", 900) + alike("c1x c2x", 60)
  expect shares(specs, 4) == [75, 75, 75, 75, 50, 50]
}

test "a second copy goes to the rack that has a second machine" {
  expect shares(alike("a1x a1y", 900) + alike("b1x b2x", 100), 3) == [50, 50, 100, 100]
}

test "a large machine gets only one copy of each partition" {
  expect shares(alike("a1x a1y", 900) + alike("a2x a3x", 100), 2) == [50, 50, 50, 50]
}

test "a disk that's draining or gone has no share" {
  var cluster = Cluster.of(alike("a1x b1x c1x", 500))
  cluster.set_state(1, each(:draining, :gone))
  expect shares_in(cluster, 2) == [100, 0, 100]
}

test "without enough room, each disk's share is all that it can use" {
  expect shares([disk("a1x", 500), disk("b1x", 20)], 3) == [100, 20]
  expect shares([], 3) == []
}
