import ./cluster { Cluster }
import ./fairness { Holding, expect_fair }
import ./helpers { DrawnDisk, alike, specs_of }

type Partitions = Int where 1 <= it <= 24
type Copies = Int where 1 <= it <= 5

test "a first layout is fair and keeps copies apart" (
  drawn: [DrawnDisk],
  n: Partitions,
  k: Copies,
) {
  specs = specs_of(drawn)
  disks = Cluster.of(specs).disks
  if disks.sum(disk => min(Int(disk.capacity), n)) < n * k {
    expect first_layout(disks, n, k) fails :not_enough_room
    return
  }

  layout = first_layout(disks, n, k)
  loads = List.filled_by(disks.size, id => layout.count(homes => homes.has(DiskId(id))))
  expect loads == fair_shares(disks, Topology.of(disks), n, k)
  expect_fair(
    List.filled_by(specs.size, id => Holding { disk: specs[id], copies: loads[id] }),
    n,
    k,
  )
  for homes in layout {
    racks = Set.of(homes.map(home => disks[home].rack))
    expect homes.size == k and Set.of(homes).size == k
    for id, disk in disks {
      expect loads[id] <= disk.capacity
      expect racks.size == k or racks.has(disk.rack) or loads[id] == disk.capacity
    }
  }
}

test "a rack or a machine has a partition again only once it has all the others" (
  drawn: [DrawnDisk],
  n: Partitions,
  k: Copies,
) {
  disks = Cluster.of(specs_of(drawn)).disks
  layout = first_layout(disks, n, k) catch :not_enough_room { return }
  for disk in disks {
    in_rack = layout.map(homes => homes.count(home => disks[home].rack == disk.rack))
    on_machine = layout.map(homes => homes.count(home => disks[home].machine == disk.machine))
    for counts in [in_rack.sorted(), on_machine.sorted()] { expect counts[n - 1] - counts[0] <= 1 }
  }
}

test "a disk shares its partitions with every disk in the other racks" {
  disks = Cluster.of(alike("a1x a2x a3x a4x b1x b2x b3x b4x c1x c2x c3x c4x", 500)).disks
  with_first = first_layout(disks, 400, 3).filter(homes => homes.has(0))
  expect Set.of(with_first.flat_map(homes => copy homes)).size == 1 + 8
}
