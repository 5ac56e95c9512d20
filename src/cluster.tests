fn disk(name: Str, machine: Str = "m1", rack: Str = "r1", capacity: Int = 10) -> DiskSpec {
  DiskSpec { name, machine, rack, capacity }
}

test "a disk is found by its name" {
  cluster = Cluster.of([disk("a"), disk("b")])
  expect cluster.id_of("b") == 1
  expect cluster.id_of("c") fails :unknown_disk
}

test "a bad description is refused" {
  var cluster = Cluster.of([disk("a")])
  expect cluster.add(disk("a")) fails :duplicate_disk
  expect cluster.add(each(disk(" "), disk("b", machine: ""), disk("b", rack: ""))) fails :blank_name
  expect cluster.add(disk("b", capacity: each(-1, 0, 1 << 32))) fails :bad_capacity
  expect cluster.add(disk("b", rack: "r2")) fails :machine_in_another_rack
  expect cluster.disks.size == 1
}

test "the name of a disk that's gone can be used again, but not its id" {
  var cluster = Cluster.of([disk("a")])
  cluster.set_state(0, :gone)
  expect cluster.id_of("a") fails :unknown_disk
  expect cluster.add(disk("a")) == 1
}

test "a machine can change racks once its last disk is gone" {
  var cluster = Cluster.of([disk("a"), disk("b")])
  cluster.set_state(0, :gone)
  expect cluster.add(disk("c", rack: "r2")) fails :machine_in_another_rack
  cluster.set_state(1, :gone)
  expect cluster.add(disk("c", rack: "r2")) == 2
}
