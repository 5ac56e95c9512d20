// A partition on disks 1 and 2, whose copy on 1 is moving to 3.
fn moving() -> Partition {
  var partition = Partition.of([1, 2]) else panic("the homes differ")
  partition.start(Transfer { id: 7, to: 3, replaces: 1 })
  partition
}

expect Partition.of([1, 2, 1]) is none

test "the old copy is a home until the new one is confirmed" {
  var partition = moving()
  expect partition.homes == [1, 2] and partition.leftovers == []
  partition.confirm()
  replaced = Leftover { id: 7, disk: 1, was_complete: true }
  expect partition == Partition { homes: [2, 3], leftovers: [replaced] }
}

test "a canceled move leaves its unfinished copy behind" {
  var partition = moving()
  partition.cancel()
  expect partition == Partition { homes: [1, 2], leftovers: [Leftover { id: 7, disk: 3 }] }
  partition.forget(3)
  expect partition == Partition { homes: [1, 2] }
}

test "a move goes on without its source" {
  var partition = moving()
  partition.forget(1)
  partition.confirm()
  expect partition == Partition { homes: [2, 3] }
}

test "a move ends with its destination" {
  var partition = moving()
  partition.forget(3)
  expect partition == Partition { homes: [1, 2] }
}
