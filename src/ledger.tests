import ./cluster { DiskId }
import ./partition { Transfer }

fn on(homes: [DiskId]) -> Partition { Partition.of(homes) else panic("the homes differ") }

expect Ledger.of([on([0, 3])], 3) is none

test "a move takes space at both ends until the old copy is deleted" {
  var ledger = Ledger.of([on([0, 1]), on([1, 2])], 3) else panic("the disks exist")
  expect ledger.used == [1, 2, 1]

  var first = copy ledger.partitions[0]
  ledger.add_disk()
  first.start(Transfer { id: 1, to: 3, replaces: 1 })
  first.confirm()
  ledger.put(0, first)
  expect ledger.used == [1, 2, 1, 1]

  first.forget(1)
  ledger.put(0, first)
  expect ledger.used == [1, 1, 1, 1]
}
