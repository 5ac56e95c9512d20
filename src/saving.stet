// Turns a map into bytes for the controller to keep, and back. They end with a CRC-32C of the rest.

import bytes { Bytes }
import crc
import ../placement { CopyCount, PlacementMap, assemble }
import ./cluster { Cluster, Disk, DiskId, DiskSpec }
import ./partition { Leftover, Partition, Transfer }
import ./problem { Problem }

// Indexes and totals are left out, and worked out again on loading.
data Saved is Bytes {
  copies: CopyCount,
  epoch: Int,
  disks: List<Disk>,
  partitions: List<SavedPartition>,
}

data SavedPartition { homes: List<DiskId>, move: Transfer?, leftovers: List<Leftover> }

// No real map gets this far, and one that claimed to could overflow its epoch.
const last_epoch = 1 << 62

export fn save(map: PlacementMap) -> List<u8> {
  partitions = map.ledger.partitions.map(each => SavedPartition {
    homes: each.homes,
    move: each.move,
    leftovers: each.leftovers,
  })

  seal(Saved { copies: map.copies, epoch: map.epoch, disks: map.cluster.disks, partitions })
}

export fn load(saved: [u8]) -> PlacementMap fails Problem {
  rebuild(unseal(saved) else fail Problem.damaged) else fail Problem.damaged
}

fn seal(saved: Saved) -> List<u8> {
  var out = bytes.encode(saved)
  out.put_le32(crc.crc32c(0, out))
  out
}

fn unseal(sealed: [u8]) -> Saved? {
  checksum = try sealed.le32(sealed.size - 4)
  body = sealed[..sealed.size - 4]
  if crc.crc32c(0, body) != checksum { return none }
  bytes.try_decode<Saved>(body)
}

fn rebuild(saved: Saved) -> PlacementMap? {
  if saved.epoch > last_epoch { return none }

  var cluster = Cluster.new()
  for disk in saved.disks {
    Disk { name, machine, rack, capacity, state } = disk
    id = cluster.add(DiskSpec { name, machine, rack, capacity }) catch _ { return none }
    cluster.set_state(id, state)
  }

  var partitions = List<Partition>()
  for each in saved.partitions {
    partitions.push(try Partition.of(each.homes, each.move, each.leftovers))
  }

  assemble(saved.copies, saved.epoch, cluster, partitions)
}
