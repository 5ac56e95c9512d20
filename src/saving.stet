// Turns a map into bytes for the controller to keep, and back. They end with a CRC-32C of the rest.

import bytes { Bytes }
import crc
import ../placement { CopyCount, PlacementMap, assemble }
import ./cluster { Cluster, Disk, DiskId }
import ./partition { Lag, Leftover, Partition, Transfer }
import ./problem { Problem }
import ./rules { is_same_map }

// Indexes and totals are left out, and worked out again on loading.
data Saved is Bytes {
  copies: CopyCount,
  epoch: Int,
  disks: List<Disk>,
  partitions: List<SavedPartition>,
  // This is by partition, or empty if nothing is behind, so that it usually costs nothing.
  behind: List<List<Lag>> = [],
}

data SavedPartition { homes: List<DiskId>, move: Transfer?, leftovers: List<Leftover> }

// No real map gets this far, and one that claimed to could overflow its epoch.
const last_epoch = 1 << 62

export fn save(map: PlacementMap) -> List<u8> {
  partitions = map.ledger.partitions.map(each => SavedPartition {
    homes: each.homes,
    move: each.move,
    leftovers: each.leftovers,
  })

  is_any_behind = map.ledger.partitions.any(each => not each.behind.is_empty())
  behind: List<List<Lag>> = if is_any_behind {
    map.ledger.partitions.map(each => each.behind)
  } else {
    []
  }

  seal(Saved { copies: map.copies, epoch: map.epoch, disks: map.cluster.disks, partitions, behind })
}

export fn load(saved: [u8]) -> PlacementMap fails Problem {
  rebuild(unseal(saved) else fail Problem.damaged) else fail Problem.damaged
}

// Nothing calls this. It's here to claim that a saved map is never refused, and loads as it was.
pub fn save_and_load(map: PlacementMap) -> PlacementMap fails Problem {
  claim if map.epoch <= 1 << 62 { succeeds and is_same_map(result, map) }

  load(save(map))
}

fn seal(saved: Saved) -> List<u8> {
  claim is_sealed(result, saved)

  var out = bytes.encode(saved)
  out.put_le32(crc.crc32c(0, out))
  out
}

fn unseal(sealed: [u8]) -> Saved? {
  claim every saved: Saved {
    if is_sealed(sealed, saved) { result == saved }
  }

  checksum = try sealed.le32(sealed.size - 4)
  body = sealed[..sealed.size - 4]
  if crc.crc32c(0, body) != checksum { return none }
  bytes.try_decode<Saved>(body)
}

spec fn is_sealed(sealed: [u8], saved: Saved) -> Bool {
  sealed.size >= 4
    and bytes.spells(sealed[..sealed.size - 4], saved)
    and little_endian(sealed[sealed.size - 4..]) == crc.crc32c_of(0, sealed[..sealed.size - 4])
}

spec fn records(saved: Saved, map: PlacementMap) -> Bool {
  saved.copies == map.copies
    and saved.epoch == map.epoch
    and saved.disks == map.cluster.disks
    and saved.partitions.size == map.ledger.partitions.size
    and (saved.behind.is_empty()
      or (saved.behind.size == saved.partitions.size
        and any lags in saved.behind { not lags.is_empty() }))
    and every index, partition in map.ledger.partitions {
      each = saved.partitions[index]
      each.homes == partition.homes
        and each.move == partition.move
        and each.leftovers == partition.leftovers
        and if saved.behind.is_empty() {
          partition.behind.is_empty()
        } else {
          saved.behind.get(index) == partition.behind
        }
    }
}

fn rebuild(saved: Saved) -> PlacementMap? {
  claim every map: PlacementMap {
    if records(saved, map) and map.epoch <= last_epoch {
      result is some(loaded) and is_same_map(loaded, map)
    }
  }

  if saved.epoch > last_epoch { return none }
  if not saved.behind.is_empty() {
    if saved.behind.size != saved.partitions.size { return none }
    if saved.behind.all(lags => lags.is_empty()) { return none }
  }

  cluster = try Cluster.rebuild(saved.disks)
  var partitions = List<Partition>()
  for at, each in saved.partitions {
    invariant every map: PlacementMap {
      if records(saved, map) { partitions == map.ledger.partitions[..at] }
    }

    behind: [Lag] = if saved.behind.is_empty() { [] } else { saved.behind[at] }
    partitions.push(try Partition.of(each.homes, each.move, each.leftovers, behind))
  }

  assemble(saved.copies, saved.epoch, cluster, partitions)
}
