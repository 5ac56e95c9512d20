// Gives the partitions of a new map their first homes. They have no data yet, so nothing is copied.

import random
import ./cluster { Disk, DiskId }
import ./problem { Problem }
import ./shares { fair_shares }
import ./topology { Topology }

// Returns each partition's homes. Every disk gets exactly its fair share.
pub fn first_layout(disks: [Disk], partitions: Size, copies: Size) -> List<List<DiskId>>
    fails Problem {
  topology = Topology.of(disks)
  shares = fair_shares(disks, topology, partitions, copies)
  if shares.sum() < partitions * copies { fail Problem.not_enough_room }

  var layout = deal(topology, shares, partitions)
  scatter(edit layout, topology, copies)
  layout
}

// Deals the shares out like cards, rack by rack and machine by machine. A rack, a machine or a disk
// only meets a partition again after it has met all the others.
fn deal(topology: Topology, shares: [Int], partitions: Size) -> List<List<DiskId>> {
  var layout = List.filled(partitions, List<DiskId>()), dealt = 0
  for machines in topology.rack_machines {
    for disk in machines.flat_map(machine => copy topology.machine_disks[machine]) {
      for _ in 0..shares[disk] {
        layout[dealt % partitions].push(disk)
        dealt += 1
      }
    }
  }

  layout
}

// After the deal, a disk has the same few partners for all of its partitions, and they alone would
// have to restore it. Swapping homes at random mixes them, and leaves each disk's load as it was.
fn scatter(edit layout: List<List<DiskId>>, topology: Topology, copies: Size) {
  var rng = random.new(1)
  for nth in 0..copies {
    for i in 1..layout.size {
      j = rng.below(i + 1)
      (mine, theirs) = (layout[i][nth], layout[j][nth])
      if can_swap(topology, layout[i], mine, theirs)
          and can_swap(topology, layout[j], theirs, mine) {
        layout[i][nth] = theirs
        layout[j][nth] = mine
      }
    }
  }
}

fn can_swap(topology: Topology, homes: [DiskId], from: DiskId, to: DiskId) -> Bool {
  not homes.has(to) and topology.crowding(to, homes, from) == topology.crowding(from, homes, from)
}
