// Works out how many copies each disk should hold.
//
// Shares follow capacity, but keeping copies apart comes first. So a rack's share only goes past
// one copy of every partition once every other rack has that much or is full, and likewise for a
// second copy, and for the machines in a rack.

import ./apportion { Bid, apportion }
import ./cluster { Disk }
import ./topology { Topology }

// What a disk or a machine offers. `usable` is less than `weight` where a disk could hold more than
// one copy of every partition.
data Offer { weight: Size, usable: Size }

// Returns a share for each disk. They add up to all the copies, or to as many as there's room for.
pub fn fair_shares(disks: [Disk], topology: Topology, partitions: Size, copies: Size) -> List<Int> {
  offers = disks.map(disk => {
    weight = if disk.state is :active { Int(disk.capacity) } else { 0 }
    Offer { weight, usable: min(weight, partitions) }
  })

  machines = topology.machine_disks.map(ids => combined(ids.map(id => offers[id])))
  racks = topology.rack_machines.map(members => members.map(machine => machines[machine]))
  total = min(partitions * copies, combined(offers).usable)

  var shares = List.filled(disks.size, 0)
  for rack, rack_share in among_racks(total, racks, partitions) {
    for i, machine_share in among_peers(rack_share, racks[rack], partitions) {
      ids = topology.machine_disks[topology.rack_machines[rack][i]]
      for j, share in among_peers(machine_share, ids.map(id => offers[id]), partitions) {
        shares[ids[j]] = share
      }
    }
  }

  shares
}

fn combined(offers: [Offer]) -> Offer {
  Offer { weight: offers.sum(offer => offer.weight), usable: offers.sum(offer => offer.usable) }
}

// Allows one more copy of a partition per machine, and failing that per rack, until the total fits.
fn among_racks(total: Int, racks: [List<Offer>], partitions: Size) -> List<Int> {
  var bids = racks.map(machines => Bid { weight: combined(machines).weight, least: 0, most: 0 })
  var per_rack = 1, per_machine = 1
  while bids.sum(bid => bid.most) < total {
    for rack, machines in racks {
      on_machines = machines.sum(machine => min(machine.usable, per_machine * partitions))
      bids[rack] = raised(bids[rack], min(on_machines, per_rack * partitions))
    }

    if per_machine < per_rack {
      per_machine += 1
    } else {
      (per_rack, per_machine) = (per_rack + 1, 1)
    }
  }

  apportion(total, bids)
}

// Divides a rack's share among its machines, or a machine's among its disks.
fn among_peers(total: Int, offers: [Offer], partitions: Size) -> List<Int> {
  var bids = offers.map(offer => Bid { weight: offer.weight, least: 0, most: 0 })
  var per_peer = 1
  while bids.sum(bid => bid.most) < total {
    for i, offer in offers {
      bids[i] = raised(bids[i], min(offer.usable, per_peer * partitions))
    }

    per_peer += 1
  }

  apportion(total, bids)
}

// What was allowed before wasn't enough, so all of it has to be used.
fn raised(bid: Bid, most: Size) -> Bid { Bid { ..bid, least: bid.most, most: max(bid.most, most) } }
