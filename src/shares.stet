// Works out how many copies each disk should hold.
//
// Shares follow capacity, but keeping copies apart comes first. So a rack's share only goes past
// one copy of every partition once every other rack has that much or is full, and likewise for a
// second copy, and for the machines in a rack. This file gives each rack and machine that range,
// groups.stet fills all the disks equally within the ranges, and rounding.stet makes whole copies.

import ./apportion { Bid }
import ./cluster { Disk }
import ./groups { Group }
import ./rounding { made_fair, older_shares }
import ./topology { Topology }

// What a disk or a machine offers. `usable` is less than `weight` where a disk could hold more than
// one copy of every partition.
data Offer { weight: Size, usable: Size }

// Returns a share for each disk. They add up to all the copies, or to as many as there's room for.
pub fn fair_shares(disks: [Disk], topology: Topology, partitions: Size, copies: Size) -> List<Int> {
  cluster = grouped(disks, topology, partitions, copies)
  older = older_shares(cluster, cluster.bid.most)

  // This is only a shortcut. Usually no machine has a copy of every partition, so none is held
  // back, and the older shares are known to be fair without working out the exact ones.
  shares = by_disk(older, topology)
  if topology.machine_disks.all(ids => ids.sum(id => shares[id]) < partitions) { return shares }

  by_disk(made_fair(cluster, older), topology)
}

// The cluster with its racks, machines and disks, and the range of each. Its own `most` is all the
// copies that there's room for.
fn grouped(disks: [Disk], topology: Topology, partitions: Size, copies: Size) -> Group {
  offers = disks.map(disk => {
    weight = if disk.state is :active { Int(disk.capacity) } else { 0 }
    Offer { weight, usable: min(weight, partitions) }
  })

  machines = topology.machine_disks.map(ids => combined(ids.map(id => offers[id])))
  racks = topology.rack_machines.map(members => members.map(machine => machines[machine]))
  total = min(partitions * copies, combined(offers).usable)

  var cluster = Group { bid: Bid { weight: combined(offers).weight, least: 0, most: total } }
  for rack, rack_bid in rack_bids(total, racks, partitions) {
    var members = List<Group>()
    for i, bid in machine_bids(rack_bid.most, racks[rack], partitions) {
      ids = topology.machine_disks[topology.rack_machines[rack][i]]
      members.push(Group { bid, members: ids.map(id => Group { bid: offers[id].bid() }) })
    }

    cluster.members.push(Group { bid: rack_bid, members })
  }

  cluster
}

// Takes shares that go rack by rack and machine by machine, and puts them in the order of the
// disks.
fn by_disk(nested: [Int], topology: Topology) -> List<Int> {
  var shares = List.filled(topology.spots.size, 0), at = 0
  for machines in topology.rack_machines {
    for machine in machines {
      for id in topology.machine_disks[machine] {
        shares[id] = nested[at]
        at += 1
      }
    }
  }

  shares
}

fn Offer.bid(self) -> Bid { Bid { weight: @weight, least: 0, most: @usable } }

fn combined(offers: [Offer]) -> Offer {
  Offer { weight: offers.sum(offer => offer.weight), usable: offers.sum(offer => offer.usable) }
}

// Allows one more copy of a partition per machine, and failing that per rack, until the total fits.
fn rack_bids(total: Int, racks: [List<Offer>], partitions: Size) -> List<Bid> {
  var bids = racks.map(machines => Bid { weight: combined(machines).weight, least: 0, most: 0 })
  var per_rack = 1, per_machine = 1
  while bids.sum(bid => bid.most) < total {
    for rack, machines in racks {
      on_machines = machines.sum(machine => min(machine.usable, per_machine * partitions))
      bids[rack] = raised(bids[rack], min(on_machines, per_rack * partitions))
    }

    if per_machine < per_rack {
      per_machine += 1
    } else {
      (per_rack, per_machine) = (per_rack + 1, 1)
    }
  }

  bids
}

// Allows one more copy of a partition per machine, until the most that their rack may get fits. Any
// less that it may get still needs all that was allowed before.
fn machine_bids(total: Int, offers: [Offer], partitions: Size) -> List<Bid> {
  var bids = offers.map(offer => Bid { weight: offer.weight, least: 0, most: 0 })
  var per_machine = 1
  while bids.sum(bid => bid.most) < total {
    for i, offer in offers {
      bids[i] = raised(bids[i], min(offer.usable, per_machine * partitions))
    }

    per_machine += 1
  }

  bids
}

// What was allowed before wasn't enough, so all of it has to be used.
fn raised(bid: Bid, most: Size) -> Bid { Bid { ..bid, least: bid.most, most: max(bid.most, most) } }
