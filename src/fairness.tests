// Judges shares by what they're for, and calls none of the code that works them out.

import ./cluster { DiskSpec }

// A disk that isn't draining, and how many copies it's been given.
pub data Holding { disk: DiskSpec, copies: Int }

// A rack, a machine or a disk.
data Group { copies: Int, capacity: Int }

// Every copy that fits has a place, and none would be better off on another disk.
pub fn expect_fair(holdings: [Holding], partitions: Int, copies: Int) {
  room = holdings.map(each => min(each.disk.capacity, partitions))
  expect holdings.sum(each => each.copies) == min(partitions * copies, room.sum())

  racks = holdings.map(one => group(holdings, disk => disk.rack == one.disk.rack))
  machines = holdings.map(one => group(holdings, disk => disk.machine == one.disk.machine))
  disks = holdings.map(one => Group { copies: one.copies, capacity: one.disk.capacity })
  for from, giver in holdings {
    expect 0 <= giver.copies <= room[from]
    for to, taker in holdings {
      if from == to or giver.copies == 0 or taker.copies == room[to] { continue }

      // The groups that a copy would leave and enter, with the largest first.
      var crossed = List<(Group, Group)>()
      if giver.disk.rack != taker.disk.rack { crossed.push((racks[from], racks[to])) }
      if giver.disk.machine != taker.disk.machine { crossed.push((machines[from], machines[to])) }
      crossed.push((disks[from], disks[to]))
      expect_no_gain(crossed, partitions)
    }
  }
}

// The copy would have more neighbors, or as many and be no nearer to the capacities' proportions,
// give or take rounding.
fn expect_no_gain(crossed: [(Group, Group)], partitions: Int) {
  neighbors_now = crossed.map(((left, _)) => (left.copies - 1) / partitions)
  neighbors_then = crossed.map(((_, entered)) => entered.copies / partitions)
  expect neighbors_now <= neighbors_then
  if neighbors_now == neighbors_then {
    (left, entered) = crossed[0]
    expect i128(left.copies - 1) * entered.capacity < i128(entered.copies + 1) * left.capacity
  }
}

fn group(holdings: [Holding], is_member: fn(DiskSpec) -> Bool) -> Group {
  members = holdings.filter(each => is_member(each.disk))
  Group {
    copies: members.sum(each => each.copies),
    capacity: members.sum(each => each.disk.capacity),
  }
}
