// Judges shares by what they're for, and calls none of the code that works them out.

import ./cluster { DiskSpec }

// A disk that isn't draining, and how many copies it's been given.
pub data Holding { disk: DiskSpec, copies: Int }

// A rack, a machine or a disk.
data Group { copies: Int, capacity: Int, disks: Int = 1 }

// Every copy that fits has a place, and none would be better off on another disk.
pub fn expect_fair(holdings: [Holding], partitions: Int, copies: Int) {
  room = holdings.map(each => min(each.disk.capacity, partitions))
  expect holdings.sum(each => each.copies) == min(partitions * copies, room.sum())

  racks = holdings.map(one => group(holdings, disk => disk.rack == one.disk.rack))
  machines = holdings.map(one => group(holdings, disk => disk.machine == one.disk.machine))
  disks = holdings.map(one => Group { copies: one.copies, capacity: one.disk.capacity })
  for from, giver in holdings {
    expect 0 <= giver.copies <= room[from]
    for to, taker in holdings {
      if from == to or giver.copies == 0 or taker.copies == room[to] { continue }

      // The groups that a copy would leave and enter, with the largest first.
      var crossed = List<(Group, Group)>()
      if giver.disk.rack != taker.disk.rack { crossed.push((racks[from], racks[to])) }
      if giver.disk.machine != taker.disk.machine { crossed.push((machines[from], machines[to])) }
      crossed.push((disks[from], disks[to]))
      expect_no_gain(crossed, partitions)
    }
  }
}

// The copy would have more neighbors, or as many and be no nearer to the capacities' proportions,
// give or take rounding.
fn expect_no_gain(crossed: [(Group, Group)], partitions: Int) {
  neighbors_now = crossed.map(((left, _)) => (left.copies - 1) / partitions)
  neighbors_then = crossed.map(((_, entered)) => entered.copies / partitions)
  expect neighbors_now <= neighbors_then
  if neighbors_now < neighbors_then { return }

  // A group with less than a copy of every partition can use all of its capacity.
  (left, entered) = crossed[0]
  if crossed.size == 1 or max(left.copies, entered.copies) < partitions {
    expect is_as_fair(left, entered, rounding: 1)
  }

  // Any two disks are equally full, wherever they are. Rounding may cost a copy at each level, and
  // may take a group past a whole number of copies by one for each of its disks.
  is_held = crossed.any(((from, to)) => {
    (from.copies - from.disks).floor_div(partitions) < (from.copies - 1) / partitions
      or (to.copies + to.disks - 1) / partitions > to.copies / partitions
  })

  (giver, taker) = crossed[crossed.size - 1]
  expect is_held or is_as_fair(giver, taker, rounding: crossed.size)
}

fn is_as_fair(left: Group, entered: Group, rounding: Int) -> Bool {
  i128(left.copies - rounding) * entered.capacity < i128(entered.copies + rounding) * left.capacity
}

fn group(holdings: [Holding], is_member: fn(DiskSpec) -> Bool) -> Group {
  members = holdings.filter(each => is_member(each.disk))
  Group {
    copies: members.sum(each => each.copies),
    capacity: members.sum(each => each.disk.capacity),
    disks: members.size,
  }
}
