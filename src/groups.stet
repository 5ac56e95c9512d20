// The rule for shares: all the disks are equally full, apart from where the range of a machine or a
// rack holds them back. The amounts here are exact, and rounding.stet makes whole copies of them.

import ./apportion { Bid }

// A disk, which has no members, or a machine, a rack or the cluster.
pub data Group { bid: Bid, members: List<Group> = [] }

// An exact amount is a number of copies, times this.
pub const one_copy: i128 = 1 << 62

// A fill is the exact amount that a disk holds for each copy of its capacity.
const full_disk = one_copy

// What the group would hold if its disks were this full, as far as the ranges allow.
fn Group.holds(self, fill: i128) -> i128 {
  wanted = if @members.is_empty() {
    fill * @bid.weight
  } else {
    @members.sum(each => each.holds(fill))
  }

  wanted.clamp(@bid.least * one_copy, @bid.most * one_copy)
}

// What each member holds at the lowest fill that makes up the total.
pub fn Group.exact_amounts(self, total: i128) -> List<i128> {
  var low: i128 = 0, high = full_disk
  while low < high {
    middle = (low + high) >> 1
    if @members.sum(each => each.holds(middle)) < total { low = middle + 1 } else { high = middle }
  }

  @members.map(each => each.holds(low))
}

// The same for each disk.
pub fn Group.exact_shares(self, total: i128) -> List<i128> {
  if @members.is_empty() { return [total] }

  var shares = List<i128>()
  for i, amount in @exact_amounts(total) { shares += @members[i].exact_shares(amount) }
  shares
}
