// Divides a number of copies among nested groups of disks, so that all the disks are equally full,
// apart from where a group's range holds them back.

import ./apportion { Bid, apportion }

// A disk, which has no members, or a machine, a rack or the cluster.
pub data Group { bid: Bid, members: List<Group> = [] }

// One copy, in the units of an exact amount. As a fill, it's all of a disk's capacity.
const whole: i128 = 1 << 62

// Each disk's share, if every group's is divided by its members' capacity. That's only fair while
// all of a member's capacity can be used, since its other disks have to make up for any that can't.
pub fn Group.by_capacity(self, total: Int) -> List<Int> {
  if @members.is_empty() { return [total] }

  var shares = List<Int>()
  for i, amount in @apportioned(total) { shares += @members[i].by_capacity(amount) }
  shares
}

// Each disk's fair share. Saved maps have settled at the shares of `by_capacity`, so those are kept
// wherever they're fair, to the last copy of their rounding.
pub fn Group.divide(self, total: Int) -> List<Int> {
  usual = @by_capacity(total)
  if are_within_one(usual, @exact_shares(total * whole)) { return usual }

  var shares = List<Int>()
  for i, amount in rounded(total, @exact_amounts(total * whole), like: @apportioned(total)) {
    shares += @members[i].divide(amount)
  }

  shares
}

fn Group.apportioned(self, total: Int) -> List<Int> {
  apportion(total, @members.map(member => member.bid))
}

// What the group would hold if its disks were this full, as far as the ranges allow.
fn Group.holds(self, fill: i128) -> i128 {
  wanted = if @members.is_empty() {
    fill * @bid.weight
  } else {
    @members.sum(each => each.holds(fill))
  }

  wanted.clamp(@bid.least * whole, @bid.most * whole)
}

// What each member holds at the lowest fill that makes up the total.
fn Group.exact_amounts(self, total: i128) -> List<i128> {
  var low: i128 = 0, high = whole
  while low < high {
    middle = (low + high) >> 1
    if @members.sum(each => each.holds(middle)) < total { low = middle + 1 } else { high = middle }
  }

  @members.map(each => each.holds(low))
}

// The same for each disk.
fn Group.exact_shares(self, total: i128) -> List<i128> {
  if @members.is_empty() { return [total] }

  var shares = List<i128>()
  for i, amount in @exact_amounts(total) { shares += @members[i].exact_shares(amount) }
  shares
}

fn are_within_one(amounts: [Int], exact: [i128]) -> Bool {
  for i, amount in amounts {
    if (amount * whole - exact[i]).abs() >= whole { return false }
  }

  true
}

// Rounds each amount up or down, so that they make the total. As many as can come out like the
// given ones, and the rest go by their fractions.
fn rounded(total: Int, exact: [i128], like: [Int]) -> List<Int> {
  var amounts = exact.map(each => Int(each / whole))
  order = List
    .filled_by(exact.size, i => i)
    .filter(i => exact[i] % whole > 0)
    .sorted_by(
      i => (Int(like[i] == amounts[i]) - Int(like[i] == amounts[i] + 1), -Int(exact[i] % whole))
    )

  for i in order[..total - amounts.sum()] { amounts[i] += 1 }
  amounts
}
