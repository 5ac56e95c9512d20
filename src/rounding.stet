// Rounds the exact shares of groups.stet to whole copies. Any rounding would be fair, but saved
// maps have settled at the shares that older versions gave, and a different share moves data. So
// all that's said here of older shares is only there to keep those maps from moving.

import ./apportion { apportion }
import ./groups { Group, one_copy }

// Each disk's share as older versions gave it, with every group's divided by its members' capacity.
// That's only fair while all of a member's capacity can be used, since its other disks have to make
// up for any that can't.
pub fn older_shares(group: Group, total: Int) -> List<Int> {
  if group.members.is_empty() { return [total] }

  var shares = List<Int>()
  for i, amount in older_amounts(group, total) { shares += older_shares(group.members[i], amount) }
  shares
}

// The same for each member.
fn older_amounts(group: Group, total: Int) -> List<Int> {
  apportion(total, group.members.map(member => member.bid))
}

// Each disk's fair share, given the group's older shares. If those are fair, they're kept whole.
pub fn made_fair(group: Group, take older: List<Int>) -> List<Int> {
  total = older.sum()
  if are_within_one(older, group.exact_shares(total * one_copy)) { return older }

  exact = group.exact_amounts(total * one_copy)
  var shares = List<Int>()
  for i, amount in rounded(total, exact, older_amounts(group, total)) {
    member = group.members[i]
    shares += made_fair(member, older_shares(member, amount))
  }

  shares
}

fn are_within_one(amounts: [Int], exact: [i128]) -> Bool {
  for i, amount in amounts {
    if (amount * one_copy - exact[i]).abs() >= one_copy { return false }
  }

  true
}

// Which way an amount has to be rounded to stay as it was. Those that are first go up first.
type Leaning = up | neither | down

fn leaning(rounded_down: Int, older: Int) -> Leaning {
  if older == rounded_down + 1 { :up } else if older == rounded_down { :down } else { :neither }
}

// Rounds each amount up or down, so that they make the total. As many as can stay as they were, and
// among those that lean alike, the largest fractions go up.
fn rounded(total: Int, exact: [i128], older: [Int]) -> List<Int> {
  var amounts = exact.map(each => Int(each / one_copy))
  fractions = exact.map(each => Int(each % one_copy))
  first_to_go_up = List
    .filled_by(exact.size, i => i)
    .filter(i => fractions[i] > 0)
    .sorted_by(i => (Int(leaning(amounts[i], older[i])), -fractions[i]))

  for i in first_to_go_up[..total - amounts.sum()] { amounts[i] += 1 }
  amounts
}
