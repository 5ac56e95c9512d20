// Divides a whole number in proportion to weights, within a range for each part.

pub data Bid { weight: Size, least: Size, most: Size }
  where least <= most and (weight > 0 or least == most)

// Each amount is within 1 of its exact proportion, unless its range holds it back. The total has to
// be one that the ranges allow.
pub fn apportion(total: Int, bids: [Bid]) -> List<Int> {
  require bids.sum(bid => bid.least) <= total <= bids.sum(bid => bid.most)

  var amounts = bids.map(bid => Int(bid.least))
  var open = List.filled_by(bids.size, i => i).filter(i => bids[i].least < bids[i].most)
  var left = total - amounts.sum() + open.sum(i => amounts[i])

  // The amounts in this loop are multiplied by `weight`, to keep them whole.
  while not open.is_empty() {
    weight = i128(open.sum(i => bids[i].weight))
    exact = bids.map(bid => i128(left) * bid.weight)
    excess = open.sum(i => max(exact[i] - bids[i].most * weight, 0))
    shortfall = open.sum(i => max(bids[i].least * weight - exact[i], 0))
    if excess == 0 and shortfall == 0 {
      for i in open { amounts[i] = Int(exact[i] / weight) }
      open.sort_by(i => -Int(exact[i] % weight))
      for i in open[..left - open.sum(each => amounts[each])] { amounts[i] += 1 }
      break
    }

    // Only the side that's further out is sure to stay at its bounds once the rest is shared again.
    var still_open = List<Int>()
    for i in open {
      if excess >= shortfall and exact[i] > bids[i].most * weight {
        amounts[i] = bids[i].most
        left -= bids[i].most
      } else if excess < shortfall and exact[i] < bids[i].least * weight {
        left -= bids[i].least
      } else {
        still_open.push(i)
      }
    }

    open = still_open
  }

  amounts
}
