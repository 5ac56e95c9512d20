fn bid(weight: Size, least: Size = 0, most: Size = 1000) -> Bid { Bid { weight, least, most } }

expect apportion(60, [bid(1), bid(2), bid(3)]) == [10, 20, 30]
expect apportion(10, [bid(1), bid(1), bid(1)]) == [4, 3, 3]
expect apportion(60, [bid(1), bid(2), bid(3, most: 15)]) == [15, 30, 15]
expect apportion(60, [bid(1, least: 35), bid(2), bid(3, most: 20)]) == [35, 10, 15]
expect apportion(0, []) == []

test "large weights and totals don't overflow" {
  large = bid(1 << 55, most: 1 << 50)
  expect apportion(1 << 40, [large, large]) == [1 << 39, 1 << 39]
}

test "the amounts add up, and one could not fairly be passed on" (drawn: [(u8, u8, u8)], n: u16) {
  bids = drawn.map(((weight, least, more)) => bid(Int(weight) + 1, least, Int(least) + more))
  least = bids.sum(each => each.least)
  total = least + n % (bids.sum(each => each.most) - least + 1)
  amounts = apportion(total, bids)

  expect amounts.sum() == total
  for i, giver in bids {
    expect giver.least <= amounts[i] <= giver.most
    for j, taker in bids {
      if amounts[i] > giver.least and amounts[j] < taker.most {
        expect (amounts[i] - 1) * taker.weight < (amounts[j] + 1) * giver.weight
      }
    }
  }
}
