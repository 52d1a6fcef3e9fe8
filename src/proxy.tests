import ./terms { Lot, Pen, max_price }

// Returns the bids that are made, as buyers and prices, where the ask is 200 and the increment is
// 5. Buyer 0 has the first ceiling, buyer 1 the second, and so on.
fn contest(ceilings: [Price], leader: Int? = none) -> List<(Int, Int)> {
  var round = Round(1, Lot { number: 1, pens: [Pen { number: 1, head: 1 }] }, 200, 5)
  if leader is some(buyer) {
    round.set_opening(195)
    _ = round.accept(Bid { round: 1, buyer, source: :absentee, price: 195 })
  }

  bidders = List.filled_by(ceilings.size, buyer => Bidder { buyer, ceiling: ceilings[buyer] })
  var bids = List<(Int, Int)>()
  for notice in bid_for(bidders, edit round) {
    if notice is :accepted(bid) { bids.push((bid.buyer, bid.price)) }
  }

  bids
}

test "a lone absentee bids just the ask, if they can afford it" {
  expect contest([]).is_empty() and contest([199]).is_empty()
  expect contest([each(200, 900), 199]) == [(0, 200)]
}

test "a leader doesn't bid against themselves" { expect contest([900, 199], leader: 0).is_empty() }

test "the highest ceiling wins, one increment past the next" {
  expect contest([252, 300, 220]) == [(0, 250), (1, 255)]
  expect contest([252, 300], leader: 1) == [(0, 250), (1, 255)]
  expect contest([252, 300], leader: 0) == [(1, 255)]
}

test "a ceiling that's higher by less than an increment still wins" {
  expect contest([250, 251]) == [(0, 245), (1, 250)]
  expect contest([255, 256]) == [(0, 250), (1, 255)]
}

test "a tie goes to the earlier bidder, wherever the increments fall" {
  ceiling: Price = each(205, 210, 215)
  expect contest([ceiling, ceiling]) == [(1, ceiling - 5), (0, ceiling)]
  expect contest([200, 200]) == [(0, 200)]
}

test "among three or more, ties for both first and second place go to the earlier bidder" {
  expect contest([250, 250, 250]) == [(1, 245), (0, 250)]
  expect contest([250, 250, 300, 250]) == [(0, 250), (2, 255)]
  expect contest([220, 250, 250, 250]) == [(2, 245), (1, 250)]
  expect contest([250, 250, 250], leader: each(0, 2)) == [(1, 245), (0, 250)]
  expect contest([250, 250, 250], leader: 1) == [(0, 250)]
  expect contest([200, 200, 200], leader: 0) == [(1, 200)]
}

test "a leader who can afford only the ask loses to a rival who bids it" {
  expect contest([204, 200], leader: 0) == [(1, 200)]
}

test "a leader raises the price only if they could answer a bid at the ask" {
  expect contest([each(199, 200, 204), 300], leader: 0) == [(1, 200)]
  expect contest([204, 300, 202], leader: 0) == [(1, 200)]
  expect contest([205, 300], leader: 0) == [(1, 210)]
  expect contest([205, 206], leader: 0) == [(1, 205)]
}

test "the longest contest takes two bids" {
  expect contest([max_price, max_price]) == [(1, max_price - 8), (0, max_price - 3)]
}
