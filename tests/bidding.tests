import /bidclerk { Clerk }
import /src/terms { Ask, Lot, Pen, max_price }
import ./helpers { ann, asking, bid_of, bob, cy, leader, lot_of, selling }

test "a lot opens at the auctioneer's price" {
  var clerk = Clerk()
  expect clerk.prompt() == :next_lot and clerk.pens_in_ring().is_empty()
  expect clerk.open(lot_of(1, [20]), 200, 5) == [:opened(1)]
  expect clerk.prompt() == :ask(Ask { round: 1, price: 200, leader: none })
  expect clerk.pens_in_ring() == [Pen { number: 11, head: 20 }]
  expect clerk.open(lot_of(2, [20]), 200, 5) fails :ring_busy
}

test "a lot that makes no sense is refused" {
  var clerk = Clerk()
  pen = Pen { number: 7, head: 3 }
  expect clerk.open(lot_of(1, []), 200, 5) fails :no_pens
  expect clerk.open(lot_of(1, [20, each(0, -1)]), 200, 5) fails :empty_pen(12)
  expect clerk.open(Lot { number: 1, pens: [pen, pen] }, 200, 5) fails :repeated_pen(7)
  expect clerk.open(lot_of(1, [20]), 0, 5) fails :bad_price
  expect clerk.open(lot_of(1, [20]), 200, 0) fails :bad_price
  expect clerk.prompt() == :next_lot
}

test "a bid takes the lead, and the last leader is told" {
  var clerk = selling([20])
  hand = bid_of(ann, :ringside, 200)
  expect clerk.bid(1, ann, :ringside, 200) == [:accepted(hand)]
  expect clerk.bid(1, bob, :online, 205) == [:accepted(bid_of(bob, :online, 205)), :outbid(hand)]
  expect asking(clerk) == 210
}

test "a bid that comes a moment late is refused, and not raised" {
  var clerk = selling([20])
  _ = clerk.bid(1, ann, :ringside, 200)
  expect clerk.bid(1, bob, :online, 200) fails :below_ask(205)
  expect clerk.bid(1, bob, :online, 204) fails :below_ask(205)
  expect leader(clerk) == bid_of(ann, :ringside, 200)
}

test "a bid above the ask is taken at its own price" {
  var clerk = selling([20])
  _ = clerk.bid(1, ann, :online, 233)
  expect leader(clerk) == bid_of(ann, :online, 233) and asking(clerk) == 235
}

test "the leader can't bid again, by any channel" {
  var clerk = selling([20])
  _ = clerk.bid(1, ann, :ringside, 200)
  expect clerk.bid(1, ann, each(:ringside, :online), each(200, 205)) fails :already_leading
}

test "a report about another round is refused" {
  var clerk = each(Clerk(), selling([20]))
  expect clerk.bid(2, ann, :online, 200) fails :wrong_round
  expect clerk.set_increment(2, 1) fails :wrong_round
  expect clerk.set_ask(2, 100) fails :wrong_round
}

test "a new increment changes the ask, and not the bids on their way" {
  var clerk = selling([20])
  _ = clerk.bid(1, ann, :ringside, 200)
  _ = clerk.set_increment(1, 10)
  expect clerk.bid(1, bob, :online, 205) fails :below_ask(210)
  _ = clerk.set_increment(1, 1)
  _ = clerk.bid(1, cy, :online, 210)
  expect leader(clerk) == bid_of(cy, :online, 210) and asking(clerk) == 211
  expect clerk.set_increment(1, 0) fails :bad_price
}

test "the opening price can move until somebody bids" {
  var clerk = selling([20])
  _ = clerk.set_ask(1, 180)
  expect asking(clerk) == 180
  _ = clerk.bid(1, ann, :ringside, 180)
  expect clerk.set_ask(1, 170) fails :bid_stands
}

test "the largest prices don't overflow" {
  var clerk = selling([1])
  expect clerk.bid(1, ann, :online, each(0, Int.min_value(), max_price + 1)) fails :bad_price
  _ = clerk.set_increment(1, max_price)
  _ = clerk.bid(1, ann, :online, max_price)
  expect clerk.bid(1, bob, :online, max_price) fails :below_ask(200 + max_price)
  _ = clerk.set_increment(1, max_price)
  expect clerk.bid(1, bob, :online, max_price) fails :below_ask(2 * max_price)
}
