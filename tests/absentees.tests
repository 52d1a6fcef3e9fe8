import /bidclerk { Clerk }
import ./helpers {
  ann, asking, bid_of, bob, costs, cy, leader, lot_of, order_of, pen_numbers, sales, selling,
  weighed_lot, win,
}

test "the clerk answers each bid until the absentee's price is passed" {
  var clerk = Clerk()
  expect clerk.leave_order(order_of(ann, 50, [(11, 214)])).is_empty()
  expect clerk.open(lot_of(1, [20]), 200, 5) == [:opened(1), :accepted(bid_of(ann, :absentee, 200))]
  expect clerk.bid(1, bob, :ringside, 205) == [
    :accepted(bid_of(bob, :ringside, 205)),
    :outbid(bid_of(ann, :absentee, 200)),
    :accepted(bid_of(ann, :absentee, 210)),
    :outbid(bid_of(bob, :ringside, 205)),
  ]
  _ = clerk.bid(1, bob, :ringside, 215)
  expect leader(clerk) == bid_of(bob, :ringside, 215)
}

test "a lower ask or a smaller increment lets an absentee in" {
  var clerk = selling([20])
  expect clerk.leave_order(order_of(ann, 50, [(11, 197)])).is_empty()
  expect clerk.set_ask(1, 190) == [:accepted(bid_of(ann, :absentee, 190))]
  _ = clerk.bid(1, bob, :online, 195)
  _ = clerk.set_increment(1, 2)
  expect leader(clerk) == bid_of(ann, :absentee, 197)
  expect clerk.set_increment(1, 1).is_empty()
}

test "an absentee who turns up isn't bid against by their own order" {
  var clerk = selling([20])
  _ = clerk.bid(1, ann, :ringside, 200)
  expect clerk.leave_order(order_of(ann, 50, [(11, 300)])).is_empty()
  _ = clerk.bid(1, bob, :online, 205)
  expect leader(clerk) == bid_of(ann, :absentee, 210)
  expect clerk.bid(1, ann, :online, 215) fails :already_leading
}

test "the clerk bids only for a pen that fits the head count that's left" {
  var clerk = selling([30])
  _ = clerk.leave_order(order_of(ann, 50, [(11, 300), (21, 300), (31, 300)]))
  _ = clerk.hammer(1, 200)
  expect clerk.allowance(ann) == 20 and clerk.allowance(bob) is none
  expect clerk.open(lot_of(2, [21]), 200, 5) == [:opened(2)]
  _ = clerk.pass(2)
  _ = clerk.open(lot_of(3, [20]), 200, 5)
  _ = clerk.hammer(3, 200)
  expect sales(clerk) == [(11, ann, 200), (31, ann, 200)] and clerk.allowance(ann) == 0
}

test "the price for a pen that doesn't fit isn't used for one that does" {
  var clerk = selling([60, 20])
  _ = clerk.leave_order(order_of(ann, 50, [(11, 300), (12, 205)]))
  _ = clerk.bid(1, bob, :ringside, 205)
  expect leader(clerk) == bid_of(bob, :ringside, 205)
}

test "an absentee who wins takes the pens that they prefer, within their price and head count" {
  var clerk = selling([20, 30, 40, 10])
  _ = clerk.bid(1, bob, :ringside, 220)
  _ = clerk.leave_order(order_of(ann, 50, [(14, 224), (12, 225), (13, 300), (11, 300)]))
  expect clerk.hammer(1, 225) is [:sold(_), :sold(_), :offered(offer)] and offer.buyer == bob
  expect sales(clerk) == [(12, ann, 225), (11, ann, 225)] and pen_numbers(clerk) == [13, 14]
}

test "an absentee who's runner-up takes the rest only if the winner's price is within theirs" {
  price = each(205, 206)
  var clerk = selling([20, 30])
  _ = clerk.leave_order(order_of(ann, 50, [(12, 205)]))
  win(edit clerk, bob, price)
  _ = clerk.choose(1, bob, [11])
  if price == 205 {
    expect sales(clerk) == [(11, bob, 205), (12, ann, 205)]
  } else {
    expect sales(clerk) == [(11, bob, 206)] and leader(clerk) == bid_of(ann, :absentee, 200, 2)
  }
}

test "of three equal orders, the oldest wins and the next oldest is runner-up" {
  buyers = each([ann, bob, cy], [cy, bob, ann], [bob, cy, ann])
  var clerk = Clerk()
  for buyer in buyers {
    _ = clerk.leave_order(order_of(buyer, 40, [(11, 25_000), (12, 25_000)]))
  }

  _ = clerk.open(lot_of(1, [40, 40]), 24_000, 100)
  _ = clerk.hammer(1, 25_000)
  expect sales(clerk) == [(11, buyers[0], 25_000), (12, buyers[1], 25_000)]
}

test "an order that comes after the hammer waits for the next round" {
  var clerk = selling([20, 30])
  win(edit clerk, bob, 200)
  expect clerk.leave_order(order_of(ann, 50, [(11, 300), (12, 300)])).is_empty()
  _ = clerk.choose(1, bob, [11])
  expect leader(clerk) == bid_of(ann, :absentee, 200, 2)
}

test "what a buyer takes in person counts toward their order, however much it is" {
  // They're sold by weight, since nobody could pay for so many by the head.
  var clerk = Clerk(), lot = weighed_lot(1, [500, 500, 500], head: Int.max_value())
  lot.pens[2].head = 1
  _ = clerk.open(lot, 200, 5)
  _ = clerk.leave_order(order_of(ann, 50, [(13, 200)]))
  _ = clerk.bid(1, cy, :ringside, 205)
  win(edit clerk, ann, 400)
  _ = clerk.choose(1, ann, [11, 12])
  expect clerk.choose(1, cy, []) == [:opened(2)]
  expect clerk.allowance(ann) == 0 and asking(clerk) == 200
}

test "an order that makes no sense is refused" {
  var clerk = Clerk()
  expect clerk.leave_order(order_of(ann, each(0, -1), [(11, 200)])) fails :bad_head_count
  expect clerk.leave_order(order_of(ann, 50, [])) fails :no_pens
  expect clerk.leave_order(order_of(ann, 50, [(11, 0)])) fails :bad_price
  expect clerk.leave_order(order_of(ann, 50, [(11, 200), (11, 210)])) fails :repeated_pen(11)
  expect clerk.allowance(ann) is none
}

test "an order follows a pen's number onto other cattle" {
  var clerk = Clerk()
  _ = clerk.leave_order(order_of(ann, 50, [(11, 30_000)]))
  expect clerk.open(weighed_lot(1, [20_000]), 31_000, 100) == [:opened(1)]
  _ = clerk.pass(1)
  expect clerk.open(weighed_lot(9, [7_000], first_pen: 11, head: 5), 12_000, 100)
    == [:opened(2), :accepted(bid_of(ann, :absentee, 12_000, 2))]
  _ = clerk.hammer(2, 12_000)
  expect sales(clerk) == [(11, ann, 12_000)] and costs(clerk) == [840_000]
  expect clerk.allowance(ann) == 45
}

test "an absentee who wins in person chooses for themselves, and the clerk then bids for the rest" {
  var clerk = Clerk()
  _ = clerk.leave_order(order_of(ann, 100, [(11, 30_000), (12, 30_000)]))
  _ = clerk.open(weighed_lot(1, [20_000, 20_000]), 25_000, 100)
  expect leader(clerk) == bid_of(ann, :absentee, 25_000)
  _ = clerk.bid(1, bob, :ringside, 31_000)
  _ = clerk.bid(1, ann, :ringside, 31_100)
  expect clerk.hammer(1, 31_100) is [:offered(offer)] and offer.buyer == ann
  _ = clerk.choose(1, ann, [12])
  expect sales(clerk) == [(12, ann, 31_100)] and costs(clerk) == [6_220_000]
  expect clerk.choose(1, bob, []) == [:opened(2), :accepted(bid_of(ann, :absentee, 25_000, 2))]
  expect clerk.allowance(ann) == 60
}
