import /bidclerk { Clerk }
import ./helpers {
  ann, asking, bid_of, bob, costs, cy, dee, leader, order_of, pen_numbers, sales, selling_by_weight,
  weighed_lot,
}

test "one cent over the ask doesn't shut out an absentee who'd pay the next increment" {
  var clerk = Clerk()
  _ = clerk.leave_order(order_of(cy, 40, [(11, 25_100)]))
  _ = clerk.open(weighed_lot(1, [20_000]), 24_900, 100)
  expect clerk.bid(1, bob, :online, 25_001) == [
    :accepted(bid_of(bob, :online, 25_001)),
    :outbid(bid_of(cy, :absentee, 24_900)),
    :accepted(bid_of(cy, :absentee, 25_100)),
    :outbid(bid_of(bob, :online, 25_001)),
  ]
  expect asking(clerk) == 25_200
  _ = clerk.hammer(1, 25_100)
  expect sales(clerk) == [(11, cy, 25_100)] and costs(clerk) == [5_020_000]
}

test "the next ask is a whole number of increments from the one that a bid met" {
  var clerk = selling_by_weight([20_000])
  _ = clerk.bid(1, ann, :ringside, 25_250)
  expect asking(clerk) == 25_300
  expect clerk.bid(1, bob, :online, 25_299) fails :below_ask(25_300)
  _ = clerk.bid(1, bob, :online, 25_399)
  expect asking(clerk) == 25_400
  _ = clerk.set_increment(1, 50)
  expect asking(clerk) == 25_449
  _ = clerk.hammer(1, 25_399)
  expect costs(clerk) == [5_079_800]
}

test "naming even the same increment counts from the leading bid, and later asks follow that" {
  var clerk = selling_by_weight([20_000])
  _ = clerk.bid(1, ann, :ringside, 25_030)
  _ = clerk.set_increment(1, 100)
  expect asking(clerk) == 25_130
  _ = clerk.bid(1, bob, :online, 25_200)
  expect asking(clerk) == 25_230
  _ = clerk.bid(1, ann, :ringside, 25_430)
  expect asking(clerk) == 25_530
}

test "absentees contest from the ask, and not from a bid between increments" {
  var clerk = selling_by_weight([20_000])
  _ = clerk.bid(1, cy, :ringside, 25_001)
  _ = clerk.leave_order(order_of(cy, 40, [(11, 25_200)]))

  // Cy could answer 25,100 with 25,200, so it takes 25,300 to beat him.
  _ = clerk.leave_order(order_of(dee, 40, [(11, 30_000)]))
  expect leader(clerk) == bid_of(dee, :absentee, 25_300)
}

test "the runner-up is offered a price between increments, and the next round keeps the increment" {
  var clerk = selling_by_weight([20_000, 20_000])
  _ = clerk.bid(1, ann, :ringside, 25_030)
  _ = clerk.set_increment(1, 50)
  expect asking(clerk) == 25_080
  _ = clerk.bid(1, bob, :online, 25_095)
  expect asking(clerk) == 25_130
  _ = clerk.hammer(1, 25_095)
  expect clerk.choose(1, bob, [11]) is [:sold(sale), :offered(offer)]
    and (sale.cost, offer.buyer, offer.price) == (5_019_000, ann, 25_095)
  expect pen_numbers(clerk) == [12]

  expect clerk.choose(1, ann, []) == [:opened(2)] and asking(clerk) == 25_000
  _ = clerk.bid(2, ann, :ringside, 25_010)
  expect asking(clerk) == 25_050
}
