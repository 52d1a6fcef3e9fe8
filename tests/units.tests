import /bidclerk { Clerk }
import ./helpers {
  ann, bid_of, bob, costs, cy, leader, lot_of, order_of, pen_numbers, sales, weighed_lot, win,
}

test "a price for one head is bid only when the pen is sold by the head" {
  var clerk = Clerk()
  _ = clerk.leave_order(order_of(ann, 50, [(13, 210_000)], per_head: [13]))
  _ = clerk.leave_order(order_of(bob, 50, [(13, 200_000)], per_head: [13]))
  expect clerk.open(weighed_lot(1, [3_600], first_pen: 13, head: 3), 24_000, 100) == [:opened(1)]

  _ = clerk.pass(1)
  expect clerk.open(lot_of(1, [3], first_pen: 13), 190_000, 100) == [
    :opened(2),
    :accepted(bid_of(bob, :absentee, 200_000, 2)),
    :accepted(bid_of(ann, :absentee, 200_100, 2)),
    :outbid(bid_of(bob, :absentee, 200_000, 2)),
  ]
  _ = clerk.hammer(2, 200_100)
  expect sales(clerk) == [(13, ann, 200_100)] and costs(clerk) == [600_300]
}

test "a price for a hundred pounds isn't bid for a head, and one with no unit is" {
  var clerk = Clerk()
  _ = clerk.leave_order(order_of(ann, 50, [(11, 30_000)], per_hundredweight: [11]))
  expect clerk.open(lot_of(1, [40]), 25_000, 100) == [:opened(1)]
  expect clerk.leave_order(order_of(ann, 50, [(11, 30_000)]))
    == [:accepted(bid_of(ann, :absentee, 25_000))]
}

test "each price in an order has its own unit" {
  var clerk = Clerk()
  lines = [(11, 30_000), (12, 210_000), (13, 30_000)]
  _ = clerk.leave_order(order_of(ann, 200, lines, per_head: [12], per_hundredweight: [11]))
  _ = clerk.open(weighed_lot(1, [20_000, 20_000, 20_000]), 25_000, 100)
  expect leader(clerk) == bid_of(ann, :absentee, 25_000)
  expect clerk.leave_order(order_of(ann, 200, [(11, 30_000)], per_head: [11])) fails :bid_stands

  expect clerk.hammer(1, 25_000) is [:sold(_), :sold(_), :opened(2)]
  expect sales(clerk) == [(11, ann, 25_000), (13, ann, 25_000)]
  expect costs(clerk) == [5_000_000, 5_000_000] and clerk.allowance(ann) == 120
  expect pen_numbers(clerk) == [12] and leader(clerk) is none
}

test "an absent runner-up doesn't take a pen that they priced in the other unit" {
  var clerk = Clerk()
  _ = clerk.leave_order(order_of(ann, 200, [(11, 25_000), (12, 210_000)], per_head: [12]))
  _ = clerk.open(weighed_lot(1, [20_000, 20_000]), 25_000, 100)
  win(edit clerk, cy, 25_100)
  expect clerk.choose(1, cy, [11]) is [:sold(_), :opened(2)]
}

test "a cheap pen that's priced in the other unit can't honor the clerk's bid" {
  var clerk = Clerk()
  _ = clerk.leave_order(order_of(ann, 200, [(11, 25_000), (12, 210_000)], per_head: [12]))
  _ = clerk.open(weighed_lot(1, [20_000, 10_000]), 25_000, 100)
  expect clerk.set_credit_limit(ann, 4_999_999) fails :bid_stands
  expect clerk.set_credit_limit(ann, 5_000_000).is_empty()
}
