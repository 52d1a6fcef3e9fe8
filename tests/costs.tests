import /bidclerk { Clerk }
import /src/terms { max_price }
import ./helpers {
  ann, bid_of, buy, costs, leader, lot_of, order_of, selling, selling_by_weight, weighed_lot, win,
}

test "each pen's cost is rounded by itself" {
  var clerk = Clerk()
  buy(edit clerk, ann, weighed_lot(1, [22_150, 20_950]), 28_725)
  expect costs(clerk) == [6_362_588, 6_017_888]
}

test "a buyer with no limit can't bid for a pen that would cost more than the largest price" {
  var clerk = Clerk()
  _ = clerk.open(each(lot_of(1, [2]), weighed_lot(1, [101])), 200, 100)
  expect clerk.bid(1, ann, :online, max_price) fails :over_credit(max_price)
}

test "a buyer with no limit can owe the largest price, and no more" {
  var clerk = selling_by_weight([100], ask: 200)
  win(edit clerk, ann, max_price, :online)
  expect costs(clerk) == [max_price]
  _ = clerk.open(lot_of(2, [1]), 1, 100)
  expect clerk.bid(2, ann, :online, 1) fails :over_credit(0)
}

test "a choice of the dearest pens doesn't overflow" {
  var clerk = selling([1] + List.filled(8, Int.max_value()))
  win(edit clerk, ann, max_price)
  expect clerk.choose(1, ann, [12, 13, 14, 15, 16, 17, 18, 19]) fails :over_credit(max_price)
}

test "the clerk holds an absentee with no limit to the largest price too" {
  var clerk = Clerk()
  _ = clerk.leave_order(order_of(ann, 50, [(11, max_price)]))
  expect clerk.open(lot_of(1, [2]), max_price / 2 + 1, 100) == [:opened(1)]
  _ = clerk.set_ask(1, max_price / 2)
  expect leader(clerk) == bid_of(ann, :absentee, max_price / 2)
}
