import /bidclerk { Clerk }
import /src/terms { max_price }
import ./helpers {
  ann, asking, bid_of, bob, buy, costs, cy, dee, leader, lot_of, order_of, pen_numbers, sales,
  weighed_lot, win,
}

test "a credit limit is from 0 to the largest price, or there's none" {
  var clerk = Clerk()
  expect clerk.set_credit_limit(ann, each(Int.min_value(), -1, max_price + 1)) fails :bad_limit
  expect clerk.set_credit_limit(ann, each(0, max_price, none)).is_empty()
}

test "a bid needs credit for one pen, and a choice needs it for them all" {
  var clerk = Clerk()
  _ = clerk.set_credit_limit(ann, 5_000_000)
  _ = clerk.open(weighed_lot(1, [20_000, 25_000]), 24_000, 100)
  expect clerk.bid(1, ann, each(:online, :ringside), 25_001) fails :over_credit(5_000_000)
  win(edit clerk, ann, 25_000, :online)
  expect clerk.choose(1, ann, [12]) fails :over_credit(5_000_000)
  expect clerk.choose(1, ann, [11, 12]) fails :over_credit(5_000_000)
  expect clerk.choose(1, ann, [11]) is [:sold(_), :opened(2)] and pen_numbers(clerk) == [12]
  expect clerk.bid(2, ann, :online, 24_000) fails :over_credit(0)
}

test "a limit has to cover what's owed, and the leading bid" {
  var clerk = Clerk()
  buy(edit clerk, ann, lot_of(1, [3]), 210_000)
  expect clerk.set_credit_limit(ann, 629_999) fails :below_owed(630_000)
  _ = clerk.set_credit_limit(ann, 630_000)
  _ = clerk.set_credit_limit(ann, none)
  _ = clerk.open(weighed_lot(2, [20_000]), 25_000, 100)
  _ = clerk.bid(2, ann, :ringside, 25_000)
  expect clerk.set_credit_limit(ann, 5_629_999) fails :bid_stands
  _ = clerk.set_credit_limit(ann, 5_630_000)
  _ = clerk.hammer(2, 25_000)
  expect costs(clerk) == [630_000, 5_000_000] and clerk.bill(ann).credit?.left == 0
}

// Ann has won the choice of two pens at 25,100. Bob is runner-up, and can't pay that.
fn ann_choosing() -> Clerk {
  var clerk = Clerk()
  _ = clerk.set_credit_limit(bob, 5_000_000)
  _ = clerk.open(weighed_lot(1, [20_000, 20_000]), 25_000, 100)
  _ = clerk.bid(1, bob, :ringside, 25_000)
  win(edit clerk, ann, 25_100, :online)
  clerk
}

test "a winner has to honor their bid until they've chosen, and a runner-up needn't" {
  var clerk = ann_choosing()
  expect clerk.set_credit_limit(ann, 5_019_999) fails :bid_stands
  _ = clerk.set_credit_limit(ann, 10_039_999)
  _ = clerk.set_credit_limit(bob, 0)
  expect clerk.choose(1, ann, [11, 12]) fails :over_credit(10_039_999)
  _ = clerk.choose(1, ann, [11])
  expect clerk.set_credit_limit(ann, 5_020_000).is_empty()
}

test "a runner-up who can't pay is offered the rest, and gets it once their limit is raised" {
  var clerk = ann_choosing()
  expect clerk.choose(1, ann, [11]) is [:sold(_), :offered(offer)] and offer.buyer == bob
  expect clerk.choose(1, bob, [12]) fails :over_credit(5_000_000)
  _ = clerk.set_credit_limit(bob, 5_020_000)
  _ = clerk.choose(1, bob, [12])
  expect sales(clerk) == [(11, ann, 25_100), (12, bob, 25_100)]
}

test "credit ranks an absentee, and the clerk bids at once when they get more" {
  var clerk = Clerk()
  _ = clerk.set_credit_limit(cy, 5_250_000)
  _ = clerk.leave_order(order_of(cy, 100, [(11, 30_000)]))
  _ = clerk.leave_order(order_of(dee, 100, [(11, 28_000)]))
  expect clerk.open(weighed_lot(1, [20_000]), 24_000, 100) == [
    :opened(1),
    :accepted(bid_of(cy, :absentee, 26_200)),
    :accepted(bid_of(dee, :absentee, 26_300)),
    :outbid(bid_of(cy, :absentee, 26_200)),
  ]
  expect clerk.set_credit_limit(cy, each(6_000_000, none))
    == [:accepted(bid_of(cy, :absentee, 28_100)), :outbid(bid_of(dee, :absentee, 26_300))]
}

test "an order keeps its age when the limit changes" {
  var clerk = Clerk()
  _ = clerk.set_credit_limit(cy, 0)
  for buyer in [cy, dee] { _ = clerk.leave_order(order_of(buyer, 100, [(11, 25_000)])) }
  _ = clerk.set_credit_limit(cy, each(5_000_000, none))
  _ = clerk.open(weighed_lot(1, [20_000]), 24_000, 100)
  expect leader(clerk) == bid_of(cy, :absentee, 25_000)
}

test "the clerk skips a pen that an absentee can't pay for, and goes on down their list" {
  var clerk = Clerk()
  _ = clerk.set_credit_limit(cy, 7_500_000)
  _ = clerk.leave_order(order_of(cy, 200, [(11, 30_000), (12, 30_000), (13, 30_000)]))
  _ = clerk.open(weighed_lot(1, [20_000, 25_000, 10_000]), 25_000, 100)
  expect clerk.hammer(1, 25_000) is [:sold(_), :sold(_), :opened(2)]
  expect sales(clerk) == [(11, cy, 25_000), (13, cy, 25_000)] and clerk.allowance(cy) == 120
  expect pen_numbers(clerk) == [12] and leader(clerk) is none
}

test "the ring doesn't wait for an absent runner-up who can't pay" {
  var clerk = Clerk()
  _ = clerk.set_credit_limit(cy, 5_000_000)
  _ = clerk.leave_order(order_of(cy, 100, [(12, 30_000)]))
  _ = clerk.open(weighed_lot(1, [20_000, 20_000]), 25_000, 100)
  win(edit clerk, ann, 25_100, :online)
  expect clerk.choose(1, ann, [11]) is [:sold(_), :opened(2), :accepted(_)]
  expect leader(clerk) == bid_of(cy, :absentee, 25_000, 2)
}

test "one pen has to be within an absentee's price and credit at once" {
  var clerk = Clerk()
  _ = clerk.set_credit_limit(cy, 6_000_000)
  _ = clerk.leave_order(order_of(cy, 100, [(11, 30_000), (12, 24_000)]))
  expect clerk.open(weighed_lot(1, [30_000, 10_000]), 25_000, 100) == [:opened(1)]
  expect clerk.set_ask(1, 24_000) == [:accepted(bid_of(cy, :absentee, 24_000))]
  expect clerk.set_credit_limit(cy, 2_399_999) fails :bid_stands
  expect clerk.leave_order(order_of(cy, 100, [(11, 30_000)])) fails :bid_stands
  _ = clerk.hammer(1, 24_000)
  expect sales(clerk) == [(12, cy, 24_000)] and costs(clerk) == [2_400_000]
}

test "a cheap pen can't honor the clerk's bid unless the order allows it" {
  // Pen 12 isn't in the order, is above its price, or has too many head.
  var clerk = Clerk(), lot = weighed_lot(1, [20_000, 10_000])
  lot.pens[1].head = 41
  _ = clerk.leave_order(
    each(
      order_of(cy, 100, [(11, 30_000)]),
      order_of(cy, 100, [(11, 30_000), (12, 24_999)]),
      order_of(cy, 40, [(11, 30_000), (12, 30_000)]),
    )
  )
  _ = clerk.open(lot, 25_000, 100)
  expect clerk.set_credit_limit(cy, 4_999_999) fails :bid_stands
  expect clerk.set_credit_limit(cy, 5_000_000).is_empty() and asking(clerk) == 25_100
}
