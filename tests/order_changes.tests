import /bidclerk { Clerk }
import ./helpers { ann, bid_of, bob, leader, lot_of, order_of, sales, selling, weighed_lot, win }

// The clerk's bid of 200 for Ann is leading, for pens of 20 and 30 head.
fn ann_leading() -> Clerk {
  var clerk = selling([20, 30])
  _ = clerk.leave_order(order_of(ann, 50, [(11, 300), (12, 300)]))
  clerk
}

test "a leading absentee who raises their price doesn't raise their bid" {
  var clerk = ann_leading()
  expect clerk.leave_order(order_of(ann, 50, [(11, 900)])).is_empty()
  _ = clerk.bid(1, bob, :ringside, 400)
  expect leader(clerk) == bid_of(ann, :absentee, 405)
}

test "an absentee who raises their price pays the ask, if the leader can't answer it" {
  var clerk = Clerk()
  _ = clerk.leave_order(order_of(ann, 50, [(11, 250)]))
  _ = clerk.leave_order(order_of(bob, 50, [(11, 260)]))
  _ = clerk.open(lot_of(1, [20]), 200, 5)
  expect leader(clerk) == bid_of(bob, :absentee, 255)

  // Bob would need 265 to answer Ann's 260, so it makes no difference how much further she'd go.
  _ = clerk.leave_order(order_of(ann, 50, [(11, each(260, 265, 900))]))
  expect leader(clerk) == bid_of(ann, :absentee, 260)
}

test "an order can't be changed so as to go back on a leading bid" {
  var clerk = ann_leading()
  expect clerk.withdraw_order(ann) fails :bid_stands
  expect clerk.leave_order(order_of(ann, 50, [(11, 199)])) fails :bid_stands
  expect clerk.leave_order(order_of(ann, 19, [(11, 300)])) fails :bid_stands
  expect clerk.leave_order(order_of(ann, 50, [(21, 300)])) fails :bid_stands
  expect clerk.leave_order(order_of(ann, 20, [(11, 200)])).is_empty()
}

test "a new order doesn't forget what has been bought" {
  var clerk = ann_leading()
  _ = clerk.hammer(1, 200)
  _ = clerk.withdraw_order(ann)
  expect clerk.withdraw_order(ann) fails :no_order
  _ = clerk.leave_order(order_of(ann, 60, [(21, 300)]))
  expect clerk.allowance(ann) == 10
}

test "a runner-up who has withdrawn their order buys nothing" {
  var clerk = ann_leading()
  win(edit clerk, bob, 300)
  _ = clerk.withdraw_order(ann)
  expect clerk.choose(1, bob, [11]) is [:sold(_), :opened(2)]
  expect sales(clerk) == [(11, bob, 300)]
}

test "an order that's replaced loses its place in a tie" {
  var clerk = Clerk()
  for buyer in [ann, bob] { _ = clerk.leave_order(order_of(buyer, 50, [(11, 250)])) }

  // It's changed, and then changed back.
  for max_head in [51, 50] { _ = clerk.leave_order(order_of(ann, max_head, [(11, 250)])) }
  _ = clerk.open(lot_of(1, [20]), 200, 5)
  expect leader(clerk) == bid_of(bob, :absentee, 250)
}

test "an order that's sent again keeps its place in a tie" {
  max_head = each(40, 41)
  var clerk = Clerk()
  for buyer in [ann, bob] { _ = clerk.leave_order(order_of(buyer, 40, [(11, 30_000)])) }
  expect clerk.leave_order(order_of(ann, max_head, [(11, 30_000)])).is_empty()

  (older, newer) = if max_head == 40 { (ann, bob) } else { (bob, ann) }
  expect clerk.open(weighed_lot(1, [20_000]), 20_000, 100) == [
    :opened(1),
    :accepted(bid_of(newer, :absentee, 29_900)),
    :accepted(bid_of(older, :absentee, 30_000)),
    :outbid(bid_of(newer, :absentee, 29_900)),
  ]
}

test "an order that's withdrawn and left again loses its place in a tie" {
  var clerk = Clerk()
  for buyer in [ann, bob] { _ = clerk.leave_order(order_of(buyer, 40, [(11, 30_000)])) }
  _ = clerk.withdraw_order(ann)
  _ = clerk.leave_order(order_of(ann, 40, [(11, 30_000)]))
  expect clerk.open(weighed_lot(1, [20_000]), 20_000, 100) == [
    :opened(1),
    :accepted(bid_of(ann, :absentee, 29_900)),
    :accepted(bid_of(bob, :absentee, 30_000)),
    :outbid(bid_of(ann, :absentee, 29_900)),
  ]
}

test "an order counts as the newest if its pens, their order, a price or a unit has changed" {
  var clerk = Clerk()
  for buyer in [ann, bob] {
    _ = clerk.leave_order(order_of(buyer, 50, [(11, 250), (12, 250)]))
  }

  _ = clerk.leave_order(
    each(
      order_of(ann, 50, [(11, 250)]),
      order_of(ann, 50, [(11, 250), (13, 250)]),
      order_of(ann, 50, [(11, 250), (12, 250), (13, 250)]),
      order_of(ann, 50, [(12, 250), (11, 250)]),
      order_of(ann, 50, [(11, 250), (12, 251)]),
      order_of(ann, 50, [(11, 250), (12, 250)], per_head: [11]),
    )
  )
  _ = clerk.open(lot_of(1, [20]), 200, 5)
  expect leader(clerk) == bid_of(bob, :absentee, 250)
}

test "many orders outlast every kind of report, and each other's changes" {
  var clerk = Clerk()
  for buyer in 1..=300 { _ = clerk.leave_order(order_of(buyer, buyer, [(21, 250)])) }
  _ = clerk.withdraw_order(1)
  _ = clerk.leave_order(order_of(2, 2, [(21, 250), (22, 250)]))

  _ = clerk.open(lot_of(1, [20, 30]), 200, 5)
  _ = clerk.set_ask(1, 190)
  _ = clerk.set_increment(1, 10)
  win(edit clerk, 999, 190, :online)
  _ = clerk.choose(1, 999, [11])
  _ = clerk.reopen(1, 200, 5)
  _ = clerk.pass(3)

  expect clerk.allowance(1) is none
  for buyer in 2..=300 { expect clerk.allowance(buyer) == buyer }
  _ = clerk.open(lot_of(2, [1]), 200, 5)
  expect leader(clerk) == bid_of(3, :absentee, 250, 4)
}
