import /bidclerk { Clerk }
import ./helpers {
  ann, asking, bid_of, bob, cy, leader, lot_of, order_of, pen_numbers, sales, sell_to_absentee,
  selling, weighed_lot, win,
}

// In round 1, two absentees have bought a pen each, as winner and runner-up. Pen 13 is in round 2.
fn two_pens_sold() -> Clerk {
  var clerk = Clerk()
  _ = clerk.leave_order(order_of(ann, 25, [(11, 250), (21, 250)]))
  _ = clerk.leave_order(order_of(bob, 45, [(12, 250)]))
  _ = clerk.open(lot_of(1, [20, 30, 40]), 200, 5)
  _ = clerk.hammer(1, 250)
  clerk
}

test "reopening gives the winner and the runner-up their head counts back" {
  var clerk = two_pens_sold()
  expect clerk.allowance(ann) == 5 and clerk.allowance(bob) == 15
  [first, second] = clerk.purchases() else panic("two pens were sold")
  expect clerk.reopen(1, 300, 10) == [:reversed(first), :reversed(second), :opened(3)]
  expect clerk.allowance(ann) == 25 and clerk.allowance(bob) == 45
  expect pen_numbers(clerk) == [13, 11, 12] and asking(clerk) == 300
}

test "a sale is reopened only once, and its bids don't carry over" {
  var clerk = two_pens_sold()
  _ = clerk.reopen(1, 300, 10)
  expect clerk.reopen(each(1, 2, 4), 300, 10) fails :no_such_sale
  expect clerk.bid(1, cy, :online, 300) fails :wrong_round
  expect clerk.allowance(ann) == 25
}

test "absentees bid again with what they got back, and a bid for the rest is called off" {
  var clerk = two_pens_sold()
  _ = clerk.bid(2, cy, :online, 200)
  expect clerk.reopen(1, 200, 5).first() == :canceled(bid_of(cy, :online, 200, 2))
  expect leader(clerk) == bid_of(ann, :absentee, 250, 3)
}

test "later sales stand, and stay charged, when an earlier one is reopened" {
  var clerk = two_pens_sold()
  win(edit clerk, cy, 200, :online)
  _ = clerk.open(lot_of(2, [5]), 200, 5)
  expect clerk.reopen(1, 300, 5) fails :ring_busy
  _ = clerk.hammer(3, 200)
  _ = clerk.reopen(1, 300, 5)
  expect sales(clerk) == [(13, cy, 200), (21, ann, 200)] and pen_numbers(clerk) == [11, 12]
  expect clerk.allowance(ann) == 20
}

test "a buyer who went past their head count in person gets back no more than they had" {
  var clerk = selling([80])
  _ = clerk.leave_order(order_of(ann, 50, [(21, 300)]))
  win(edit clerk, ann, 200)
  _ = clerk.reopen(1, 200, 5)
  expect clerk.allowance(ann) == 50
}

test "a round can be disputed before the hammer" {
  var clerk = selling([20])
  _ = clerk.bid(1, ann, :online, 20_000)
  expect clerk.reopen(1, 200, 5) == [:canceled(bid_of(ann, :online, 20_000)), :opened(2)]
}

test "a round can be disputed while somebody is choosing" {
  var clerk = selling([20, 30])
  _ = clerk.bid(1, bob, :online, 200)
  win(edit clerk, ann, 205)
  if each(false, true) { _ = clerk.choose(1, ann, [12]) }
  :choice(offer) = clerk.prompt() else panic("it's somebody's turn")
  expect clerk.reopen(1, 205, 5).first() == :withdrawn(offer)
  expect clerk.purchases().is_empty() and pen_numbers(clerk) == [11, 12]
}

test "a dispute doesn't take away a later round's hammer" {
  var clerk = selling([20, 30, 40])
  win(edit clerk, ann, 200)
  _ = clerk.choose(1, ann, [11])
  win(edit clerk, bob, 200)
  expect clerk.reopen(1, 200, 5) fails :ring_busy
}

test "a dispute with a bad price undoes nothing" {
  var clerk = two_pens_sold()
  expect clerk.reopen(1, 0, 5) fails :bad_price
  expect clerk.reopen(1, 200, 0) fails :bad_price
  expect sales(clerk) == [(11, ann, 250), (12, bob, 250)]
}

// The clerk has bought pen 11 for Ann in round 1, at the opening price of 25,000.
fn clerk_bought() -> Clerk {
  var clerk = Clerk()
  _ = clerk.leave_order(order_of(ann, 40, [(11, 30_000)]))
  sell_to_absentee(edit clerk, weighed_lot(1, [20_000]), 25_000)
  clerk
}

test "reopening an absentee's purchase has the clerk bid for them again, and that bid stands" {
  var clerk = clerk_bought()
  expect clerk.reopen(1, 25_000, 100) is [:reversed(_), :opened(2), :accepted(bid)]
    and bid == bid_of(ann, :absentee, 25_000, 2)
  expect clerk.withdraw_order(ann) fails :bid_stands
}

test "an absentee whose order is withdrawn first is free of a reopened purchase" {
  var clerk = clerk_bought()
  _ = clerk.withdraw_order(ann)
  expect clerk.reopen(1, 25_000, 100) is [:reversed(_), :opened(2)] and leader(clerk) is none
  expect clerk.bill(ann).owed == 0 and clerk.allowance(ann) is none
}
