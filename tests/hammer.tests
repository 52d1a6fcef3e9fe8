import /bidclerk { Clerk }
import /src/terms { Ask, Offer, Purchase }
import ./helpers { ann, bid_of, bob, lot_of, pen_numbers, sales, selling, win }

// Ann has bid 230 for three pens, and the hammer has fallen.
fn ann_choosing() -> Clerk {
  var clerk = selling([20, 30, 40])
  win(edit clerk, ann, 230)
  clerk
}

test "the hammer sells a single pen to the leader, once" {
  var clerk = selling([20])
  _ = clerk.bid(1, ann, :online, 200)
  purchase = Purchase {
    round: 1,
    lot: 1,
    pen: 11,
    head: 20,
    pounds: none,
    buyer: ann,
    source: :online,
    price: 200,
    cost: 4_000,
  }

  expect clerk.hammer(1, 200) == [:sold(purchase)]
  expect clerk.purchases() == [purchase] and clerk.prompt() == :next_lot
  expect clerk.hammer(1, 200) fails :wrong_round
  expect clerk.open(lot_of(1, [20]), 200, 5) fails :already_sold(11)
}

test "the hammer doesn't fall on a bid that the auctioneer hasn't seen" {
  var clerk = selling([20])
  expect clerk.hammer(1, 200) fails :no_bids
  _ = clerk.bid(1, ann, :ringside, 200)
  _ = clerk.bid(1, bob, :online, 205)
  expect clerk.hammer(1, 200) fails :price_differs(205)
  expect clerk.purchases().is_empty()
}

test "a lot that's passed isn't sold, and can come back" {
  var clerk = selling([20])
  _ = clerk.bid(1, ann, :ringside, 200)
  expect clerk.pass(1) == [:canceled(bid_of(ann, :ringside, 200))]
  expect clerk.open(lot_of(1, [20]), 150, 5) == [:opened(2)]
  expect clerk.pass(2).is_empty() and clerk.purchases().is_empty()
}

test "bidding stops while the winner chooses" {
  var clerk = ann_choosing()
  offer = Offer { round: 1, turn: :winner, buyer: ann, source: :ringside, price: 230 }
  expect clerk.prompt() == :choice(offer)
  expect clerk.bid(1, bob, :online, 235) fails :bidding_closed
  expect clerk.hammer(1, 230) fails :bidding_closed
  expect clerk.pass(1) fails :bidding_closed
}

test "the winner may take every pen at the one price" {
  var clerk = ann_choosing()
  _ = clerk.choose(1, ann, [13, 11, 12])
  expect sales(clerk) == [(13, ann, 230), (11, ann, 230), (12, ann, 230)]
  expect clerk.prompt() == :next_lot
}

test "bidding reopens for the rest, and a late bid doesn't carry over to them" {
  var clerk = ann_choosing()
  expect clerk.choose(1, ann, [12]) is [:sold(_), :opened(2)]
  expect clerk.prompt() == :ask(Ask { round: 2, price: 200, leader: none })
  expect pen_numbers(clerk) == [11, 13]
  expect clerk.bid(1, bob, :online, 235) fails :wrong_round
}

test "a choice that can't be made sells nothing" {
  var clerk = ann_choosing()
  expect clerk.choose(2, ann, [11]) fails :wrong_round
  expect clerk.choose(1, bob, [11]) fails :not_your_turn
  expect clerk.choose(1, ann, []) fails :must_take_one
  expect clerk.choose(1, ann, [11, 11]) fails :repeated_pen(11)
  expect clerk.choose(1, ann, [11, 14]) fails :not_in_ring(14)
  expect clerk.purchases().is_empty()
}

test "nobody chooses before the hammer" {
  var clerk = selling([20, 30])
  _ = clerk.bid(1, ann, :ringside, 200)
  expect clerk.choose(1, ann, [11]) fails :not_your_turn
}
