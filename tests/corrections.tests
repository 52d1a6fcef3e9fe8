import /bidclerk { Clerk }
import /src/terms { Correction, Credit, Purchase, max_price }
import ./helpers {
  ann, asking, bid_of, bob, buy, costs, cy, dee, leader, lot_of, order_of, sales, sell_to_absentee,
  selling_by_weight, weighed_lot, win,
}

// Ann has bought pen 11, of 20,000 pounds, in round 1.
fn ann_bought(price: Int = 25_000, limit: Int? = none) -> Clerk {
  var clerk = Clerk()
  _ = clerk.set_credit_limit(ann, limit)
  buy(edit clerk, ann, weighed_lot(1, [20_000]), price)
  clerk
}

test "a correction changes one pen's weight and cost, and gives the purchase before and after" {
  var clerk = Clerk()
  buy(edit clerk, ann, weighed_lot(1, [22_150, 20_950]), 28_725)
  [before, other] = clerk.purchases() else panic("two pens were sold")
  expect (before.pen, before.pounds, before.cost) == (11, 22_150, 6_362_588)

  after = Purchase { ..before, pounds: 21_250, cost: 6_104_063 }
  expect clerk.correct_weight(11, 21_250) == [:corrected(Correction { before, after })]
  expect clerk.purchases() == [after, other]
  expect clerk.bill(ann).purchases == [after, other] and clerk.bill(ann).owed == 12_121_951
}

test "a pen can be corrected again, and the weight that it has reports nothing" {
  var clerk = ann_bought(limit: 20_000_000)
  _ = clerk.correct_weight(11, 20_400)
  expect clerk.bill(ann).owed == 5_100_000 and clerk.bill(ann).credit?.left == 14_900_000
  expect clerk.correct_weight(11, 19_900) is [:corrected(change)] and change.before.pounds == 20_400
  expect clerk.correct_weight(11, 19_900).is_empty()
  expect clerk.bill(ann).owed == 4_975_000 and clerk.bill(ann).credit?.left == 15_025_000
}

test "a new weight is reported even if the cost rounds to the same" {
  var clerk = ann_bought(price: 1)
  expect clerk.correct_weight(11, 20_049) is [:corrected(change)]
    and (change.after.pounds, change.after.cost) == (20_049, change.before.cost)
}

test "a correction to one buyer's pen doesn't end a round that another buyer leads" {
  var clerk = ann_bought()
  _ = clerk.open(weighed_lot(2, [20_000], first_pen: 12), 26_000, 100)
  _ = clerk.bid(2, bob, :online, 26_000)
  expect clerk.correct_weight(11, 20_500) is [:corrected(change)] and change.after.cost == 5_125_000
  expect asking(clerk) == 26_100 and leader(clerk) == bid_of(bob, :online, 26_000, 2)
  expect clerk.hammer(2, 26_000) is [:sold(sale)]
    and (sale.pen, sale.buyer, sale.cost) == (12, bob, 5_200_000)
}

test "a correction doesn't end the runner-up's turn" {
  var clerk = selling_by_weight([20_000, 20_000])
  _ = clerk.bid(1, bob, :ringside, 25_000)
  win(edit clerk, ann, 25_100, :online)
  _ = clerk.choose(1, ann, [11])
  expect clerk.correct_weight(11, 19_000) is [:corrected(_)]
  expect clerk.prompt() is :choice(offer) and offer.buyer == bob
  _ = clerk.choose(1, bob, [12])
  expect sales(clerk) == [(11, ann, 25_100), (12, bob, 25_100)]
  expect costs(clerk) == [4_769_000, 5_020_000]
}

test "a corrected pen is reversed, and sold again, at its latest weight" {
  var clerk = Clerk()
  _ = clerk.leave_order(order_of(cy, 100, [(11, 25_000)]))
  sell_to_absentee(edit clerk, weighed_lot(1, [20_000]), 25_000)
  _ = clerk.correct_weight(11, 21_000)
  expect clerk.bill(cy).owed == 5_250_000 and clerk.allowance(cy) == 60

  expect clerk.reopen(1, 26_000, 100) is [:reversed(undone), :opened(2)]
    and (undone.pounds, undone.cost) == (21_000, 5_250_000)
  expect clerk.bill(cy).owed == 0 and clerk.allowance(cy) == 100
  expect clerk.correct_weight(11, each(20_000, 21_000)) fails :not_sold(11)
  win(edit clerk, ann, 26_000)
  expect sales(clerk) == [(11, ann, 26_000)] and costs(clerk) == [5_460_000]
}

test "a correction is for a pen that was sold by weight, and from 1 to 10,000,000 pounds" {
  var clerk = ann_bought()
  buy(edit clerk, ann, lot_of(2, [3], first_pen: 13), 210_000)
  expect clerk.correct_weight(13, 20_000) fails :sold_by_head(13)
  expect clerk.correct_weight(99, 20_000) fails :not_sold(99)
  expect clerk.correct_weight(11, each(Int.min_value(), 0, 10_000_001)) fails :bad_weight(11)
  expect clerk.bill(ann).owed == 5_630_000
  _ = clerk.correct_weight(11, 1)
  expect costs(clerk) == [250, 630_000]
  _ = clerk.correct_weight(11, 10_000_000)
  expect costs(clerk) == [2_500_000_000, 630_000]
}

test "a heavier weight can't take a buyer past their limit, until the office raises it" {
  var clerk = ann_bought(limit: 5_100_000)
  expect clerk.correct_weight(11, 20_401) fails :needs_limit(5_100_250)
  _ = clerk.correct_weight(11, 20_400)
  expect clerk.bill(ann).credit == Credit { limit: 5_100_000, left: 0 }
  expect clerk.correct_weight(11, 20_400).is_empty()
  _ = clerk.set_credit_limit(ann, 5_100_250)
  expect clerk.correct_weight(11, 20_401) is [:corrected(_)]
}

test "a buyer with no limit is still held to the largest price" {
  var clerk = Clerk()
  buy(edit clerk, ann, weighed_lot(1, [1]), max_price)
  _ = clerk.correct_weight(11, 100)
  expect clerk.bill(ann).owed == max_price
  expect clerk.correct_weight(11, each(101, 10_000_000)) fails :over_credit(0)
}

test "a heavier weight has to leave a pen for the leader, or a winner who has yet to choose" {
  var clerk = ann_bought(limit: 10_100_000)
  _ = clerk.open(weighed_lot(2, [20_000, 30_000]), 25_000, 100)
  _ = clerk.bid(2, ann, :online, 25_000)
  if each(false, true) { _ = clerk.hammer(2, 25_000) }
  expect clerk.correct_weight(11, 20_401) fails :needs_limit(10_100_250)
  expect clerk.correct_weight(11, 20_400) is [:corrected(_)]
}

test "a heavier weight needn't leave a pen for a runner-up" {
  var clerk = ann_bought(limit: 10_100_000)
  _ = clerk.open(weighed_lot(2, [20_000, 20_000]), 25_000, 100)
  _ = clerk.bid(2, ann, :ringside, 25_000)
  win(edit clerk, bob, 25_100, :online)
  _ = clerk.choose(2, bob, [21])
  _ = clerk.correct_weight(11, 21_000)
  expect clerk.choose(2, ann, [22]) fails :over_credit(4_850_000)
}

test "the clerk's bid is called off unless a heavier weight leaves it a pen that the order allows" {
  var clerk = ann_bought(limit: 10_100_000)
  _ = clerk.leave_order(order_of(ann, 100, [(21, 25_000)]))
  _ = clerk.open(weighed_lot(2, [20_000, 1_000]), 25_000, 100)
  var heavier = copy clerk
  expect heavier.correct_weight(11, 20_401) is [:corrected(_), :canceled(_), :opened(3)]
  _ = clerk.correct_weight(11, 20_400)
  _ = clerk.hammer(2, 25_000)
  expect costs(clerk) == [5_100_000, 5_000_000]
}

test "the clerk bids at once for an absentee whom a lighter weight gives the credit" {
  var clerk = ann_bought(limit: 10_000_000)
  _ = clerk.leave_order(order_of(ann, 100, [(12, 30_000)]))
  _ = clerk.open(weighed_lot(2, [20_000], first_pen: 12), 26_000, 100)
  _ = clerk.bid(2, bob, :online, 26_000)
  expect clerk.correct_weight(11, 19_121) is [:corrected(_)]
  expect clerk.correct_weight(11, 19_120) is [:corrected(_), :accepted(bid), :outbid(beaten)]
    and bid == bid_of(ann, :absentee, 26_100, 2)
    and beaten == bid_of(bob, :online, 26_000, 2)
}

// The clerk has bought pen 11 for Cy at 25,000, and his order has pen 12 at that price too.
fn clerk_bought(limit: Int) -> Clerk {
  var clerk = Clerk()
  _ = clerk.set_credit_limit(cy, limit)
  _ = clerk.leave_order(order_of(cy, 100, [(11, 25_000), (12, 25_000)]))
  sell_to_absentee(edit clerk, weighed_lot(1, [20_000]), 25_000)
  clerk
}

test "a mistyped weight can be put right, which calls off the bid that it let the clerk make" {
  var clerk = clerk_bought(limit: 6_000_000)
  bid = bid_of(cy, :absentee, 25_000, 2)
  lot = weighed_lot(2, [20_000], first_pen: 12)
  expect clerk.open(lot, 25_000, 100) == [:opened(2)]
  expect clerk.correct_weight(11, 2_100) is [:corrected(_), :accepted(placed)] and placed == bid
  expect clerk.correct_weight(11, 4_000) is [:corrected(_)] and leader(clerk) == bid

  expect clerk.correct_weight(11, 21_000) is [:corrected(change), :canceled(off), :opened(3)]
    and (change.before.pounds, change.after.pounds, off) == (4_000, 21_000, bid)
  expect asking(clerk) == 25_000 and leader(clerk) is none and clerk.pens_in_ring() == lot.pens
  expect clerk.bill(cy).owed == 5_250_000 and clerk.bill(cy).credit?.left == 750_000
  expect clerk.bid(2, bob, :online, 25_100) fails :wrong_round
}

test "after a correction calls off its bid, the clerk bids afresh if the buyer can pay for that" {
  var clerk = clerk_bought(limit: 10_000_000)
  _ = clerk.open(weighed_lot(2, [20_000], first_pen: 12), 24_000, 100)
  _ = clerk.bid(2, bob, :ringside, 24_900)
  notices = clerk.correct_weight(11, 20_400)
  expect notices[0] is :corrected(change) and change.after.cost == 5_100_000
  expect notices[1..] == [
    :canceled(bid_of(cy, :absentee, 25_000, 2)),
    :opened(3),
    :accepted(bid_of(cy, :absentee, 24_000, 3)),
  ]
  expect asking(clerk) == 24_100
}

test "bidding starts afresh at the last opening price and increment that the auctioneer named" {
  var clerk = clerk_bought(limit: 10_000_000)
  _ = clerk.open(weighed_lot(2, [20_000], first_pen: 12), 26_000, 100)
  _ = clerk.set_ask(2, 24_000)
  _ = clerk.bid(2, bob, :ringside, 24_900)
  _ = clerk.set_increment(2, 25)
  _ = clerk.correct_weight(11, 20_400)
  expect leader(clerk) == bid_of(cy, :absentee, 24_000, 3) and asking(clerk) == 24_025
}

test "a refused weight gives the lowest limit that covers it, and a pen at the buyer's own bid" {
  var clerk = ann_bought(limit: 5_000_000)
  expect clerk.correct_weight(11, 20_400) fails :needs_limit(5_100_000)
  _ = clerk.set_credit_limit(ann, 10_000_000)
  _ = clerk.open(weighed_lot(2, [20_000, 25_000], first_pen: 12), 25_000, 100)
  _ = clerk.bid(2, ann, :ringside, 25_000)
  expect clerk.correct_weight(11, 20_400) fails :needs_limit(10_100_000)
  _ = clerk.set_credit_limit(ann, 10_099_999)
  expect clerk.correct_weight(11, 20_400) fails :needs_limit(10_100_000)
  _ = clerk.set_credit_limit(ann, 10_100_000)
  expect clerk.correct_weight(11, 20_400) is [:corrected(_)]
  expect leader(clerk) == bid_of(ann, :ringside, 25_000, 2)
}

test "the limit that a weight needs leaves out the clerk's bid, which would be called off" {
  var clerk = clerk_bought(limit: 10_000_000)
  _ = clerk.open(weighed_lot(2, [20_000], first_pen: 12), 25_000, 100)
  expect clerk.correct_weight(11, 40_400) fails :needs_limit(10_100_000)
  expect leader(clerk) == bid_of(cy, :absentee, 25_000, 2)
  _ = clerk.set_credit_limit(cy, 10_100_000)
  expect clerk.correct_weight(11, 40_400) is [:corrected(_), :canceled(_), :opened(3)]
}

test "a weight that no limit would cover is refused for the credit, or for the bid" {
  // Ann leads on a pen that leaves just 5,100,000 of the largest limit for pen 11.
  var clerk = ann_bought(limit: max_price - 1)
  price = max_price - 5_100_000
  _ = clerk.open(lot_of(2, [1], first_pen: 13), price, 100)
  _ = clerk.bid(2, ann, :ringside, price)
  expect clerk.correct_weight(11, 20_400) fails :needs_limit(max_price)
  expect clerk.correct_weight(11, 20_401) fails :bid_stands

  _ = clerk.hammer(2, price)
  expect clerk.correct_weight(11, 20_400) fails :needs_limit(max_price)
  expect clerk.correct_weight(11, 20_401) fails :over_credit(99_999)
}

test "the limit that a weight needs is enough, even if the clerk bids with it first" {
  var clerk = clerk_bought(limit: 5_000_000)
  _ = clerk.open(weighed_lot(2, [20_000], first_pen: 12), 24_000, 100)
  _ = clerk.bid(2, bob, :online, 24_000)
  expect clerk.correct_weight(11, 40_000) fails :needs_limit(10_000_000)
  expect clerk.set_credit_limit(cy, 10_000_000) is [:accepted(_), :outbid(_)]
  expect clerk.correct_weight(11, 40_000) is [:corrected(_), :canceled(_), :opened(3)]
  expect asking(clerk) == 24_000 and leader(clerk) is none
}

test "absentees contest afresh after a correction calls off the leader's bid" {
  var clerk = clerk_bought(limit: 10_000_000)
  _ = clerk.open(weighed_lot(2, [20_000], first_pen: 12), 24_000, 100)
  _ = clerk.leave_order(order_of(dee, 40, [(12, 24_900)]))
  expect leader(clerk) == bid_of(cy, :absentee, 25_000, 2)
  notices = clerk.correct_weight(11, 20_400)
  expect notices[0] is :corrected(_)
  expect notices[1..] == [
    :canceled(bid_of(cy, :absentee, 25_000, 2)),
    :opened(3),
    :accepted(bid_of(cy, :absentee, 24_500, 3)),
    :accepted(bid_of(dee, :absentee, 24_600, 3)),
    :outbid(bid_of(cy, :absentee, 24_500, 3)),
  ]
  expect asking(clerk) == 24_700
}

test "a correction can't be undone once its credit is spent, until that sale is reopened" {
  var clerk = ann_bought(limit: 5_000_000)
  _ = clerk.correct_weight(11, 19_000)
  buy(edit clerk, ann, weighed_lot(2, [1_250], first_pen: 12, head: 2), 20_000)
  expect clerk.correct_weight(11, 20_000) fails :needs_limit(5_250_000)
  _ = clerk.reopen(2, 20_000, 100)
  expect clerk.correct_weight(11, 20_000) is [:corrected(_)]
  expect clerk.bill(ann).owed == 5_000_000 and clerk.bill(ann).credit?.left == 0
}
