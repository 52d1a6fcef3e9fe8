import /bidclerk { Clerk }
import /src/terms { Bid, Channel, Limit, Lot, Order, Pen, Price, Source }

pub const ann = 101
pub const bob = 102
pub const cy = 103
pub const dee = 104

// A lot that's sold by the head. Its pens are numbered up from `first_pen`, which is otherwise 11
// in lot 1, 21 in lot 2 and so on.
pub fn lot_of(number: Int, heads: [Int], first_pen: Int? = none) -> Lot {
  first = first_pen else (number * 10 + 1)
  Lot { number, pens: List.filled_by(heads.size, i => Pen { number: first + i, head: heads[i] }) }
}

// A lot that's sold by weight, with its pens numbered in the same way.
pub fn weighed_lot(number: Int, weights: [Int], first_pen: Int? = none, head: Int = 40) -> Lot {
  var lot = lot_of(number, weights.map(_ => head), first_pen)
  for at, pounds in weights { lot.pens[at].pounds = pounds }
  lot
}

// A clerk in round 1, who's asking 200 for lot 1, in steps of 5.
pub fn selling(heads: [Int]) -> Clerk {
  var clerk = Clerk()
  _ = clerk.open(lot_of(1, heads), 200, 5)
  clerk
}

// A clerk in round 1, who's asking a price for lot 1 by weight, in steps of 100.
pub fn selling_by_weight(weights: [Int], ask: Int = 25_000) -> Clerk {
  var clerk = Clerk()
  _ = clerk.open(weighed_lot(1, weights), ask, 100)
  clerk
}

fn round_in(clerk: Clerk) -> Int {
  :ask(ask) = clerk.prompt() else panic("bidding is open")
  ask.round
}

// The buyer bids a price in the round that's open, and the hammer falls on that bid.
pub fn win(edit clerk: Clerk, buyer: Int, price: Int, channel: Channel = :ringside) {
  round = round_in(clerk)
  _ = clerk.bid(round, buyer, channel, price)
  _ = clerk.hammer(round, price)
}

// A lot opens at a price, and the buyer wins it with the first bid and takes every pen.
pub fn buy(edit clerk: Clerk, buyer: Int, lot: Lot, price: Int, channel: Channel = :ringside) {
  _ = clerk.open(lot, price, 100)
  win(edit clerk, buyer, price, channel)
  if clerk.prompt() is :choice(offer) { _ = clerk.choose(offer.round, buyer, pen_numbers(clerk)) }
}

// A lot opens at a price, and the hammer falls on the clerk's bid of that price.
pub fn sell_to_absentee(edit clerk: Clerk, lot: Lot, price: Int) {
  _ = clerk.open(lot, price, 100)
  _ = clerk.hammer(round_in(clerk), price)
}

// Each line is a pen and a price. Its unit is unstated, unless the pen is in one of the last lists.
pub fn order_of(
  buyer: Int,
  max_head: Int,
  lines: [(Int, Int)],
  per_head: [Int] = [],
  per_hundredweight: [Int] = [],
) -> Order {
  limits = lines.map(((pen, max_price)) => {
    var line = Limit { pen, max_price }
    if per_head.has(pen) { line.unit = :per_head }
    if per_hundredweight.has(pen) { line.unit = :per_hundredweight }
    line
  })

  Order { buyer, max_head, limits }
}

pub fn bid_of(buyer: Int, source: Source, price: Price, round: Int = 1) -> Bid {
  Bid { round, buyer, source, price }
}

pub fn asking(clerk: Clerk) -> Int? {
  :ask(ask) = clerk.prompt() else return none
  ask.price
}

pub fn leader(clerk: Clerk) -> Bid? {
  :ask(ask) = clerk.prompt() else return none
  ask.leader
}

pub fn pen_numbers(clerk: Clerk) -> List<Int> { clerk.pens_in_ring().map(pen => pen.number) }

pub fn costs(clerk: Clerk) -> List<Int> { clerk.purchases().map(purchase => Int(purchase.cost)) }

// Returns each purchase as its pen, its buyer and its price.
pub fn sales(clerk: Clerk) -> List<(Int, Int, Int)> {
  clerk.purchases().map(purchase => (purchase.pen, purchase.buyer, Int(purchase.price)))
}
