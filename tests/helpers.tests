import /bidclerk { Clerk }
import /src/terms { Bid, Limit, Lot, Order, Pen, Price, Source, Unit }

pub const ann = 101
pub const bob = 102
pub const cy = 103

// A lot whose pens are numbered 11, 12 and so on if it's lot 1, and 21, 22 and so on if it's lot 2.
pub fn lot_of(number: Int, heads: [Int]) -> Lot {
  Lot {
    number,
    pens: List.filled_by(heads.size, i => Pen { number: number * 10 + i + 1, head: heads[i] }),
  }
}

// A lot that's sold by weight, with its pens numbered in the same way, and 40 head in each.
pub fn weighed_lot(number: Int, weights: [Int]) -> Lot {
  Lot {
    number,
    pens: List.filled_by(weights.size, i => Pen {
      number: number * 10 + i + 1,
      head: 40,
      pounds: weights[i],
    }),
  }
}

// A clerk in round 1, who's asking 200 for lot 1, in steps of 5.
pub fn selling(heads: [Int]) -> Clerk {
  var clerk = Clerk()
  _ = clerk.open(lot_of(1, heads), 200, 5)
  clerk
}

// Each limit is a pen and a price.
pub fn order_of(buyer: Int, max_head: Int, limits: [(Int, Int)]) -> Order {
  Order { buyer, max_head, limits: limits.map(((pen, max_price)) => Limit { pen, max_price }) }
}

// Each limit is a pen, a price and its unit.
pub fn order_in_units(buyer: Int, max_head: Int, limits: [(Int, Int, Unit)]) -> Order {
  Order {
    buyer,
    max_head,
    limits: limits.map(((pen, max_price, unit)) => Limit { pen, max_price, unit }),
  }
}

pub fn bid_of(buyer: Int, source: Source, price: Price, round: Int = 1) -> Bid {
  Bid { round, buyer, source, price }
}

pub fn asking(clerk: Clerk) -> Int? {
  :ask(ask) = clerk.prompt() else return none
  ask.price
}

pub fn leader(clerk: Clerk) -> Bid? {
  :ask(ask) = clerk.prompt() else return none
  ask.leader
}

pub fn pen_numbers(clerk: Clerk) -> List<Int> { clerk.pens_in_ring().map(pen => pen.number) }

pub fn costs(clerk: Clerk) -> List<Int> { clerk.purchases().map(purchase => Int(purchase.cost)) }

// Returns each purchase as its pen, its buyer and its price.
pub fn sales(clerk: Clerk) -> List<(Int, Int, Int)> {
  clerk.purchases().map(purchase => (purchase.pen, purchase.buyer, Int(purchase.price)))
}
