// The record of who bought each pen, what they owe, and how much they may owe.

import ./cost
import ./terms { Amount, Bid, Bill, Credit, Pen, Pounds, Purchase }

// The sums of one buyer's purchases. The head count is wide enough for any number of pens of any
// size.
data Totals { head: i128 = 0, cost: Amount = 0 }

pub type Ledger {
  pub readonly purchases: List<Purchase> = [],
  // A buyer who has no credit limit isn't listed.
  pub readonly credit_limits: Map<Int, Amount> = Map(),
  // These spare each report a pass over the purchases for each absentee.
  totals: Map<Int, Totals> = Map(),
}
  // No pen is sold twice.
  claim every purchase in @purchases { @purchases.count(other => other.pen == purchase.pen) == 1 }
  claim every purchase in @purchases {
    purchase.cost == cost.exact(purchase.as_pen(), purchase.price)
  }
  // A round's pens were all sold by weight, or all by the head.
  claim every purchase in @purchases { @is_priced_like(purchase) }
  // The totals are never out of date.
  claim every buyer: Int {
    totals = @totals.get(buyer) else Totals {}
    totals.head == @total_head(buyer) and totals.cost == @total_cost(buyer)
  }
  // Nobody owes more than they may.
  claim every buyer: Int { @credit(buyer) >= 0 }

pub fn Ledger.new() -> Ledger { Ledger {} }

pub fn Ledger.has_sold(self, pen: Int) -> Bool {
  claim result == any purchase in @purchases { purchase.pen == pen }

  @purchases.any(purchase => purchase.pen == pen)
}

spec fn Ledger.is_priced_like(self, purchase: Purchase) -> Bool {
  every other in @purchases {
    other.round != purchase.round or (other.pounds is none) == (purchase.pounds is none)
  }
}

pub spec fn Ledger.total_head(self, buyer: Int) -> Int { head_in(@purchases, buyer) }

spec fn head_in(purchases: [Purchase], buyer: Int) -> Int {
  claim result >= 0

  purchases.sum(purchase => if purchase.buyer == buyer { Int(purchase.head) } else { 0 })
}

pub fn Ledger.head_bought_by(self, buyer: Int) -> i128 {
  claim result == @total_head(buyer)

  @totals.get(buyer)?.head else 0
}

pub spec fn Ledger.total_cost(self, buyer: Int) -> Int { cost_in(@purchases, buyer) }

spec fn cost_in(purchases: [Purchase], buyer: Int) -> Int {
  claim result >= 0

  purchases.sum(purchase => if purchase.buyer == buyer { Int(purchase.cost) } else { 0 })
}

pub spec fn Ledger.credit(self, buyer: Int) -> Int {
  (@credit_limits.get(buyer) else terms.max_price) - @total_cost(buyer)
}

pub spec fn Ledger.can_pay(self, buyer: Int, pen: Pen, price: Int) -> Bool {
  cost.exact(pen, price) <= @credit(buyer)
}

pub fn Ledger.owed_by(self, buyer: Int) -> Amount {
  claim result == @total_cost(buyer)

  @totals.get(buyer)?.cost else 0
}

pub fn Ledger.credit_left(self, buyer: Int) -> Amount {
  claim result == @credit(buyer)

  @credit_under(@credit_limits.get(buyer), buyer) else panic("nobody owes more than their limit")
}

// Returns the credit that a buyer would have left under a limit, or none if they owe more. With no
// limit, they're still held to the largest price, so that what they owe fits in an Amount.
pub fn Ledger.credit_under(self, limit: Amount?, buyer: Int) -> Amount? {
  Amount.of((limit else terms.max_price) - @owed_by(buyer))
}

pub fn Ledger.bill(self, buyer: Int) -> Bill {
  Bill {
    purchases: @purchases.filter(purchase => purchase.buyer == buyer),
    owed: @owed_by(buyer),
    credit: @credit_limits.get(buyer).map(limit => Credit { limit, left: @credit_left(buyer) }),
  }
}

pub fn Ledger.set_credit_limit(edit self, buyer: Int, limit: Amount?) {
  proved require (limit else terms.max_price) >= @total_cost(buyer)

  if limit is some(cents) {
    @credit_limits[buyer] = cents
  } else {
    _ = @credit_limits.swap_remove(buyer)
  }
}

pub fn Ledger.record(edit self, purchase: Purchase) {
  proved require not @has_sold(purchase.pen) and @is_priced_like(purchase)
  proved require purchase.cost == cost.exact(purchase.as_pen(), purchase.price)
  proved require purchase.cost <= @credit(purchase.buyer)

  edit totals = @totals.get_or_insert(purchase.buyer, Totals {})
  totals.head += purchase.head
  totals.cost += purchase.cost
  @purchases.push(purchase)
}

// Gives the purchase at a position a new weight, and what it costs at that weight.
pub fn Ledger.reweigh(edit self, at: Size, pounds: Pounds, new_cost: Amount) {
  proved require at < @purchases.size and @purchases[at].pounds is not none
  spec before = old @purchases[at]
  proved require new_cost == cost.exact(Pen { ..before.as_pen(), pounds }, before.price)
  proved require new_cost - before.cost <= @credit(before.buyer)

  // It changes that buyer's credit, and nobody's head count.
  claim every buyer: Int {
    added = if buyer == before.buyer { new_cost - before.cost } else { 0 }
    @credit(buyer) == (old self).credit(buyer) - added
      and @total_head(buyer) == (old self).total_head(buyer)
  }

  edit purchase = @purchases[at]
  edit totals = @totals.get_or_insert(purchase.buyer, Totals {})
  totals.cost += new_cost - purchase.cost
  purchase.pounds = pounds
  purchase.cost = new_cost
}

pub fn Ledger.sold_in(self, round: Int) -> List<Purchase> {
  claim every purchase in result {
    every other in @purchases { other.pen != purchase.pen or other.round == round }
  }

  claim every at, purchase in result {
    every later in result[at + 1..] { later.pen != purchase.pen }
  }

  @purchases.filter(purchase => purchase.round == round)
}

pub spec fn Ledger.apart_from(self, round: Int) -> [Purchase] {
  @purchases.filter(purchase => purchase.round != round)
}

// Says whether all that's been sold since an earlier ledger went at one price.
pub spec fn Ledger.adds_only_at(self, price: Int, earlier: Ledger) -> Bool {
  every purchase in @purchases { earlier.purchases.has(purchase) or purchase.price == price }
}

// Says whether all the purchases from a position on are by the maker of a bid.
pub spec fn Ledger.adds_only_for(self, bid: Bid?, from: Int) -> Bool {
  every at, purchase in @purchases {
    at < from or purchase.buyer == bid?.buyer and purchase.source == bid?.source
  }
}

// Says whether the purchases from a position on are one or more by the winner, and then any by the
// next buyer.
pub spec fn Ledger.adds_in_turn(self, winner: Bid, next: Bid?, from: Int) -> Bool {
  @purchases.get(from)?.buyer == winner.buyer and every at, purchase in @purchases {
    at <= from
      or if purchase.buyer == winner.buyer {
        @purchases.get(at - 1)?.buyer == winner.buyer
      } else {
        purchase.buyer == next?.buyer
      }
  }
}

// Says whether each of some pens is either sold or among the rest, which has no other pens.
pub spec fn Ledger.leaves(self, rest: [Pen], pens: [Pen]) -> Bool {
  (every pen in rest { pens.has(pen) })
    and every pen in pens { @has_sold(pen.number) or rest.has(pen) }
}

pub fn Ledger.reverse(edit self, round: Int) {
  claim @purchases == (old self).apart_from(round) and identical(@credit_limits, old @credit_limits)

  undone = @sold_in(round)
  prove every buyer: Int {
    @total_head(buyer) == head_in(@apart_from(round), buyer) + head_in(undone, buyer)
      and @total_cost(buyer) == cost_in(@apart_from(round), buyer) + cost_in(undone, buyer)
  }

  @purchases.retain(purchase => purchase.round != round)
  for at, purchase in undone {
    invariant every buyer: Int {
      (@totals.get(buyer)?.head else 0) == head_in(@purchases, buyer) + head_in(undone[at..], buyer)
    }

    invariant every buyer: Int {
      (@totals.get(buyer)?.cost else 0) == cost_in(@purchases, buyer) + cost_in(undone[at..], buyer)
    }

    prove cost_in(undone[at..], purchase.buyer) >= purchase.cost
    edit totals = @totals.get_or_insert(purchase.buyer, Totals {})
    totals.head -= purchase.head
    totals.cost -= purchase.cost
  }
}
