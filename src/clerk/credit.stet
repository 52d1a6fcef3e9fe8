// Credit limits, and whether a buyer can honor their bid.
//
// The leader, or a winner who has yet to choose, has a bid to honor. They can honor it if they can
// pay for a pen in the ring at that price. If the clerk made the bid, their order also has to allow
// that pen. A new order, credit limit or weight could each prevent that, so each asks for the
// shortfall that it would leave.

part of bidclerk

// Sets or changes a buyer's credit limit, or with none removes it. The clerk bids at once if it now
// can. The limit has to cover what the buyer owes, and also a pen at their bid if they lead, or
// have won and not yet chosen.
export fn Clerk.set_credit_limit(edit self, buyer: Int, limit: Int?) -> List<Notice> fails Refusal {
  claim if succeeds { @ledger.credit_limits.get(buyer) == limit }
  claim every other: Int {
    other == buyer or @ledger.credit_limits.get(other) == (old @ledger.credit_limits).get(other)
  }

  spec most = limit else terms.max_price
  spec left = most - (old @ledger).total_cost(buyer)
  claim succeeds
    == (0 <= most <= terms.max_price and left >= 0 and (old self).can_honor_bid(buyer, left))

  checked: Amount? = if limit is some(cents) { Amount.of(cents) else fail :bad_limit } else { none }
  credit = @ledger.credit_under(checked, buyer) else fail :below_owed(@ledger.owed_by(buyer))
  if @shortfall(buyer, credit) > 0 { fail :bid_stands }
  @ledger.set_credit_limit(buyer, checked)
  @bid_for_absentees()
}

// Returns how much more credit a buyer would need, if they had this much left, to be within their
// limit and honor any bid.
fn Clerk.shortfall(self, buyer: Int, credit: i128) -> i128 {
  proved require -cost.most_overdrawn <= credit <= terms.max_price
  claim result >= 0 and every left: Int {
    left < credit or (left >= credit + result) == (left >= 0 and @can_honor_bid(buyer, left))
  }

  @shortfall_under(@book.get(buyer), buyer, credit) else panic("a leader has a pen to take")
}

// Returns the shortfall that a buyer would have under some instructions. It's none if no credit
// would do, since they allow no pen at the clerk's bid.
fn Clerk.shortfall_under(
  self,
  instructions: read Instructions?,
  buyer: Int,
  credit: i128,
) -> i128? {
  proved require -cost.most_overdrawn <= credit <= terms.max_price

  round = @ring else return max(-credit, 0)
  bid = round.bid_to_honor(buyer) else return max(-credit, 0)
  if bid.source is not :absentee { return cost.shortfall(credit, round.lot.pens, bid.price) }

  order = try instructions
  room = order.allowance(buyer, @ledger)
  allowed = round.lot.pens.filter(pen => order.allows(pen, bid.price, room))
  cost.shortfall(credit, allowed, bid.price)
}
