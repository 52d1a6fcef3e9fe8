// The office sets credit limits, which have to let a buyer honor their bid.

part of bidclerk

// Sets or changes a buyer's credit limit, or with none removes it. The clerk bids at once if it now
// can. The limit has to cover what the buyer owes, and also a pen at their bid if they lead, or
// have won and not yet chosen.
export fn Clerk.set_credit_limit(edit self, buyer: Int, limit: Int?) -> List<Notice> fails Refusal {
  claim if succeeds { @ledger.credit_limits.get(buyer) == limit }
  claim every other: Int {
    other == buyer or @ledger.credit_limits.get(other) == (old @ledger.credit_limits).get(other)
  }

  spec most = limit else terms.max_price
  spec left = most - (old @ledger).total_cost(buyer)
  claim succeeds
    == (0 <= most <= terms.max_price and left >= 0 and (old self).can_keep_bid(buyer, left))

  checked: Amount? = if limit is some(cents) { Amount.of(cents) else fail :bad_limit } else { none }
  credit = @ledger.credit_under(checked, buyer) else fail :below_owed(@ledger.owed_by(buyer))
  if credit < @credit_for_bid(buyer) { fail :bid_stands }
  @ledger.set_credit_limit(buyer, checked)
  @bid_for_absentees()
}

// Returns the least credit that lets a buyer take a pen at a bid that binds them, or 0 if none
// does.
fn Clerk.credit_for_bid(self, buyer: Int) -> Amount {
  claim every credit: Int {
    credit < 0 or @can_keep_bid(buyer, credit) == (credit >= result)
  }

  current = @ring else return 0
  bid = current.binding_bid() else return 0
  if bid.buyer != buyer { return 0 }
  pens = if bid.source is :absentee {
    instructions = @book.get(buyer) else panic("an order stays while its bid leads")
    instructions.allowed(buyer, bid.price, current.lot.pens, @ledger)
  } else {
    current.lot.pens
  }

  cost.of_cheapest(pens, bid.price) else panic("a leader can pay for a pen")
}
