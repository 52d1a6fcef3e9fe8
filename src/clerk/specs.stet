// The terms that the clerk's claims are written in. None of this runs. Some of it looks like code
// that does, and is kept apart from that, so that one slip can't change both.

part of bidclerk

spec fn Clerk.is_bidding(self, round: Int) -> Bool {
  @ring?.number == round and @ring?.offer is none
}

spec fn Clerk.is_in_same_turn(self, before: Clerk) -> Bool {
  @ring?.number == before.ring?.number
    and @ring?.offer == before.ring?.offer
    and @ring?.lot == before.ring?.lot
}

// Says whether the right thing has followed a turn in a round. The pens that are left go from the
// winner to the runner-up, and from there to a new round. An absent runner-up isn't waited for, and
// has already taken what their order calls for.
spec fn Clerk.follows_turn(self, turn: Turn, before: Round) -> Bool {
  round = @ring else return true
  if before.absentee_after(turn) is some(next)
      and before.leader is some(winner)
      and not absentee.wants_none(@book, next.buyer, winner.price, round.lot.pens, @ledger) {
    return false
  }

  if turn is :winner and before.runner_up is some(next) and next.source is not :absentee {
    round.number == before.number
      and round.offer?.turn == :runner_up
      and round.offer?.buyer == next.buyer
  } else {
    round.number > before.number and round.opens_at(before.opening, before.increment)
  }
}

// Says whether the ring has what's left of these pens, and no others.
spec fn Clerk.has_rest_of(self, pens: [Pen]) -> Bool {
  @ledger.leaves(if @ring is some(round) { round.lot.pens } else { [] }, pens)
}

spec fn Clerk.is_caught_up(self) -> Bool {
  round = @ring else return true
  round.offer is not none or absentee.is_caught_up(@book, round, @ledger)
}

// Says whether any bids that the clerk has made since an earlier one went by the orders' ranks.
spec fn Clerk.has_bid_by_rank(self, led_before: Bid?) -> Bool {
  round = @ring else return true
  leader = round.leader else return true
  if leader.source is not :absentee or round.leader == led_before { return true }
  absentee.leads_by_rank(@book, round, @ledger, led_before)
    and (absentee.follows_by_rank(@book, round, @ledger)
      or round.runner_up is none and leader.price == round.opening
      or round.runner_up is some(beaten)
        and beaten == led_before
        and leader.price <= beaten.price + round.increment)
}

// Returns the price of the clerk's bid for a buyer, if that's what the hammer would fall on.
spec fn Clerk.absentee_price_for(self, buyer: Int) -> Price? {
  leader = try @ring?.leader
  if @ring?.offer is none and leader.buyer == buyer and leader.source is :absentee {
    leader.price
  } else {
    none
  }
}

// Says whether this much credit would let a buyer take a pen, if they lead, or have won and not yet
// chosen. Where the clerk made the bid, only the pens that their order allows count.
spec fn Clerk.can_honor_bid(self, buyer: Int, credit: Int) -> Bool {
  round = @ring else return true
  bid = round.leader else return true
  if bid.buyer != buyer or round.offer?.turn == :runner_up { return true }
  any pen in round.lot.pens {
    cost.exact(pen, bid.price) <= credit
      and if bid.source is :absentee {
        @book.get(buyer) is some(instructions)
          and instructions.agrees_to(pen, bid.price)
          and @ledger.total_head(buyer) + pen.head <= instructions.max_head
      }
  }
}

// Says whether a purchase could be given a weight, if its buyer had this much credit beforehand.
spec fn Clerk.can_reweigh(self, purchase: Purchase, pounds: Int, credit: Int) -> Bool {
  left = credit + purchase.cost - cost.exact(Pen { ..purchase.as_pen(), pounds }, purchase.price)
  purchase.pounds is not none
    and terms.is_weight(pounds)
    and left >= 0
    and (@can_honor_bid(purchase.buyer, left) or @absentee_price_for(purchase.buyer) is not none)
}
