// A sold pen gets a new weight.

part of bidclerk

// Gives a sold pen a new weight, and works out its cost again at the price that it sold for. The
// ring needn't be empty. If the pen has that weight already, there are no notices.
//
// The buyer's credit has to cover the new cost, and also a pen at a bid of their own if they lead,
// or have won and not yet chosen. Otherwise the refusal gives the lowest limit that would do, if
// any would. If their credit no longer covers the clerk's leading bid for them, that's called off,
// and bidding on the same pens starts afresh in a new round. If an absentee gets credit back, the
// clerk bids at once if it now can.
export fn Clerk.correct_weight(edit self, pen: Int, pounds: Int) -> List<Notice> fails Refusal {
  // The pen's purchase and its place in the list, if it's sold. No pen is there twice.
  spec place = (old @ledger.purchases).find_where(purchase => purchase.pen == pen)
  spec sold = place.map(at => (old @ledger.purchases)[at])

  // It's accepted just when the pen was sold by weight, the weight is in range, and the buyer's
  // credit covers both the new cost and any bid of their own that they have to honor.
  claim succeeds
    == (sold is some(was) and (old self).can_reweigh(was, pounds, (old @ledger).credit(was.buyer)))

  // Nobody is left paying for weight that isn't there, whatever their credit or their bids.
  claim if sold?.pounds is some(recorded) and 1 <= pounds <= recorded { succeeds }

  // If some credit limit would have it accepted, a refusal gives the lowest one.
  claim if sold is some(was) {
    owed = (old @ledger).total_cost(was.buyer)
    if fails :needs_limit(needed) {
      needed <= terms.max_price and every limit: Amount {
        (old self).can_reweigh(was, pounds, limit - owed) == (limit >= needed)
      }
    } else {
      succeeds or not (old self).can_reweigh(was, pounds, terms.max_price - owed)
    }
  }

  // That pen has the new weight, and costs what a sale at that weight does. Nothing else about it
  // changes, and nor does any other purchase.
  claim if succeeds and place is some(at) and sold is some(was) {
    @ledger.purchases.get(at) is some(now)
      and @ledger.purchases == (old @ledger.purchases).with_item_at(at, now)
      and now == Purchase { ..was, pounds: now.pounds, cost: now.cost }
      and now.pounds == pounds
      and now.cost == cost.exact(Pen { ..was.as_pen(), pounds }, was.price)
  }

  // So reopening its round leaves the same purchases as it would have before.
  claim if sold is some(was) {
    @ledger.apart_from(was.round) == (old @ledger).apart_from(was.round)
  }

  // Whatever it sets off, the weight that the pen had would be accepted next.
  claim if succeeds and place is some(at) and sold is some(was) and was.pounds is some(recorded) {
    @can_reweigh(@ledger.purchases[at], recorded, @ledger.credit(was.buyer))
  }

  // The first notice has the purchase as it was and as it is. The same weight again does nothing.
  claim if succeeds and place is some(at) and sold is some(was) {
    if was.pounds == pounds {
      result.is_empty() and identical(self, old self)
    } else {
      result.first() is some(:corrected(change))
        and change.before == was
        and change.after == @ledger.purchases[at]
    }
  }

  // It ends a round just when the buyer can no longer honor the clerk's bid. That bid is called
  // off, and bidding on the same pens starts afresh, on the same terms.
  claim if succeeds and sold is some(was) {
    if (old self).can_honor_bid(was.buyer, @ledger.credit(was.buyer)) {
      @is_in_same_turn(old self)
    } else {
      old @ring is some(before)
        and @ring is some(again)
        and again.number > before.number
        and again.lot == before.lot
        and again.opens_at(before.opening, before.increment)
        and result.get(1) is some(:canceled(bid))
        and bid == before.leader
        and result.get(2) is some(:opened(number))
        and number == again.number
    }
  }

  at = @ledger.purchases.find_where(purchase => purchase.pen == pen) else fail :not_sold(pen)
  before = @ledger.purchases[at]
  if before.to_pen().unit() is :per_head { fail :sold_by_head(pen) }
  weight = Pounds.of(pounds) else fail :bad_weight(pen)
  if before.pounds == weight { return [] }

  buyer = before.buyer
  new_cost = cost.of(Pen { ..before.to_pen(), pounds }, before.price)
  left = before.cost + @ledger.credit_left(buyer) - new_cost

  // A lighter weight never costs more.
  prove if before.pounds is some(recorded) and pounds <= recorded { new_cost <= before.cost }

  // The clerk's bid can be called off, so only a bid of the buyer's own adds to what they need.
  can_call_off = @ring?.absentee_bid_by(buyer) is not none
  if can_call_off and left < 0 { fail @refusal_for_credit(buyer, left, missing: -left) }
  missing = @shortfall(buyer, left)
  if missing > 0 and not can_call_off { fail @refusal_for_credit(buyer, left, missing) }

  called_off = if missing > 0 { @ring.take() } else { none }
  @ledger.reweigh(at, weight, Amount(new_cost))
  corrected: Notice = :corrected(Correction { before, after: @ledger.purchases[at] })

  // The round goes on just when the buyer can honor any bid with the credit that they now have.
  prove @ledger.credit(buyer) == left
    and (called_off is none) == (old self).can_honor_bid(buyer, left)
  prove @can_honor_bid(buyer, left)

  notices = if called_off is some(round) {
    round.cancellation() + @start_round(round.lot, round.opening, round.increment)
  } else {
    @bid_for_absentees()
  }

  // Any bid of their own is one that they could honor with the credit that they had before.
  prove @can_honor_bid(buyer, (old @ledger).credit(buyer)) or @absentee_price_for(buyer) is not none
  [corrected] + notices
}

// Says why a weight is refused that would leave its buyer with `left`, when they need `missing`
// more than that. The refusal gives the limit that they need, unless no limit can be so high.
fn Clerk.refusal_for_credit(self, buyer: Int, left: i128, missing: i128) -> Refusal {
  proved require missing > 0

  credit = @ledger.credit_left(buyer)
  limit = @ledger.owed_by(buyer) + credit
  if missing <= terms.max_price - limit { return :needs_limit(Int(limit + missing)) }
  if left < 0 { :over_credit(credit) } else { :bid_stands }
}
