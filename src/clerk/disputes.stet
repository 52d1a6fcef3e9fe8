// A disputed round is undone, and its pens are sold again.

part of bidclerk

// Settles a dispute by undoing a round, and selling its pens again in a new one that opens at the
// price `ask`. Both the winner's and the runner-up's purchases are reversed, and no others.
//
// The round may be the one in the ring, before or after the hammer. If it's an earlier one, the
// ring has to be empty, or taking bids for the rest of the same lot, which then joins the new
// round. Pens that are sold by weight never join pens that are sold by the head.
export fn Clerk.reopen(edit self, round: Int, ask: Int, increment: Int) -> List<Notice>
    fails Refusal {
  // Just that round's purchases are undone.
  claim if succeeds { @ledger.purchases == (old @ledger).apart_from(round) }

  // Bidding starts afresh, at the auctioneer's price.
  claim if succeeds {
    @ring is some(again) and again.number > old @rounds_opened and again.opens_at(ask, increment)
  }

  // Its pens are for sale again, after any that were in the ring, and with no others.
  claim if succeeds {
    returned = (old @ledger.purchases)
      .filter(purchase => purchase.round == round)
      .map(purchase => purchase.as_pen())
    @ring is some(again) and again.lot.pens == (old self).pens_in_ring() + returned
  }

  // The round in the ring can always be reopened. An earlier one never takes away a later round's
  // hammer, joins another lot, or mixes pens that are sold by weight and by the head.
  claim if old @ring is some(current) and terms.is_price(ask) and terms.is_price(increment) {
    succeeds
      == (current.number == round
        or current.offer is none
          and (old @ledger.purchases).first_where(purchase => purchase.round == round) is some(sold)
          and sold.lot == current.lot.number
          and (sold.pounds is none) == every pen in current.lot.pens { pen.pounds is none })
  }

  // A sale can always be reopened once the ring is empty.
  claim if old @ring is none and terms.is_price(ask) and terms.is_price(increment) {
    succeeds == (old @ledger.purchases).any(purchase => purchase.round == round)
  }

  opening = checked_price(ask)
  step = checked_price(increment)
  disputed = @ledger.sold_in(round)
  var lot = @lot_to_reopen(round, disputed)

  var notices = @ring?.cancellation() else []
  for at, purchase in disputed {
    // No pen is in the lot twice, or is still to be added to it.
    invariant every pen in lot.pens { lot.pens.count(other => other.number == pen.number) == 1 }
    invariant every later in disputed[at..] { not lot.pens.any(pen => pen.number == later.pen) }

    // Each will be unsold, once this round is reversed.
    invariant every pen in lot.pens {
      every sold in @ledger.purchases { sold.pen != pen.number or sold.round == round }
    }

    // They're all priced as the disputed pens were.
    invariant if disputed.first() is some(first) {
      every pen in lot.pens { (pen.pounds is none) == (first.pounds is none) }
    }

    invariant terms.are_priced_alike(lot.pens)

    lot.pens.push(purchase.to_pen())
    notices.push(:reversed(purchase))
  }

  @ring = none
  @ledger.reverse(round)
  notices + @start_round(lot, opening, step)
}

// Returns the lot that a disputed round's pens go back to, with the pens that it has in the ring.
fn Clerk.lot_to_reopen(self, round: Int, disputed: [Purchase]) -> Lot fails Refusal {
  if @ring is some(current) and current.number == round { return current.lot }
  purchase = disputed.first() else fail :no_such_sale
  current = @ring else return Lot { number: purchase.lot, pens: [] }
  if current.lot.number != purchase.lot or current.offer is not none { fail :ring_busy }
  if current.lot.pens[0].unit() != purchase.to_pen().unit() { fail :ring_busy }
  current.lot
}
