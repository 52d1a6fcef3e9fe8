// The hammer falls, and the winner and then the runner-up take their pens.

part of bidclerk

// Reports that the hammer fell at a price. That's refused if another bid has just come in, so
// nothing is sold on a bid that the auctioneer hasn't seen.
export fn Clerk.hammer(edit self, round: Int, price: Int) -> List<Notice> fails Refusal {
  // It falls on the leading bid, and whatever it sells goes at that price.
  claim if succeeds {
    old @ring?.leader is some(winner)
      and winner.price == price
      and @ledger.adds_only_at(price, old @ledger)
  }

  // It's accepted just when it names the round that's being bid on, and the leading price.
  claim succeeds == ((old self).is_bidding(round) and old @ring?.leader?.price == price)

  // The winner has the first turn, which waits for an answer if they have a choice to make.
  claim if succeeds and old @ring is some(before) and before.leader is some(winner) {
    if winner.source is not :absentee and before.lot.pens.size > 1 {
      @ring?.offer?.turn == :winner
        and @ring?.offer?.buyer == winner.buyer
        and @ring?.number == round
        and @ledger == old @ledger
    } else {
      @ledger.adds_in_turn(winner, before.absentee_after(:winner), from: old @ledger.purchases.size)
        and @follows_turn(:winner, before)
    }
  }

  // No pen leaves the ring, except by being sold.
  claim if succeeds and old @ring is some(before) { @has_rest_of(before.lot.pens) }

  // A winner who's absent isn't made to bid again for a pen that their order would have taken.
  claim if succeeds
      and old @ring?.leader is some(winner)
      and winner.source is :absentee
      and @ring is some(rest) {
    absentee.wants_none(@book, winner.buyer, price, rest.lot.pens, @ledger)
  }

  // All that it adds is under this round's number, so a dispute can undo just that.
  claim if succeeds { @ledger.apart_from(round) == old @ledger.purchases }

  edit current = @ring else fail :wrong_round
  current.check_bidding(round)
  prove @ledger.apart_from(round) == @ledger.purchases
  offer = current.close(price)
  sold = if offer.source is :absentee {
    absentee.choose(@book, edit current, edit @ledger)
  } else {
    [only] = current.lot.pens else return [:offered(offer)]
    [current.sell(only.number, edit @ledger)]
  }

  sold + @end_turn(@ring.take() else panic("the round is in the ring"))
}

// Reports which pens a buyer takes, when the prompt says that it's their turn. The runner-up
// declines by taking none. A choice that the buyer can't pay for is refused whole, and it's still
// their turn.
export fn Clerk.choose(edit self, round: Int, buyer: Int, pens: [Int]) -> List<Notice>
    fails Refusal {
  // Only the buyer whose turn it is can choose, and every pen goes at the hammer's price.
  claim if succeeds {
    old @prompt() is :choice(offer)
      and offer.buyer == buyer
      and @ledger.adds_only_at(offer.price, old @ledger)
  }

  // A choice is accepted just when it's of different pens in the ring that the buyer can pay
  // for, and a winner's has one.
  claim succeeds
    == (old @ring is some(before)
      and before.offer is some(offer)
      and offer.round == round
      and offer.buyer == buyer
      and (offer.turn is :runner_up or pens.size >= 1)
      and before.cost_of(pens, offer.price) <= (old @ledger).credit(buyer)
      and every pen in pens {
        pens.count_of(pen) == 1 and before.lot.pens.any(other => other.number == pen)
      })

  // The pens that are left go to the runner-up, or to a new round.
  claim if succeeds and old @ring is some(before) and before.offer is some(offer) {
    @follows_turn(offer.turn, before) and @has_rest_of(before.lot.pens)
  }

  // The buyer gets the pens that they named, and after them only an absent runner-up may buy.
  claim if succeeds and old @ring is some(before) and before.offer is some(offer) {
    start = old @ledger.purchases.size
    (every at, pen in pens {
      @ledger.purchases.get(start + at) is some(sold) and sold.pen == pen and sold.buyer == buyer
    }) and @ledger.adds_only_for(before.absentee_after(offer.turn), from: start + pens.size)
  }

  // Other rounds' purchases stay as they were.
  claim @ledger.apart_from(round) == (old @ledger).apart_from(round)

  edit current = @ring else fail :wrong_round
  current.check_choice(round, buyer, pens, @ledger)
  notices = current.sell_chosen(pens, edit @ledger)
  notices + @end_turn(@ring.take() else panic("the round is in the ring"))
}

// Offers the pens that are left to the runner-up, or after that reopens bidding for them. The round
// has been taken out of the ring, and goes back only if there's an answer to wait for.
fn Clerk.end_turn(edit self, take round: Round) -> List<Notice> {
  proved require @ring is none and round.is_unsold(@ledger) and round.number == @rounds_opened
  proved require round.is_priced_as_sold(@ledger)
  claim @ledger.apart_from(old round.number) == (old @ledger).apart_from(old round.number)
  claim identical(@book, old @book)
  claim if @ring is some(next) and next.leader is some(leader) and leader != old round.leader {
    leader.source is :absentee and absentee.is_forced_up(@book, next, @ledger)
  }

  claim if old round.offer is some(turn) { @ledger.adds_only_at(turn.price, old @ledger) }

  claim if old round.offer is some(offer) { @follows_turn(offer.turn, old round) }
  claim @has_rest_of(old round.lot.pens) and @is_caught_up()
  claim (old @ledger.purchases).is_prefix_of(@ledger.purchases)

  // Only the runner-up may buy here, and within their order.
  claim if old round.offer is some(offer) {
    @ledger.adds_only_for((old round).absentee_after(offer.turn), from: old @ledger.purchases.size)
  }

  claim every purchase in @ledger.purchases {
    (old @ledger.purchases).has(purchase) or absentee.is_within_order(@book, purchase, @ledger)
  }

  claim if old round.leader is some(winner) {
    @ledger.total_head(winner.buyer) == (old @ledger).total_head(winner.buyer)
      and @ledger.credit(winner.buyer) == (old @ledger).credit(winner.buyer)
  }

  var notices = List<Notice>()
  if round.offer_rest() is some(offer) {
    if offer.source is not :absentee {
      @ring = round
      return [:offered(offer)]
    }

    notices = absentee.choose(@book, edit round, edit @ledger)
  }

  if round.lot.pens.is_empty() { return notices }
  notices + @start_round(round.lot, round.opening, round.increment)
}
