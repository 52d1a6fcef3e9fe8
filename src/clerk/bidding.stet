// A lot comes into the ring, takes bids, and may be passed.

part of bidclerk

// Brings a lot into the empty ring, and opens a round of bidding at the price `ask`.
export fn Clerk.open(edit self, lot: Lot, ask: Int, increment: Int) -> List<Notice> fails Refusal {
  claim succeeds
    == (old @ring is none
      and terms.is_price(ask)
      and terms.is_price(increment)
      and lot.pens.size >= 1
      and terms.are_priced_alike(lot.pens)
      and every pen in lot.pens {
        pen.is_valid()
          and lot.pens.count(other => other.number == pen.number) == 1
          and not (old @ledger).has_sold(pen.number)
      })

  claim if succeeds {
    @ring is some(round) and round.lot == lot and round.opens_at(ask, increment)
  }

  if @ring is not none { fail :ring_busy }
  opening = checked_price(ask)
  step = checked_price(increment)
  if lot.pens.is_empty() { fail :no_pens }
  if lot.pens.first_where(pen => pen.head < 1) is some(pen) { fail :empty_pen(pen.number) }
  lot.check_weights()
  terms.check_no_repeats(lot.pens.map(pen => pen.number))
  if lot.pens.first_where(pen => @ledger.has_sold(pen.number)) is some(pen) {
    fail :already_sold(pen.number)
  }

  @start_round(lot, opening, step)
}

// Reports a buyer's bid. Pass the round and the price that the buyer saw or heard, and not the
// current ones, so that a late bid is refused instead of being raised or moved to other cattle.
export fn Clerk.bid(edit self, round: Int, buyer: Int, channel: Channel, price: Int) -> List<Notice>
    fails Refusal {
  // A bid is accepted just when it's for this round, meets the ask, isn't from the leader, and
  // is at a price at which the buyer can pay for a pen.
  claim succeeds
    == (old @prompt() is :ask(ask)
      and ask.round == round
      and ask.price <= price <= terms.max_price
      and ask.leader?.buyer != buyer
      and any pen in (old self).pens_in_ring() { (old @ledger).can_pay(buyer, pen, price) })

  // However late it is, it never takes the lead from a bid that's as high.
  claim if succeeds and old @ring?.leader is some(beaten) { price > beaten.price }

  // Part of an increment over the ask doesn't shut out an absentee who would pay a whole one.
  claim if succeeds and old @ring is some(before) and @ring?.leader?.source != :absentee {
    next = before.ask() + before.increment
    price >= next or every other, instructions in @book {
      other == buyer or instructions.exact_ceiling(other, before.lot.pens, @ledger) < next
    }
  }

  // It's taken at the price that was offered, and any other bid that follows is an absentee's.
  claim if succeeds {
    result.first() is some(:accepted(taken))
      and taken.round == round
      and taken.buyer == buyer
      and taken.price == price
      and taken.source == (if channel is :online { :online } else { :ringside })
      and @is_bidding(round)
      and @has_bid_by_rank(taken)
      and @ring?.leader is some(leader)
      and if leader == taken {
        @ring?.runner_up == old @ring?.leader
      } else {
        leader.source is :absentee
          and (@ring?.runner_up == taken or @ring?.runner_up?.source == :absentee)
      }
  }

  edit current = @ring else fail :wrong_round
  current.check_bidding(round)
  bid = Bid { round, buyer, source: source_of(channel), price: checked_price(price) }
  if current.refusal(buyer, bid.price, @ledger) is some(reason) { fail reason }
  notices = current.accept(bid)
  notices + @bid_for_absentees()
}

// Names the increment. If somebody leads, the ask is then their bid plus that increment.
export fn Clerk.set_increment(edit self, round: Int, increment: Int) -> List<Notice> fails Refusal {
  claim succeeds == ((old self).is_bidding(round) and terms.is_price(increment))
  claim if succeeds { @is_bidding(round) and @ring?.increment == increment }

  // Increments are then counted from the leading bid, or from the opening price if there's none.
  claim if succeeds and @ring is some(current) {
    current.is_in_step_with((old @ring?.leader?.price) else current.opening)
  }

  edit current = @ring else fail :wrong_round
  current.check_bidding(round)
  current.set_increment(checked_price(increment))
  @bid_for_absentees()
}

// Changes the opening price, while nobody has bid.
export fn Clerk.set_ask(edit self, round: Int, ask: Int) -> List<Notice> fails Refusal {
  claim succeeds
    == ((old self).is_bidding(round) and old @ring?.leader is none and terms.is_price(ask))
  claim if succeeds { @is_bidding(round) and @ring?.opening == ask }
  claim if succeeds and @ring is some(current) { current.is_in_step_with(ask) }

  edit current = @ring else fail :wrong_round
  current.check_bidding(round)
  current.set_opening(checked_price(ask))
  @bid_for_absentees()
}

// Sends the pens in the ring out unsold, before the hammer. They may be opened again later.
export fn Clerk.pass(edit self, round: Int) -> List<Notice> fails Refusal {
  claim succeeds == (old self).is_bidding(round)
  claim if succeeds { @ring is none }

  current = @ring else fail :wrong_round
  current.check_bidding(round)
  notices = current.cancellation()
  @ring = none
  notices
}

fn Clerk.start_round(edit self, lot: Lot, opening: Price, increment: Price) -> List<Notice> {
  proved require not lot.pens.is_empty() and terms.are_priced_alike(lot.pens)
  proved require every pen in lot.pens { lot.pens.count(other => other.number == pen.number) == 1 }
  proved require every pen in lot.pens { pen.is_valid() and not @ledger.has_sold(pen.number) }
  claim identical(@book, old @book) and identical(@ledger, old @ledger) and @ring?.lot == lot
  claim @ring is some(round) and round.opens_at(opening, increment)
  claim if @ring is some(round) and round.leader is not none {
    absentee.is_forced_up(@book, round, @ledger)
  }

  @rounds_opened += 1
  @ring = Round(@rounds_opened, lot, opening, increment)
  [:opened(@rounds_opened)] + @bid_for_absentees()
}

table source_of(channel: Channel) -> Source {
  :ringside => :ringside
  :online   => :online
}
