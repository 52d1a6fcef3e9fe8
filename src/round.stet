// One round of bidding for the pens that are in the ring.

import ./cost
import ./ledger { Ledger }
import ./terms { Amount, Ask, Bid, Lot, Notice, Offer, Pen, Price, Prompt, Purchase, Refusal, Turn }

pub type Round {
  pub readonly number: Int,
  pub readonly lot: Lot,
  // What's asked until somebody bids.
  pub readonly opening: Price,
  pub readonly increment: Price,
  pub readonly leader: Bid? = none,
  // How far the ask is above the leading bid. After a bid between increments, that's only as far as
  // the next one.
  raise: Price,
  // The bid that the leader beat.
  pub readonly runner_up: Bid? = none,
  // Whose turn it is to choose. There's none until the hammer falls.
  pub readonly offer: Offer? = none,
}
  claim every pen in @lot.pens { pen.is_valid() }
  // One price never stands for both a head and a hundredweight.
  claim terms.are_priced_alike(@lot.pens)
  // No pen is in the ring twice.
  claim every pen in @lot.pens { @lot.pens.count(other => other.number == pen.number) == 1 }
  // Nobody has outbid themselves.
  claim if @runner_up is some(beaten) {
    @leader is some(leader) and leader.buyer != beaten.buyer and leader.price > beaten.price
  }
  // The ask is within an increment of the leading bid, and the clerk never bids between increments.
  claim if @leader is some(leader) {
    leader.price < @ask() <= leader.price + @increment
      and if leader.source is :absentee { @ask() == leader.price + @increment }
  }
  // Only the winner and the runner-up get a turn, and both at the price that the winner bid.
  claim if @offer is some(offer) {
    @leader is some(leader)
      and offer.round == @number
      and offer.price == leader.price
      and (if offer.turn is :winner { @leader } else { @runner_up }) is some(bid)
      and offer.buyer == bid.buyer
      and offer.source == bid.source
  }

pub fn Round.new(number: Int, take lot: Lot, opening: Price, increment: Price) -> Round {
  proved require terms.are_priced_alike(lot.pens) and every pen in lot.pens { pen.is_valid() }
  proved require every pen in lot.pens { lot.pens.count(other => other.number == pen.number) == 1 }

  Round { number, lot, opening, increment, raise: increment }
}

// Returns the lowest price that would take the lead.
pub fn Round.ask(self) -> Int {
  if @leader is some(leader) { leader.price + @raise } else { @opening }
}

// Says whether the ask is a whole number of increments from a price.
pub spec fn Round.is_in_step_with(self, price: Int) -> Bool {
  @ask() % @increment == price % @increment
}

// Says whether bidding is open on these terms, and nobody but the clerk has bid yet.
pub spec fn Round.opens_at(self, opening: Int, increment: Int) -> Bool {
  @opening == opening
    and @increment == increment
    and @is_in_step_with(opening)
    and @offer is none
    and (@leader is none or @leader?.source == :absentee)
    and (@runner_up is none or @runner_up?.source == :absentee)
}

// Says whether this can be a later state of the same round. Until the hammer the pens are the same
// and the lead only goes up, and after it the bids are settled.
pub spec fn Round.continues(self, before: Round) -> Bool {
  has_same_bids = @leader == before.leader and @runner_up == before.runner_up
  if @number != before.number { return false }
  if @offer is not none { return has_same_bids }
  before.offer is none
    and @lot == before.lot
    and (has_same_bids or @leader is some(leader) and leader.price > (before.leader?.price else 0))
}

pub fn Round.is_led_by(self, buyer: Int) -> Bool {
  @leader is some(leader) and leader.buyer == buyer
}

// Returns the clerk's bid for a buyer, if that's what the hammer would fall on.
pub fn Round.absentee_bid_by(self, buyer: Int) -> Bid? {
  leader = try @leader
  if @offer is none and leader.buyer == buyer and leader.source is :absentee {
    leader
  } else {
    none
  }
}

// Returns the bid that a buyer has to honor, if they lead, or have won and not yet chosen.
pub fn Round.bid_to_honor(self, buyer: Int) -> Bid? {
  if @is_led_by(buyer) and @offer?.turn != :runner_up { @leader } else { none }
}

// Returns the runner-up's bid, if the clerk chooses for them straight after this turn.
pub spec fn Round.absentee_after(self, turn: Turn) -> Bid? {
  if turn is :winner and @runner_up?.source == :absentee { @runner_up } else { none }
}

pub fn Round.prompt(self) -> Prompt {
  if @offer is some(offer) { return :choice(offer) }
  :ask(Ask { round: @number, price: @ask(), leader: @leader })
}

// Refuses a report about bidding in a round, unless that's going on now.
pub fn Round.check_bidding(self, number: Int) fails Refusal {
  if number != @number { fail :wrong_round }
  if @offer is not none { fail :bidding_closed }
}

// Says why a buyer can't bid a price now, if they can't.
pub fn Round.refusal(self, buyer: Int, price: Price, ledger: Ledger) -> Refusal? {
  if @is_led_by(buyer) { return :already_leading }
  if price < @ask() { return :below_ask(@ask()) }
  credit = ledger.credit_left(buyer)
  if cost.shortfall(credit, @lot.pens, price) == 0 { none } else { :over_credit(credit) }
}

// Gives a bid the lead. Every bid comes through here, whoever made it.
pub fn Round.accept(edit self, bid: Bid) -> List<Notice> {
  proved require @offer is none and bid.round == @number
  proved require bid.price >= @ask() and not @is_led_by(bid.buyer)
  proved require if bid.source is :absentee { @is_in_step_with(bid.price) }
  claim @leader == bid and @runner_up == old @leader
  claim @is_in_step_with((old self).ask())

  var notices: List<Notice> = [:accepted(bid)]
  if @leader is some(beaten) { notices.push(:outbid(beaten)) }
  @raise = @increment - (bid.price - @ask()) % @increment
  @runner_up = @leader
  @leader = bid
  notices
}

pub fn Round.set_increment(edit self, increment: Price) {
  @increment = increment
  @raise = increment
}

pub fn Round.set_opening(edit self, opening: Price) fails Refusal {
  if @leader is not none { fail :bid_stands }
  @opening = opening
}

// Tells whoever is waiting on this round that it's been called off.
pub fn Round.cancellation(self) -> List<Notice> {
  if @offer is some(offer) { return [:withdrawn(offer)] }
  if @leader is some(leader) { [:canceled(leader)] } else { [] }
}

// Ends the bidding, and gives the winner their turn.
pub fn Round.close(edit self, price: Int) -> Offer fails Refusal {
  winner = @leader else fail :no_bids
  if price != winner.price { fail :price_differs(winner.price) }
  offer = Offer { round: @number, turn: :winner, buyer: winner.buyer, source: winner.source, price }
  @offer = offer
  offer
}

// Passes the turn from the winner to the runner-up, at the same price. Returns none if there's
// nobody to pass it to, or nothing left to offer.
pub fn Round.offer_rest(edit self) -> Offer? {
  offer = @offer else panic("it's somebody's turn")
  if offer.turn is :runner_up or @lot.pens.is_empty() { return none }
  next = try @runner_up
  @offer = Offer { ..offer, turn: :runner_up, buyer: next.buyer, source: next.source }
  @offer
}

// Refuses a choice of pens that the buyer can't make now.
pub fn Round.check_choice(self, number: Int, buyer: Int, pens: [Int], ledger: Ledger)
    fails Refusal {
  claim succeeds
    == (number == @number
      and @offer is some(offer)
      and offer.buyer == buyer
      and (offer.turn is :runner_up or pens.size >= 1)
      and @cost_of(pens, offer.price) <= ledger.credit(buyer)
      and every pen in pens {
        pens.count_of(pen) == 1 and @lot.pens.any(other => other.number == pen)
      })

  if number != @number { fail :wrong_round }
  offer = @offer else fail :not_your_turn
  if buyer != offer.buyer { fail :not_your_turn }
  if pens.is_empty() and offer.turn is :winner { fail :must_take_one }
  terms.check_no_repeats(pens)
  if pens.first_where(pen => @pen(pen) is none) is some(pen) { fail :not_in_ring(pen) }

  // Each cost is taken off in turn, since their sum could overflow.
  credit = ledger.credit_left(buyer)
  var left = i128(credit)
  for at, pen in pens {
    invariant 0 <= left <= credit and left == credit - @cost_of(pens[..at], offer.price)

    left -= cost.of(@pen(pen) else panic("the pen is in the ring"), offer.price)
    if left < 0 { fail :over_credit(credit) }
  }
}

// Returns what the pens in the ring that have these numbers cost together.
pub spec fn Round.cost_of(self, pens: [Int], price: Int) -> Int {
  claim if price >= 0 { result >= 0 }

  pens.sum(number => if @pen(number) is some(pen) { cost.exact(pen, price) } else { 0 })
}

// Returns a pen, if it's still for sale in this round.
pub fn Round.pen(self, number: Int) -> Pen? {
  claim every pen in @lot.pens { pen.number != number or result == pen }

  @lot.pens.first_where(pen => pen.number == number)
}

pub spec fn Round.is_unsold(self, ledger: Ledger) -> Bool {
  every pen in @lot.pens { not ledger.has_sold(pen.number) }
}

// Says whether the pens that this round has sold were priced in the same way as those that are
// left.
pub spec fn Round.is_priced_as_sold(self, ledger: Ledger) -> Bool {
  every purchase in ledger.purchases {
    purchase.round != @number
      or every pen in @lot.pens { (pen.pounds is none) == (purchase.pounds is none) }
  }
}

// Sells the pens that the buyer whose turn it is has chosen, in the order that they gave.
pub fn Round.sell_chosen(edit self, pens: [Int], edit ledger: Ledger) -> List<Notice> {
  proved require @is_unsold(ledger) and @is_priced_as_sold(ledger)
  proved require @offer is some(offer) and @cost_of(pens, offer.price) <= ledger.credit(offer.buyer)

  // It adds a purchase for each of those pens, on the terms of the offer, and no others.
  spec start = old ledger.purchases.size
  claim (old ledger.purchases).is_prefix_of(ledger.purchases)
  claim ledger.purchases.size == start + pens.size and every at, pen in pens {
    sold = ledger.purchases[start + at]
    sold.pen == pen and sold.buyer == @offer?.buyer
  }

  claim every purchase in ledger.purchases {
    (old ledger.purchases).has(purchase)
      or purchase.source == @offer?.source and purchase.price == @offer?.price
  }

  // The other pens stay in the ring, and other rounds and the credit limits are left alone.
  claim @is_unsold(ledger) and @is_priced_as_sold(ledger)
  claim ledger.leaves(@lot.pens, old @lot.pens)
  claim ledger.apart_from(@number) == (old ledger).apart_from(@number)
  claim identical(ledger.credit_limits, old ledger.credit_limits)

  var notices = List<Notice>()
  for at, pen in pens {
    // The pens that are done have been sold, in order.
    invariant ledger.purchases.size == start + at and every done in 0..at {
      sold = ledger.purchases[start + done]
      sold.pen == pens[done] and sold.buyer == @offer?.buyer
    }

    // The credit that's left still pays for the rest.
    invariant @offer is some(offer)
      and (old self).cost_of(pens[at..], offer.price) <= ledger.credit(offer.buyer)

    // The ring has only lost pens.
    invariant ledger.leaves(@lot.pens, old @lot.pens)

    // So this pen costs what it did at the start, and that's the first part of what the rest cost.
    prove if @pen(pen) is some(chosen) { (old self).pen(pen) == chosen }
    prove @offer is some(offer)
      and (old self).cost_of(pens[at..], offer.price)
        == (old self).cost_of([pen], offer.price) + (old self).cost_of(pens[at + 1..], offer.price)

    notices.push(@sell(pen, edit ledger))
  }

  notices
}

// Moves a pen from the ring to the ledger, as bought by the buyer whose turn it is.
pub fn Round.sell(edit self, pen: Int, edit ledger: Ledger) -> Notice {
  proved require @is_unsold(ledger) and @is_priced_as_sold(ledger)
  proved require if @offer is some(offer) and @pen(pen) is some(chosen) {
    ledger.can_pay(offer.buyer, chosen, offer.price)
  }

  claim result is :sold(sold)
    and ledger.purchases == old ledger.purchases + [sold]
    and sold.pen == pen
    and sold.lot == @lot.number
    and (old @lot.pens).has(sold.as_pen())
    and sold.source == @offer?.source
    and sold.buyer == @offer?.buyer
    and sold.price == @offer?.price
  claim identical(ledger.credit_limits, old ledger.credit_limits)
  claim if @offer is some(offer) and (old self).pen(pen) is some(chosen) {
    ledger.credit(offer.buyer) == (old ledger).credit(offer.buyer) - cost.exact(chosen, offer.price)
  }

  claim @is_priced_as_sold(ledger)
  claim ledger.apart_from(@number) == (old ledger).apart_from(@number)
  claim @is_unsold(ledger) and ledger.leaves(@lot.pens, old @lot.pens)

  Offer { buyer, source, price, .. } = @offer else panic("it's somebody's turn")
  chosen = @pen(pen) else panic("the pen is in the ring")
  purchase = Purchase {
    round: @number,
    lot: @lot.number,
    pen,
    head: chosen.head,
    pounds: chosen.pounds,
    buyer,
    source,
    price,
    cost: Amount(cost.of(chosen, price)),
  }

  @lot.pens.retain(other => other.number != pen)
  ledger.record(purchase)
  :sold(purchase)
}
