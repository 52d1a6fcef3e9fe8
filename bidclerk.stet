// The bid clerk of a live livestock auction, as a library for a sale program in C.
//
// The program reports each event by calling a method of Clerk. It gets back either the notices to
// send, in the order that things happened, or a refusal, in which case nothing has changed.

// A panic would end the sale program, so no report may cause one.
must only panic explicitly

import ./src/absentee { Book, Instructions }
import ./src/cost
import ./src/ledger { Ledger }
import ./src/round { Round }
import ./src/terms {
  Amount, Bid, Bill, Channel, Correction, Lot, Notice, Order, Pen, Pounds, Price, Prompt, Purchase,
  Refusal, Source, Turn, checked_price,
}

// The state of one sale, in one ring.
pub type Clerk {
  ring: Round? = none,
  rounds_opened: Size = 0,
  ledger: Ledger = Ledger(),
  book: Book = Map(),
}
  claim if @ring is some(round) {
    round.is_unsold(@ledger) and round.is_priced_as_sold(@ledger)
  }
  claim if @ring is some(round) { not round.lot.pens.is_empty() }
  // Round numbers aren't used again, and a round has no purchases until its hammer falls.
  claim @ring is none or @ring?.number == @rounds_opened
  claim every purchase in @ledger.purchases {
    purchase.round <= @rounds_opened
      and not (@ring is some(round) and round.offer is none and purchase.round == round.number)
  }
  // The clerk takes an absentee's turn at once, so nobody can choose in their name.
  claim @ring?.offer?.source != :absentee
  // A report that's refused changes nothing.
  claim every pub method {
    if fails { identical(self, old self) }
  }
  // An order stays as its buyer left it, and keeps its place, through every other kind of report.
  claim every pub method except [leave_order, withdraw_order] { identical(@book, old @book) }
  // A credit limit stays as the office left it.
  claim every pub method except [set_credit_limit] { identical(@ledger.limits, old @ledger.limits) }
  // Only a hammer or a choice adds to the purchases, and only a dispute takes from them. Only a
  // correction alters one.
  claim every pub method except [hammer, choose, reopen, correct_weight] {
    @ledger.purchases == old @ledger.purchases
  }
  claim every pub method except [reopen, correct_weight] {
    (old @ledger.purchases).is_prefix_of(@ledger.purchases)
  }
  // The opening price and the increment are the last that the auctioneer named, even when bidding
  // reopens for the rest of a lot.
  claim every pub method except [open, set_ask, reopen] {
    @ring is none or @ring?.opening == old @ring?.opening
  }
  claim every pub method except [open, set_increment, reopen] {
    @ring is none or @ring?.increment == old @ring?.increment
  }
  // No bid moves the ask off the increments that the auctioneer is counting in.
  claim every pub method except [set_increment, set_ask] {
    if @ring is some(round) and old @ring is some(before) and round.number == before.number {
      round.is_in_step_with(before.ask())
    }
  }
  // A round's number stands for one run of bidding on one set of pens, so a late bid can't land on
  // other cattle.
  claim every pub method {
    @rounds_opened >= old @rounds_opened
      and if @ring is some(round) and round.number <= old @rounds_opened {
        old @ring is some(before) and round.continues(before)
      }
  }
  // An order, a limit, a bid or a new ask or increment never ends a round or a turn.
  // `correct_weight` says when a correction does.
  claim every pub method except [open, hammer, choose, pass, reopen, correct_weight] {
    @is_in_same_turn(old self)
  }
  // A buyer's own bid is never made or altered by any other report.
  claim every pub method except [bid] {
    if @ring?.leader is some(leader) and leader.source is not :absentee {
      leader == old @ring?.leader
    }
  }
  // A runner-up who bid for themselves held the lead until this report, or was runner-up already.
  claim every pub method except [bid] {
    if @ring?.runner_up is some(beaten) and beaten.source is not :absentee {
      beaten
        == (if @ring?.leader == old @ring?.leader {
          old @ring?.runner_up
        } else {
          old @ring?.leader
        })
    }
  }
  // The leader, or a winner who has yet to choose, can pay for a pen at the price that they bid.
  claim if @ring is some(round) and round.offer?.turn != :runner_up and round.leader is some(bid) {
    any pen in round.lot.pens { @ledger.can_pay(bid.buyer, pen, bid.price) }
  }
  // The clerk's leading bid for an absentee is in their unit and within their price, for a pen that
  // they have the room and the credit for.
  claim if @ring is some(round)
      and round.offer is none
      and round.leader is some(leader)
      and leader.source is :absentee {
        absentee.may_bid(@book, leader, round.lot.pens, @ledger)
      }
  // No report leaves out an absentee who would pay the ask.
  claim every pub method {
    if (old self).is_caught_up() { @is_caught_up() }
  }
  // The clerk's bids go to the highest limit and then the oldest order, for both the lead and
  // second place. `bid` says so for itself, since its own bid comes first.
  claim every pub method except [bid] { @has_bid_by_rank(old @ring?.leader) }
  // The clerk never bids an absentee up against themselves.
  claim every pub method {
    if @ring is some(round) and round.leader?.source == :absentee {
      round.leader == old @ring?.leader or absentee.is_forced_up(@book, round, @ledger)
    }
  }
  // Whatever the clerk buys for an absentee is in their unit, and within their price and their
  // total head count. A correction buys nothing.
  claim every pub method except [correct_weight] {
    every purchase in @ledger.purchases {
      if purchase.source is :absentee and not (old @ledger.purchases).has(purchase) {
        absentee.is_within_order(@book, purchase, @ledger)
      }
    }
  }

spec fn Clerk.is_caught_up(self) -> Bool {
  round = @ring else return true
  round.offer is not none or absentee.is_caught_up(@book, round, @ledger)
}

// Says whether any bids that the clerk has made since an earlier one went by the orders' ranks.
spec fn Clerk.has_bid_by_rank(self, led_before: Bid?) -> Bool {
  round = @ring else return true
  leader = round.leader else return true
  if leader.source is not :absentee or round.leader == led_before { return true }
  absentee.leads_by_rank(@book, round, @ledger, led_before)
    and (absentee.follows_by_rank(@book, round, @ledger)
      or round.runner_up is none and leader.price == round.opening
      or round.runner_up is some(beaten)
        and beaten == led_before
        and leader.price <= beaten.price + round.increment)
}

// Returns the price of the clerk's bid for a buyer, if that's what the hammer would fall on.
spec fn Clerk.standing_price(self, buyer: Int) -> Price? {
  leader = try @ring?.leader
  if @ring?.offer is none and leader.buyer == buyer and leader.source is :absentee {
    leader.price
  } else {
    none
  }
}

// Says whether this much credit would let a buyer take a pen, if they lead, or have won and not yet
// chosen. Where the clerk made the bid, only the pens that their order allows count.
spec fn Clerk.can_keep_bid(self, buyer: Int, credit: Int) -> Bool {
  round = @ring else return true
  bid = round.leader else return true
  if bid.buyer != buyer or round.offer?.turn == :runner_up { return true }
  any pen in round.lot.pens {
    cost.exact(pen, bid.price) <= credit
      and if bid.source is :absentee {
        @book.get(buyer) is some(instructions)
          and instructions.agrees_to(pen, bid.price)
          and @ledger.total_head(buyer) + pen.head <= instructions.max_head
      }
  }
}

// Says whether a purchase could be given a weight, if its buyer had this much credit beforehand.
spec fn Clerk.can_reweigh(self, purchase: Purchase, pounds: Int, credit: Int) -> Bool {
  left = credit + purchase.cost - cost.exact(Pen { ..purchase.as_pen(), pounds }, purchase.price)
  purchase.pounds is not none
    and 1 <= pounds <= 10_000_000
    and left >= 0
    and (@can_keep_bid(purchase.buyer, left) or @standing_price(purchase.buyer) is not none)
}

spec fn Clerk.is_bidding(self, round: Int) -> Bool {
  @ring?.number == round and @ring?.offer is none
}

spec fn Clerk.is_in_same_turn(self, before: Clerk) -> Bool {
  @ring?.number == before.ring?.number
    and @ring?.offer == before.ring?.offer
    and @ring?.lot == before.ring?.lot
}

// Says whether the right thing has followed a turn in a round. The pens that are left go from the
// winner to the runner-up, and from there to a new round. An absent runner-up isn't waited for, and
// has already taken what their order calls for.
spec fn Clerk.follows_turn(self, turn: Turn, before: Round) -> Bool {
  round = @ring else return true
  if before.absentee_after(turn) is some(next)
      and before.leader is some(winner)
      and not absentee.wants_none(@book, next.buyer, winner.price, round.lot.pens, @ledger) {
    return false
  }

  if turn is :winner and before.runner_up is some(next) and next.source is not :absentee {
    round.number == before.number
      and round.offer?.turn == :runner_up
      and round.offer?.buyer == next.buyer
  } else {
    round.number > before.number and round.opens_at(before.opening, before.increment)
  }
}

// Says whether the ring has what's left of these pens, and no others.
spec fn Clerk.has_rest_of(self, pens: [Pen]) -> Bool {
  @ledger.leaves(if @ring is some(round) { round.lot.pens } else { [] }, pens)
}

export fn Clerk.new() -> Clerk {
  claim result.is_caught_up()

  Clerk {}
}

// Says what the auctioneer should do now. Read it after each report.
export fn Clerk.prompt(self) -> Prompt {
  claim match result {
    :next_lot => @ring is none
    :choice(offer) => @ring?.offer == offer
    :ask(ask) => @is_bidding(ask.round) and ask.leader == @ring?.leader
  }

  // The ask is the opening price until somebody bids, and then up to an increment above the leader.
  claim if result is :ask(ask) and @ring is some(round) {
    ask.price == round.ask()
      and if ask.leader is some(leader) {
        leader.price < ask.price <= leader.price + round.increment
      } else {
        ask.price == round.opening
      }
  }

  @ring?.prompt() else :next_lot
}

// Returns the pens that are for sale in the ring now.
export fn Clerk.pens_in_ring(self) -> List<Pen> {
  claim if @ring is some(round) { result == round.lot.pens } else { result.is_empty() }
  claim terms.are_priced_alike(result)

  if @ring is some(round) { round.lot.pens } else { [] }
}

// Returns every pen that has been sold, oldest first.
export fn Clerk.purchases(self) -> List<Purchase> {
  claim result == @ledger.purchases

  @ledger.purchases
}

// Returns how many more head the clerk may buy for a buyer, or none if they have no order.
export fn Clerk.allowance(self, buyer: Int) -> Int? {
  claim (result is not none) == @book.has(buyer)
  claim if result is some(head) {
    head == max(@book[buyer].max_head - @ledger.total_head(buyer), 0)
  }

  @book.get(buyer)?.allowance(buyer, @ledger)
}

// Returns what a buyer has bought and owes, and their credit. Any buyer has a bill, if only an
// empty one.
export fn Clerk.bill(self, buyer: Int) -> Bill {
  claim result.purchases == @purchases().filter(purchase => purchase.buyer == buyer)
  claim result.credit?.limit == @ledger.limits.get(buyer)

  // What they owe is exactly the cost of their pens, and is never above their limit.
  claim every purchase in result.purchases {
    purchase.cost == cost.exact(purchase.as_pen(), purchase.price)
  }

  claim result.owed == result.purchases.sum(purchase => Int(purchase.cost))
  claim if result.credit is some(credit) {
    result.owed <= credit.limit and credit.left == credit.limit - result.owed
  }

  @ledger.bill(buyer)
}

// Takes an absent buyer's order, which applies at once, even to the pens in the ring. It replaces
// any that they had, and is then the newest in a tie. If the clerk's bid for them is leading, the
// new order has to cover that bid, for a pen that they can pay for. An order that's the same as
// their standing one has no notices, and keeps its age.
export fn Clerk.leave_order(edit self, order: Order) -> List<Notice> fails Refusal {
  // It's filed under its buyer, just as they wrote it.
  claim if succeeds {
    @book.get(order.buyer) is some(filed) and filed.are_as_written(order)
  }

  // Sending the standing order again changes nothing. Any other is the newest.
  spec is_repeat = (old @book).get(order.buyer) is some(earlier) and earlier.are_as_written(order)
  claim if is_repeat and absentee.is_well_formed(order) {
    succeeds and result.is_empty() and identical(self, old self)
  }

  claim if succeeds and not is_repeat { @book.entry_list().last()?.key == order.buyer }

  // The other orders stay as they were, and in the same order.
  claim identical(absentee.others(@book, order.buyer), absentee.others(old @book, order.buyer))
  claim every other: Int {
    other == order.buyer or identical(@book.get(other), (old @book).get(other))
  }

  // One that makes sense is taken, unless it would go back on the clerk's leading bid.
  claim succeeds
    == (absentee.is_well_formed(order)
      and if (old self).standing_price(order.buyer) is some(price) {
        any limit in order.limits {
          price <= limit.max_price and any pen in (old self).pens_in_ring() {
            pen.number == limit.pen
              and limit.unit != (if pen.pounds is none { :per_hundredweight } else { :per_head })
              and (old @ledger).total_head(order.buyer) + pen.head <= order.max_head
              and (old @ledger).can_pay(order.buyer, pen, price)
          }
        }
      })

  buyer = order.buyer
  instructions = Instructions(order)
  if @book.get(buyer) is some(filed) and filed.are_same_as(instructions) { return [] }
  if @ring is some(current) and current.absentee_bid_by(buyer) is some(standing) {
    ceiling = instructions.ceiling(buyer, current.lot.pens, @ledger) else fail :bid_stands
    if ceiling < standing.price { fail :bid_stands }
  }

  @book.retain((other, _) => other != buyer)
  @book[buyer] = instructions
  @bid_for_absentees()
}

// Stops bidding and buying for a buyer. It's refused while the clerk's bid for them is leading.
export fn Clerk.withdraw_order(edit self, buyer: Int) -> List<Notice> fails Refusal {
  claim succeeds == ((old @book).has(buyer) and (old self).standing_price(buyer) is none)

  // That order goes, and the others stay as they were.
  claim if succeeds {
    identical(@book.entry_list(), absentee.others(old @book, buyer))
  }

  if not @book.has(buyer) { fail :no_order }
  if @ring?.absentee_bid_by(buyer) is not none { fail :bid_stands }
  @book.retain((other, _) => other != buyer)
  []
}

// Sets or changes a buyer's credit limit, or with none removes it. The clerk bids at once if it now
// can. The limit has to cover what the buyer owes, and also a pen at their bid if they lead, or
// have won and not yet chosen.
export fn Clerk.set_credit_limit(edit self, buyer: Int, limit: Int?) -> List<Notice> fails Refusal {
  claim if succeeds { @ledger.limits.get(buyer) == limit }
  claim every other: Int {
    other == buyer or @ledger.limits.get(other) == (old @ledger.limits).get(other)
  }

  spec most = limit else terms.max_price
  spec left = most - (old @ledger).total_cost(buyer)
  claim succeeds
    == (0 <= most <= terms.max_price and left >= 0 and (old self).can_keep_bid(buyer, left))

  checked: Amount? = if limit is some(cents) { Amount.of(cents) else fail :bad_limit } else { none }
  credit = @ledger.credit_under(checked, buyer) else fail :below_owed(@ledger.owed_by(buyer))
  if credit < @credit_for_bid(buyer) { fail :bid_stands }
  @ledger.set_limit(buyer, checked)
  @bid_for_absentees()
}

// Brings a lot into the empty ring, and opens a round of bidding at the price `ask`.
export fn Clerk.open(edit self, lot: Lot, ask: Int, increment: Int) -> List<Notice> fails Refusal {
  claim succeeds
    == (old @ring is none
      and terms.is_price(ask)
      and terms.is_price(increment)
      and lot.pens.size >= 1
      and terms.are_priced_alike(lot.pens)
      and every pen in lot.pens {
        pen.is_valid()
          and lot.pens.count(other => other.number == pen.number) == 1
          and not (old @ledger).has_sold(pen.number)
      })

  claim if succeeds {
    @ring is some(round) and round.lot == lot and round.opens_at(ask, increment)
  }

  if @ring is not none { fail :ring_busy }
  opening = checked_price(ask)
  step = checked_price(increment)
  if lot.pens.is_empty() { fail :no_pens }
  if lot.pens.first_where(pen => pen.head < 1) is some(pen) { fail :empty_pen(pen.number) }
  lot.check_weights()
  terms.check_no_repeats(lot.pens.map(pen => pen.number))
  if lot.pens.first_where(pen => @ledger.has_sold(pen.number)) is some(pen) {
    fail :already_sold(pen.number)
  }

  @start_round(lot, opening, step)
}

// Reports a buyer's bid. Pass the round and the price that the buyer saw or heard, and not the
// current ones, so that a late bid is refused instead of being raised or moved to other cattle.
export fn Clerk.bid(edit self, round: Int, buyer: Int, channel: Channel, price: Int) -> List<Notice>
    fails Refusal {
  // A bid is accepted just when it's for this round, meets the ask, isn't from the leader, and
  // is at a price at which the buyer can pay for a pen.
  claim succeeds
    == (old @prompt() is :ask(ask)
      and ask.round == round
      and ask.price <= price <= terms.max_price
      and ask.leader?.buyer != buyer
      and any pen in (old self).pens_in_ring() { (old @ledger).can_pay(buyer, pen, price) })

  // However late it is, it never takes the lead from a bid that's as high.
  claim if succeeds and old @ring?.leader is some(beaten) { price > beaten.price }

  // Part of an increment over the ask doesn't shut out an absentee who would pay a whole one.
  claim if succeeds and old @ring is some(before) and @ring?.leader?.source != :absentee {
    next = before.ask() + before.increment
    price >= next or every other, instructions in @book {
      other == buyer or instructions.limit(other, before.lot.pens, @ledger) < next
    }
  }

  // It's taken at the price that was offered, and any other bid that follows is an absentee's.
  claim if succeeds {
    result.first() is some(:accepted(taken))
      and taken.round == round
      and taken.buyer == buyer
      and taken.price == price
      and taken.source == (if channel is :online { :online } else { :ringside })
      and @is_bidding(round)
      and @has_bid_by_rank(taken)
      and @ring?.leader is some(leader)
      and if leader == taken {
        @ring?.runner_up == old @ring?.leader
      } else {
        leader.source is :absentee
          and (@ring?.runner_up == taken or @ring?.runner_up?.source == :absentee)
      }
  }

  edit current = @ring else fail :wrong_round
  current.check_bidding(round)
  bid = Bid { round, buyer, source: source_of(channel), price: checked_price(price) }
  if current.refusal(buyer, bid.price, @ledger) is some(reason) { fail reason }
  notices = current.accept(bid)
  notices + @bid_for_absentees()
}

// Names the increment. If somebody leads, the ask is then their bid plus that increment.
export fn Clerk.set_increment(edit self, round: Int, increment: Int) -> List<Notice> fails Refusal {
  claim succeeds == ((old self).is_bidding(round) and terms.is_price(increment))
  claim if succeeds { @is_bidding(round) and @ring?.increment == increment }

  // Increments are then counted from the leading bid, or from the opening price if there's none.
  claim if succeeds and @ring is some(current) {
    current.is_in_step_with((old @ring?.leader?.price) else current.opening)
  }

  edit current = @ring else fail :wrong_round
  current.check_bidding(round)
  current.set_increment(checked_price(increment))
  @bid_for_absentees()
}

// Changes the opening price, while nobody has bid.
export fn Clerk.set_ask(edit self, round: Int, ask: Int) -> List<Notice> fails Refusal {
  claim succeeds
    == ((old self).is_bidding(round) and old @ring?.leader is none and terms.is_price(ask))
  claim if succeeds { @is_bidding(round) and @ring?.opening == ask }
  claim if succeeds and @ring is some(current) { current.is_in_step_with(ask) }

  edit current = @ring else fail :wrong_round
  current.check_bidding(round)
  current.set_opening(checked_price(ask))
  @bid_for_absentees()
}

// Reports that the hammer fell at a price. That's refused if another bid has just come in, so
// nothing is sold on a bid that the auctioneer hasn't seen.
export fn Clerk.hammer(edit self, round: Int, price: Int) -> List<Notice> fails Refusal {
  // It falls on the leading bid, and whatever it sells goes at that price.
  claim if succeeds {
    old @ring?.leader is some(winner)
      and winner.price == price
      and @ledger.adds_only_at(price, old @ledger)
  }

  claim succeeds == ((old self).is_bidding(round) and old @ring?.leader?.price == price)

  // The winner has the first turn, which waits for an answer if they have a choice to make.
  claim if succeeds and old @ring is some(before) and before.leader is some(winner) {
    if winner.source is not :absentee and before.lot.pens.size > 1 {
      @ring?.offer?.turn == :winner
        and @ring?.offer?.buyer == winner.buyer
        and @ring?.number == round
        and @ledger == old @ledger
    } else {
      @ledger.adds_in_turn(winner, before.absentee_after(:winner), from: old @ledger.purchases.size)
        and @follows_turn(:winner, before)
    }
  }

  claim if succeeds and old @ring is some(before) { @has_rest_of(before.lot.pens) }

  // A winner who's absent isn't made to bid again for a pen that their order would have taken.
  claim if succeeds
      and old @ring?.leader is some(winner)
      and winner.source is :absentee
      and @ring is some(rest) {
    absentee.wants_none(@book, winner.buyer, price, rest.lot.pens, @ledger)
  }

  claim if succeeds { @ledger.apart_from(round) == old @ledger.purchases }
  claim identical(@book, old @book)

  edit current = @ring else fail :wrong_round
  current.check_bidding(round)
  prove @ledger.apart_from(round) == @ledger.purchases
  offer = current.close(price)
  sold = if offer.source is :absentee {
    absentee.choose(@book, edit current, edit @ledger)
  } else {
    [only] = current.lot.pens else return [:offered(offer)]
    [current.sell(only.number, edit @ledger)]
  }

  sold + @end_turn(@ring.take() else panic("the round is in the ring"))
}

// Reports which pens a buyer takes, when the prompt says that it's their turn. The runner-up
// declines by taking none. A choice that the buyer can't pay for is refused whole, and it's still
// their turn.
export fn Clerk.choose(edit self, round: Int, buyer: Int, pens: [Int]) -> List<Notice>
    fails Refusal {
  // Only the buyer whose turn it is can choose, and every pen goes at the hammer's price.
  claim if succeeds {
    old @prompt() is :choice(offer)
      and offer.buyer == buyer
      and @ledger.adds_only_at(offer.price, old @ledger)
  }

  // A choice is accepted just when it's of different pens in the ring that the buyer can pay
  // for, and a winner's has one.
  claim succeeds
    == (old @ring is some(before)
      and before.offer is some(offer)
      and offer.round == round
      and offer.buyer == buyer
      and (offer.turn is :runner_up or pens.size >= 1)
      and before.cost_of(pens, offer.price) <= (old @ledger).credit(buyer)
      and every pen in pens {
        pens.count_of(pen) == 1 and before.lot.pens.any(other => other.number == pen)
      })

  claim if succeeds and old @ring is some(before) and before.offer is some(offer) {
    @follows_turn(offer.turn, before) and @has_rest_of(before.lot.pens)
  }

  // The buyer gets the pens that they named, and after them only an absent runner-up may buy.
  claim if succeeds and old @ring is some(before) and before.offer is some(offer) {
    start = old @ledger.purchases.size
    (every at, pen in pens {
      @ledger.purchases.get(start + at) is some(sold) and sold.pen == pen and sold.buyer == buyer
    }) and @ledger.adds_only_for(before.absentee_after(offer.turn), from: start + pens.size)
  }

  claim @ledger.apart_from(round) == (old @ledger).apart_from(round)
  claim identical(@book, old @book)

  edit current = @ring else fail :wrong_round
  current.check_choice(round, buyer, pens, @ledger)

  var notices = List<Notice>()
  for at, pen in pens {
    invariant @ledger.purchases.size == old @ledger.purchases.size + at
    invariant every done in 0..at {
      sold = @ledger.purchases[old @ledger.purchases.size + done]
      sold.pen == pens[done] and sold.buyer == buyer
    }

    invariant old @ring is some(before)
      and before.offer is some(offer)
      and before.cost_of(pens[at..], offer.price) <= @ledger.credit(buyer)
    invariant current.offer == old @ring?.offer and current.leader == old @ring?.leader
    invariant current.is_unsold(@ledger) and current.number == round
    invariant current.is_priced_as_sold(@ledger)
    invariant old @ring is some(before)
      and @ledger.leaves(current.lot.pens, before.lot.pens)
      and current.runner_up == before.runner_up
      and current.opening == before.opening
      and current.increment == before.increment
    invariant (old @ledger.purchases).is_prefix_of(@ledger.purchases)
    invariant every purchase in @ledger.purchases {
      (old @ledger.purchases).has(purchase) or purchase.source is not :absentee
    }

    invariant identical(@ledger.limits, old @ledger.limits)

    prove old @ring is some(before)
      and before.offer is some(offer)
      and before.cost_of(pens[at..], offer.price)
        == before.cost_of([pen], offer.price) + before.cost_of(pens[at + 1..], offer.price)
    prove old @ring is some(before)
      and if current.pen(pen) is some(chosen) { before.pen(pen) == chosen }
    notices.push(current.sell(pen, edit @ledger))
  }

  notices + @end_turn(@ring.take() else panic("the round is in the ring"))
}

// Sends the pens in the ring out unsold, before the hammer. They may be opened again later.
export fn Clerk.pass(edit self, round: Int) -> List<Notice> fails Refusal {
  claim succeeds == (old self).is_bidding(round)
  claim if succeeds { @ring is none }

  current = @ring else fail :wrong_round
  current.check_bidding(round)
  notices = current.cancellation()
  @ring = none
  notices
}

// Settles a dispute by undoing a round, and selling its pens again in a new one that opens at the
// price `ask`. Both the winner's and the runner-up's purchases are reversed, and no others.
//
// The round may be the one in the ring, before or after the hammer. If it's an earlier one, the
// ring has to be empty, or taking bids for the rest of the same lot, which then joins the new
// round. Pens that are sold by weight never join pens that are sold by the head.
export fn Clerk.reopen(edit self, round: Int, ask: Int, increment: Int) -> List<Notice>
    fails Refusal {
  // Just that round's purchases are undone, and no order changes.
  claim if succeeds { @ledger.purchases == (old @ledger).apart_from(round) }
  claim identical(@book, old @book)

  // Bidding starts afresh, at the auctioneer's price.
  claim if succeeds {
    @ring is some(again) and again.number > old @rounds_opened and again.opens_at(ask, increment)
  }

  // Its pens are for sale again, after any that were in the ring, and with no others.
  claim if succeeds {
    returned = (old @ledger.purchases)
      .filter(purchase => purchase.round == round)
      .map(purchase => purchase.as_pen())
    @ring is some(again) and again.lot.pens == (old self).pens_in_ring() + returned
  }

  claim if succeeds {
    every purchase in old @ledger.purchases {
      purchase.round != round or @ring is some(again) and again.lot.pens.has(purchase.as_pen())
    }
  }

  // The round in the ring can always be reopened. An earlier one never takes away a later round's
  // hammer, joins another lot, or mixes pens that are sold by weight and by the head.
  claim if old @ring is some(current) and terms.is_price(ask) and terms.is_price(increment) {
    succeeds
      == (current.number == round
        or current.offer is none
          and (old @ledger.purchases).first_where(purchase => purchase.round == round) is some(sold)
          and sold.lot == current.lot.number
          and (sold.pounds is none) == every pen in current.lot.pens { pen.pounds is none })
  }

  // A sale can always be reopened once the ring is empty.
  claim if old @ring is none and terms.is_price(ask) and terms.is_price(increment) {
    succeeds == (old @ledger.purchases).any(purchase => purchase.round == round)
  }

  opening = checked_price(ask)
  step = checked_price(increment)
  disputed = @ledger.sold_in(round)
  var lot = @lot_to_reopen(round, disputed)

  var notices = @ring?.cancellation() else []
  for at, purchase in disputed {
    invariant every pen in lot.pens { lot.pens.count(other => other.number == pen.number) == 1 }
    invariant every pen in lot.pens {
      every sold in @ledger.purchases { sold.pen != pen.number or sold.round == round }
    }

    invariant if disputed.first() is some(first) {
      every pen in lot.pens { (pen.pounds is none) == (first.pounds is none) }
    }

    invariant terms.are_priced_alike(lot.pens)
    invariant every later in disputed[at..] { not lot.pens.any(pen => pen.number == later.pen) }
    invariant every done in disputed[..at] { lot.pens.has(done.as_pen()) }

    lot.pens.push(Pen { number: purchase.pen, head: purchase.head, pounds: purchase.pounds })
    notices.push(:reversed(purchase))
  }

  @ring = none
  @ledger.reverse(round)
  notices + @start_round(lot, opening, step)
}

// Gives a sold pen a new weight, and works out its cost again at the price that it sold for. The
// ring needn't be empty. If the pen has that weight already, there are no notices.
//
// The buyer's credit has to cover the new cost, and also a pen at a bid of their own if they lead,
// or have won and not yet chosen. Otherwise the refusal gives the lowest limit that would do, if
// any would. If their credit no longer covers the clerk's leading bid for them, that's called off,
// and bidding on the same pens starts afresh in a new round. If an absentee gets credit back, the
// clerk bids at once if it now can.
export fn Clerk.correct_weight(edit self, pen: Int, pounds: Int) -> List<Notice> fails Refusal {
  // That pen has the new weight, and costs what a sale at that weight does. Nothing else about it
  // changes, and nor does any other purchase.
  claim @ledger.purchases.size == old @ledger.purchases.size
  claim if succeeds {
    every at, was in old @ledger.purchases {
      now = @ledger.purchases[at]
      if was.pen == pen {
        now == Purchase { ..was, pounds: now.pounds, cost: now.cost }
          and now.pounds == pounds
          and now.cost == cost.exact(Pen { ..was.as_pen(), pounds }, was.price)
      } else {
        now == was
      }
    }
  }

  // So reopening its round leaves the same purchases as it would have before.
  claim every was in old @ledger.purchases {
    was.pen != pen or @ledger.apart_from(was.round) == (old @ledger).apart_from(was.round)
  }

  // It's accepted just when the pen was sold by weight, the weight is in range, and the buyer's
  // credit covers both the new cost and any bid of their own that binds them.
  claim succeeds == any was in old @ledger.purchases {
    was.pen == pen and (old self).can_reweigh(was, pounds, (old @ledger).credit(was.buyer))
  }

  // If some credit limit would have it accepted, a refusal gives the lowest one.
  claim every was in old @ledger.purchases {
    owed = (old @ledger).total_cost(was.buyer)
    was.pen != pen
      or if fails :needs_limit(needed) {
        needed <= terms.max_price and every limit: Amount {
          (old self).can_reweigh(was, pounds, limit - owed) == (limit >= needed)
        }
      } else {
        succeeds or not (old self).can_reweigh(was, pounds, terms.max_price - owed)
      }
  }

  // Whatever it sets off, the weight that the pen had would be accepted next.
  claim if succeeds {
    every at, was in old @ledger.purchases {
      if was.pen == pen and was.pounds is some(recorded) {
        @can_reweigh(@ledger.purchases[at], recorded, @ledger.credit(was.buyer))
      }
    }
  }

  // It ends a round just when the buyer can no longer pay for the clerk's bid. That bid is called
  // off, and bidding on the same pens starts afresh, on the same terms.
  claim if succeeds {
    every was in old @ledger.purchases {
      was.pen != pen
        or if (old self).can_keep_bid(was.buyer, @ledger.credit(was.buyer)) {
          @is_in_same_turn(old self)
        } else {
          old @ring is some(before)
            and @ring is some(again)
            and again.number > before.number
            and again.lot == before.lot
            and again.opens_at(before.opening, before.increment)
            and result.get(1) is some(:canceled(bid))
            and bid == before.leader
            and result.get(2) is some(:opened(number))
            and number == again.number
        }
    }
  }

  // Nobody is left paying for weight that isn't there, whatever their credit or their bids.
  claim every was in old @ledger.purchases {
    if was.pen == pen and was.pounds is some(recorded) and 1 <= pounds <= recorded { succeeds }
  }

  // The first notice has the purchase as it was and as it is. The same weight again does nothing.
  claim if succeeds {
    every at, was in old @ledger.purchases {
      was.pen != pen
        or if was.pounds == pounds {
          result.is_empty() and identical(self, old self)
        } else {
          result.first() is some(:corrected(change))
            and change.before == was
            and change.after == @ledger.purchases[at]
        }
    }
  }

  at = @ledger.purchases.find_where(purchase => purchase.pen == pen) else fail :not_sold(pen)
  before = @ledger.purchases[at]
  if before.pounds is none { fail :sold_by_head(pen) }
  weight = Pounds.of(pounds) else fail :bad_weight(pen)
  if before.pounds == weight { return [] }

  new_cost = cost.of(Pen { number: pen, head: before.head, pounds }, before.price)
  left = @credit_after(before.buyer, new_cost - before.cost)
  called_off = if left < @credit_for_bid(before.buyer) { @ring.take() } else { none }
  @ledger.reweigh(at, weight, Amount(new_cost))
  corrected: Notice = :corrected(Correction { before, after: @ledger.purchases[at] })

  // The buyer can pay for any bid of theirs that's still in the ring.
  prove @ledger.credit(before.buyer) == left and @can_keep_bid(before.buyer, left)

  round = called_off else return [corrected] + @bid_for_absentees()
  [corrected] + round.cancellation() + @start_round(round.lot, round.opening, round.increment)
}

// Returns the credit that a buyer would have left if they owed this much more. It's refused unless
// that still backs any bid of their own. The clerk's bid for them can be called off instead.
fn Clerk.credit_after(self, buyer: Int, added: i128) -> Amount fails Refusal {
  proved require added >= -@ledger.total_cost(buyer)
  claim if succeeds {
    result == @ledger.credit(buyer) - added
      and (@can_keep_bid(buyer, result) or @standing_price(buyer) is not none)
  }

  credit = @ledger.credit_left(buyer)
  held = if @ring?.absentee_bid_by(buyer) is none { @credit_for_bid(buyer) } else { 0 }
  if added <= credit - held { return Amount(credit - added) }

  owed = @ledger.owed_by(buyer)
  if added <= terms.max_price - owed - held { fail :needs_limit(Int(added + owed + held)) }
  fail if added > credit { :over_credit(credit) } else { :bid_stands }
}

// Returns the least credit that lets a buyer take a pen at a bid that binds them, or 0 if none
// does.
fn Clerk.credit_for_bid(self, buyer: Int) -> Amount {
  claim every credit: Int {
    credit < 0 or @can_keep_bid(buyer, credit) == (credit >= result)
  }

  current = @ring else return 0
  bid = current.binding_bid() else return 0
  if bid.buyer != buyer { return 0 }
  pens = if bid.source is :absentee {
    instructions = @book.get(buyer) else panic("an order stays while its bid leads")
    instructions.allowed(buyer, bid.price, current.lot.pens, @ledger)
  } else {
    current.lot.pens
  }

  cost.of_cheapest(pens, bid.price) else panic("a leader can pay for a pen")
}

// Returns the lot that a disputed round's pens go back to, with the pens that it has in the ring.
fn Clerk.lot_to_reopen(self, round: Int, disputed: [Purchase]) -> Lot fails Refusal {
  if @ring is some(current) and current.number == round { return current.lot }
  purchase = disputed.first() else fail :no_such_sale
  current = @ring else return Lot { number: purchase.lot, pens: [] }
  if current.lot.number != purchase.lot or current.offer is not none { fail :ring_busy }
  if current.lot.is_by_weight() != (purchase.pounds is not none) { fail :ring_busy }
  current.lot
}

fn Clerk.start_round(edit self, lot: Lot, opening: Price, increment: Price) -> List<Notice> {
  proved require not lot.pens.is_empty() and terms.are_priced_alike(lot.pens)
  proved require every pen in lot.pens { lot.pens.count(other => other.number == pen.number) == 1 }
  proved require every pen in lot.pens { pen.is_valid() and not @ledger.has_sold(pen.number) }
  claim identical(@book, old @book) and identical(@ledger, old @ledger) and @ring?.lot == lot
  claim @ring is some(round) and round.opens_at(opening, increment)
  claim if @ring is some(round) and round.leader is not none {
    absentee.is_forced_up(@book, round, @ledger)
  }

  @rounds_opened += 1
  @ring = Round(@rounds_opened, lot, opening, increment)
  [:opened(@rounds_opened)] + @bid_for_absentees()
}

fn Clerk.bid_for_absentees(edit self) -> List<Notice> {
  claim @is_caught_up() and @has_bid_by_rank(old @ring?.leader)
  claim if @ring is some(round) {
    round.leader == old @ring?.leader or absentee.is_forced_up(@book, round, @ledger)
  }

  edit current = @ring else return []
  if current.offer is none { absentee.bid(@book, edit current, @ledger) } else { [] }
}

// Offers the pens that are left to the runner-up, or after that reopens bidding for them. The round
// has been taken out of the ring, and goes back only if there's an answer to wait for.
fn Clerk.end_turn(edit self, take round: Round) -> List<Notice> {
  proved require @ring is none and round.is_unsold(@ledger) and round.number == @rounds_opened
  proved require round.is_priced_as_sold(@ledger)
  claim @ledger.apart_from(old round.number) == (old @ledger).apart_from(old round.number)
  claim identical(@book, old @book)
  claim if @ring is some(next) and next.leader is some(leader) and leader != old round.leader {
    leader.source is :absentee and absentee.is_forced_up(@book, next, @ledger)
  }

  claim if old round.offer is some(turn) { @ledger.adds_only_at(turn.price, old @ledger) }

  claim if old round.offer is some(offer) { @follows_turn(offer.turn, old round) }
  claim @has_rest_of(old round.lot.pens) and @is_caught_up()
  claim (old @ledger.purchases).is_prefix_of(@ledger.purchases)

  // Only the runner-up may buy here, and within their order.
  claim if old round.offer is some(offer) {
    @ledger.adds_only_for((old round).absentee_after(offer.turn), from: old @ledger.purchases.size)
  }

  claim every purchase in @ledger.purchases {
    (old @ledger.purchases).has(purchase) or absentee.is_within_order(@book, purchase, @ledger)
  }

  claim if old round.leader is some(winner) {
    @ledger.total_head(winner.buyer) == (old @ledger).total_head(winner.buyer)
      and @ledger.credit(winner.buyer) == (old @ledger).credit(winner.buyer)
  }

  var notices = List<Notice>()
  if round.offer_rest() is some(offer) {
    if offer.source is not :absentee {
      @ring = round
      return [:offered(offer)]
    }

    notices = absentee.choose(@book, edit round, edit @ledger)
  }

  if round.lot.pens.is_empty() { return notices }
  notices + @start_round(round.lot, round.opening, round.increment)
}

table source_of(channel: Channel) -> Source {
  :ringside => :ringside
  :online   => :online
}
