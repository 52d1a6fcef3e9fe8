// The bid clerk of a live livestock auction, as a library for a sale program in C.
//
// The program reports each event by calling a method of Clerk. It gets back either the notices to
// send, in the order that things happened, or a refusal, in which case nothing has changed.
//
// This file has the clerk's state, what every report promises, and the methods that read the state.
// Each report is in one of the parts below, with its own promises at the top of its body.

// A panic would end the sale program, so no report may cause one.
must only panic explicitly

part src/clerk/orders       // leave_order, withdraw_order
part src/clerk/bidding      // open, bid, set_increment, set_ask, pass
part src/clerk/turns        // hammer, choose
part src/clerk/disputes     // reopen
part src/clerk/credit       // set_credit_limit
part src/clerk/corrections  // correct_weight
part src/clerk/specs        // The terms that the claims use.

import ./src/absentee { Book, Instructions }
import ./src/cost
import ./src/ledger { Ledger }
import ./src/round { Round }
import ./src/terms {
  Amount, Bid, Bill, Channel, Correction, Lot, Notice, Order, Pen, Pounds, Price, Prompt, Purchase,
  Refusal, Source, Turn, checked_price,
}

// The state of one sale, in one ring.
pub type Clerk {
  ring: Round? = none,
  rounds_opened: Size = 0,
  ledger: Ledger = Ledger(),
  book: Book = Map(),
}
  // ---- The ring ----
  // The pens in the ring are unsold, and priced in the same way as any that their round has sold.
  claim if @ring is some(round) {
    round.is_unsold(@ledger) and round.is_priced_as_sold(@ledger)
  }

  // A round leaves the ring with its last pen.
  claim if @ring is some(round) { not round.lot.pens.is_empty() }

  // Round numbers aren't used again.
  claim @ring is none or @ring?.number == @rounds_opened

  // A round has no purchases until its hammer falls.
  claim every purchase in @ledger.purchases {
    purchase.round <= @rounds_opened
      and not (@ring is some(round) and round.offer is none and purchase.round == round.number)
  }

  // The clerk takes an absentee's turn at once, so nobody can choose in their name.
  claim @ring?.offer?.source != :absentee

  // ---- What a report leaves alone ----

  // A report that's refused changes nothing.
  claim every pub method {
    if fails { identical(self, old self) }
  }

  // An order stays as its buyer left it, and keeps its place, through every other kind of report.
  claim every pub method except [leave_order, withdraw_order] { identical(@book, old @book) }

  // A credit limit stays as the office left it.
  claim every pub method except [set_credit_limit] {
    identical(@ledger.credit_limits, old @ledger.credit_limits)
  }

  // Only a hammer or a choice adds to the purchases, and only a dispute takes from them. Only a
  // correction alters one.
  claim every pub method except [hammer, choose, reopen, correct_weight] {
    @ledger.purchases == old @ledger.purchases
  }

  claim every pub method except [reopen, correct_weight] {
    (old @ledger.purchases).is_prefix_of(@ledger.purchases)
  }

  // ---- Rounds and asks ----

  // The opening price and the increment are the last that the auctioneer named, even when bidding
  // reopens for the rest of a lot.
  claim every pub method except [open, set_ask, reopen] {
    @ring is none or @ring?.opening == old @ring?.opening
  }

  claim every pub method except [open, set_increment, reopen] {
    @ring is none or @ring?.increment == old @ring?.increment
  }

  // No bid moves the ask off the increments that the auctioneer is counting in.
  claim every pub method except [set_increment, set_ask] {
    if @ring is some(round) and old @ring is some(before) and round.number == before.number {
      round.is_in_step_with(before.ask())
    }
  }

  // A round's number stands for one run of bidding on one set of pens, so a late bid can't land on
  // other cattle.
  claim every pub method {
    @rounds_opened >= old @rounds_opened
      and if @ring is some(round) and round.number <= old @rounds_opened {
        old @ring is some(before) and round.continues(before)
      }
  }

  // An order, a credit limit, a bid or a new ask or increment never ends a round or a turn.
  // `correct_weight` says when a correction does.
  claim every pub method except [open, hammer, choose, pass, reopen, correct_weight] {
    @is_in_same_turn(old self)
  }

  // ---- Buyers' own bids ----

  // A buyer's own bid is never made or altered by any other report.
  claim every pub method except [bid] {
    if @ring?.leader is some(leader) and leader.source is not :absentee {
      leader == old @ring?.leader
    }
  }

  // A runner-up who bid for themselves held the lead until this report, or was runner-up already.
  claim every pub method except [bid] {
    if @ring?.runner_up is some(beaten) and beaten.source is not :absentee {
      beaten
        == (if @ring?.leader == old @ring?.leader {
          old @ring?.runner_up
        } else {
          old @ring?.leader
        })
    }
  }

  // ---- Honoring a bid ----

  // The leader, or a winner who has yet to choose, can pay for a pen at the price that they bid.
  claim if @ring is some(round) and round.offer?.turn != :runner_up and round.leader is some(bid) {
    any pen in round.lot.pens { @ledger.can_pay(bid.buyer, pen, bid.price) }
  }

  // The clerk's leading bid for an absentee is in their unit and within their price, for a pen that
  // they have the room and the credit for.
  claim if @ring is some(round)
      and round.offer is none
      and round.leader is some(leader)
      and leader.source is :absentee {
        absentee.may_bid(@book, leader, round.lot.pens, @ledger)
      }

  // ---- What the clerk does for absentees ----

  // No report leaves out an absentee who would pay the ask.
  claim every pub method {
    if (old self).is_caught_up() { @is_caught_up() }
  }

  // The clerk's bids go to the highest ceiling and then the oldest order, for both the lead and
  // second place. `bid` says so for itself, since its own bid comes first.
  claim every pub method except [bid] { @has_bid_by_rank(old @ring?.leader) }

  // The clerk never bids an absentee up against themselves.
  claim every pub method {
    if @ring is some(round) and round.leader?.source == :absentee {
      round.leader == old @ring?.leader or absentee.is_forced_up(@book, round, @ledger)
    }
  }

  // Whatever the clerk buys for an absentee is in their unit, and within their price and their
  // total head count. A correction buys nothing.
  claim every pub method except [correct_weight] {
    every purchase in @ledger.purchases {
      if purchase.source is :absentee and not (old @ledger.purchases).has(purchase) {
        absentee.is_within_order(@book, purchase, @ledger)
      }
    }
  }

export fn Clerk.new() -> Clerk {
  claim result.is_caught_up()

  Clerk {}
}

// Says what the auctioneer should do now. Read it after each report.
export fn Clerk.prompt(self) -> Prompt {
  claim match result {
    :next_lot => @ring is none
    :choice(offer) => @ring?.offer == offer
    :ask(ask) => @is_bidding(ask.round) and ask.leader == @ring?.leader
  }

  // The ask is the opening price until somebody bids, and then up to an increment above the leader.
  claim if result is :ask(ask) and @ring is some(round) {
    ask.price == round.ask()
      and if ask.leader is some(leader) {
        leader.price < ask.price <= leader.price + round.increment
      } else {
        ask.price == round.opening
      }
  }

  @ring?.prompt() else :next_lot
}

// Returns the pens that are for sale in the ring now.
export fn Clerk.pens_in_ring(self) -> List<Pen> {
  claim if @ring is some(round) { result == round.lot.pens } else { result.is_empty() }
  claim terms.are_priced_alike(result)

  if @ring is some(round) { round.lot.pens } else { [] }
}

// Returns every pen that has been sold, oldest first.
export fn Clerk.purchases(self) -> List<Purchase> {
  claim result == @ledger.purchases

  @ledger.purchases
}

// Returns how many more head the clerk may buy for a buyer, or none if they have no order.
export fn Clerk.allowance(self, buyer: Int) -> Int? {
  claim (result is not none) == @book.has(buyer)
  claim if result is some(head) {
    head == max(@book[buyer].max_head - @ledger.total_head(buyer), 0)
  }

  @book.get(buyer)?.allowance(buyer, @ledger)
}

// Returns what a buyer has bought and owes, and their credit. Any buyer has a bill, if only an
// empty one.
export fn Clerk.bill(self, buyer: Int) -> Bill {
  claim result.purchases == @purchases().filter(purchase => purchase.buyer == buyer)
  claim result.credit?.limit == @ledger.credit_limits.get(buyer)

  // What they owe is exactly the cost of their pens, and is never above their limit.
  claim every purchase in result.purchases {
    purchase.cost == cost.exact(purchase.as_pen(), purchase.price)
  }

  claim result.owed == result.purchases.sum(purchase => Int(purchase.cost))
  claim if result.credit is some(credit) {
    result.owed <= credit.limit and credit.left == credit.limit - result.owed
  }

  @ledger.bill(buyer)
}
