// Absent buyers' orders, and what the clerk may bid and buy under them.
//
// An order has a line for each pen, which C knows as a Limit. A buyer's ceiling is the highest
// price at which one pen in the ring is within their line for it, their head count and their
// credit.

import ./cost
import ./ledger { Ledger }
import ./proxy { Bidder }
import ./round { Round }
import ./terms { Bid, Head, Notice, Order, Pen, Price, Purchase, Refusal, Unit, checked_price }

// The most that a buyer will pay for one pen.
pub data PenPrice { cents: Price, unit: Unit }

// An order whose numbers have been checked. Its pens are in the buyer's order of preference.
pub data Instructions { max_head: Head, prices: Map<Int, PenPrice> }

// Each absentee's instructions, by buyer, oldest first.
pub type Book = Map<Int, Instructions>

// Says whether a price for a pen, as it's being sold, is within what the buyer wrote. A price for
// one head never stands for a hundred pounds, nor the other way around.
pub spec fn Instructions.agrees_to(self, pen: Pen, price: Int) -> Bool {
  @prices.get(pen.number) is some(written) and price <= written.cents and match written.unit {
    :unstated => true
    :per_head => pen.pounds is none
    :per_hundredweight => pen.pounds is not none
  }
}

// Says whether the buyer would pay a price for one of these pens, and has the room and the credit
// for that pen.
pub spec fn Instructions.covers(self, buyer: Int, price: Int, pens: [Pen], ledger: Ledger) -> Bool {
  any pen in pens {
    @agrees_to(pen, price)
      and ledger.total_head(buyer) + pen.head <= @max_head
      and pen.is_valid()
      and ledger.can_pay(buyer, pen, price)
  }
}

// Returns the highest price that the order covers, or 0 if it covers none.
pub spec fn Instructions.exact_ceiling(self, buyer: Int, pens: [Pen], ledger: Ledger) -> Int {
  opaque

  claim 0 <= result <= terms.max_price
  claim result == 0 or @covers(buyer, result, pens, ledger)
  claim not @covers(buyer, result + 1, pens, ledger)

  pen = pens.last() else return 0
  fits = pen.is_valid() and ledger.total_head(buyer) + pen.head <= @max_head
  most = @prices.get(pen.number)?.cents else 0
  price = if fits and @agrees_to(pen, most) {
    min(Int(most), cost.last_price_within(pen, ledger.credit(buyer)))
  } else {
    0
  }

  max(price, @exact_ceiling(buyer, pens[..pens.size - 1], ledger))
}

// Says whether a buyer's order has the highest ceiling, and is the oldest of those that have it.
pub spec fn ranks_first(
  buyer: Int,
  book: Book,
  pens: [Pen],
  ledger: Ledger,
  apart_from: Int?,
) -> Bool {
  any at, order in book.entry_list() {
    ceiling = order.value.exact_ceiling(buyer, pens, ledger)
    order.key == buyer and every other_at, other in book.entry_list() {
      other_ceiling = other.value.exact_ceiling(other.key, pens, ledger)
      other.key == apart_from
        or other_ceiling < ceiling
        or other_ceiling == ceiling and at <= other_at
    }
  }
}

// Says whether a round's new leader is the first in rank. They may instead be the second, if the
// first led before, and the ask was a price that no order can beat.
pub spec fn leads_by_rank(book: Book, round: Round, ledger: Ledger, led_before: Bid?) -> Bool {
  pens = round.lot.pens
  leader = round.leader else return false
  ranks_first(leader.buyer, book, pens, ledger, apart_from: none)
    or led_before is some(beaten)
      and leader.price <= beaten.price + round.increment
      and ranks_first(beaten.buyer, book, pens, ledger, apart_from: none)
      and ranks_first(leader.buyer, book, pens, ledger, apart_from: beaten.buyer)
      and every buyer, instructions in book {
        instructions.exact_ceiling(buyer, pens, ledger) < round.ask()
      }
}

// Says whether a round's runner-up is the first in rank after its leader.
pub spec fn follows_by_rank(book: Book, round: Round, ledger: Ledger) -> Bool {
  round.runner_up is some(beaten)
    and ranks_first(beaten.buyer, book, round.lot.pens, ledger, apart_from: round.leader?.buyer)
}

// Says whether only the runner-up has taken the lead above the opening price. It's the ask that
// followed their bid, or else their order would have answered that, and come within an increment.
pub spec fn is_forced_up(book: Book, round: Round, ledger: Ledger) -> Bool {
  leader = round.leader else return false
  beaten = round.runner_up else return leader.price == round.opening
  margin = leader.price - beaten.price
  answer = if margin <= 2 * round.increment { leader.price } else { leader.price - round.increment }
  margin <= round.increment
    or book.get(beaten.buyer) is some(instructions)
      and instructions.exact_ceiling(beaten.buyer, round.lot.pens, ledger) >= answer
}

// Says whether every absentee who would pay the ask is already in the lead.
pub spec fn is_caught_up(book: Book, round: Round, ledger: Ledger) -> Bool {
  every buyer, instructions in book {
    round.is_led_by(buyer)
      or instructions.exact_ceiling(buyer, round.lot.pens, ledger) < round.ask()
  }
}

pub spec fn may_bid(book: Book, bid: Bid, pens: [Pen], ledger: Ledger) -> Bool {
  book.get(bid.buyer) is some(instructions)
    and instructions.covers(bid.buyer, bid.price, pens, ledger)
}

// Says whether a buyer's order would take none of these pens at a price.
pub spec fn wants_none(book: Book, buyer: Int, price: Int, pens: [Pen], ledger: Ledger) -> Bool {
  not (book.get(buyer) is some(instructions) and instructions.covers(buyer, price, pens, ledger))
}

// Says whether a purchase was in its buyer's unit and within their price, and left them within
// their head count.
pub spec fn is_within_order(book: Book, purchase: Purchase, ledger: Ledger) -> Bool {
  book.get(purchase.buyer) is some(instructions)
    and instructions.agrees_to(purchase.as_pen(), purchase.price)
    and ledger.total_head(purchase.buyer) <= instructions.max_head
}

// Says whether these are just what the buyer wrote, with every pen, in the order that they gave.
pub spec fn Instructions.are_as_written(self, order: Order) -> Bool {
  entries = @prices.entry_list()
  @max_head == order.max_head
    and entries.size == order.limits.size
    and every at, line in order.limits {
      entries[at].key == line.pen
        and entries[at].value.cents == line.max_price
        and entries[at].value.unit == line.unit
    }
}

// Says whether an order is for at least one head and one pen, with one valid price for each pen.
pub spec fn is_well_formed(order: Order) -> Bool {
  order.max_head >= 1 and order.limits.size >= 1 and every at, line in order.limits {
    terms.is_price(line.max_price)
      and every earlier in order.limits[..at] { earlier.pen != line.pen }
  }
}

// Returns everybody else's orders, oldest first.
pub spec fn others(book: Book, buyer: Int) -> [MapEntry<Int, Instructions>] {
  book.entry_list().filter(order => order.key != buyer)
}

pub fn Instructions.new(order: Order) -> Instructions fails Refusal {
  // They're just what the buyer wrote.
  claim if succeeds { result.are_as_written(order) }
  claim succeeds == is_well_formed(order)

  max_head = Head.of(order.max_head) else fail :bad_head_count
  if order.limits.is_empty() { fail :no_pens }

  var prices = Map<Int, PenPrice>()
  for line in order.limits {
    if prices.has(line.pen) { fail :repeated_pen(line.pen) }
    prices[line.pen] = PenPrice { cents: checked_price(line.max_price), unit: line.unit }
  }

  Instructions { max_head, prices }
}

// Unlike `==`, this also compares the order that the pens are listed in.
pub fn Instructions.are_same_as(self, other: Instructions) -> Bool {
  claim every order: Order {
    if other.are_as_written(order) { result == @are_as_written(order) }
  }

  @max_head == other.max_head and @prices.entry_list() == other.prices.entry_list()
}

// Returns the most that the buyer would pay for a pen, or none if the order doesn't name it in the
// unit that it's being sold by.
fn Instructions.price_for(self, pen: Pen) -> Price? {
  written = try @prices.get(pen.number)
  if written.unit is :unstated or written.unit == pen.unit() { written.cents } else { none }
}

// Returns how many more head the clerk may buy. It's worked out from the ledger and not stored with
// the order, so that reversing a sale can't leave it wrong.
pub fn Instructions.allowance(self, buyer: Int, ledger: Ledger) -> Int {
  claim result == max(@max_head - ledger.total_head(buyer), 0)

  // A buyer may have gone past their head count by their own bids.
  Int(max(i128(@max_head) - ledger.head_bought_by(buyer), 0))
}

// Returns the most that the buyer would pay for any one of these pens, within their head count and
// their credit.
fn Instructions.ceiling(self, buyer: Int, pens: [Pen], ledger: Ledger) -> Price? {
  proved require every pen in pens { pen.is_valid() }
  claim if result is some(ceiling) { @covers(buyer, ceiling, pens, ledger) }
  claim (result else 0) == @exact_ceiling(buyer, pens, ledger)
  claim every price: Price {
    @covers(buyer, price, pens, ledger) == (price <= (result else 0))
  }

  // Most orders name none of the pens in the ring, and this spares them the ledger.
  if not pens.any(pen => @prices.has(pen.number)) { return none }

  room = @allowance(buyer, ledger)
  credit = ledger.credit_left(buyer)
  ceilings = pens.filter(pen => pen.head <= room).map(pen => {
    most = @price_for(pen) else return 0
    min(Int(most), cost.highest_price(pen, credit))
  })

  Price.of(try ceilings.max())
}

// Says whether the order allows a pen at a price, with room for this many more head. Paying for it
// is another matter.
pub fn Instructions.allows(self, pen: Pen, price: Price, room: Int) -> Bool {
  @price_for(pen) is some(most) and price <= most and pen.head <= room
}

// Makes the bids that the orders call for now.
pub fn bid(book: Book, edit round: Round, ledger: Ledger) -> List<Notice> {
  proved require round.offer is none
  claim every notice in result {
    if notice is :accepted(placed) { may_bid(book, placed, round.lot.pens, ledger) }
  }

  claim round.leader == old round.leader
    or round.leader is some(placed) and may_bid(book, placed, round.lot.pens, ledger)

  claim round.continues(old round) and is_caught_up(book, round, ledger)
  claim round.is_in_step_with((old round).ask())
  claim round.leader == old round.leader or leads_by_rank(book, round, ledger, old round.leader)
  claim round.leader == old round.leader or is_forced_up(book, round, ledger)
  claim if round.leader is some(placed) and round.leader != old round.leader {
    if placed.price == (old round).ask() {
      round.runner_up == old round.leader
    } else {
      follows_by_rank(book, round, ledger)
    }
  }

  proxy.bid_for(bidders_for(book, round.lot.pens, ledger), edit round)
}

// Returns the absentees who want one of these pens and could take it, oldest order first.
fn bidders_for(book: Book, pens: [Pen], ledger: Ledger) -> List<Bidder> {
  proved require every pen in pens { pen.is_valid() }
  claim every bidder in result {
    book.get(bidder.buyer) is some(instructions)
      and instructions.exact_ceiling(bidder.buyer, pens, ledger) == bidder.ceiling
  }

  claim every buyer, instructions in book {
    instructions.exact_ceiling(buyer, pens, ledger) == 0
      or any bidder in result { bidder.buyer == buyer }
  }

  // They keep the book's order, and so rank as their orders do.
  claim result.map(bidder => bidder.buyer)
    == book.entry_list()
      .filter(order => order.value.exact_ceiling(order.key, pens, ledger) > 0)
      .map(order => order.key)

  claim every buyer: Int {
    every apart_from: Int? {
      if proxy.ranks_first(buyer, result, apart_from) {
        ranks_first(buyer, book, pens, ledger, apart_from)
      }
    }
  }

  book.filter_map((buyer, instructions) => {
    Bidder { buyer, ceiling: try instructions.ceiling(buyer, pens, ledger) }
  })
}

// Takes an absentee's turn to choose, and buys each pen that's within their price, and within the
// head count and the credit that are left by then.
pub fn choose(book: Book, edit round: Round, edit ledger: Ledger) -> List<Notice> {
  proved require round.is_unsold(ledger) and round.is_priced_as_sold(ledger)
  claim round.is_priced_as_sold(ledger)
  claim round.is_unsold(ledger) and ledger.leaves(round.lot.pens, old round.lot.pens)
  claim (old ledger.purchases).is_prefix_of(ledger.purchases)
  claim round.offer == old round.offer
    and round.leader == old round.leader
    and round.runner_up == old round.runner_up

  claim round.number == old round.number
    and identical(ledger.credit_limits, old ledger.credit_limits)
  claim ledger.apart_from(round.number) == (old ledger).apart_from(round.number)

  claim if round.offer is some(turn) { ledger.adds_only_at(turn.price, old ledger) }

  // It buys only for the buyer whose turn it is, and within their order.
  claim every purchase in ledger.purchases {
    (old ledger.purchases).has(purchase)
      or purchase.buyer == round.offer?.buyer and is_within_order(book, purchase, ledger)
  }

  claim every other: Int {
    other == round.offer?.buyer
      or ledger.total_head(other) == (old ledger).total_head(other)
        and ledger.credit(other) == (old ledger).credit(other)
  }

  claim every at, purchase in ledger.purchases {
    at < old ledger.purchases.size
      or purchase.buyer == round.offer?.buyer and purchase.source == round.offer?.source
  }

  // It leaves nothing that the order would still take.
  claim if round.offer is some(turn) {
    wants_none(book, turn.buyer, turn.price, round.lot.pens, ledger)
  }

  offer = round.offer else panic("it's somebody's turn")
  instructions = book.get(offer.buyer) else return []

  var notices = List<Notice>()
  for number, _ in instructions.prices {
    invariant every left in round.lot.pens {
      _rest.has(left.number)
        or not (instructions.agrees_to(left, offer.price)
          and ledger.total_head(offer.buyer) + left.head <= instructions.max_head
          and ledger.can_pay(offer.buyer, left, offer.price))
    }

    pen = round.pen(number) else continue
    if instructions.allows(pen, offer.price, room: instructions.allowance(offer.buyer, ledger))
        and cost.of(pen, offer.price) <= ledger.credit_left(offer.buyer) {
      notices.push(round.sell(number, edit ledger))
    }
  }

  notices
}
