// An auditor who follows a sale from its reports and notices alone, and holds each notice to the
// rules in README.md and NOTES.md. It shares no logic with the library.

import /bidclerk { Clerk }
import /src/terms {
  Ask, Bid, Channel, Correction, Lot, Notice, Offer, Order, Pen, Purchase, Turn, Unit,
}
import ./reports { Report }

// This is max_price, written out so that it doesn't come from the library.
pub const highest_price = (1 << 62) - 1

pub data Auditor {
  orders: List<Order> = [],
  purchases: List<Purchase> = [],
  credit_limits: Map<Int, Int> = Map(),
  lot: Int = 0,
  pens: List<Pen> = [],
  round: Int = 0,
  opening: Int = 0,
  increment: Int = 0,
  bids: List<Bid> = [],
  // The ask that the last bid met, or that bid's price if an increment has been named since.
  counted_from: Int = 0,
  // The turns that are still to come, after the hammer.
  turns: List<Offer> = [],
  // The times that a runner-up had to be picked from absentees with the same ceiling.
  ties_for_second: Int = 0,
}

pub fn pen_in(sale: Purchase) -> Pen {
  Pen { number: sale.pen, head: sale.head, pounds: sale.pounds }
}

pub fn cost_of(pen: Pen, price: Int) -> i128 {
  pounds = pen.pounds else return i128(price) * pen.head
  hundredths = i128(price) * pounds
  if hundredths % 100 < 50 { hundredths / 100 } else { hundredths / 100 + 1 }
}

pub fn Auditor.owed(self, buyer: Int) -> Int {
  @purchases.filter(sale => sale.buyer == buyer).sum(sale => Int(sale.cost))
}

pub fn Auditor.credit(self, buyer: Int) -> Int {
  (@credit_limits.get(buyer) else highest_price) - @owed(buyer)
}

pub fn Auditor.can_pay_for_one(self, buyer: Int, price: Int) -> Bool {
  @pens.any(pen => cost_of(pen, price) <= @credit(buyer))
}

pub fn Auditor.ask(self) -> Int {
  bid = @bids.last() else return @opening
  @counted_from + ((bid.price - @counted_from) / @increment + 1) * @increment
}

pub fn Auditor.leads(self, buyer: Int) -> Bool { @bids.last()?.buyer == buyer }

pub fn Auditor.is_bidding(self, round: Int) -> Bool {
  round == @round and not @pens.is_empty() and @turns.is_empty()
}

fn Auditor.room(self, order: Order) -> i128 {
  bought = @purchases.filter(sale => sale.buyer == order.buyer).sum(sale => i128(sale.head))
  i128(order.max_head) - bought
}

// Returns the pens that a buyer's order would take at a price.
fn Auditor.wanted(self, buyer: Int, price: Int) -> List<Int> {
  order = @orders.first_where(order => order.buyer == buyer) else return []
  var room = @room(order), credit = i128(@credit(buyer)), wanted = List<Int>()
  for line in order.limits {
    for pen in @pens {
      wrong_unit: Unit = if pen.pounds is none { :per_hundredweight } else { :per_head }
      if pen.number == line.pen
          and line.unit != wrong_unit
          and price <= line.max_price
          and pen.head <= room
          and cost_of(pen, price) <= credit {
        wanted.push(pen.number)
        room -= pen.head
        credit -= cost_of(pen, price)
      }
    }
  }

  wanted
}

// Follows a report that was accepted, and expects its notices to be just the right ones. Each
// `hear_` method removes the notices that it accounts for.
pub fn Auditor.hear(edit self, report: Report, take notices: List<Notice>) {
  match report {
    :leave_order(order) => @hear_order(order, notices)
    :withdraw_order(buyer) => @hear_withdrawal(buyer)
    :set_credit_limit(buyer, limit) => @hear_credit_limit(buyer, limit)
    :open(lot, ask, increment) => @hear_lot(lot, ask, increment, edit notices)
    :bid(round, buyer, channel, price) => @hear_own_bid(round, buyer, channel, price, edit notices)
    :set_increment(_, increment) => @hear_increment(increment)
    :set_ask(_, ask) => @hear_ask(ask)
    :hammer(_, _) => @hear_hammer(edit notices)
    :choose(_, _, pens) => @hear_choice(pens, edit notices)
    :pass(_) => @hear_pass(edit notices)
    :reopen(round, ask, increment) => @hear_dispute(round, ask, increment, edit notices)
    :correct_weight(pen, pounds) => @hear_correction(pen, pounds, edit notices)
  }

  @hear_absentees(notices)
}

fn Auditor.hear_order(edit self, order: Order, notices: [Notice]) {
  if @orders.has(order) {
    expect notices.is_empty()
  } else {
    @orders = @orders.filter(other => other.buyer != order.buyer) + [order]
  }
}

fn Auditor.hear_withdrawal(edit self, buyer: Int) { @orders.retain(order => order.buyer != buyer) }

fn Auditor.hear_credit_limit(edit self, buyer: Int, limit: Int?) {
  _ = @credit_limits.swap_remove(buyer)
  if limit is some(cents) { @credit_limits[buyer] = cents }
}

fn Auditor.hear_lot(edit self, lot: Lot, ask: Int, increment: Int, edit notices: List<Notice>) {
  (@lot, @pens) = (lot.number, lot.pens)
  (@opening, @increment) = (ask, increment)
  @hear_opening(edit notices)
}

fn Auditor.hear_own_bid(
  edit self,
  round: Int,
  buyer: Int,
  channel: Channel,
  price: Int,
  edit notices: List<Notice>,
) {
  bid = @hear_bid(edit notices)
  expect (bid.round, bid.buyer, bid.source.name, Int(bid.price))
    == (round, buyer, channel.name, price)
}

fn Auditor.hear_increment(edit self, increment: Int) {
  @increment = increment
  if @bids.last() is some(bid) { @counted_from = bid.price }
}

fn Auditor.hear_ask(edit self, ask: Int) { @opening = ask }

fn Auditor.hear_hammer(edit self, edit notices: List<Notice>) {
  price = @bids[@bids.size - 1].price
  for at, bid in @bids.last_items(2).reversed() {
    turn: Turn = if at == 0 { :winner } else { :runner_up }
    @turns.push(Offer { round: @round, turn, buyer: bid.buyer, source: bid.source, price })
  }

  @hear_turns(edit notices)
}

fn Auditor.hear_choice(edit self, pens: [Int], edit notices: List<Notice>) {
  @hear_sales(pens, edit notices)
  @hear_turns(edit notices)
}

fn Auditor.hear_pass(edit self, edit notices: List<Notice>) {
  @hear_cancellation(edit notices)
  @pens.clear()
}

fn Auditor.hear_dispute(
  edit self,
  round: Int,
  ask: Int,
  increment: Int,
  edit notices: List<Notice>,
) {
  @hear_cancellation(edit notices)
  for sale in @purchases.filter(sale => sale.round == round) {
    expect notices.remove(0) == :reversed(sale)
    @lot = sale.lot
    @pens.push(pen_in(sale))
  }

  @purchases.retain(sale => sale.round != round)
  (@opening, @increment) = (ask, increment)
  @hear_opening(edit notices)
}

// Expects to hear of a sold pen's new weight and cost, unless it had that weight already. If that
// leaves the clerk with a bid that it wouldn't make now, the round has to start again.
fn Auditor.hear_correction(edit self, pen: Int, pounds: Int, edit notices: List<Notice>) {
  at = @purchases.find_where(sale => sale.pen == pen) else panic("expected pen {pen} to be sold")
  before = @purchases[at]
  if before.pounds == pounds { return }
  cost = Int(cost_of(Pen { ..pen_in(before), pounds }, before.price))
  after = Purchase { ..before, pounds, cost }
  expect notices.remove(0) == :corrected(Correction { before, after })
  @purchases[at] = after

  bid = @bids.last() else return
  if @is_bidding(bid.round) and bid.source is :absentee and not @would_pay(bid.buyer, bid.price) {
    @hear_cancellation(edit notices)
    @hear_opening(edit notices)
  }
}

// Expects the next notices to sell these pens to the buyer whose turn it is.
fn Auditor.hear_sales(edit self, pens: [Int], edit notices: List<Notice>) {
  offer = @turns.remove(0)
  expect offer.turn is :runner_up or not pens.is_empty()
  for number in pens {
    :sold(sale) = notices.remove(0) else panic("expected the sale of pen {number}")
    expect sale.lot == @lot and sale.pen == number and @pens.has(pen_in(sale))
    expect (sale.round, sale.buyer, sale.source, sale.price)
      == (@round, offer.buyer, offer.source, offer.price)
    expect not @purchases.any(earlier => earlier.pen == number)
    expect sale.cost == cost_of(pen_in(sale), sale.price) and sale.cost <= @credit(sale.buyer)
    @purchases.push(sale)
    @pens.retain(pen => pen.number != number)
  }

  if @pens.is_empty() { @turns.clear() }
}

// Expects the turns that need no answer, and then either an offer or a new round for what's left.
fn Auditor.hear_turns(edit self, edit notices: List<Notice>) {
  while not @turns.is_empty() {
    offer = @turns[0]
    if offer.source is :absentee {
      @hear_sales(@wanted(offer.buyer, offer.price), edit notices)
    } else if offer.turn is :winner and @pens.size == 1 {
      @hear_sales([@pens[0].number], edit notices)
    } else {
      expect notices.remove(0) == :offered(offer)
      return
    }
  }

  if not @pens.is_empty() { @hear_opening(edit notices) }
}

fn Auditor.hear_opening(edit self, edit notices: List<Notice>) {
  @round += 1
  @bids.clear()
  @turns.clear()
  expect notices.remove(0) == :opened(@round)
}

fn Auditor.hear_cancellation(self, edit notices: List<Notice>) {
  if @turns.first() is some(offer) {
    expect notices.remove(0) == :withdrawn(offer)
  } else if not @pens.is_empty() and @bids.last() is some(bid) {
    expect notices.remove(0) == :canceled(bid)
  }
}

fn Auditor.hear_bid(edit self, edit notices: List<Notice>) -> Bid {
  :accepted(bid) = notices.remove(0) else panic("expected a bid")
  expect @is_bidding(bid.round) and bid.price >= @ask() and not @leads(bid.buyer)
  expect @can_pay_for_one(bid.buyer, bid.price)
  if @bids.last() is some(beaten) { expect notices.remove(0) == :outbid(beaten) }
  @counted_from = @ask()
  @bids.push(bid)
  bid
}

pub fn Auditor.would_pay(self, buyer: Int, price: Int) -> Bool {
  not @wanted(buyer, price).is_empty()
}

// Returns the most that a buyer's order would pay for a pen in the ring. It searches, where the
// library divides.
fn Auditor.ceiling(self, buyer: Int) -> Int {
  order = @orders.first_where(order => order.buyer == buyer) else return 0
  var low = 0, high = order.limits.map(line => line.max_price).max() else 0
  while low < high {
    middle = high - (high - low) / 2
    if @would_pay(buyer, middle) { low = middle } else { high = middle - 1 }
  }

  low
}

// Returns the absentees who would pay the ask, by highest ceiling and then by oldest order.
fn Auditor.contenders(self) -> List<Int> {
  buyers = @orders.map(order => order.buyer)
  buyers.filter(buyer => @would_pay(buyer, @ask())).sorted_by(buyer => -@ceiling(buyer))
}

// Returns the absentees whom the clerk should bid for now, in the order of their bids.
fn Auditor.due_to_bid(self) -> List<Int> {
  if not @is_bidding(@round) { return [] }
  front = @contenders().first_items(2)
  waiting = front.filter(buyer => not @leads(buyer))
  if front.size < 2 { return waiting }
  if not @would_pay(front[0], @ask() + @increment) { return [waiting[0]] }
  if @leads(front[1]) { [front[0]] } else { front.reversed() }
}

// Expects all the remaining notices to be of bids that the orders call for, with none left out.
fn Auditor.hear_absentees(edit self, take notices: List<Notice>) {
  if @is_bidding(@round)
      and @contenders() is [_, second, third, ..]
      and @ceiling(second) == @ceiling(third) {
    @ties_for_second += 1
  }

  // A leader can't bid the ask, so one who's second in rank may have no answer to it.
  ask_wins = @contenders() is [_, second, ..]
    and @leads(second)
    and not @would_pay(second, @ask() + @increment)

  var rest = notices
  for buyer in @due_to_bid() {
    ask = @ask()
    bid = @hear_bid(edit rest)
    expect bid.buyer == buyer and bid.source is :absentee and @would_pay(buyer, bid.price)
    expect (bid.price - ask) % @increment == 0
    expect bid.price == ask or @has_rival(buyer, bid.price - @increment)

    // The last bid goes one increment past the others if it can, and one before it is just behind.
    if rest.is_empty() {
      expect bid.price == ask or @has_rival(buyer, ask + @increment)  // Or the ask would have won.
      expect ask_wins
        or not (@has_rival(buyer, bid.price) and @would_pay(buyer, bid.price + @increment))
    } else {
      expect rest[0] is :accepted(next) and next.price == @ask()
    }
  }

  expect rest.is_empty()
  if not @is_bidding(@round) { return }
  for order in @orders {
    expect @leads(order.buyer) or not @would_pay(order.buyer, @ask())
  }
}

fn Auditor.has_rival(self, buyer: Int, price: Int) -> Bool {
  @orders.any(rival => rival.buyer != buyer and @would_pay(rival.buyer, price))
}

pub fn Auditor.compare_buyer(self, buyer: Int, clerk: Clerk) {
  expect (clerk.allowance(buyer) is none) == not @orders.any(order => order.buyer == buyer)
  bill = clerk.bill(buyer)
  expect bill.purchases == @purchases.filter(sale => sale.buyer == buyer)
  expect bill.owed == @owed(buyer) and @credit(buyer) >= 0
  expect bill.credit.map(credit => (Int(credit.limit), Int(credit.left)))
    == @credit_limits.get(buyer).map(limit => (limit, @credit(buyer)))
}

pub fn Auditor.compare(self, clerk: Clerk) {
  expect clerk.purchases() == @purchases and clerk.pens_in_ring() == @pens
  for order in @orders {
    expect clerk.allowance(order.buyer) == Int(max(@room(order), 0))
  }

  if @turns.first() is some(offer) {
    expect clerk.prompt() == :choice(offer)
  } else if @pens.is_empty() {
    expect clerk.prompt() == :next_lot
  } else {
    expect clerk.prompt() == :ask(Ask { round: @round, price: @ask(), leader: @bids.last() })
  }
}
