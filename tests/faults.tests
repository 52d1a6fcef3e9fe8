// What's wrong with a report, by the auditor's own record of the sale. Each function returns every
// refusal that would be true, so a report with none has to be accepted.

import /src/terms { Lot, Order, Pen, Refusal }
import ./auditor { Auditor, cost_of, highest_price, pen_in }
import ./reports { Report }

pub const heaviest_pen = 10_000_000

// Returns every reason that there is to refuse a report. The clerk may give any one of them.
pub fn of_report(report: Report, audit: Auditor) -> List<Refusal> {
  match report {
    :leave_order(order) => of_order(order, audit)
    :withdraw_order(buyer) => of_withdrawal(buyer, audit)
    :set_credit_limit(buyer, limit) => of_credit_limit(buyer, limit, audit)
    :open(lot, ask, increment) => of_prices([ask, increment]) + of_lot(lot, audit)
    :bid(round, buyer, _, price) => of_prices([price]) + of_bid(round, buyer, price, audit)
    :set_increment(round, increment) => of_prices([increment]) + of_round(round, audit)
    :set_ask(round, ask) => of_prices([ask]) + of_new_ask(round, audit)
    :hammer(round, price) => of_hammer(round, price, audit)
    :choose(round, buyer, pens) => of_choice(round, buyer, pens, audit)
    :pass(round) => of_round(round, audit)
    :reopen(round, ask, increment) => of_prices([ask, increment]) + of_dispute(round, audit)
    :correct_weight(pen, pounds) => of_correction(pen, pounds, audit)
  }
}

fn given(is_true: Bool, refusal: Refusal) -> List<Refusal> {
  if is_true { [refusal] } else { [] }
}

fn of_prices(prices: [Int]) -> List<Refusal> {
  given(prices.any(price => price < 1 or price > highest_price), :bad_price)
}

fn of_repeats(pens: [Int]) -> List<Refusal> {
  pens.flat_map(pen => given(pens.count(other => other == pen) > 1, :repeated_pen(pen)))
}

// Returns the price of the clerk's bid for a buyer, if that's leading.
fn absentee_price_for(buyer: Int, audit: Auditor) -> Int? {
  bid = try audit.bids.last()
  if audit.is_bidding(bid.round) and bid.buyer == buyer and bid.source is :absentee {
    bid.price
  } else {
    none
  }
}

fn of_order(order: Order, audit: Auditor) -> List<Refusal> {
  found = given(order.max_head < 1, :bad_head_count)
    + given(order.limits.is_empty(), :no_pens)
    + of_prices(order.limits.map(line => line.max_price))
    + of_repeats(order.limits.map(line => line.pen))
  if not found.is_empty() { return found }

  price = absentee_price_for(order.buyer, audit) else return []
  given(not Auditor { ..audit, orders: [order] }.would_pay(order.buyer, price), :bid_stands)
}

fn of_withdrawal(buyer: Int, audit: Auditor) -> List<Refusal> {
  given(not audit.orders.any(order => order.buyer == buyer), :no_order)
    + given(absentee_price_for(buyer, audit) is not none, :bid_stands)
}

fn of_credit_limit(buyer: Int, limit: Int?, audit: Auditor) -> List<Refusal> {
  cents = limit else return []
  if cents < 0 or cents > highest_price { return [:bad_limit] }
  if cents < audit.owed(buyer) { return [:below_owed(audit.owed(buyer))] }
  of_credit_left(buyer, cents - audit.owed(buyer), audit)
}

// A correction that some credit limit would mend has to be refused with the lowest such limit.
fn of_correction(pen: Int, pounds: Int, audit: Auditor) -> List<Refusal> {
  found = of_correction_at_current_limit(pen, pounds, audit)
  if found.is_empty() { return [] }
  if lowest_limit_for_correction(pen, pounds, audit) is some(limit) {
    [:needs_limit(limit)]
  } else {
    found
  }
}

// This searches for the figure, where the library works it out.
fn lowest_limit_for_correction(pen: Int, pounds: Int, audit: Auditor) -> Int? {
  sale = try audit.purchases.first_where(sale => sale.pen == pen)
  var raised = copy audit, low = audit.owed(sale.buyer), high = highest_price + 1
  while low < high {
    middle = low + (high - low) / 2
    raised.credit_limits[sale.buyer] = middle
    is_enough = of_correction_at_current_limit(pen, pounds, raised).is_empty()
    if is_enough { high = middle } else { low = middle + 1 }
  }

  if low > highest_price { none } else { low }
}

// Returns what stands in a correction's way now, whether or not a higher limit would mend it.
pub fn of_correction_at_current_limit(pen: Int, pounds: Int, audit: Auditor) -> List<Refusal> {
  found = given(pounds < 1 or pounds > heaviest_pen, :bad_weight(pen))
  sale = audit.purchases.first_where(sale => sale.pen == pen) else return found + [:not_sold(pen)]
  if sale.pounds is none { return found + [:sold_by_head(pen)] }
  if not found.is_empty() { return found }

  added = cost_of(Pen { ..pen_in(sale), pounds }, sale.price) - sale.cost
  credit = audit.credit(sale.buyer)
  if added > credit { return [:over_credit(credit)] }
  if absentee_price_for(sale.buyer, audit) is not none { return [] }
  of_credit_left(sale.buyer, credit - Int(added), audit)
}

// This applies to every report that would leave a buyer with a new amount of credit.
fn of_credit_left(buyer: Int, left: Int, audit: Auditor) -> List<Refusal> {
  bid = audit.bids.last() else return []
  has_yet_to_buy = audit.is_bidding(bid.round) or audit.turns.first()?.turn == :winner
  if bid.buyer != buyer or not has_yet_to_buy { return [] }

  after = Auditor { ..audit, credit_limits: Map.of_pairs([(buyer, audit.owed(buyer) + left)]) }
  can_buy = if bid.source is :absentee {
    after.would_pay(buyer, bid.price)
  } else {
    after.can_pay_for_one(buyer, bid.price)
  }

  given(not can_buy, :bid_stands)
}

fn of_lot(lot: Lot, audit: Auditor) -> List<Refusal> {
  var found = given(not audit.pens.is_empty(), :ring_busy) + given(lot.pens.is_empty(), :no_pens)
  for pen in lot.pens {
    found += given(pen.head < 1, :empty_pen(pen.number))
    found += given(
      pen.pounds is some(pounds) and (pounds < 1 or pounds > heaviest_pen),
      :bad_weight(pen.number),
    )
    found += given(
      pen.pounds is none and lot.pens.any(other => other.pounds is not none),
      :no_weight(pen.number),
    )
    found += given(audit.purchases.any(sale => sale.pen == pen.number), :already_sold(pen.number))
  }

  found + of_repeats(lot.pens.map(pen => pen.number))
}

fn is_in_ring(round: Int, audit: Auditor) -> Bool {
  round == audit.round and not audit.pens.is_empty()
}

// This applies to every report that has to come before the hammer.
fn of_round(round: Int, audit: Auditor) -> List<Refusal> {
  if not is_in_ring(round, audit) { return [:wrong_round] }
  given(not audit.turns.is_empty(), :bidding_closed)
}

fn of_bid(round: Int, buyer: Int, price: Int, audit: Auditor) -> List<Refusal> {
  if not audit.is_bidding(round) { return of_round(round, audit) }
  given(audit.leads(buyer), :already_leading)
    + given(price < audit.ask(), :below_ask(audit.ask()))
    + given(not audit.can_pay_for_one(buyer, price), :over_credit(audit.credit(buyer)))
}

fn of_new_ask(round: Int, audit: Auditor) -> List<Refusal> {
  if not audit.is_bidding(round) { return of_round(round, audit) }
  given(not audit.bids.is_empty(), :bid_stands)
}

fn of_hammer(round: Int, price: Int, audit: Auditor) -> List<Refusal> {
  if not audit.is_bidding(round) { return of_round(round, audit) }
  bid = audit.bids.last() else return [:no_bids]
  given(price != bid.price, :price_differs(bid.price))
}

fn of_choice(round: Int, buyer: Int, pens: [Int], audit: Auditor) -> List<Refusal> {
  if not is_in_ring(round, audit) { return [:wrong_round] }
  offer = audit.turns.first() else return [:not_your_turn]
  if buyer != offer.buyer { return [:not_your_turn] }

  // No cost counts for more than it takes to pass any limit, so that the sum fits.
  total = audit.pens
    .filter(pen => pens.has(pen.number))
    .sum(pen => min(cost_of(pen, offer.price), highest_price + 1))
  given(pens.is_empty() and offer.turn is :winner, :must_take_one)
    + given(total > audit.credit(buyer), :over_credit(audit.credit(buyer)))
    + of_repeats(pens)
    + pens.flat_map(
      number => given(not audit.pens.any(pen => pen.number == number), :not_in_ring(number))
    )
}

fn of_dispute(round: Int, audit: Auditor) -> List<Refusal> {
  if is_in_ring(round, audit) { return [] }
  sale = audit.purchases.first_where(sale => sale.round == round) else return [:no_such_sale]
  would_mix = audit.pens.any(pen => (pen.pounds is none) != (sale.pounds is none))
  given(
    not audit.pens.is_empty()
      and (audit.lot != sale.lot or not audit.turns.is_empty() or would_mix),
    :ring_busy,
  )
}
