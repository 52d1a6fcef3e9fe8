// Draws the next report of a random sale. Most fit the sale so far, and some are late or wrong.

import random { Rng }
import /src/terms { Limit, Lot, Order, Pen, Unit }
import ./auditor { Auditor, highest_price }
import ./reports { Report }

// Each kind of report is drawn in proportion to its share.
table Kind     | share: Size {
  order        | 3
  repeat       | 2
  withdrawal   | 1
  credit_limit | 4
  lot          | 2
  bid          | 5
  increment    | 1
  ask          | 1
  hammer       | 2
  choice       | 3
  pass         | 1
  dispute      | 1
  correction   | 6
}

fn draw_kind(has_credit_limits: Bool, edit rng: Rng) -> Kind {
  kinds = Kind.all.filter(kind => has_credit_limits or kind is not :credit_limit)
  shares = kinds.flat_map(kind => List.filled(kind.share, kind))
  shares[rng.below(shares.size)]
}

// A pen costs about the same, whichever way it's sold.
fn draw_pen(number: Int, is_by_weight: Bool, edit rng: Rng) -> Pen {
  Pen {
    number,
    head: 1 + rng.below(5),
    pounds: if is_by_weight { 1 + rng.below(500) } else { none },
  }
}

// One price in four names a unit, which is as likely to be the wrong one for its pen.
fn draw_order(buyer: Int, pens: [Int], edit rng: Rng) -> Order {
  limits = pens.map(pen => {
    unit: Unit = match rng.below(8) {
      0 => :per_head
      1 => :per_hundredweight
      else => :unstated
    }

    Limit { pen, max_price: 10 + rng.below(15), unit }
  })

  Order { buyer, max_head: 1 + rng.below(30), limits }
}

// Returns somebody's current order as it is, or with its pens in another order.
fn draw_repeat(audit: Auditor, edit rng: Rng) -> Order? {
  var order = try rng.choice(audit.orders)
  if rng.below(3) == 0 { rng.shuffle(edit order.limits) }
  order
}

// Half of the corrections are for the leader's pens, if they have any. A few repeat the weight.
fn draw_correction(audit: Auditor, edit rng: Rng) -> Report {
  leaders = audit.purchases.filter(sale => audit.leads(sale.buyer))
  sales = if not leaders.is_empty() and rng.below(2) == 0 { leaders } else { audit.purchases }
  pounds = 1 + rng.below(1_000)
  sale = rng.choice(sales) else return :correct_weight(0, pounds)
  :correct_weight(sale.pen, if rng.below(8) == 0 { sale.pounds else pounds } else { pounds })
}

// Half of the limits are the leader's, and most leave about enough for a pen or two.
fn draw_credit_limit(buyer: Int, audit: Auditor, edit rng: Rng) -> Report {
  whose = if rng.below(2) == 0 and audit.bids.last() is some(bid) { bid.buyer } else { buyer }
  limit: Int? = if rng.below(6) == 0 { none } else { audit.owed(whose) + rng.below(100) - 5 }
  :set_credit_limit(whose, limit)
}

fn draw_lot(number: Int, pens: [Int], edit rng: Rng) -> Lot {
  some_pens = pens.first_items(1 + rng.below(4))
  is_by_weight = rng.below(2) == 0
  Lot { number, pens: some_pens.map(pen => draw_pen(pen, is_by_weight, edit rng)) }
}

// Lot n has up to four pens, numbered from 10 * n. Prices are close together, so that they tie.
pub fn draw_report(audit: Auditor, buyers: Int, has_credit_limits: Bool, edit rng: Rng) -> Report {
  round = if rng.below(8) == 0 { audit.round - 1 } else { audit.round }
  buyer = rng.below(buyers)
  lot = audit.purchases.size / 2 + rng.below(2)
  ask = 10 + rng.below(6)
  increment = 1 + rng.below(3)
  var pens = [0, 1, 2, 3].map(i => lot * 10 + i)
  if not audit.pens.is_empty() and rng.below(8) > 0 { pens = audit.pens.map(pen => pen.number) }
  rng.shuffle(edit pens)

  match draw_kind(has_credit_limits, edit rng) {
    :order => :leave_order(draw_order(buyer, pens, edit rng))
    :repeat => :leave_order(draw_repeat(audit, edit rng) else draw_order(buyer, pens, edit rng))
    :withdrawal => :withdraw_order(buyer)
    :credit_limit => draw_credit_limit(buyer, audit, edit rng)
    :lot => :open(draw_lot(lot, pens, edit rng), ask, increment)
    :bid => {
      price = min(audit.ask(), highest_price) + rng.below(4) - 1
      :bid(round, buyer, if rng.below(2) == 0 { :online } else { :ringside }, price)
    }
    :increment => :set_increment(round, increment)
    :ask => :set_ask(round, ask)
    :hammer => :hammer(round, (audit.bids.last()?.price else ask) - rng.below(5) / 4)
    :choice => {
      chooser = if rng.below(8) > 0 { audit.turns.first()?.buyer else buyer } else { buyer }
      :choose(round, chooser, pens.first_items(rng.below(3)))
    }
    :pass => :pass(round)
    :dispute => :reopen(audit.round - rng.below(4), ask, increment)
    :correction => draw_correction(audit, edit rng)
  }
}
