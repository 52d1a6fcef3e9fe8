// Draws the next report of a random sale. Most fit the sale so far, and some are late or wrong.

import random { Rng }
import /src/terms { Limit, Lot, Order, Pen, Unit }
import ./auditor { Auditor, highest_price }
import ./reports { Report }

// A pen costs about the same, whichever way it's sold.
fn draw_pen(number: Int, is_by_weight: Bool, edit rng: Rng) -> Pen {
  Pen {
    number,
    head: 1 + rng.below(5),
    pounds: if is_by_weight { 1 + rng.below(500) } else { none },
  }
}

// One price in four names a unit, which is as likely to be the wrong one for its pen.
fn draw_order(buyer: Int, pens: [Int], edit rng: Rng) -> Order {
  limits = pens.map(pen => {
    unit: Unit = match rng.below(8) {
      0 => :per_head
      1 => :per_hundredweight
      else => :unstated
    }

    Limit { pen, max_price: 10 + rng.below(15), unit }
  })

  Order { buyer, max_head: 1 + rng.below(30), limits }
}

// Returns a standing order as it is, or with its pens in another order.
pub fn draw_repeat(audit: Auditor, edit rng: Rng) -> Order? {
  var order = try rng.choice(audit.orders)
  if rng.below(3) == 0 { rng.shuffle(edit order.limits) }
  order
}

// Half of the corrections are for the leader's pens, if they have any. A few repeat the weight.
pub fn draw_correction(audit: Auditor, edit rng: Rng) -> Report {
  leaders = audit.purchases.filter(sale => audit.leads(sale.buyer))
  sales = if not leaders.is_empty() and rng.below(2) == 0 { leaders } else { audit.purchases }
  pounds = 1 + rng.below(1_000)
  sale = rng.choice(sales) else return :correct_weight(0, pounds)
  :correct_weight(sale.pen, if rng.below(8) == 0 { sale.pounds else pounds } else { pounds })
}

// Lot n has up to four pens, numbered from 10 * n. Prices are close together, so that they tie.
pub fn draw_report(audit: Auditor, buyers: Int, has_limits: Bool, edit rng: Rng) -> Report {
  round = if rng.below(8) == 0 { audit.round - 1 } else { audit.round }
  buyer = rng.below(buyers)
  lot = audit.purchases.size / 2 + rng.below(2)
  ask = 10 + rng.below(6)
  increment = 1 + rng.below(3)
  var pens = [0, 1, 2, 3].map(i => lot * 10 + i)
  if not audit.pens.is_empty() and rng.below(8) > 0 { pens = audit.pens.map(pen => pen.number) }
  rng.shuffle(edit pens)

  match rng.below(if has_limits { 24 } else { 20 }) {
    0..=2 => :leave_order(draw_order(buyer, pens, edit rng))
    3 => :withdraw_order(buyer)
    4..=5 => {
      pens.truncate(1 + rng.below(4))
      is_by_weight = rng.below(2) == 0
      drawn = pens.map(number => draw_pen(number, is_by_weight, edit rng))
      :open(Lot { number: lot, pens: drawn }, ask, increment)
    }
    6..=10 => {
      price = min(audit.ask(), highest_price) + rng.below(4) - 1
      :bid(round, buyer, if rng.below(2) == 0 { :online } else { :ringside }, price)
    }
    11 => :set_increment(round, increment)
    12 => :set_ask(round, ask)
    13..=14 => :hammer(round, (audit.bids.last()?.price else ask) - rng.below(5) / 4)
    15..=17 => {
      chooser = if rng.below(8) > 0 and audit.turns.first() is some(offer) {
        offer.buyer
      } else {
        buyer
      }

      :choose(round, chooser, pens.first_items(rng.below(3)))
    }
    18 => :pass(round)
    19 => :reopen(audit.round - rng.below(4), ask, increment)
    else => {
      // Half of the limits are the leader's, and most leave about enough for a pen or two.
      whose = if rng.below(2) == 0 and audit.bids.last() is some(bid) { bid.buyer } else { buyer }
      :set_credit_limit(
        whose,
        if rng.below(6) == 0 { none } else { audit.owed(whose) + rng.below(100) - 5 },
      )
    }
  }
}
