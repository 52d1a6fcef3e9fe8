// Runs sales of random reports, some of them late or wrong, past the auditor.

import random { Rng }
import /bidclerk { Clerk }
import /src/terms { Limit, Lot, Notice, Order, Pen, Refusal, Unit }
import ./auditor { Auditor, highest_price }
import ./faults { heaviest_pen }
import ./reports { Report, send }

// A pen costs about the same, whichever way it's sold.
fn draw_pen(number: Int, is_by_weight: Bool, edit rng: Rng) -> Pen {
  Pen {
    number,
    head: 1 + rng.below(5),
    pounds: if is_by_weight { 1 + rng.below(500) } else { none },
  }
}

// One price in four names a unit, which is as likely to be the wrong one for its pen.
fn draw_order(buyer: Int, pens: [Int], edit rng: Rng) -> Order {
  limits = pens.map(pen => {
    unit: Unit = match rng.below(8) {
      0 => :per_head
      1 => :per_hundredweight
      else => :unstated
    }

    Limit { pen, max_price: 10 + rng.below(15), unit }
  })

  Order { buyer, max_head: 1 + rng.below(30), limits }
}

// Returns a standing order as it is, or with its pens in another order.
fn draw_repeat(audit: Auditor, edit rng: Rng) -> Order? {
  var order = try rng.choice(audit.orders)
  if rng.below(3) == 0 { rng.shuffle(edit order.limits) }
  order
}

// Half of the corrections are for the leader's pens, if they have any. A few repeat the weight.
fn draw_correction(audit: Auditor, edit rng: Rng) -> Report {
  leaders = audit.purchases.filter(sale => audit.leads(sale.buyer))
  sales = if not leaders.is_empty() and rng.below(2) == 0 { leaders } else { audit.purchases }
  pounds = 1 + rng.below(1_000)
  sale = rng.choice(sales) else return :correct_weight(0, pounds)
  :correct_weight(sale.pen, if rng.below(8) == 0 { sale.pounds else pounds } else { pounds })
}

// Lot n has up to four pens, numbered from 10 * n. Prices are close together, so that they tie.
fn draw_report(audit: Auditor, buyers: Int, has_limits: Bool, edit rng: Rng) -> Report {
  round = if rng.below(8) == 0 { audit.round - 1 } else { audit.round }
  buyer = rng.below(buyers)
  lot = audit.purchases.size / 2 + rng.below(2)
  ask = 10 + rng.below(6)
  increment = 1 + rng.below(3)
  var pens = [0, 1, 2, 3].map(i => lot * 10 + i)
  if not audit.pens.is_empty() and rng.below(8) > 0 { pens = audit.pens.map(pen => pen.number) }
  rng.shuffle(edit pens)

  match rng.below(if has_limits { 24 } else { 20 }) {
    0..=2 => :leave_order(draw_order(buyer, pens, edit rng))
    3 => :withdraw_order(buyer)
    4..=5 => {
      pens.truncate(1 + rng.below(4))
      is_by_weight = rng.below(2) == 0
      drawn = pens.map(number => draw_pen(number, is_by_weight, edit rng))
      :open(Lot { number: lot, pens: drawn }, ask, increment)
    }
    6..=10 => {
      price = min(audit.ask(), highest_price) + rng.below(4) - 1
      :bid(round, buyer, if rng.below(2) == 0 { :online } else { :ringside }, price)
    }
    11 => :set_increment(round, increment)
    12 => :set_ask(round, ask)
    13..=14 => :hammer(round, (audit.bids.last()?.price else ask) - rng.below(5) / 4)
    15..=17 => {
      chooser = if rng.below(8) > 0 and audit.turns.first() is some(offer) {
        offer.buyer
      } else {
        buyer
      }

      :choose(round, chooser, pens.first_items(rng.below(3)))
    }
    18 => :pass(round)
    19 => :reopen(audit.round - rng.below(4), ask, increment)
    else => {
      // Half of the limits are the leader's, and most leave about enough for a pen or two.
      whose = if rng.below(2) == 0 and audit.bids.last() is some(bid) { bid.buyer } else { buyer }
      :set_credit_limit(
        whose,
        if rng.below(6) == 0 { none } else { audit.owed(whose) + rng.below(100) - 5 },
      )
    }
  }
}

// The numbers on each side of every limit, and the furthest from them.
const odd_numbers = [
  Int.min_value(),
  -1,
  0,
  1,
  heaviest_pen,
  heaviest_pen + 1,
  highest_price - 1,
  highest_price,
  highest_price + 1,
  Int.max_value(),
]

// Returns a number as it is, or one time in three an odd one.
fn garble(number: Int, edit rng: Rng) -> Int {
  if rng.below(3) == 0 { odd_numbers[rng.below(odd_numbers.size)] } else { number }
}

// Returns a list with one item garbled or listed again, or with no items.
fn garble_list<T: Copy>(items: [T], edit rng: Rng, garble_item: fn(T, edit Rng) -> T) -> List<T> {
  if items.is_empty() or rng.below(6) == 0 { return [] }
  var garbled = copy items
  at = rng.below(items.size)
  item = garble_item(items[at], edit rng)
  if rng.below(2) == 0 {
    garbled[at] = item
  } else {
    garbled.insert(rng.below(items.size + 1), item)
  }

  garbled
}

fn garble_limit(limit: Limit, edit rng: Rng) -> Limit {
  Limit { ..limit, pen: garble(limit.pen, edit rng), max_price: garble(limit.max_price, edit rng) }
}

fn garble_pen(pen: Pen, edit rng: Rng) -> Pen {
  pounds = if rng.below(6) == 0 { none } else { pen.pounds.map(pounds => garble(pounds, edit rng)) }
  Pen { number: garble(pen.number, edit rng), head: garble(pen.head, edit rng), pounds }
}

// Returns a report as a careless sale program might send it.
fn garble_report(report: Report, edit rng: Rng) -> Report {
  match report {
    :leave_order(order) => :leave_order(Order {
      buyer: garble(order.buyer, edit rng),
      max_head: garble(order.max_head, edit rng),
      limits: garble_list(order.limits, edit rng, garble_limit),
    })
    :withdraw_order(buyer) => :withdraw_order(garble(buyer, edit rng))
    :set_credit_limit(buyer, limit) =>
      :set_credit_limit(garble(buyer, edit rng), limit.map(cents => garble(cents, edit rng)))
    :open(lot, ask, increment) => :open(
      Lot {
        number: garble(lot.number, edit rng),
        pens: garble_list(lot.pens, edit rng, garble_pen),
      },
      garble(ask, edit rng),
      garble(increment, edit rng),
    )
    :bid(round, buyer, channel, price) =>
      :bid(garble(round, edit rng), garble(buyer, edit rng), channel, garble(price, edit rng))
    :set_increment(round, increment) =>
      :set_increment(garble(round, edit rng), garble(increment, edit rng))
    :set_ask(round, ask) => :set_ask(garble(round, edit rng), garble(ask, edit rng))
    :hammer(round, price) => :hammer(garble(round, edit rng), garble(price, edit rng))
    :choose(round, buyer, pens) => :choose(round, buyer, garble_list(pens, edit rng, garble))
    :pass(round) => :pass(garble(round, edit rng))
    :reopen(round, ask, increment) =>
      :reopen(garble(round, edit rng), garble(ask, edit rng), garble(increment, edit rng))
    :correct_weight(pen, pounds) => :correct_weight(garble(pen, edit rng), garble(pounds, edit rng))
  }
}

// What happened in one or more sales.
data Record {
  notices: List<Notice> = [],
  refusals: List<Refusal> = [],
  most_orders: Int = 0,
  // The times that the clerk had to pick a runner-up from absentees with the same limit.
  ties_for_second: Int = 0,
  // The times that a change of credit limit made the clerk bid.
  bids_on_new_credit: Int = 0,
  // The times that a corrected weight did.
  bids_on_new_weight: Int = 0,
  // The times that a corrected weight called off the clerk's bid.
  restarts_on_new_weight: Int = 0,
  // What stood in the way of each refused correction, whether or not a higher limit would mend it.
  refused_corrections: List<Refusal> = [],
}

// In a careless sale, one report in four is garbled. Sales with an odd seed have credit limits.
// Every fifth report is a correction, and one in fifteen sends an order again.
fn audit_sale(seed: Int, buyers: Int, is_careless: Bool, edit record: Record) {
  var rng = random.new(seed), clerk = Clerk(), audit = Auditor {}
  for step in 1..=405 {
    var report = if step % 5 == 0 {
      draw_correction(audit, edit rng)
    } else if step % 15 == 1 and draw_repeat(audit, edit rng) is some(order) {
      :leave_order(order)
    } else {
      draw_report(audit, buyers, has_limits: seed % 2 != 0, edit rng)
    }

    if is_careless and rng.below(4) == 0 { report = garble_report(report, edit rng) }

    reasons = faults.of_report(report, audit)
    if reasons.is_empty() {
      notices = send(report, edit clerk)
      record.notices.extend(notices)
      if report is :set_credit_limit(_, _) and not notices.is_empty() {
        record.bids_on_new_credit += 1
      }

      if notices is [:corrected(_), :accepted(_), ..] { record.bids_on_new_weight += 1 }
      if notices is [:corrected(_), :canceled(_), ..] { record.restarts_on_new_weight += 1 }
      audit.hear(report, notices)
    } else {
      expect send(report, edit clerk) fails reason and reasons.has(reason)
      if reasons.all(other => other == reasons[0]) { record.refusals.push(reasons[0]) }
      if report is :correct_weight(pen, pounds) {
        record.refused_corrections.extend(faults.of_correction_at_current_limit(pen, pounds, audit))
      }
    }

    audit.compare(clerk)
    for buyer in 0..buyers {
      audit.compare_bill(buyer, clerk)
      expect (clerk.allowance(buyer) is none) == not audit.orders.any(order => order.buyer == buyer)
    }

    record.most_orders = max(record.most_orders, audit.orders.size)
  }

  record.ties_for_second += audit.ties_for_second
}

fn audit_sales(count: Int, buyers: Int, is_careless: Bool) -> Record {
  var record = Record {}
  for seed in 0..count { audit_sale(seed, buyers, is_careless, edit record) }
  record
}

test "every notice of a random sale keeps the rules" (seed: Int) {
  var record = Record {}
  for buyers in [2, 5, 40] {
    for is_careless in [false, true] { audit_sale(seed, buyers, is_careless, edit record) }
  }
}

test "random sales reach absentees' purchases, runners-up and disputes" {
  heard = audit_sales(200, buyers: 5, is_careless: false).notices
  expect heard.count(notice => notice is :sold(sale) and sale.source is :absentee) > 200
  expect heard.count(notice => notice is :offered(offer) and offer.turn is :runner_up) > 200
  expect heard.count(notice => notice is :reversed(sale) and sale.source is :absentee) > 20
  expect heard.count(notice => notice is :withdrawn(_)) > 20
}

test "random sales reach refusals for want of credit, and bids that a new limit lets in" {
  record = audit_sales(200, buyers: 5, is_careless: false)
  expect record.refusals.count(refusal => refusal is :over_credit(_)) > 200
  expect record.bids_on_new_credit > 10
}

test "random sales reach corrections that credit refuses, and ones that start or end a bid" {
  record = audit_sales(400, buyers: 2, is_careless: false)
  expect record.notices.count(notice => notice is :corrected(_)) > 1_000
  expect record.refused_corrections.count(refusal => refusal is :over_credit(_)) > 100
  expect record.refused_corrections.count(refusal => refusal is :bid_stands) > 20
  expect record.bids_on_new_weight > 10 and record.restarts_on_new_weight > 10
}

test "crowded sales reach long lists of orders, and ties for second place" {
  record = audit_sales(100, buyers: 40, is_careless: false)
  expect record.most_orders > 25 and record.ties_for_second > 50
}

test "careless sales reach the highest price, and each refusal as a report's only fault" {
  record = audit_sales(200, buyers: 5, is_careless: true)
  expect record.notices.any(notice => notice is :sold(sale) and sale.price == highest_price)
  printed = record.refusals.map(refusal => "{refusal}")
  kinds = Set.of(printed.map(text => text.cut('(').0))
  expect kinds.size == 27  // That's every case of Refusal.
}
