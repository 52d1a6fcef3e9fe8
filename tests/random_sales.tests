// Runs sales of random reports, some of them late or wrong, past the auditor.

import random { Rng }
import /bidclerk { Clerk }
import /src/terms { Channel, Lot, Notice, Order, Pen, Refusal }
import ./auditor { Auditor }
import ./faults
import ./helpers { order_of }

type Report =
  | leave_order(Order)
  | withdraw_order(Int)
  | open(Lot, Int, Int)
  | bid(Int, Int, Channel, Int)
  | set_increment(Int, Int)
  | set_ask(Int, Int)
  | hammer(Int, Int)
  | choose(Int, Int, List<Int>)
  | pass(Int)
  | reopen(Int, Int, Int)

// Lot n has up to four pens, numbered from 10 * n. Prices are close together, so that they tie.
fn draw_report(audit: Auditor, edit rng: Rng) -> Report {
  round = if rng.below(8) == 0 { audit.round - 1 } else { audit.round }
  buyer = rng.below(5)
  lot = audit.purchases.size / 2 + rng.below(2)
  ask = 10 + rng.below(6)
  increment = 1 + rng.below(3)
  var pens = [0, 1, 2, 3].map(i => lot * 10 + i)
  if not audit.pens.is_empty() and rng.below(8) > 0 { pens = audit.pens.map(pen => pen.number) }
  rng.shuffle(edit pens)

  match rng.below(20) {
    0..=2 =>
      :leave_order(order_of(buyer, 1 + rng.below(30), pens.map(pen => (pen, 10 + rng.below(15)))))
    3 => :withdraw_order(buyer)
    4..=5 => {
      pens.truncate(1 + rng.below(4))
      :open(
        Lot { number: lot, pens: pens.map(number => Pen { number, head: 1 + rng.below(5) }) },
        ask,
        increment,
      )
    }
    6..=10 => {
      price = max(audit.ask() + rng.below(4) - 1, 1)
      :bid(round, buyer, if rng.below(2) == 0 { :online } else { :ringside }, price)
    }
    11 => :set_increment(round, increment)
    12 => :set_ask(round, ask)
    13..=14 => :hammer(round, (audit.bids.last()?.price else ask) - rng.below(5) / 4)
    15..=17 => {
      chooser = if rng.below(8) > 0 and audit.turns.first() is some(offer) {
        offer.buyer
      } else {
        buyer
      }

      :choose(round, chooser, pens.first_items(rng.below(3)))
    }
    18 => :pass(round)
    else => :reopen(audit.round - rng.below(4), ask, increment)
  }
}

fn send(report: Report, edit clerk: Clerk) -> List<Notice> {
  match report {
    :leave_order(order) => clerk.leave_order(order)
    :withdraw_order(buyer) => clerk.withdraw_order(buyer)
    :open(lot, ask, increment) => clerk.open(lot, ask, increment)
    :bid(round, buyer, channel, price) => clerk.bid(round, buyer, channel, price)
    :set_increment(round, increment) => clerk.set_increment(round, increment)
    :set_ask(round, ask) => clerk.set_ask(round, ask)
    :hammer(round, price) => clerk.hammer(round, price)
    :choose(round, buyer, pens) => clerk.choose(round, buyer, pens)
    :pass(round) => clerk.pass(round)
    :reopen(round, ask, increment) => clerk.reopen(round, ask, increment)
  }
}

// Returns every reason that there is to refuse a report. The clerk may give any one of them.
fn faults_in(report: Report, audit: Auditor) -> List<Refusal> {
  match report {
    :leave_order(order) => faults.of_order(order, audit)
    :withdraw_order(buyer) => faults.of_withdrawal(buyer, audit)
    :open(lot, ask, increment) => faults.of_prices([ask, increment]) + faults.of_lot(lot, audit)
    :bid(round, buyer, _, price) =>
      faults.of_prices([price]) + faults.of_bid(round, buyer, price, audit)
    :set_increment(round, increment) =>
      faults.of_prices([increment]) + faults.of_round(round, audit)
    :set_ask(round, ask) => faults.of_prices([ask]) + faults.of_new_ask(round, audit)
    :hammer(round, price) => faults.of_hammer(round, price, audit)
    :choose(round, buyer, pens) => faults.of_choice(round, buyer, pens, audit)
    :pass(round) => faults.of_round(round, audit)
    :reopen(round, ask, increment) =>
      faults.of_prices([ask, increment]) + faults.of_dispute(round, audit)
  }
}

// Has the auditor follow a report that was accepted.
fn follow(report: Report, take answer: List<Notice>, edit audit: Auditor) {
  var notices = answer
  match report {
    :leave_order(order) =>
      audit.orders = audit.orders.filter(other => other.buyer != order.buyer) + [order]
    :withdraw_order(buyer) => audit.orders.retain(order => order.buyer != buyer)
    :open(lot, ask, increment) => {
      (audit.lot, audit.pens) = (lot.number, lot.pens)
      (audit.opening, audit.increment) = (ask, increment)
      audit.hear_opening(edit notices)
    }
    :bid(round, buyer, channel, price) => {
      bid = audit.hear_bid(edit notices)
      expect (bid.round, bid.buyer, bid.source.name, Int(bid.price))
        == (round, buyer, channel.name, price)
    }
    :set_increment(_, increment) => audit.increment = increment
    :set_ask(_, ask) => audit.opening = ask
    :hammer(_, _) => {
      audit.hear_hammer()
      audit.hear_turns(edit notices)
    }
    :choose(_, _, pens) => {
      audit.hear_choice(pens, edit notices)
      audit.hear_turns(edit notices)
    }
    :pass(_) => {
      audit.hear_cancellation(edit notices)
      audit.pens.clear()
    }
    :reopen(round, ask, increment) => {
      audit.hear_cancellation(edit notices)
      for sale in audit.purchases.filter(sale => sale.round == round) {
        expect notices.remove(0) == :reversed(sale)
        audit.lot = sale.lot
        audit.pens.push(Pen { number: sale.pen, head: sale.head })
      }

      audit.purchases.retain(sale => sale.round != round)
      (audit.opening, audit.increment) = (ask, increment)
      audit.hear_opening(edit notices)
    }
  }

  audit.hear_absentees(notices)
}

// Returns every notice of a sale.
fn audited_sale(seed: Int, reports: Int) -> List<Notice> {
  var rng = random.new(seed), clerk = Clerk(), audit = Auditor {}, heard = List<Notice>()
  for _ in 0..reports {
    report = draw_report(audit, edit rng)
    reasons = faults_in(report, audit)
    if reasons.is_empty() {
      notices = send(report, edit clerk)
      heard.extend(notices)
      follow(report, notices, edit audit)
    } else {
      expect send(report, edit clerk) fails reason and reasons.has(reason)
    }

    audit.compare(clerk)
  }

  heard
}

test "every notice of a random sale keeps the rules" (seed: Int) { _ = audited_sale(seed, 300) }

test "random sales reach absentees' purchases, runners-up and disputes" {
  heard = List.filled_by(200, seed => audited_sale(seed, 300)).flatten()
  expect heard.count(notice => notice is :sold(sale) and sale.source is :absentee) > 200
  expect heard.count(notice => notice is :offered(offer) and offer.turn is :runner_up) > 200
  expect heard.count(notice => notice is :reversed(sale) and sale.source is :absentee) > 20
  expect heard.count(notice => notice is :withdrawn(_)) > 20
}
