// Runs sales of random reports, some of them late or wrong, past the auditor.

import random
import /bidclerk { Clerk }
import /src/terms { Notice, Refusal }
import ./auditor { Auditor, highest_price }
import ./draws { draw_report }
import ./faults
import ./garbling { garble_report }
import ./reports { Report, send }

// This is long enough for a sale of 40 buyers to collect more than 25 orders, and for the rarest
// events to come up. The last tests in this file count them.
const reports_per_sale = 450

// What happened in one or more sales.
data Record {
  notices: List<Notice> = [],
  refusals: List<Refusal> = [],
  most_orders: Int = 0,
  // The times that the clerk had to pick a runner-up from absentees with the same ceiling.
  ties_for_second: Int = 0,
  // The times that a change of credit limit made the clerk bid.
  bids_on_new_credit: Int = 0,
  // The times that a corrected weight did.
  bids_on_new_weight: Int = 0,
  // The times that a corrected weight called off the clerk's bid.
  restarts_on_new_weight: Int = 0,
  // What stood in the way of each refused correction, whether or not a higher limit would mend it.
  refused_corrections: List<Refusal> = [],
}

fn Record.count_accepted(edit self, report: Report, notices: [Notice]) {
  @notices.extend(notices)
  if report is :set_credit_limit(_, _) and not notices.is_empty() { @bids_on_new_credit += 1 }
  if notices is [:corrected(_), :accepted(_), ..] { @bids_on_new_weight += 1 }
  if notices is [:corrected(_), :canceled(_), ..] { @restarts_on_new_weight += 1 }
}

fn Record.count_refused(edit self, report: Report, reasons: [Refusal], audit: Auditor) {
  if reasons.all(other => other == reasons[0]) { @refusals.push(reasons[0]) }
  if report is :correct_weight(pen, pounds) {
    @refused_corrections.extend(faults.of_correction_at_current_limit(pen, pounds, audit))
  }
}

// In a careless sale, one report in four is garbled. Sales with an odd seed have credit limits.
fn audit_sale(seed: Int, buyers: Int, is_careless: Bool, edit record: Record) {
  var rng = random.new(seed), clerk = Clerk(), audit = Auditor {}
  for _ in 0..reports_per_sale {
    var report = draw_report(audit, buyers, has_credit_limits: seed % 2 != 0, edit rng)
    if is_careless and rng.below(4) == 0 { report = garble_report(report, edit rng) }

    reasons = faults.of_report(report, audit)
    if reasons.is_empty() {
      notices = send(report, edit clerk)
      record.count_accepted(report, notices)
      audit.hear(report, notices)
    } else {
      expect send(report, edit clerk) fails reason and reasons.has(reason)
      record.count_refused(report, reasons, audit)
    }

    audit.compare(clerk)
    for buyer in 0..buyers { audit.compare_buyer(buyer, clerk) }
    record.most_orders = max(record.most_orders, audit.orders.size)
  }

  record.ties_for_second += audit.ties_for_second
}

fn audit_sales(count: Int, buyers: Int, is_careless: Bool) -> Record {
  var record = Record {}
  for seed in 0..count { audit_sale(seed, buyers, is_careless, edit record) }
  record
}

test "every notice of a random sale keeps the rules" (seed: Int) {
  var record = Record {}
  for buyers in [2, 5, 40] {
    for is_careless in [false, true] { audit_sale(seed, buyers, is_careless, edit record) }
  }
}

test "random sales reach absentees' purchases, runners-up and disputes" {
  heard = audit_sales(200, buyers: 5, is_careless: false).notices
  expect heard.count(notice => notice is :sold(sale) and sale.source is :absentee) > 200
  expect heard.count(notice => notice is :offered(offer) and offer.turn is :runner_up) > 200
  expect heard.count(notice => notice is :reversed(sale) and sale.source is :absentee) > 20
  expect heard.count(notice => notice is :withdrawn(_)) > 20
}

test "random sales reach refusals for want of credit, and bids that a new limit lets in" {
  record = audit_sales(200, buyers: 5, is_careless: false)
  expect record.refusals.count(refusal => refusal is :over_credit(_)) > 200
  expect record.bids_on_new_credit > 10
}

test "random sales reach corrections that credit refuses, and ones that start or end a bid" {
  record = audit_sales(400, buyers: 2, is_careless: false)
  expect record.notices.count(notice => notice is :corrected(_)) > 1_000
  expect record.refused_corrections.count(refusal => refusal is :over_credit(_)) > 100
  expect record.refused_corrections.count(refusal => refusal is :bid_stands) > 20
  expect record.bids_on_new_weight > 10 and record.restarts_on_new_weight > 10
}

test "crowded sales reach long lists of orders, and ties for second place" {
  record = audit_sales(100, buyers: 40, is_careless: false)
  expect record.most_orders > 25 and record.ties_for_second > 50
}

test "careless sales reach the highest price, and each refusal as a report's only fault" {
  record = audit_sales(200, buyers: 5, is_careless: true)
  expect record.notices.any(notice => notice is :sold(sale) and sale.price == highest_price)
  printed = record.refusals.map(refusal => "{refusal}")
  kinds = Set.of(printed.map(text => text.cut('(').0))
  expect kinds.size == 27  // That's every case of Refusal.
}
