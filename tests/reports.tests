// A report as a value, so that a test can draw one, garble it and show it to the auditor.

import /bidclerk { Clerk }
import /src/terms { Channel, Lot, Notice, Order }

pub type Report =
  | leave_order(Order)
  | withdraw_order(Int)
  | set_credit_limit(Int, Int?)
  | open(Lot, Int, Int)
  | bid(Int, Int, Channel, Int)
  | set_increment(Int, Int)
  | set_ask(Int, Int)
  | hammer(Int, Int)
  | choose(Int, Int, List<Int>)
  | pass(Int)
  | reopen(Int, Int, Int)
  | correct_weight(Int, Int)

pub fn send(report: Report, edit clerk: Clerk) -> List<Notice> {
  match report {
    :leave_order(order) => clerk.leave_order(order)
    :withdraw_order(buyer) => clerk.withdraw_order(buyer)
    :set_credit_limit(buyer, limit) => clerk.set_credit_limit(buyer, limit)
    :open(lot, ask, increment) => clerk.open(lot, ask, increment)
    :bid(round, buyer, channel, price) => clerk.bid(round, buyer, channel, price)
    :set_increment(round, increment) => clerk.set_increment(round, increment)
    :set_ask(round, ask) => clerk.set_ask(round, ask)
    :hammer(round, price) => clerk.hammer(round, price)
    :choose(round, buyer, pens) => clerk.choose(round, buyer, pens)
    :pass(round) => clerk.pass(round)
    :reopen(round, ask, increment) => clerk.reopen(round, ask, increment)
    :correct_weight(pen, pounds) => clerk.correct_weight(pen, pounds)
  }
}
