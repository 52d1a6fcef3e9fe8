// Damages a report, with numbers at and past their limits, repeated items and empty lists.

import random { Rng }
import /src/terms { Limit, Lot, Order, Pen }
import ./auditor { highest_price }
import ./faults { heaviest_pen }
import ./reports { Report }

// The numbers on each side of every limit, and the furthest from them.
const odd_numbers = [
  Int.min_value(),
  -1,
  0,
  1,
  heaviest_pen,
  heaviest_pen + 1,
  highest_price - 1,
  highest_price,
  highest_price + 1,
  Int.max_value(),
]

// Returns a number as it is, or one time in three an odd one.
fn garble(number: Int, edit rng: Rng) -> Int {
  if rng.below(3) == 0 { odd_numbers[rng.below(odd_numbers.size)] } else { number }
}

// Returns a list with one item garbled or listed again, or with no items.
fn garble_list<T: Copy>(items: [T], edit rng: Rng, garble_item: fn(T, edit Rng) -> T) -> List<T> {
  if items.is_empty() or rng.below(6) == 0 { return [] }
  var garbled = copy items
  at = rng.below(items.size)
  item = garble_item(items[at], edit rng)
  if rng.below(2) == 0 {
    garbled[at] = item
  } else {
    garbled.insert(rng.below(items.size + 1), item)
  }

  garbled
}

fn garble_line(line: Limit, edit rng: Rng) -> Limit {
  Limit { ..line, pen: garble(line.pen, edit rng), max_price: garble(line.max_price, edit rng) }
}

fn garble_pen(pen: Pen, edit rng: Rng) -> Pen {
  pounds = if rng.below(6) == 0 { none } else { pen.pounds.map(pounds => garble(pounds, edit rng)) }
  Pen { number: garble(pen.number, edit rng), head: garble(pen.head, edit rng), pounds }
}

// Returns a report as a careless sale program might send it.
pub fn garble_report(report: Report, edit rng: Rng) -> Report {
  match report {
    :leave_order(order) => :leave_order(Order {
      buyer: garble(order.buyer, edit rng),
      max_head: garble(order.max_head, edit rng),
      limits: garble_list(order.limits, edit rng, garble_line),
    })
    :withdraw_order(buyer) => :withdraw_order(garble(buyer, edit rng))
    :set_credit_limit(buyer, limit) =>
      :set_credit_limit(garble(buyer, edit rng), limit.map(cents => garble(cents, edit rng)))
    :open(lot, ask, increment) => :open(
      Lot {
        number: garble(lot.number, edit rng),
        pens: garble_list(lot.pens, edit rng, garble_pen),
      },
      garble(ask, edit rng),
      garble(increment, edit rng),
    )
    :bid(round, buyer, channel, price) =>
      :bid(garble(round, edit rng), garble(buyer, edit rng), channel, garble(price, edit rng))
    :set_increment(round, increment) =>
      :set_increment(garble(round, edit rng), garble(increment, edit rng))
    :set_ask(round, ask) => :set_ask(garble(round, edit rng), garble(ask, edit rng))
    :hammer(round, price) => :hammer(garble(round, edit rng), garble(price, edit rng))
    :choose(round, buyer, pens) => :choose(round, buyer, garble_list(pens, edit rng, garble))
    :pass(round) => :pass(garble(round, edit rng))
    :reopen(round, ask, increment) =>
      :reopen(garble(round, edit rng), garble(ask, edit rng), garble(increment, edit rng))
    :correct_weight(pen, pounds) => :correct_weight(garble(pen, edit rng), garble(pounds, edit rng))
  }
}
