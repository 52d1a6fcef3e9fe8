import /bidclerk { Clerk }
import /src/terms { Lot, Pen }
import ./helpers { ann, lot_of, pen_numbers, weighed_lot, win }

test "a pen weighs from 1 to 10,000,000 pounds" {
  var clerk = Clerk()
  pounds = each(Int.min_value(), 0, 10_000_001)
  expect clerk.open(weighed_lot(1, [20_000, pounds]), 200, 5) fails :bad_weight(12)
  expect clerk.open(weighed_lot(1, [1, 10_000_000]), 200, 5) == [:opened(1)]
}

test "a lot has a weight for every pen, or for none" {
  var clerk = Clerk()
  weighed = Pen { number: 11, head: 40, pounds: 20_000 }
  unweighed = Pen { number: 12, head: 40 }
  lot = Lot { number: 1, pens: each([weighed, unweighed], [unweighed, weighed]) }
  expect clerk.open(lot, 200, 5) fails :no_weight(12)
}

test "a pen keeps its weight when it's sold, and whenever bidding reopens" {
  var clerk = Clerk()
  lot = weighed_lot(1, [20_000, 25_000])
  _ = clerk.open(lot, 200, 5)
  win(edit clerk, ann, 200)
  expect clerk.choose(1, ann, [12]) is [:sold(sale), :opened(2)] and sale.pounds == 25_000
  expect clerk.pens_in_ring() == [lot.pens[0]]
  expect clerk.reopen(1, 200, 5) is [:reversed(undone), :opened(3)] and undone.pounds == 25_000
  expect clerk.pens_in_ring() == lot.pens
}

test "a dispute doesn't mix pens that are sold by weight and by the head" {
  (first, second) = each(
    (weighed_lot(1, [20_000]), lot_of(1, [40], first_pen: 12)),
    (lot_of(1, [40]), weighed_lot(1, [25_000], first_pen: 12)),
  )
  var clerk = Clerk()
  _ = clerk.open(first, 200, 5)
  win(edit clerk, ann, 200)
  _ = clerk.open(second, 200, 5)
  expect clerk.reopen(1, 200, 5) fails :ring_busy
  _ = clerk.pass(2)
  _ = clerk.reopen(1, 200, 5)
  expect pen_numbers(clerk) == [11]
}
