import /bidclerk { Clerk }
import /src/terms { Bill, Credit }
import ./helpers { ann, bob, buy, cy, lot_of, order_of, sell_to_absentee, weighed_lot }

test "a bill lists a buyer's pens in the order bought, however they were priced" {
  var clerk = Clerk()
  buy(edit clerk, ann, weighed_lot(1, [22_150, 20_950]), 28_725)
  buy(edit clerk, ann, lot_of(2, [3], first_pen: 13), 210_000, :online)

  bill = clerk.bill(ann)
  expect bill.purchases.map(sale => (sale.pen, sale.pounds, sale.cost))
    == [(11, 22_150, 6_362_588), (12, 20_950, 6_017_888), (13, none, 630_000)]
  expect bill.owed == 13_010_476 and bill.credit is none
  expect clerk.bill(bob) == Bill { purchases: [], owed: 0, credit: none }
}

test "a bill gives the limit that's in force, and the credit left" {
  var clerk = Clerk()
  _ = clerk.set_credit_limit(ann, 0)
  expect clerk.bill(ann) == Bill { purchases: [], owed: 0, credit: Credit { limit: 0, left: 0 } }
  _ = clerk.set_credit_limit(ann, 5_630_000)
  _ = clerk.open(weighed_lot(1, [20_000]), 25_000, 100)
  _ = clerk.bid(1, ann, :ringside, 25_000)
  expect clerk.bill(ann).credit == Credit { limit: 5_630_000, left: 5_630_000 }
  _ = clerk.hammer(1, 25_000)
  expect clerk.bill(ann).credit == Credit { limit: 5_630_000, left: 630_000 }
  _ = clerk.set_credit_limit(ann, none)
  expect clerk.bill(ann).credit is none and clerk.bill(ann).owed == 5_000_000
}

test "reopening a sale gives back exactly the credit and head count that it used" {
  var clerk = Clerk()
  lot = weighed_lot(1, [20_000, 25_000, 10_000])
  _ = clerk.set_credit_limit(cy, 7_500_000)
  _ = clerk.leave_order(order_of(cy, 200, [(11, 30_000), (12, 30_000), (13, 30_000)]))
  sell_to_absentee(edit clerk, lot, 25_000)
  expect clerk.bill(cy).credit?.left == 0 and clerk.allowance(cy) == 120

  _ = clerk.reopen(1, 31_000, 100)
  expect clerk.bill(cy)
    == Bill { purchases: [], owed: 0, credit: Credit { limit: 7_500_000, left: 7_500_000 } }
  expect clerk.allowance(cy) == 200
  expect clerk.pens_in_ring().sorted_by(pen => pen.number) == lot.pens
}
