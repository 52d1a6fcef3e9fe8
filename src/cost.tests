import ./terms { max_price }

fn weighing(pounds: Int) -> Pen { Pen { number: 1, head: 40, pounds } }

fn counting(head: Int) -> Pen { Pen { number: 1, head } }

test "a pen costs its price for each head, or for each hundred pounds" {
  expect of(counting(3), 210_000) == 630_000
  expect of(weighing(20_000), 25_000) == 5_000_000
}

test "a cost is rounded to the nearest cent, and a half goes up" {
  expect [1, 49, 50, 149, 150, 250].map(pounds => of(weighing(pounds), 1)) == [0, 0, 1, 1, 2, 3]
  expect of(weighing(22_150), 28_725) == 6_362_588
}

test "the largest costs are exact" {
  expect of(weighing(100), max_price) == max_price
  expect of(weighing(10_000_000), max_price) == i128(max_price) * 100_000
  expect of(counting(Int.max_value()), max_price) == i128(max_price) * Int.max_value()
}

test "credit pays for a pen up to its highest price, and not a cent further" {
  pen = if each(false, true) {
    weighing(each(1, 49, 50, 51, 99, 100, 101, 22_150, 10_000_000))
  } else {
    counting(each(1, 3, Int.max_value()))
  }

  credit: Amount = each(0, 1, 2, 6_362_587, 6_362_588, max_price - 1, max_price)
  highest = highest_price(pen, credit)
  expect highest == 0 or of(pen, highest) <= credit
  expect highest == max_price or of(pen, highest + 1) > credit
}

test "a shortfall is what it would take to pay for the cheapest pen" {
  pens = [counting(3), counting(2), counting(4)]
  expect shortfall(each(200, 900), pens, 100) == 0 and shortfall(199, pens, 100) == 1
  expect shortfall(-50, pens, 100) == 250 and shortfall(900, [], 100) is none
}
