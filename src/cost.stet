// What a pen costs at a price, and how high a price some credit will pay for.

import ./terms { Amount, Pen, Price }

// No correction could add more to a debt than the heaviest pen costs at the largest price.
pub const most_overdrawn: i128 = i128(terms.max_price) * terms.max_pounds / 100

// Returns a pen's cost in cents. By weight, that's to the nearest cent, with a half going up.
pub spec fn exact(pen: Pen, price: Int) -> Int {
  opaque

  claim if pen.is_valid() and price >= 0 { result >= 0 }

  pounds = pen.pounds else return price * pen.head
  hundredths = price * pounds
  hundredths / 100 + if hundredths % 100 >= 50 { 1 } else { 0 }
}

// Returns the price at which a pen's cost is about to pass some credit.
pub spec fn last_price_within(pen: Pen, credit: Int) -> Int {
  opaque

  claim if pen.is_valid() and credit >= 0 {
    result >= 0 and every price: Price { (price <= result) == (exact(pen, price) <= credit) }
  }

  if not pen.is_valid() { return 0 }
  pounds = pen.pounds else return credit / pen.head
  (credit * 100 + 49) / pounds
}

// Returns a pen's cost, which may be far more than anybody can pay.
pub fn of(pen: Pen, price: Price) -> i128 {
  proved require pen.is_valid()
  claim result == exact(pen, price) and result >= 0

  if pen.pounds is some(pounds) {
    (i128(price) * pounds + 50) / 100
  } else {
    i128(price) * pen.head
  }
}

// Returns how much more credit it would take to pay for one of these pens at a price. That's 0 if
// this much is enough, and none if there are no pens. The credit may be overdrawn.
pub fn shortfall(credit: i128, pens: [Pen], price: Price) -> i128? {
  proved require every pen in pens { pen.is_valid() }
  proved require -most_overdrawn <= credit <= terms.max_price
  claim (result is none) == pens.is_empty()
  claim if result is some(missing) {
    (any pen in pens { exact(pen, price) <= credit + missing })
      and (missing == 0
        or missing > 0 and every pen in pens { exact(pen, price) >= credit + missing })
  }

  // This stops at the first pen that's paid for, so a bid needn't look through a large lot.
  var cheapest = of(try pens.first(), price)
  if cheapest <= credit { return 0 }
  for pen in pens[1..] {
    cost = of(pen, price)
    if cost < cheapest {
      if cost <= credit { return 0 }
      cheapest = cost
    }
  }

  cheapest - credit
}

// Returns the highest price at which some credit pays for a pen, or 0 if there's none.
pub fn highest_price(pen: Pen, credit: Amount) -> Amount {
  proved require pen.is_valid()
  claim every price: Price { (price <= result) == (exact(pen, price) <= credit) }
  claim result == min(last_price_within(pen, credit), terms.max_price)

  pounds = pen.pounds else return credit / pen.head

  // Up to 49 hundredths of a cent more than the credit are rounded away.
  Amount(min((i128(credit) * 100 + 49) / pounds, terms.max_price))
}
