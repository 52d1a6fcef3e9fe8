// Rules that take several calls to state.

import ./bidclerk { Clerk }

// A buyer's answer, when it's their turn to choose.
pub data Choice { buyer: Int, pens: List<Int> }

// A new weight for a pen.
pub data Reweigh { pen: Int, pounds: Int }

// If a round is hammered down, any choices are made, any of its pens are corrected and the sale is
// then reopened, the purchases and every buyer's allowance and bill are just what they were before
// the hammer.
pub fn reopening_restores(
  before: Clerk,
  round: Int,
  price: Int,
  choices: [Choice],
  reweighs: [Reweigh],
  ask: Int,
  increment: Int,
  buyer: Int,
) -> Bool {
  claim if succeeds { result }

  var clerk = copy before
  _ = clerk.hammer(round, price)
  for choice in choices { _ = clerk.choose(round, choice.buyer, choice.pens) }
  for reweigh in reweighs {
    invariant clerk.purchases().filter(sale => sale.round != round) == before.purchases()

    correct_if_sold_in(round, reweigh, edit clerk)
  }

  _ = clerk.reopen(round, ask, increment)
  clerk.purchases() == before.purchases()
    and clerk.allowance(buyer) == before.allowance(buyer)
    and clerk.bill(buyer) == before.bill(buyer)
}

fn correct_if_sold_in(round: Int, reweigh: Reweigh, edit clerk: Clerk) {
  claim clerk.purchases().filter(sale => sale.round != round)
    == (old clerk).purchases().filter(sale => sale.round != round)

  sold = clerk.purchases().first_where(sale => sale.pen == reweigh.pen) else return
  if sold.round == round { _ = clerk.correct_weight(reweigh.pen, reweigh.pounds) }
}

// Whatever weight is reported for a pen, the one that it had can be put back straight away, and
// the purchases are then just what they were.
pub fn correction_can_be_undone(before: Clerk, pen: Int, mistyped: Int) -> Bool {
  claim result

  sold = before.purchases().first_where(sale => sale.pen == pen) else return true
  pounds = sold.pounds else return true
  var clerk = copy before
  _ = clerk.correct_weight(pen, mistyped) catch _ { return true }
  _ = clerk.correct_weight(pen, pounds) catch _ { return false }
  clerk.purchases() == before.purchases()
}

// If a weight is refused for want of a credit limit, that limit is accepted, and so then is the
// weight, whatever bids the limit sets off.
pub fn needed_limit_is_enough(before: Clerk, pen: Int, pounds: Int) -> Bool {
  claim result

  sold = before.purchases().first_where(sale => sale.pen == pen) else return true
  var clerk = copy before
  _ = clerk.correct_weight(pen, pounds) catch refusal {
    :needs_limit(limit) = refusal else return true
    _ = clerk.set_credit_limit(sold.buyer, limit) catch _ { return false }
    clerk.correct_weight(pen, pounds) catch _ { return false }
  }

  true
}
