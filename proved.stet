// A rule that takes several calls to state.

import ./bidclerk { Clerk }

// A buyer's answer, when it's their turn to choose.
pub data Choice { buyer: Int, pens: List<Int> }

// If a round is hammered down, any choices are made and the sale is then reopened, the purchases
// and every buyer's allowance and bill are just what they were before the hammer.
pub fn reopening_restores(
  before: Clerk,
  round: Int,
  price: Int,
  choices: [Choice],
  ask: Int,
  increment: Int,
  buyer: Int,
) -> Bool {
  claim if succeeds { result }

  var clerk = copy before
  _ = clerk.hammer(round, price)
  for choice in choices { _ = clerk.choose(round, choice.buyer, choice.pens) }
  _ = clerk.reopen(round, ask, increment)
  clerk.purchases() == before.purchases()
    and clerk.allowance(buyer) == before.allowance(buyer)
    and clerk.bill(buyer) == before.bill(buyer)
}
