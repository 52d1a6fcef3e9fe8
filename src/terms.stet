// What the sale program and the clerk say to each other.

// The largest price, cost or credit limit. It's half of what 64 bits hold, so that a price plus an
// increment always fits.
export const max_price = 4_611_686_018_427_387_903

// Cents for each head or each hundredweight, whichever the pens are sold by.
pub type Price = Int where 1 <= it <= max_price

// A cost, a debt or some credit, in cents.
pub type Amount = Int where 0 <= it <= max_price

pub type Head = Int where it >= 1

export const max_pounds = 10_000_000

pub type Pounds = Int where 1 <= it <= max_pounds

// Cattle that are sold together. A pen's number identifies it for the whole sale. It's sold by the
// hundredweight if it has a total weight, and otherwise by the head.
pub data Pen { number: Int, head: Int, pounds: Int? = none }

// What comes into the ring at one time. If it has several pens, the winner chooses among them.
// Either all of them have a weight, or none has.
pub data Lot { number: Int, pens: List<Pen> }

// What a price in an order is for. An unstated one is taken to be for whichever its pen is sold by.
// That case comes first, so that it's what C gets by leaving the field zeroed.
pub type Unit = unstated | per_head | per_hundredweight

// One line of an order, with the most that the buyer will pay for one pen. While the pen is being
// sold by another unit, the order counts as not naming it.
pub data Limit { pen: Int, max_price: Int, unit: Unit = :unstated }

// What an absent buyer wants. `max_head` is their total for the whole sale, including what they've
// bought already. When they have the choice, the pens are taken in the order of `limits`.
pub data Order { buyer: Int, max_head: Int, limits: List<Limit> }

// How a buyer made a bid of their own.
pub type Channel = ringside | online

// Where a bid came from. An absentee's is one that the clerk made for them.
pub type Source = ringside | online | absentee

// A bid that the clerk has accepted.
pub data Bid { round: Int, buyer: Int, source: Source, price: Price }

// Whose turn it is to choose, after the hammer.
pub type Turn = winner | runner_up

// A buyer's turn to choose pens, at the price that the hammer fell on.
pub data Offer { round: Int, turn: Turn, buyer: Int, source: Source, price: Price }

// One pen that was sold.
pub data Purchase {
  round: Int,
  lot: Int,
  pen: Int,
  head: Head,
  // The pen's weight, if it was sold by weight.
  pounds: Pounds?,
  buyer: Int,
  source: Source,
  price: Price,
  // What the buyer owes for the pen, in cents.
  cost: Amount,
}

// One purchase, as it was before its weight was corrected and as it is now.
pub data Correction { before: Purchase, after: Purchase }

// A buyer's credit limit, and how much of it they haven't spent.
pub data Credit { limit: Amount, left: Amount }

// A buyer's pens in the order that they bought them, and their total cost. `credit` is none if the
// buyer has no limit.
pub data Bill { purchases: List<Purchase>, owed: Amount, credit: Credit? }

// Something that happened, which the sale program should tell people.
pub type Notice =
  // Bidding has opened, in the round with this number.
  | opened(Int)
  // This bid now leads.
  | accepted(Bid)
  // This bid no longer leads.
  | outbid(Bid)
  // This bid was leading, and has been called off.
  | canceled(Bid)
  // It's this buyer's turn to choose.
  | offered(Offer)
  // This buyer's turn to choose has been called off.
  | withdrawn(Offer)
  // This pen has been sold.
  | sold(Purchase)
  // This purchase has been undone, because of a dispute.
  | reversed(Purchase)
  // This purchase has a new weight, and its cost has been worked out again.
  | corrected(Correction)

// The price that the auctioneer should call, and the bid that it would beat.
pub data Ask { round: Int, price: Int, leader: Bid? }

// What the auctioneer should do now.
pub type Prompt =
  // Bring in a lot.
  | next_lot
  // Call for a bid.
  | ask(Ask)
  // Find out which of the pens in the ring this buyer takes.
  | choice(Offer)

// Why the clerk turned a report down. A report that's refused changes nothing.
pub type Refusal =
  // A price or an increment is below 1 or above max_price.
  | bad_price
  // The order's head count is below 1.
  | bad_head_count
  // The buyer has no order.
  | no_order
  // The lot or the order has no pens.
  | no_pens
  // The pen with this number has fewer than one head.
  | empty_pen(Int)
  // The pen with this number is listed twice.
  | repeated_pen(Int)
  // The pen with this number has been sold.
  | already_sold(Int)
  // What's in the ring has to be finished first.
  | ring_busy
  // That round isn't the one in the ring.
  | wrong_round
  // The hammer has fallen on that round.
  | bidding_closed
  // The bid is late or low, and this price is being asked.
  | below_ask(Int)
  // The buyer already leads.
  | already_leading
  // A bid has been accepted, and this would go back on it.
  | bid_stands
  // The hammer can't fall, since nobody has bid.
  | no_bids
  // The hammer named one price, and the leading bid is at this one.
  | price_differs(Int)
  // It isn't this buyer's turn to choose.
  | not_your_turn
  // The winner has to take at least one pen.
  | must_take_one
  // The pen with this number isn't for sale in the ring.
  | not_in_ring(Int)
  // That round isn't in the ring, and has no sale to undo.
  | no_such_sale
  // The pen with this number weighs less than a pound, or more than max_pounds.
  | bad_weight(Int)
  // The pen with this number has no weight, and another in its lot has.
  | no_weight(Int)
  // The buyer can't pay for the bid or the choice, or under any limit for the added weight, and has
  // this much credit left.
  | over_credit(Int)
  // A credit limit is below 0 or above max_price.
  | bad_limit
  // The credit limit is less than this, which the buyer owes.
  | below_owed(Int)
  // The pen with this number isn't sold now.
  | not_sold(Int)
  // The pen with this number was sold by the head, so it has no weight to correct.
  | sold_by_head(Int)
  // The correction would be accepted if the buyer had this credit limit, and under no lower one.
  | needs_limit(Int)

// Returns a refusal in words, for a screen.
export fn Refusal.explain(self) -> Text {
  match self {
    :bad_price => "a price or an increment is out of range"
    :bad_head_count => "an order has to be for at least one head"
    :no_order => "that buyer has no order"
    :no_pens => "no pens are listed"
    :empty_pen(pen) => "pen {pen} has no cattle"
    :repeated_pen(pen) => "pen {pen} is listed twice"
    :already_sold(pen) => "pen {pen} has been sold"
    :ring_busy => "the ring is busy"
    :wrong_round => "that round isn't in the ring"
    :bidding_closed => "the hammer has fallen"
    :below_ask(ask) => "the ask is {ask}"
    :already_leading => "that buyer already leads"
    :bid_stands => "a bid already stands"
    :no_bids => "nobody has bid"
    :price_differs(price) => "the leading bid is {price}"
    :not_your_turn => "it isn't that buyer's turn to choose"
    :must_take_one => "the winner has to take a pen"
    :not_in_ring(pen) => "pen {pen} isn't in the ring"
    :no_such_sale => "that round has no sale to reopen"
    :bad_weight(pen) => "pen {pen}'s weight is out of range"
    :no_weight(pen) => "pen {pen} has no weight, and others in its lot have"
    :over_credit(left) => "that buyer has only {left} of credit left"
    :bad_limit => "a credit limit is out of range"
    :below_owed(owed) => "that buyer already owes {owed}"
    :not_sold(pen) => "pen {pen} isn't sold"
    :sold_by_head(pen) => "pen {pen} was sold by the head"
    :needs_limit(limit) => "that buyer needs a credit limit of {limit}"
  }
}

pub spec fn is_price(cents: Int) -> Bool { 1 <= cents <= max_price }

// The figure is max_pounds, written out so that the proofs would catch a slip in that constant.
pub spec fn is_weight(pounds: Int) -> Bool { 1 <= pounds <= 10_000_000 }

pub spec fn Pen.is_valid(self) -> Bool {
  @head >= 1 and if @pounds is some(pounds) { is_weight(pounds) }
}

// Says whether these pens are all sold by weight, or all by the head.
pub spec fn are_priced_alike(pens: [Pen]) -> Bool {
  (every pen in pens { pen.pounds is none }) or every pen in pens { pen.pounds is not none }
}

// Returns the pen that was bought, as it stood in the ring.
pub spec fn Purchase.as_pen(self) -> Pen { Pen { number: @pen, head: @head, pounds: @pounds } }

// This is the code's own `as_pen`, which is kept apart from the one that the claims check it by.
pub fn Purchase.to_pen(self) -> Pen { Pen { number: @pen, head: @head, pounds: @pounds } }

// Says how a pen is sold. Other code reads `pounds` only when it needs the weight itself.
pub fn Pen.unit(self) -> Unit {
  if @pounds is none { :per_head } else { :per_hundredweight }
}

// Refuses a lot that's sold by weight, unless each of its pens has a weight that's in range.
pub fn Lot.check_weights(self) fails Refusal {
  if @pens.all(pen => pen.unit() is :per_head) { return }
  for pen in @pens {
    pounds = pen.pounds else fail :no_weight(pen.number)
    if Pounds.of(pounds) is none { fail :bad_weight(pen.number) }
  }
}

// Checks a price or an increment that the sale program reported.
pub fn checked_price(cents: Int) -> Price fails Refusal { Price.of(cents) else fail :bad_price }

// Refuses a list of pen numbers that has one of them twice.
pub fn check_no_repeats(pens: [Int]) fails Refusal {
  claim succeeds == every pen in pens { pens.count_of(pen) == 1 }

  if pens.first_where(pen => pens.count(other => other == pen) > 1) is some(pen) {
    fail :repeated_pen(pen)
  }
}
