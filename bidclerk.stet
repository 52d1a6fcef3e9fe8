// The bid clerk of a live livestock auction, as a library for a sale program in C.
//
// The program reports each event by calling a method of Clerk. It gets back either the notices to
// send, in the order that things happened, or a refusal, in which case nothing has changed.

// A panic would end the sale program, so no report may cause one.
must only panic explicitly

import ./src/round { Round }
import ./src/terms { Bid, Channel, Lot, Notice, Pen, Prompt, Refusal, Source, checked_price }

// The state of one sale, in one ring.
pub type Clerk { ring: Round? = none, rounds_opened: Size = 0 }

export fn Clerk.new() -> Clerk { Clerk {} }

// Says what the auctioneer should do now. Read it after each report.
export fn Clerk.prompt(self) -> Prompt { @ring?.prompt() else :next_lot }

// Returns the pens that are for sale in the ring now.
export fn Clerk.pens_in_ring(self) -> List<Pen> {
  if @ring is some(round) { round.lot.pens } else { [] }
}

// Brings a lot into the empty ring, and opens a round of bidding at the price `ask`.
export fn Clerk.open(edit self, lot: Lot, ask: Int, increment: Int) -> List<Notice> fails Refusal {
  if @ring is not none { fail :ring_busy }
  opening = checked_price(ask)
  step = checked_price(increment)
  if lot.pens.is_empty() { fail :no_pens }
  if lot.pens.first_where(pen => pen.head < 1) is some(pen) { fail :empty_pen(pen.number) }
  terms.check_no_repeats(lot.pens.map(pen => pen.number))

  @rounds_opened += 1
  @ring = Round(@rounds_opened, lot, opening, step)
  [:opened(@rounds_opened)]
}

// Reports a buyer's bid. Pass the round and the price that the buyer saw or heard, and not the
// current ones, so that a late bid is refused instead of being raised or moved to other cattle.
export fn Clerk.bid(edit self, round: Int, buyer: Int, channel: Channel, price: Int) -> List<Notice>
    fails Refusal {
  edit current = @ring else fail :wrong_round
  current.check_bidding(round)
  bid = Bid { round, buyer, source: source_of(channel), price: checked_price(price) }
  if current.refusal(buyer, bid.price) is some(reason) { fail reason }
  current.accept(bid)
}

// Changes how far above the leading bid the next one has to be.
export fn Clerk.set_increment(edit self, round: Int, increment: Int) -> List<Notice> fails Refusal {
  edit current = @ring else fail :wrong_round
  current.check_bidding(round)
  current.set_increment(checked_price(increment))
  []
}

// Changes the opening price, while nobody has bid.
export fn Clerk.set_ask(edit self, round: Int, ask: Int) -> List<Notice> fails Refusal {
  edit current = @ring else fail :wrong_round
  current.check_bidding(round)
  current.set_opening(checked_price(ask))
  []
}

table source_of(channel: Channel) -> Source {
  :ringside => :ringside
  :online   => :online
}
