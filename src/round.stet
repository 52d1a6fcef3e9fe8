// One round of bidding for the pens that are in the ring.

import ./terms { Bid, Lot, Notice, Price, Prompt, Refusal, Ask }

pub type Round {
  pub readonly number: Int,
  pub readonly lot: Lot,
  // What's asked until somebody bids.
  pub readonly opening: Price,
  pub readonly increment: Price,
  pub readonly leader: Bid? = none,
}

pub fn Round.new(number: Int, take lot: Lot, opening: Price, increment: Price) -> Round {
  Round { number, lot, opening, increment }
}

// Returns the lowest price that would take the lead.
pub fn Round.ask(self) -> Int {
  if @leader is some(leader) { leader.price + @increment } else { @opening }
}

pub fn Round.is_led_by(self, buyer: Int) -> Bool {
  @leader is some(leader) and leader.buyer == buyer
}

pub fn Round.prompt(self) -> Prompt { :ask(Ask { round: @number, price: @ask(), leader: @leader }) }

// Refuses a report about bidding in a round, unless that's going on now.
pub fn Round.check_bidding(self, number: Int) fails Refusal {
  if number != @number { fail :wrong_round }
}

// Says why a buyer can't bid a price now, if they can't.
pub fn Round.refusal(self, buyer: Int, price: Price) -> Refusal? {
  if @is_led_by(buyer) { return :already_leading }
  if price < @ask() { return :below_ask(@ask()) }
  none
}

// Gives a bid the lead. Every bid comes through here, whoever made it.
pub fn Round.accept(edit self, bid: Bid) -> List<Notice> {
  proved require bid.round == @number and bid.price >= @ask() and not @is_led_by(bid.buyer)

  var notices: List<Notice> = [:accepted(bid)]
  if @leader is some(beaten) { notices.push(:outbid(beaten)) }
  @leader = bid
  notices
}

pub fn Round.set_increment(edit self, increment: Price) { @increment = increment }

pub fn Round.set_opening(edit self, opening: Price) fails Refusal {
  if @leader is not none { fail :bid_stands }
  @opening = opening
}
