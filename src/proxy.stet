// Bids for absent buyers, given the most that each will pay in this round.

import ./round { Round }
import ./terms { Bid, Notice, Price }

pub data Bidder { buyer: Int, ceiling: Price }

// Makes every bid that the absentees have reason to make now. On a tie, the bidder who's first in
// the list is preferred.
//
// Two absentees could take any number of increments to outbid each other, so this works out where
// they would stop, and makes only the last bid of each.
pub fn bid_for(bidders: [Bidder], edit round: Round) -> List<Notice> {
  proved require round.offer is none

  // No bid is above its bidder's ceiling.
  claim every notice in result {
    if notice is :accepted(bid) { is_authorized(bid, bidders) }
  }

  claim round.leader == old round.leader
    or round.leader is some(bid) and is_authorized(bid, bidders)

  // Nobody is left behind who would pay the next price.
  claim every bidder in bidders {
    round.is_led_by(bidder.buyer) or bidder.ceiling < round.ask()
  }

  // A leader's bid isn't raised unless somebody else would pay more.
  claim if bidders.all(
    bidder => (old round).is_led_by(bidder.buyer) or bidder.ceiling < (old round).ask()
  ) {
    result.is_empty() and round == old round
  }

  // Nobody bids above the ask, except to get one increment past somebody else.
  claim if round.leader is some(bid) and bid.price > (old round).ask() {
    any other in bidders {
      other.buyer != bid.buyer and bid.price <= other.ceiling + round.increment
    }
  }

  ask = round.ask()
  step = round.increment
  able = bidders.filter(bidder => bidder.ceiling >= ask)
  best = able.max_by(bidder => bidder.ceiling) else return []
  others = able.filter(bidder => bidder.buyer != best.buyer)
  rival = others.max_by(bidder => bidder.ceiling) else {
    return if round.is_led_by(best.buyer) { [] } else { place(best, ask, edit round) }
  }

  // The best bidder stops one increment past the rival, or at the last one that they can afford.
  reach = min(best.ceiling, rival.ceiling + step)
  price = reach - (reach - ask) % step
  if round.is_led_by(rival.buyer) { return place(best, price, edit round) }
  if price == ask {
    // There's room for just one bid, and it can't be the leader's.
    return place(if round.is_led_by(best.buyer) { rival } else { best }, ask, edit round)
  }

  notices = place(rival, price - step, edit round)
  notices + place(best, price, edit round)
}

pub spec fn is_authorized(bid: Bid, bidders: [Bidder]) -> Bool {
  bid.source is :absentee
    and any bidder in bidders { bidder.buyer == bid.buyer and bid.price <= bidder.ceiling }
}

fn place(bidder: Bidder, price: Int, edit round: Round) -> List<Notice> {
  proved require round.offer is none
  proved require round.ask() <= price <= bidder.ceiling and not round.is_led_by(bidder.buyer)

  round.accept(Bid { round: round.number, buyer: bidder.buyer, source: :absentee, price })
}
