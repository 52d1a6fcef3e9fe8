// Bids for absent buyers, given the most that each will pay in this round.

import ./round { Round }
import ./terms { Bid, Notice, Price }

pub data Bidder { buyer: Int, ceiling: Price }

// Makes every bid that the absentees have reason to make now. On a tie, the bidder who's first in
// the list is preferred.
//
// Two absentees could take any number of increments to outbid each other, so this works out where
// they would stop, and makes only the last bid of each.
pub fn bid_for(bidders: [Bidder], edit round: Round) -> List<Notice> {
  proved require round.offer is none

  // No bid is above its bidder's ceiling.
  claim every notice in result {
    if notice is :accepted(bid) { is_authorized(bid, bidders) }
  }

  claim round.leader == old round.leader
    or round.leader is some(bid) and is_authorized(bid, bidders)

  // The bids are whole increments from the ask, and so is the next ask.
  claim round.is_in_step_with((old round).ask())
  claim if round.leader is some(bid) and round.leader != old round.leader {
    above = bid.price - (old round).ask()
    above == 0 or above == round.increment or above >= 2 * round.increment
  }

  // Nobody is left behind who would pay the next price.
  claim every bidder in bidders {
    round.is_led_by(bidder.buyer) or bidder.ceiling < round.ask()
  }

  // A leader's bid isn't raised unless somebody else would pay more.
  claim if bidders.all(
    bidder => (old round).is_led_by(bidder.buyer) or bidder.ceiling < (old round).ask()
  ) {
    result.is_empty() and round == old round
  }

  // Nobody bids above the ask, except to get one increment past somebody else.
  claim if round.leader is some(bid) and bid.price > (old round).ask() {
    any other in bidders {
      other.buyer != bid.buyer and bid.price <= other.ceiling + round.increment
    }
  }

  // The winner goes a whole increment past the others, if they can afford to. But they needn't go
  // above the ask if the next in rank led already, and so couldn't bid it.
  claim if round.leader is some(bid) and round.leader != old round.leader {
    bidders.all(other => other.buyer == bid.buyer or other.ceiling < bid.price)
      or bidders.all(bidder => bidder.ceiling < round.ask())
      or bid.price == (old round).ask()
        and old round.leader is some(beaten)
        and ranks_first(beaten.buyer, bidders, apart_from: bid.buyer)
  }

  // The lead goes to the first in rank. But if they had it already, and can afford only the ask,
  // the next in rank gets it at that price.
  claim if round.leader is some(bid) and round.leader != old round.leader {
    ranks_first(bid.buyer, bidders, apart_from: none)
      or old round.leader is some(beaten)
        and ranks_first(beaten.buyer, bidders, apart_from: none)
        and ranks_first(bid.buyer, bidders, apart_from: beaten.buyer)
        and bid.price == (old round).ask()
        and bidders.all(bidder => bidder.ceiling < round.ask())
  }

  // The runner-up is the next in rank, unless a single bid at the ask has settled it.
  claim if round.leader is some(bid) and round.leader != old round.leader {
    if bid.price == (old round).ask() {
      round.runner_up == old round.leader
    } else {
      round.runner_up is some(beaten) and ranks_first(beaten.buyer, bidders, apart_from: bid.buyer)
    }
  }

  ask = round.ask()
  step = round.increment
  best = strongest(bidders, ask, apart_from: none) else return []
  rival = strongest(bidders, ask, apart_from: best.buyer) else {
    return if round.is_led_by(best.buyer) { [] } else { place(best, ask, edit round) }
  }

  // A rival who leads can't bid the ask themselves, so it wins unless they can answer it.
  if round.is_led_by(rival.buyer) and rival.ceiling < ask + step {
    return place(best, ask, edit round)
  }

  // The best bidder stops one increment past the rival, or at the last one that they can afford.
  reach = min(best.ceiling, rival.ceiling + step)
  price = reach - (reach - ask) % step
  if round.is_led_by(rival.buyer) { return place(best, price, edit round) }
  if price == ask {
    // There's room for just one bid, and it can't be the leader's.
    return place(if round.is_led_by(best.buyer) { rival } else { best }, ask, edit round)
  }

  notices = place(rival, price - step, edit round)
  notices + place(best, price, edit round)
}

pub spec fn is_authorized(bid: Bid, bidders: [Bidder]) -> Bool {
  bid.source is :absentee
    and any bidder in bidders { bidder.buyer == bid.buyer and bid.price <= bidder.ceiling }
}

// Says whether a buyer has the highest ceiling, and is the earliest of those who have it.
pub spec fn ranks_first(buyer: Int, bidders: [Bidder], apart_from: Int?) -> Bool {
  any at, bidder in bidders {
    bidder.buyer == buyer and every other_at, other in bidders {
      other.buyer == apart_from
        or other.ceiling < bidder.ceiling
        or other.ceiling == bidder.ceiling and at <= other_at
    }
  }
}

// Returns the first in rank of those who would pay the ask.
fn strongest(bidders: [Bidder], ask: Int, apart_from: Int?) -> Bidder? {
  claim if result is some(found) {
    bidders.has(found) and found.buyer != apart_from and found.ceiling >= ask
  }

  claim every other in bidders {
    other.buyer == apart_from or other.ceiling <= (result?.ceiling else ask - 1)
  }

  claim if result is some(found) { ranks_first(found.buyer, bidders, apart_from) }

  able = bidders.filter(bidder => bidder.buyer != apart_from and bidder.ceiling >= ask)
  able.max_by(bidder => bidder.ceiling)
}

fn place(bidder: Bidder, price: Int, edit round: Round) -> List<Notice> {
  proved require round.offer is none
  proved require round.ask() <= price <= bidder.ceiling and not round.is_led_by(bidder.buyer)
  proved require round.is_in_step_with(price)

  round.accept(Bid { round: round.number, buyer: bidder.buyer, source: :absentee, price })
}
