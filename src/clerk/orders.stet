// Absentees leave and withdraw orders, and the clerk bids on them.

part of bidclerk

// Takes an absent buyer's order, which applies at once, even to the pens in the ring. It replaces
// any that they had, and is then the newest in a tie. If the clerk's bid for them is leading, the
// new order has to cover that bid, for a pen that they can pay for. An order that's the same as
// their current one has no notices, and keeps its age.
export fn Clerk.leave_order(edit self, order: Order) -> List<Notice> fails Refusal {
  // It's filed under its buyer, just as they wrote it.
  claim if succeeds {
    @book.get(order.buyer) is some(filed) and filed.are_as_written(order)
  }

  // Sending the current order again changes nothing. Any other is the newest.
  spec is_repeat = (old @book).get(order.buyer) is some(earlier) and earlier.are_as_written(order)
  claim if is_repeat and absentee.is_well_formed(order) {
    succeeds and result.is_empty() and identical(self, old self)
  }

  claim if succeeds and not is_repeat { @book.entry_list().last()?.key == order.buyer }

  // The other orders stay as they were, and in the same order.
  claim identical(absentee.others(@book, order.buyer), absentee.others(old @book, order.buyer))
  claim every other: Int {
    other == order.buyer or identical(@book.get(other), (old @book).get(other))
  }

  // One that makes sense is taken, unless it would go back on the clerk's leading bid.
  claim succeeds
    == (absentee.is_well_formed(order)
      and if (old self).absentee_price_for(order.buyer) is some(price) {
        any line in order.limits {
          price <= line.max_price and any pen in (old self).pens_in_ring() {
            pen.number == line.pen
              and line.unit != (if pen.pounds is none { :per_hundredweight } else { :per_head })
              and (old @ledger).total_head(order.buyer) + pen.head <= order.max_head
              and (old @ledger).can_pay(order.buyer, pen, price)
          }
        }
      })

  buyer = order.buyer
  instructions = Instructions(order)
  if @book.get(buyer) is some(filed) and filed.are_same_as(instructions) { return [] }
  if @shortfall_under(instructions, buyer, @ledger.credit_left(buyer)) != 0 { fail :bid_stands }

  // So the new order covers any bid that the clerk has made for them.
  prove if @absentee_price_for(buyer) is some(price) and @ring is some(round) {
    instructions.covers(buyer, price, round.lot.pens, @ledger)
  }

  @book.retain((other, _) => other != buyer)
  @book[buyer] = instructions
  @bid_for_absentees()
}

// Stops bidding and buying for a buyer. It's refused while the clerk's bid for them is leading.
export fn Clerk.withdraw_order(edit self, buyer: Int) -> List<Notice> fails Refusal {
  claim succeeds == ((old @book).has(buyer) and (old self).absentee_price_for(buyer) is none)

  // That order goes, and the others stay as they were.
  claim if succeeds {
    identical(@book.entry_list(), absentee.others(old @book, buyer))
  }

  if not @book.has(buyer) { fail :no_order }
  if @ring?.absentee_bid_by(buyer) is not none { fail :bid_stands }
  @book.retain((other, _) => other != buyer)
  []
}

// Makes the bids that the orders call for now, if bidding is open.
fn Clerk.bid_for_absentees(edit self) -> List<Notice> {
  claim @is_caught_up() and @has_bid_by_rank(old @ring?.leader)
  claim @is_in_same_turn(old self)
  claim if @ring is some(round) {
    round.leader == old @ring?.leader or absentee.is_forced_up(@book, round, @ledger)
  }

  edit current = @ring else return []
  if current.offer is none { absentee.bid(@book, edit current, @ledger) } else { [] }
}
