// These words go on the sale's screens, so each has to name the right fault and the right number.
test Refusal.explain {
  :bad_price          => "a price or an increment is out of range"
  :bad_head_count     => "an order has to be for at least one head"
  :no_order           => "that buyer has no order"
  :no_pens            => "no pens are listed"
  :empty_pen(11)      => "pen 11 has no cattle"
  :repeated_pen(12)   => "pen 12 is listed twice"
  :already_sold(13)   => "pen 13 has been sold"
  :ring_busy          => "the ring is busy"
  :wrong_round        => "that round isn't in the ring"
  :bidding_closed     => "the hammer has fallen"
  :below_ask(205)     => "the ask is 205"
  :already_leading    => "that buyer already leads"
  :bid_stands         => "a bid already stands"
  :no_bids            => "nobody has bid"
  :price_differs(210) => "the leading bid is 210"
  :not_your_turn      => "it isn't that buyer's turn to choose"
  :must_take_one      => "the winner has to take a pen"
  :not_in_ring(14)    => "pen 14 isn't in the ring"
  :no_such_sale       => "that round has no sale to reopen"
  :bad_weight(15)     => "pen 15's weight is out of range"
  :no_weight(16)      => "pen 16 has no weight, and others in its lot have"
  :over_credit(900)   => "that buyer has only 900 of credit left"
  :bad_limit          => "a credit limit is out of range"
  :below_owed(800)    => "that buyer already owes 800"
  :not_sold(17)       => "pen 17 isn't sold"
  :sold_by_head(18)   => "pen 18 was sold by the head"
  :needs_limit(700)   => "that buyer needs a credit limit of 700"
}
