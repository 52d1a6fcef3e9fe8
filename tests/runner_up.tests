import /bidclerk { Clerk }
import /src/terms { Offer }
import ./helpers { ann, asking, bob, cy, pen_numbers, sales, selling, win }

const offer_to_bob = Offer { round: 1, turn: :runner_up, buyer: bob, source: :online, price: 220 }

// Cy, Bob and Ann have bid in that order, and the hammer has fallen at 220.
fn ann_beat_bob(heads: [Int]) -> Clerk {
  var clerk = selling(heads)
  _ = clerk.bid(1, cy, :ringside, 200)
  _ = clerk.bid(1, bob, :online, 205)
  win(edit clerk, ann, 220)
  clerk
}

test "the runner-up is offered the rest at the winner's price, and then bidding reopens" {
  var clerk = ann_beat_bob([20, 30, 40])
  expect clerk.choose(1, bob, [11]) fails :not_your_turn
  expect clerk.choose(1, ann, [12]) is [:sold(_), :offered(offer)] and offer == offer_to_bob
  expect clerk.choose(1, each(ann, cy), [11]) fails :not_your_turn
  expect clerk.choose(1, bob, [12]) fails :not_in_ring(12)
  expect clerk.choose(1, bob, [13]) is [:sold(_), :opened(2)]
  expect sales(clerk) == [(12, ann, 220), (13, bob, 220)]
  expect pen_numbers(clerk) == [11] and asking(clerk) == 200
}

test "the runner-up may decline, even the last pen" {
  var clerk = ann_beat_bob([20, 30])
  _ = clerk.choose(1, ann, [11])
  expect clerk.prompt() == :choice(offer_to_bob)
  expect clerk.choose(1, bob, []) == [:opened(2)]
  expect sales(clerk) == [(11, ann, 220)]
}

test "the runner-up may clear the ring" {
  var clerk = ann_beat_bob([20, 30, 40])
  _ = clerk.choose(1, ann, [11])
  _ = clerk.choose(1, bob, [12, 13])
  expect clerk.prompt() == :next_lot
}

test "there's no offer if the winner leaves nothing" {
  var clerk = ann_beat_bob([20, 30])
  expect clerk.choose(1, ann, [11, 12]) is [:sold(_), :sold(_)]
  expect clerk.prompt() == :next_lot and ann_beat_bob([20]).prompt() == :next_lot
}
