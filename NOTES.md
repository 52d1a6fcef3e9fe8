# Notes

## Open questions
SPEC.md is silent on these. Each has the answer that the library gives today.

- **Does a leading absentee's limit count as a bid at the ask?** No, since they'd be bidding against themselves. Say that Ann leads at 255 with a limit of 264, and the ask is 260. Bob's new order gets the lead at 260, whether his limit is 260 or 900. The alternative goes by limits alone: Ann would keep the lead at 260 against the first, and Bob would pay 265 with the second.
- **Should the ring hear a beaten leader's last bid?** It doesn't. If Ann leads at 200 with a limit of 300, and Bob leaves an order for 400, the one bid announced is Bob's 305. The alternative is to announce his 205 and her 300 first, so that the record shows why he paid 305.
- **Who wins when a hand and an online bid name the same price?** The one that's reported first. If the auctioneer disagrees, that's a dispute.
- **What does the runner-up pay for the remaining pens?** The winner's price, and they may decline.
- **May an absentee also bid in person or online?** Yes. Their order limits only what the clerk does for them, but all that they buy in the sale counts toward its head count. So their own bids can take them past that count. And if the clerk bids for them last, it also chooses for them, so they aren't offered a pen that they'd been bidding on themselves. The alternative is to refuse their own bids while they have an order.
- **Does the disputed bid stand when a sale is reopened?** No. Bidding starts afresh, at a price that the auctioneer names.

## Rules that must always hold
1. My bid is taken at the price that I offered, for the pens that I offered it on, or not at all.
2. Nobody, not even the clerk, raises my bid while I'm in the lead. Nor does the clerk give me the lead above the ask, unless somebody would have answered the ask.
3. The clerk never bids or buys for me above my price.
4. The clerk never buys me more head than I asked for in all.
5. When a sale is reopened, I get back exactly the head count that it used, and no other sale changes.
6. No pen is sold twice.
7. The winner chooses first, the runner-up is offered the rest at the same price, and only then does bidding reopen.
8. My order stays as I left it, until I change or withdraw it.
9. What I've bought stays mine, unless that sale is reopened.

## Other rules
- A bid above the ask is accepted at its own price, even if that's between increments.
- The runner-up is whoever held the lead just before the winner. A bid that was refused doesn't count.
- The winner has to take at least one pen, and pens are never split. If there's only one, the hammer sells it.
- After the choices, bidding reopens for the rest at the last round's opening price, with the latest increment.
- A lot can be passed only before the hammer. After it, reopen the round first.
- A buyer has one order. One that's replaced counts as the newest.
- The clerk bids for an absentee at once, at the ask. Between absentees it skips to the end: the higher limit wins, one increment past the other if it can afford that, and the older order wins a tie. The loser gets a last bid one increment behind, unless they led already or there's room for only one bid. Among three or more, it bids only for the first two, so the older order wins a tie for runner-up too.
- A leader's bid is never raised to keep a rival out. So if a leading absentee can afford only the ask, another who can afford it gets it at that price, whatever their limit.
- An absentee who wins, or is runner-up, takes every pen that's within their price and still fits, in the order that they listed them. If the bid was their own and not the clerk's, they choose for themselves.
- While the clerk's bid for an absentee leads, their order can't be withdrawn, or cut below that bid.
- A dispute undoes a whole round, including the runner-up's purchases. It can also restart a round before the hammer.
- An earlier round can be reopened when the ring is empty, or is taking bids for the rest of the same lot. Those bids are then called off, and the pens are offered together. A lot is known only by its number, which may be used again, so don't give one number to unrelated cattle.
- A report with several faults is refused for just one of them.
