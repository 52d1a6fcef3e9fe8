# Notes

## Open questions
None.

## Rules that must always hold
1. My bid is taken at the price that I offered, for the pens that I offered it on, or not at all.
2. Nobody, not even the clerk, raises my bid while I'm in the lead. Nor does the clerk give me the lead above the ask, unless somebody would have answered the ask.
3. The clerk never bids or buys for me above my price, or in a unit other than the one that I gave.
4. The clerk never buys me more head than I asked for in all.
5. When a sale is reopened, I get back exactly the credit and head count that it used, and no other sale changes.
6. No pen is sold twice.
7. The winner chooses first, the runner-up is offered the rest at the same price, and only then does bidding reopen.
8. My order stays as I left it, until I change or withdraw it. Sending it again changes nothing.
9. What I've bought stays mine, unless that sale is reopened.
10. What I owe is exactly the cost of my pens, and is never above my credit limit, even after a correction.
11. Whoever holds the leading bid can pay for a pen at that price, even after a correction, so the hammer always sells one.
12. A corrected pen costs just what it would have if it had been sold at that weight, and no other purchase changes.

## Other rules
These are the ones that neither SPEC.md nor README.md gives.

**Bids and turns**
- When a hand and an online bid name the same price, the one that's reported first wins. If the auctioneer disagrees, that's a dispute.
- The runner-up is whoever held the lead just before the winner, so a bid that was refused doesn't count. They may take any of the remaining pens, or decline.
- Pens are never split. If there's only one in the ring, the hammer sells it.
- A lot can be passed only before the hammer. After it, reopen the round first.
- A report with several faults is refused for just one of them.

**Absentees**
- The clerk bids for an absentee at once, at the ask. Between absentees it skips to the end, and bids only for the first two in rank. The first wins, one increment past the second if they can afford that. The second gets a last bid one increment behind, unless they led already or there's room for only one bid. So if Ann leads at 200 and would pay 300, the increment is 5, and Bob leaves an order for 400, the one bid announced is Bob's 305.
- An absentee may also bid in person or online. All that they buy counts toward their order's head count, so their own bids can take them past it. If their last bid was their own, they choose for themselves, and if it was the clerk's, it chooses for them.
- While the clerk's bid for an absentee leads, their order can't be withdrawn.

**Disputes**
- A dispute undoes a whole round, including the runner-up's purchases. The disputed bid doesn't stand, and bidding starts afresh at a price that the auctioneer names.
- If an earlier round is reopened while the rest of its lot is taking bids, those bids are called off, and the pens are offered together.
- A dispute that would mix pens sold by weight and by the head is refused, as the ring is busy.
- A reversal gives the pen's latest weight, and its cost at that weight.

**Weights**
- A weight is in whole pounds, from 1 to 10,000,000. A lot in which only some pens have one is refused.
- A pen can be corrected any number of times. A new weight is reported even if the cost rounds to the same.

**Credit**
- A credit limit is from 0 to the largest price. Removing one that isn't there is accepted, and changes nothing.
- A bid or a choice that the buyer can't pay for is refused with the credit that they have left. After such a choice, it's still their turn.
- A ringside or online runner-up who can't pay is still offered the rest, since the office may raise their limit. The ring doesn't wait for an absent one: the clerk takes their turn at once, and skips the pens that they can't pay for.
- The limit that a refused correction needs is what the buyer would owe, plus the cheapest pen in the ring at any bid of their own that they have to honor. It leaves out the clerk's bid for them, which would be called off. If no limit would do, the refusal gives the credit left when the new cost alone is too much, and otherwise says that a bid stands.
