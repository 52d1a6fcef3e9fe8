# Notes

## Open questions
None.

## Rules that must always hold
1. My bid is taken at the price that I offered, for the pens that I offered it on, or not at all.
2. Nobody, not even the clerk, raises my bid while I'm in the lead. Nor does the clerk give me the lead above the ask, unless somebody would have answered the ask.
3. The clerk never bids or buys for me above my price.
4. The clerk never buys me more head than I asked for in all.
5. When a sale is reopened, I get back exactly the credit and head count that it used, and no other sale changes.
6. No pen is sold twice.
7. The winner chooses first, the runner-up is offered the rest at the same price, and only then does bidding reopen.
8. My order stays as I left it, until I change or withdraw it.
9. What I've bought stays mine, unless that sale is reopened.
10. What I owe is exactly the cost of my pens, and is never above my credit limit.
11. Whoever holds the leading bid can pay for a pen at that price, so the hammer always sells one.
12. A corrected pen costs just what it would have if it had been sold at that weight.
13. Correcting one pen changes no other purchase.
14. The clerk never bids or buys for me in a unit other than the one that I gave.
15. No correction leaves me owing more than my limit, or leading with a bid that I can't pay for.
16. Sending my order again changes nothing.

## Other rules
**Bids and turns**
- When a hand and an online bid name the same price, the one that's reported first wins. If the auctioneer disagrees, that's a dispute.
- A bid above the ask is accepted at its own price, even if that's between increments. The next ask is the lowest price above it that's a whole number of increments from the ask that it met, and the clerk bids from there.
- Whenever the auctioneer names an increment, even the same one again, the ask is the leading bid plus that increment.
- The runner-up is whoever held the lead just before the winner. A bid that was refused doesn't count.
- The winner has to take at least one pen, and pens are never split. If there's only one, the hammer sells it.
- The runner-up pays the winner's price for any of the remaining pens, and may decline.
- After the choices, bidding reopens for the rest at the last round's opening price, with the latest increment.
- A lot can be passed only before the hammer. After it, reopen the round first.
- A report with several faults is refused for just one of them.

**Absentees**
- A buyer has one order. One that's the same as their standing order is accepted, reports nothing and keeps its age. That means the same head count, pens, prices and units, listed in the same order. Any other replaces it, and counts as the newest.
- Each price in an order may say that it's per head, or per hundred pounds. While its pen is being sold the other way, the order counts as not naming that pen. A price that says neither is for whichever way its pen is sold.
- An absentee's limit in a round is the highest price at which a single pen in the ring is within their price, head count and credit all at once. The clerk bids no higher, and ranks them by it.
- The clerk bids for an absentee at once, at the ask. Between absentees it skips to the end: the higher limit wins, one increment past the other if it can afford that, and the older order wins a tie. The loser gets a last bid one increment behind, unless they led already or there's room for only one bid. So if Ann leads at 200 with a limit of 300, and Bob leaves an order for 400, the one bid announced is Bob's 305. Among three or more, it bids only for the first two, so the older order wins a tie for runner-up too.
- A leader's bid is never raised to keep a rival out. So if a leading absentee can afford only the ask, another who can afford it gets it at that price, whatever their limit.
- An absentee who wins, or is runner-up, takes every pen that's within their price, still fits and that they can still pay for, in the order that they listed them. A pen that's skipped doesn't end the list. If the bid was their own and not the clerk's, they choose for themselves.
- An absentee may also bid in person or online. Their order limits only what the clerk does for them, but all that they buy counts toward its head count, so their own bids can take them past it. If the clerk bids for them last, it also chooses for them.
- While the clerk's bid for an absentee leads, their order can't be withdrawn. A changed one has to leave a pen that it allows at that bid, and that they can pay for.

**Disputes**
- A dispute undoes a whole round, including the runner-up's purchases. It can also restart a round before the hammer. The disputed bid doesn't stand, and bidding starts afresh at a price that the auctioneer names.
- An earlier round can be reopened when the ring is empty, or is taking bids for the rest of the same lot. Those bids are then called off, and the pens are offered together. A lot is known only by its number, which may be used again, so don't give one number to unrelated cattle.
- A dispute that would mix pens sold by weight and by the head is refused, as the ring is busy.

**Costs**
- A lot is sold by weight if its pens have weights, in whole pounds from 1 to 10,000,000, and by the head if none has. One in which only some have is refused.
- Every price for a lot that's sold by weight is in cents per hundred pounds.
- A pen costs price × head, or price × pounds ÷ 100, rounded pen by pen to the nearest cent, with a half going up.
- A pen keeps its latest weight whenever bidding reopens, and a reversal gives that weight and its cost.

**Credit**
- A credit limit is from 0 to the largest price, and can be set, changed or removed during the sale. A buyer with none is held to the largest price. Removing a limit that isn't there is accepted, and changes nothing.
- Credit left is the limit less the cost of all that the buyer has bought, however they bid. They may spend the last cent.
- A ringside or online bid is refused if, at its price, the buyer can't pay for even one pen in the ring. A choice that costs more than the credit left is refused whole, and it's still their turn. Both refusals give the credit left.
- A ringside or online runner-up who can't pay is still offered the rest, since the office may raise their limit. The ring doesn't wait for an absent one: the clerk takes their turn at once, and skips the pens that they can't pay for.
- A limit below what the buyer owes is refused. So is one that would leave the leader, or a winner who has yet to choose, unable to take any pen at their bid. Where the clerk made that bid, only pens that their order allows count.
- When a limit is raised or removed, the clerk bids at once if it now can. The order keeps its age.

**Corrections**
- A pen that's sold now, and by weight, can be given a new weight from 1 to 10,000,000 pounds, any number of times. Only its weight and cost change, and it keeps its place in the purchases and the bill.
- The answer gives the purchase as it was and as it is now, even if the cost rounds to the same. Giving the weight that it already has is accepted, and reports nothing.
- The ring needn't be empty. If the buyer can pay the new cost, but then couldn't take a pen at the clerk's leading bid for them, the correction is accepted and that bid is called off. Bidding on the same pens starts afresh in a new round, at the old round's opening price and latest increment, so nobody's earlier bid stands. The answer gives the correction, and then what a reopening would. No other correction ends a round or a turn.
- A correction that adds more to the cost than the buyer's credit left is refused. As with a lower limit, so is one that would leave the leader, or a winner who has yet to choose, unable to take any pen at a bid of their own. The old weight stays on the bill until the office raises the limit and sends the correction again.
- Both refusals give the lowest credit limit under which the correction would be accepted as things stand. That's what the buyer would owe, plus the cheapest pen in the ring at a bid of their own. It leaves out the clerk's bid for them, which would be called off. If no limit would do, the first refusal gives the credit left, and the second says that a bid stands.
- When a lighter weight gives an absentee credit back, the clerk bids at once if it now can. Those bids come after the correction in the answer.
