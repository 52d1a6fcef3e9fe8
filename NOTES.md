# Notes

## Open questions
SPEC.md is silent on these. Each has the answer that the library gives today.

- **Who wins when a hand and an online bid name the same price?** The one that's reported first. If the auctioneer disagrees, that's a dispute.
- **What does the runner-up pay for the remaining pens?** The winner's price, and they may decline.
- **May an absentee also bid in person or online?** Yes. Their order limits only what the clerk does for them, but all that they buy in the sale counts toward its head count.
- **Does the disputed bid stand when a sale is reopened?** No. Bidding starts afresh, at a price that the auctioneer names.

## Rules that must always hold
1. My bid is taken at the price that I offered, for the pens that I offered it on, or not at all.
2. Nobody, not even the clerk, raises my bid while I'm in the lead.
3. The clerk never bids or buys for me above my price.
4. The clerk never buys me more head than I asked for in all.
5. When a sale is reopened, I get back exactly the head count that it used, and no other sale changes.
6. No pen is sold twice.
7. The winner chooses first, the runner-up is offered the rest at the same price, and only then does bidding reopen.
