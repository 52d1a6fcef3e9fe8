# Reviews

## 2027-01-09, at 4dfb17d
**No bug was found.**

### What was tried
- About 11,000 random sales of 300 commands each, with `sale`'s output compared line by line with a separate model of the rules in NOTES.md. They had many ties, credit within a cent of a cost, corrections during bids and turns, disputes, reused lot numbers, and numbers at and past their limits. Some ran on a release build, and some under the address and undefined-behavior sanitizers. The model compared whether a report was refused, and not the reason.
- A C caller with four threads behind one lock, null empty lists, arguments freed after each call, and results kept after the clerk was freed. The bills added up, and nothing leaked.
- `sale` with CR LF, no last newline, unreadable input, a full disk, and its own output as input.
- Size. README.md's timings hold. A day of 50,000 pens and 2,000 absentees takes 15 s, a choice of 20,000 pens takes 0.4 s, and two absentees 2^62 increments above the ask are settled at once.

### For the owner to decide
Each of these is what README.md or NOTES.md says, but could hurt somebody. The inputs are lines for `sale`.

1. **A mistyped weight can start a bid that then blocks its own repair.** This bears on the open question in NOTES.md.
   ```text
   limit 1 6000000
   order 1 100 11:25000 12:25000
   open 1 25000 100 11:40:20000
   hammer 1 25000
   open 2 25000 100 12:40:20000
   correct 11 2100
   correct 11 21000
   ```
   2100 is a slip for 21000. It frees credit, so the clerk at once bids for buyer 1 on pen 12. The true weight is then refused with "a bid already stands", and so is the original 20000. Withdrawing the order is refused too, and `reopen 2 25000 100` only has the clerk bid again. Short of raising the limit, the office has to pass the lot. If the hammer falls first, buyer 1 has 10,250,000 worth of cattle on a limit of 6,000,000, and a bill that says 5,525,000.
2. **A buyer near their limit stays underbilled.** After `limit 7 5000000`, `open 1 25000 100 11:40:20000`, `ringside 1 7 25000` and `hammer 1 25000`, the reweigh `correct 11 20400` is refused, and the bill stays 100,000 short, with no mark on it. The ticket lists no such refusal. To record the weight, the office has to enter a limit that the bank hasn't approved, and neither this refusal nor the one above says how much is needed.
3. **An order's price has no unit.** `order 1 50 13:210000` and `order 2 50 13:200000` are meant for one head. If the pen then opens by weight, as in `open 1 24000 100 13:3:3600`, the clerk goes straight to 200,100 for a hundred pounds. After `hammer 1 200100`, buyer 1 owes 7,203,600 for three head, where they meant at most 630,000. Only a credit limit or the auctioneer would stop it.
4. **A dispute can't be recorded once the next lot is in.** After `open 1 200 5 11:1`, `ringside 1 7 200`, `hammer 1 200` and `open 2 200 5 12:1`, `reopen 1 200 5` is refused, as the ring is busy. Until lot 2 is sold or passed, the disputed pen still counts against its buyer's credit and head count, so they may miss lot 2.
5. **A log line that's cut short is taken as whole.** Replaying `correct 11 21`, from `correct 11 21250` and with no newline, bills the pen at 21 pounds. README.md warns of this, but `sale` doesn't.

The owner has already settled three others, which behave as written: a reused lot number joins unrelated pens in a dispute, a wrong channel aborts, and an older order can lose a tie when it leads and can afford only the ask.

## 2027-01-09, at 54f27b2
**No bug was found.** This review looked where the one above didn't.

### What was tried
- 1,200 random sales of 1,500 reports, with up to 300 buyers. Books kept from the notices alone matched every closing bill and allowance, and the figure in each refusal for a price, credit or a debt was true. The answers stayed the same with buyers, pens and lots renumbered to negative and huge values, with the refused reports left out, and with 30 more orders that were too low to bid.
- 14,175 contests of two or three absentees, with orders left before and after the opening, against every way of bidding them out one increment at a time. The clerk's price was never more than one increment from such an ending. See 3 below.
- A C caller under Valgrind's memory and race checkers: four clerks on four threads with small stacks, four threads reading one clerk, a clerk moved by `memcpy`, an unset or junk `pounds.value` on pens sold by the head, and a list from `pens_in_ring` passed back to `open`. The header also compiles cleanly as C99 and as C++.
- Time and memory. Spacing buyer and pen numbers by powers of two or ten doesn't slow a sale. With 500 absentees, 2,000 pens take 0.2 s as single lots, and 3 s as one lot. Two million rounds of new orders, limits, sales, corrections and disputes take 4 s, and stay under 2 MB.

### For the owner to decide
None of these goes against README.md or NOTES.md, but each could hurt somebody. The inputs are lines for `sale`.

1. **One cent over the ask shuts out an absentee who'd pay more.**
   ```text
   order 1 40 11:25100
   open 1 24900 100 11:40:20000
   online 1 8 25001
   hammer 1 25001
   ```
   The ask becomes 25,101, so the clerk stops, and buyer 8 gets the pen at 25,001 against an order for 25,100. Had they bid the ask of 25,000, buyer 1 would have led at 25,100, which is 19,800 more for the seller. Any bidder can do this to orders in round figures, and nothing tells the auctioneer that a smaller increment would bring a bid.
2. **After a crash, a late bid can land on other cattle.** Say that `open 1 200 5 11:5`, `pass 1` and `open 2 900 5 12:5` are reported, the screens show round 2, and a crash loses that last line of the log. After the replay, `open 3 200 5 13:5` is round 2 as well. Buyer 8's bid for pen 12, `online 2 8 900`, is then accepted for pen 13, and `hammer 2 900` sells it to them. README.md's advice on crashes doesn't say that a report has to be safely in the log *before* its notices go out.
3. **Skipping to the end can cost the winner an increment.** After `order 1 40 11:30000` and `open 1 25000 100 11:40:20000`, buyer 1 leads, and the ask is 25,100. On `order 2 40 11:25200`, the clerk bids 25,200 for buyer 2 and 25,300 for buyer 1. Bid out in turn, it would go 25,100 and 25,200, and stop. Buyer 1 pays 20,000 more.
4. **An order follows a pen's number onto other cattle.** After `order 1 50 11:30000`, `open 1 31000 100 11:40:20000` and `pass 1`, the 40 calves have left unsold. If the yard's pen 11 then holds five cows, `open 9 12000 100 11:5:7000` is accepted, and `hammer 2 12000` sells them to buyer 1. A comment on `Pen` says that its number is for the whole sale, but README.md and NOTES.md warn only about lot numbers.
5. **An absentee who disputes a purchase is bound to it again at once.** After `order 1 40 11:300`, `open 1 200 5 11:40` and `hammer 1 200`, buyer 1 says that they'd canceled. `reopen 1 200 5` has the clerk bid for them again, and `withdraw 1` is then refused. Withdrawing first works, but nothing tells the office so.
6. **An order that's sent twice loses its tie.** After `order 1 40 11:300`, `order 2 40 11:300` and the first line again, as a retry would send it, `open 1 200 5 11:40` gives buyer 2 the lead at 300. Buyer 1 was first, and changed nothing.
