# Reviews

## 2027-01-09, at 4dfb17d
**No bug was found.**

### What was tried
- About 11,000 random sales of 300 commands each, with `sale`'s output compared line by line with a separate model of the rules in NOTES.md. They had many ties, credit within a cent of a cost, corrections during bids and turns, disputes, reused lot numbers, and numbers at and past their limits. Some ran on a release build, and some under the address and undefined-behavior sanitizers. The model compared whether a report was refused, and not the reason.
- A C caller with four threads behind one lock, null empty lists, arguments freed after each call, and results kept after the clerk was freed. The bills added up, and nothing leaked.
- `sale` with CR LF, no last newline, unreadable input, a full disk, and its own output as input.
- Size. README.md's timings hold. A day of 50,000 pens and 2,000 absentees takes 15 s, a choice of 20,000 pens takes 0.4 s, and two absentees 2^62 increments above the ask are settled at once.

### For the owner to decide
Each of these is what README.md or NOTES.md says, but could hurt somebody. The inputs are lines for `sale`.

1. **A mistyped weight can start a bid that then blocks its own repair.** This bears on the open question in NOTES.md.
   ```text
   limit 1 6000000
   order 1 100 11:25000 12:25000
   open 1 25000 100 11:40:20000
   hammer 1 25000
   open 2 25000 100 12:40:20000
   correct 11 2100
   correct 11 21000
   ```
   2100 is a slip for 21000. It frees credit, so the clerk at once bids for buyer 1 on pen 12. The true weight is then refused with "a bid already stands", and so is the original 20000. Withdrawing the order is refused too, and `reopen 2 25000 100` only has the clerk bid again. Short of raising the limit, the office has to pass the lot. If the hammer falls first, buyer 1 has 10,250,000 worth of cattle on a limit of 6,000,000, and a bill that says 5,525,000.
2. **A buyer near their limit stays underbilled.** After `limit 7 5000000`, `open 1 25000 100 11:40:20000`, `ringside 1 7 25000` and `hammer 1 25000`, the reweigh `correct 11 20400` is refused, and the bill stays 100,000 short, with no mark on it. The ticket lists no such refusal. To record the weight, the office has to enter a limit that the bank hasn't approved, and neither this refusal nor the one above says how much is needed.
3. **An order's price has no unit.** `order 1 50 13:210000` and `order 2 50 13:200000` are meant for one head. If the pen then opens by weight, as in `open 1 24000 100 13:3:3600`, the clerk goes straight to 200,100 for a hundred pounds. After `hammer 1 200100`, buyer 1 owes 7,203,600 for three head, where they meant at most 630,000. Only a credit limit or the auctioneer would stop it.
4. **A dispute can't be recorded once the next lot is in.** After `open 1 200 5 11:1`, `ringside 1 7 200`, `hammer 1 200` and `open 2 200 5 12:1`, `reopen 1 200 5` is refused, as the ring is busy. Until lot 2 is sold or passed, the disputed pen still counts against its buyer's credit and head count, so they may miss lot 2.
5. **A log line that's cut short is taken as whole.** Replaying `correct 11 21`, from `correct 11 21250` and with no newline, bills the pen at 21 pounds. README.md warns of this, but `sale` doesn't.

The owner has already settled three others, which behave as written: a reused lot number joins unrelated pens in a dispute, a wrong channel aborts, and an older order can lose a tie when it leads and can afford only the ask.
