# bidclerk

bidclerk is the bid clerk of a live livestock auction, as a library for a sale program in C. Your program keeps the screens and connections, and reports each bid, each new increment and the hammer. The clerk decides which bid leads, bids for buyers who are absent, and says what the auctioneer should ask next and who should be told. It also works out what each buyer owes, holds them to their credit limit, and undoes a sale that's disputed.

## How a sale goes
Cattle are sold in *pens*, and a *lot* of one or more pens comes into the ring at a time. A lot is priced either for each head, or by weight, for each hundred pounds. All money is in cents.

Bidding opens at a price that the auctioneer names, and goes up by an *increment*. The *ask* is the lowest price that would take the lead. A *round* is one run of bidding, up to the hammer. Rounds are numbered from 1, and there's a new one each time that bidding opens.

If a lot has several pens, the winner chooses which to take at the winning price. The *runner-up*, whose bid they beat, is offered the rest at that price. Any pens that are still left go into a new round, with the same opening price and the latest increment.

An *absentee* leaves one *order*, which gives the most that they'll pay for each pen that they want, and the most head that they'll buy in all. The clerk then bids and chooses for them.

Your program tells the clerk of each event in a *report*. The clerk answers with the *notices* that you should send, or with a *refusal*, in which case nothing has changed.

## Try it
`sale` is a small caller, in hosts/c/sale.c, that reads a report from each line and prints the clerk's answer. Run these commands in this folder to build it and sell one pen:
```sh
stet build --lib c bidclerk.stet -o dist/c
cc -O2 -iquote dist/c hosts/c/sale.c dist/c/bidclerk_rt.c dist/c/libbidclerk.a -pthread -o dist/sale
printf '%s\n' 'order 201 50 11:24200' 'open 1 24000 100 11:40:22150' 'online 1 102 24000' 'hammer 1 24000' | dist/sale
```
Buyer 201 leaves an order for up to 50 head, and will pay up to 24,200 for pen 11. That pen, of 40 head and 22,150 pounds, opens at 24,000 with an increment of 100, and the clerk bids for them. Buyer 102's online bid of the same price comes too late, and the hammer falls. `sale` prints this, where each line with a `>` says what the auctioneer should do next:
```text
  > next lot
  opened round 1
  accepted buyer 201 (absentee) at 24000
  > round 1: ask 24100, pens 11
  refused: the ask is 24100
  > round 1: ask 24100, pens 11
  sold pen 11, 40 head, 22150 lb, to buyer 201 (absentee) at 24000, cost 5316000
  > next lot
```
If `sale` can't read a line, it says so and goes on, and then ends with status 1. hosts/c/sessions/ has longer examples. `sh test/hosts.sh` runs them, and the other tests in C. To ship the library, build it with `release` in place of `build`.

## Calling it
dist/c/bidclerk.h documents each function. Their names begin with `bidclerk_Clerk_`. In the table, ROUND is the number of the round that a report is about.

| Function | Command in `sale` | It reports or returns |
|-|-|-|
| `leave_order` | `order BUYER MAX_HEAD PEN:MAX_PRICE...` | an absentee's order, new or changed. In `sale`, end a price with `/head` or `/cwt` to say that it's per head or per hundred pounds, as in `13:210000/head` |
| `withdraw_order` | `withdraw BUYER` | the end of an order |
| `set_credit_limit` | `limit BUYER CENTS`, `unlimit BUYER` | a buyer's credit limit, or that they have none |
| `open` | `open LOT ASK INCREMENT PEN:HEAD...`, `open LOT ASK INCREMENT PEN:HEAD:POUNDS...` | a lot in the ring, by the head or by weight. Several pens are sold by choice |
| `bid` | `ringside ROUND BUYER PRICE`, `online ROUND BUYER PRICE` | a bid |
| `set_increment` | `increment ROUND INCREMENT` | a new increment |
| `set_ask` | `ask ROUND ASK` | a new opening price, before any bid |
| `hammer` | `hammer ROUND PRICE` | the hammer, at the price that the auctioneer called |
| `choose` | `choose ROUND BUYER PEN...` | the winner's or the runner-up's choice |
| `pass` | `pass ROUND` | no sale |
| `reopen` | `reopen ROUND ASK INCREMENT` | a dispute, which undoes a round and sells its pens again |
| `correct_weight` | `correct PEN POUNDS` | a sold pen's new weight, even while other cattle are selling |
| `prompt`, `pens_in_ring` | printed after each report | what the auctioneer should do now |
| `allowance` | `allowance BUYER` | the head count that's left in an order |
| `purchases` | `purchases` | every pen that's been sold, with its weight and cost |
| `bill` | `bill BUYER` | a buyer's pens, what they owe, and any limit and credit left |

To open a lot by weight, set `pounds` on each of its pens, and to open one by the head, leave `pounds` zeroed. `bidclerk_Refusal_explain` puts a refusal in words.

A clerk runs one ring, and takes one call at a time, so put reports from several threads through one queue or lock.

In a sale of 2,000 pens, with 200 absentees who name 50 pens each, a report takes about 3 µs. With 5,000 pens, and 500 absentees who each name them all, it takes about 60 µs.

### Freeing memory
Make a clerk with `bidclerk_Clerk_new`, and free it with `bidclerk_drop_Clerk`. You also own what it returns:

| Result | Free it with |
|-|-|
| A report's notices | `bidclerk_drop_NoticeList` |
| The pens in the ring | `bidclerk_drop_PenList` |
| The purchases | `bidclerk_drop_PurchaseList` |
| A bill | `bidclerk_drop_Bill` |
| A refusal's words | `bidclerk_drop_Text` |

### Correcting a weight
A correction's first notice, `corrected`, has the purchase `before` and `after`. Bids may follow it, if an absentee got credit back. If an absentee can no longer pay for the clerk's leading bid, `canceled` and `opened` follow it, and bidding starts afresh in a new round.

A heavier weight is refused if the buyer's credit won't cover it, or would no longer cover a bid of their own. The old weight then stays on the bill. The refusal, `needs_limit`, gives the lowest credit limit that would do, so raise their limit and report the weight again. If even the largest price, `max_price`, wouldn't do as a limit, the refusal is `over_credit` or `bid_stands`.

## What to watch out for
- **Report a bid with the round and the price that the bidder saw.** That's how the clerk knows that it's late.
- **Give each price in an order its `unit`,** which is `bidclerk_Unit_per_head` or `bidclerk_Unit_per_hundredweight`. While its pen is being sold the other way, the order counts as not naming that pen. A price whose `unit` is left zeroed is bid whichever way the pen is sold. So 210,000 that was meant for one head may be bid for every hundred pounds, and three head that weigh 3,600 pounds could then cost 7,560,000 and not 630,000.
- **A pen's number is for the whole sale.** An order follows that number, so if pen 11 is passed and other cattle come in later as pen 11, the clerk bids for them.
- **Don't give one lot number to unrelated cattle.** A dispute knows a lot only by its number, and would put them in the ring together.
- **Withdraw an absentee's order before you reopen a purchase that they disown.** Otherwise the clerk may bid for them again at once, and the order can't be withdrawn while that bid leads.
- **When a correction needs a higher limit for an absentee, raise it between lots if you can.** The clerk may bid with the new credit at once, and the correction would then start the round again for everybody.
- **Have each report safely in a log before its notices go out.** The clerk saves nothing and reads no clock, so after a crash you replay the log into a new clerk of the same version. If the log has lost a report that people were told of, a round's number can be used again, and a late bid can land on other cattle.
- **Leave out a last line of the log that was cut short.** `sale` takes a last line with no newline as whole, so `correct 11 21250` that was cut to `correct 11 21` bills the pen at 21 pounds. In the same way, a price that has lost its unit is still a price.

## What's proved
In short, whatever is reported and in whatever order:
- A bid is taken at the price that was offered, on the pens that it was offered for, or it's refused.
- The clerk never bids an absentee up against themselves, and never bids or buys beyond their price or their head count.
- The winner chooses first and the runner-up next, at one price, and no pen is sold twice.
- A buyer owes exactly the cost of their pens, and never more than their credit limit.
- Reopening a sale gives back exactly the head count and the credit that it used.
- A refused report changes nothing.

The rest of this section gives the rules in full. They all hold unless the process aborts, as the last section describes. The proofs are about the clerk's state, as `prompt`, `pens_in_ring`, `allowance`, `purchases` and `bill` return it. The notices are only tested, unless a line below says what they are. An accepted bid's first notice is also proved to be that bid.

**Bids**
- The ask is the opening price until somebody bids. After a bid, it's the lowest higher price that's a whole number of increments from the ask that the bid met. Naming an increment, even the same one again, makes it the leading bid plus that increment. The opening price and the increment are the last that the auctioneer named.
- A ringside or online bid is accepted just when it's for the round being bid on, meets the ask, is at most `max_price`, isn't from the leader, and is at a price at which the buyer can pay for a pen in the ring. It's taken at the price offered, and no other report raises it.
- Bidding part of an increment over the ask never shuts out an absentee who'd pay a whole one.
- A round's pens don't change before its hammer, and its number isn't used again, so a late bid can't land on other cattle.
- Within a round, nobody's leading bid is followed by another of their own, whether they or the clerk made it.

**Absentees**

An absentee's *ceiling* is the highest price at which one pen in the ring is within their price, head count and credit. Here and below, a pen that's being sold by another unit than they gave is never within their price. Absentees rank by their ceilings, and in a tie the older order comes first.
- An order is accepted just when it's for at least one head and one pen, and gives each pen one price that's in range. If the clerk's bid for that buyer leads, the new order also has to cover that bid.
- Sending a buyer's current order again, with the same head count, pens, prices and units in the same order, has no notices and changes nothing.
- Any other order is filed just as it was written, and as the newest. It stays that way until its buyer replaces or withdraws it, and nobody else's order is touched.
- The clerk never bids or buys for an absentee in a unit other than the one that they gave.
- The clerk never bids above an absentee's ceiling. What it buys is within their price for that pen and their total head count. Bids that they make themselves aren't held to their order.
- Only a rival takes an absentee's price up. The clerk gives them the lead at the opening price, or at the ask that followed the runner-up's bid. It goes higher only by whole increments, and only if the runner-up's order would have bid again, and then at most one increment past the runner-up's ceiling.
- While bidding is open, no absentee who would pay the ask is kept waiting, unless they lead already. That holds even just after a raised credit limit or a lighter weight gives them more credit.
- When the clerk bids, it gives the lead to the first in rank. The one exception is when that buyer leads already, and no absentee can afford a whole increment above the ask. Then the next in rank gets the lead, at the ask.
- Whenever the clerk goes above the ask, the runner-up is the next in rank.
- When the clerk chooses for an absentee, it leaves no pen that's within their price and still fits their head count and credit.

**Turns**
- The hammer falls just on the leading bid. The winner chooses first, and takes at least one pen. What's left is offered to the runner-up, if there is one, and only then does bidding reopen. No pen leaves the ring on the way, except by being sold.
- A buyer who chooses gets just the pens that they name, and every pen sells at the winning bid's price.

**Costs and credit**
- A purchase costs its price times its head, or its price times its pounds over 100, to the nearest cent with a half going up.
- A bill has just that buyer's purchases, in the order bought. What they owe is exactly the sum of those costs, and is never above their credit limit, or above `max_price` if they have none. Credit left is the limit less what they owe.
- The leader, or a winner who has yet to choose, can always *honor their bid*: they can pay for a pen in the ring at that price, and if the clerk made the bid, their order allows that pen. So the hammer either sells a pen, or gives the winner a turn in which there's one that they can take.
- A choice that's otherwise valid is accepted just when its pens together are within the credit left.
- A credit limit is accepted just when it's in range, covers what the buyer owes, and still lets them honor their bid. It stays until it's changed or removed, and changes no order, no order's age and nobody else's limit.
- The pens in the ring are all sold by weight or all by the head, and keep their latest weights when bidding reopens.

**Corrections**
- A corrected pen has the new weight, and costs just what it would have if it had been sold at that weight. Nothing else about its purchase changes, nor its place in the list, nor any other purchase.
- A correction is accepted just when the pen is sold now, by weight, the weight is in range, and the buyer can pay the new cost and still honor any bid that they made themselves. So a lighter weight that's in range is never refused.
- If a correction is refused and some credit limit would have it accepted, the refusal gives the lowest such limit. If the next two reports are that limit and the same correction, both are accepted.
- Any correction can be undone by the very next report, which puts the purchases back as they were, though it doesn't bring back a round that was ended. Later on, the buyer may have spent the credit, or bid with it themselves.
- Its first notice has the purchase as it was and as it is now. Giving the weight that a pen already has changes nothing, and has no notices.
- It ends a round just when the buyer could no longer honor the clerk's leading bid. Its next notices then cancel that bid and open a new round, for the same pens, with the same opening price and increment. It never ends a turn, or changes an order or a credit limit.

**Purchases and disputes**
- Only a hammer or a choice adds to the purchases, only a dispute removes any, and only a correction alters one. No pen is in two purchases at once.
- With an ask and an increment that are in range, the round in the ring can always be reopened. An earlier sale can be reopened just when the ring is empty, or is taking bids on a lot with the same number that's priced in the same way.
- Reopening a round removes that round's purchases and no others, puts just their pens back in the ring, and changes no order or credit limit. So every allowance and bill is then as if that round had sold nothing, even if its pens were corrected.

**Refusals**
- For each kind of report, it's proved exactly when it's accepted and when it's refused.
- A refused report changes nothing, and no number in a report can cause an overflow.

## What's only tested
No proof covers the following:
- That the notices match what happened, and come in that order.
- That a refusal gives a true reason, in the right words, and with the right figure, such as the credit left. Only the limit that a correction needs is proved.
- That an absentee takes pens in the order that they listed them.
- That any last bid that the clerk makes for a losing absentee is one increment behind.
- That pens keep their lot's number when bidding reopens.
- That the C programs read and print what this page says.

Example tests cover these, and so do random sales that an independent auditor follows notice by notice. Those have 2, 5 or 40 buyers, lots of both kinds, prices with and without units, repeated orders and corrected weights. Half of them have credit limits, and half have garbled reports, with numbers at and past their limits, repeated pens and empty lists. The auditor works out whom the clerk should bid for, and which reasons for a refusal would be true.

## What's checked at run time
A few assumptions, such as that a chosen pen is still in the ring, are checked at run time. Breaking one would abort the process, as would running out of memory, or passing a `bidclerk_Unit` or a `bidclerk_Channel` that isn't one of its constants. So zero any field that you don't set. C lets you pass a `bidclerk_Source` for a channel by mistake, and `absentee` then aborts.
