# bidclerk

The bid clerk of a live livestock auction, as a library for a sale program in C. Your program keeps the screens and connections, and reports bids, increments and the hammer. The clerk merges ringside, online and absentee bids, says what to ask next and whom to tell, runs the choice of pens, and reopens disputed sales.

## Try it
Build the library and the small caller, hosts/c/sale.c:
```sh
stet build --lib c bidclerk.stet -o dist/c
cc -O2 -iquote dist/c hosts/c/sale.c dist/c/bidclerk_rt.c dist/c/libbidclerk.a -pthread -o dist/sale
printf '%s\n' 'order 201 50 11:24200' 'open 1 24000 100 11:40' 'online 1 102 24000' 'hammer 1 24000' | dist/sale
```
```text
  > next lot
  opened round 1
  accepted buyer 201 (absentee) at 24000
  > round 1: ask 24100, pens 11
  refused: the ask is 24100
  > round 1: ask 24100, pens 11
  sold pen 11, 40 head, to buyer 201 (absentee) at 24000
  > next lot
```
`sale` reports and skips a line that it can't read, and then ends with status 1. hosts/c/sessions/ has longer examples. `sh test/hosts.sh` runs them, and the other tests in C. To ship the library, build it with `release` in place of `build`.

## Calling it
dist/c/bidclerk.h documents each function. Their names begin with `bidclerk_Clerk_`.

| Function | Command in `sale` | It reports or returns |
|-|-|-|
| `leave_order` | `order BUYER MAX_HEAD PEN:MAX_PRICE...` | an absentee's order, new or changed |
| `withdraw_order` | `withdraw BUYER` | the end of an order |
| `open` | `open LOT ASK INCREMENT PEN:HEAD...` | a lot in the ring. Several pens are sold by choice |
| `bid` | `ringside ROUND BUYER PRICE`, `online ROUND BUYER PRICE` | a bid |
| `set_increment` | `increment ROUND INCREMENT` | a new increment |
| `set_ask` | `ask ROUND ASK` | a new opening price, before any bid |
| `hammer` | `hammer ROUND PRICE` | the hammer, at the price that the auctioneer called |
| `choose` | `choose ROUND BUYER PEN...` | the winner's or the runner-up's choice |
| `pass` | `pass ROUND` | no sale |
| `reopen` | `reopen ROUND ASK INCREMENT` | a dispute |
| `prompt`, `pens_in_ring` | printed after each report | what the auctioneer should do now |
| `allowance` | `allowance BUYER` | the head count that's left in an order |
| `purchases` | `purchases` | every pen that's been sold |

- Make a clerk with `bidclerk_Clerk_new`, and free it with `bidclerk_drop_Clerk`. It runs one ring, and takes one call at a time, so put reports from several threads through one queue or lock.
- A report returns either notices to send, which you free with `bidclerk_drop_NoticeList`, or a refusal, which `bidclerk_Refusal_explain` puts in words.
- Prices are in cents. A *round* is one run of bidding up to a hammer, and gets a new number each time that bidding opens. **Report a bid with the round and the price that the bidder saw,** since that's how the clerk knows that it's late.
- The clerk saves nothing and reads no clock. To survive a crash, log your reports, and replay them into a new clerk of the same version. Leave out a last one that was cut short, since part of a number is still a number.

In a sale of 2,000 pens, with 200 absentees who name 50 pens each, a report takes about 10 µs. With 5,000 pens, and 500 absentees who each name them all, it takes about 1.3 ms.

## What's proved
These hold for any reports in any order. The proofs are about the clerk's state, as `prompt`, `pens_in_ring`, `allowance` and `purchases` return it. They stop short of the lists of notices, except that an accepted bid's first notice is that bid.

**Bids**
- The ask is the opening price until somebody bids, and then the leading bid plus the increment. The opening price and the increment are the last that the auctioneer named.
- A ringside or online bid is accepted just when it's for the round being bid on, meets the ask, is at most `max_price` and isn't from the leader. It's taken at the price offered, and no other report raises it.
- A round's pens don't change before its hammer, and its number isn't used again, so a late bid can't land on other cattle.
- Nobody's leading bid is followed by another of their own, whether they or the clerk made it.

**Absentees**
- An order that makes sense is taken, unless it would go back on the clerk's leading bid. It's filed under its buyer, just as they wrote it, and as the newest. It stays that way until they replace or withdraw it, and nobody else's order is touched.
- The clerk's bids for an absentee are within their price for a pen in the ring that they have room for. What it buys is within their price for that pen and their total head count.
- Only a rival takes an absentee's price up. The clerk gives them the lead at the opening price, or one increment past the runner-up's bid. It goes higher only if the runner-up's order would have answered that, and then at most one increment past their limit.
- While bidding is open, no absentee but the leader would pay the ask.
- The clerk gives the lead to the highest limit, and among equal limits to the oldest order. The one exception is in NOTES.md: when that buyer already leads and nobody can afford more than the ask, the next in rank gets it. Whenever the clerk goes above the ask, the runner-up is the next in rank.
- An absentee's turn to choose leaves no pen that's within their price and still fits.

**Turns**
- The hammer falls just on the leading bid. The winner chooses first, and takes at least one pen. What's left is offered to the runner-up, if there is one, and only then does bidding reopen. No pen leaves the ring on the way, except by being sold.
- A buyer who chooses gets just the pens that they name, and every pen sells at the winning bid's price.

**Purchases and disputes**
- Only a hammer or a choice adds to the purchases, and only a dispute removes any. No pen is in two purchases at once.
- Reopening a round removes that round's purchases and no others, puts just their pens back in the ring, and changes no order. After a hammer, any choices and a reopening, every allowance is just what it was before.

**Refusals**
- Each kind of report has a claim that says exactly when it's accepted, so a valid one is never refused.
- A refused report changes nothing, and no number in a report can cause an overflow.

## What's only tested
- That the notices match what happened, and come in that order.
- Which reason a refusal gives, and its words.
- That an absentee takes pens in the order that they listed them.
- That the clerk's bids fall on whole increments, and that any last bid that it makes for a losing absentee is one increment behind.
- That pens keep their lot's number when bidding reopens.
- The C programs.

Examples cover these, along with random sales that an independent auditor follows notice by notice. Those have 2, 5 or 40 buyers, and half of them have garbled reports, with numbers at and past their limits, repeated pens and empty lists. The auditor works out whom the clerk should bid for, and which reasons for a refusal would be true.

## What's checked at run time
A few assumptions, such as that a chosen pen is still in the ring, are checked at run time. Breaking one would abort the process, as would running out of memory or passing a `bidclerk_Channel` that isn't one of its two constants. C lets you pass a `bidclerk_Source` there by mistake, and `absentee` then aborts.
