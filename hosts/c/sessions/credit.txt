# Two pens sell by the hundredweight, to buyers whose credit is tight.
limit 8 5000000
  > next lot
open 1 25000 100 11:40:20000 12:35:20000
  opened round 1
  > round 1: ask 25000, pens 11 12
online 1 8 25001
  refused: that buyer has only 5000000 of credit left
  > round 1: ask 25000, pens 11 12
ringside 1 8 25000
  accepted buyer 8 (ringside) at 25000
  > round 1: ask 25100, pens 11 12
limit 8 4999999
  refused: a bid already stands
  > round 1: ask 25100, pens 11 12
online 1 7 25100
  accepted buyer 7 (online) at 25100
  outbid buyer 8 (ringside) at 25000
  > round 1: ask 25200, pens 11 12
hammer 1 25100
  offered to winner 7 (online) at 25100
  > round 1: choice of winner 7 (online) at 25100, pens 11 12
choose 1 7 11
  sold pen 11, 40 head, 20000 lb, to buyer 7 (online) at 25100, cost 5020000
  offered to runner-up 8 (ringside) at 25100
  > round 1: choice of runner-up 8 (ringside) at 25100, pens 12
choose 1 8 12
  refused: that buyer has only 5000000 of credit left
  > round 1: choice of runner-up 8 (ringside) at 25100, pens 12
limit 8 5020000
  > round 1: choice of runner-up 8 (ringside) at 25100, pens 12
choose 1 8 12
  sold pen 12, 35 head, 20000 lb, to buyer 8 (ringside) at 25100, cost 5020000
  > next lot
bill 7
  sold pen 11, 40 head, 20000 lb, to buyer 7 (online) at 25100, cost 5020000
  owes 5020000, no limit
bill 8
  sold pen 12, 35 head, 20000 lb, to buyer 8 (ringside) at 25100, cost 5020000
  owes 5020000, limit 5020000, credit left 0
limit 7 5019999
  refused: that buyer already owes 5020000
  > next lot
# A dispute gives the credit back.
reopen 1 25000 100
  reversed pen 11, 40 head, 20000 lb, to buyer 7 (online) at 25100, cost 5020000
  reversed pen 12, 35 head, 20000 lb, to buyer 8 (ringside) at 25100, cost 5020000
  opened round 2
  > round 2: ask 25000, pens 11 12
bill 8
  owes 0, limit 5020000, credit left 5020000
# The clerk bids for an absentee as soon as their credit allows.
limit 201 0
  > round 2: ask 25000, pens 11 12
order 201 50 12:26000
  > round 2: ask 25000, pens 11 12
unlimit 201
  accepted buyer 201 (absentee) at 25000
  > round 2: ask 25100, pens 11 12
