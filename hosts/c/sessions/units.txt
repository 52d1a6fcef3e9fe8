# Prices for one head aren't bid while their pen is sold by weight.
order 1 50 13:210000/head
  > next lot
order 2 50 13:200000/head
  > next lot
open 1 24000 100 13:3:3600
  opened round 1
  > round 1: ask 24000, pens 13
pass 1
  > next lot
open 1 190000 100 13:3
  opened round 2
  accepted buyer 2 (absentee) at 200000
  accepted buyer 1 (absentee) at 200100
  outbid buyer 2 (absentee) at 200000
  > round 2: ask 200200, pens 13
hammer 2 200100
  sold pen 13, 3 head, to buyer 1 (absentee) at 200100, cost 600300
  > next lot
# Each price has its own unit, or none.
order 3 200 21:30000/cwt 22:210000/head 23:30000
  > next lot
open 2 25000 100 21:40:20000 22:40:20000 23:40:20000
  opened round 3
  accepted buyer 3 (absentee) at 25000
  > round 3: ask 25100, pens 21 22 23
order 3 200 21:30000/head
  refused: a bid already stands
  > round 3: ask 25100, pens 21 22 23
hammer 3 25000
  sold pen 21, 40 head, 20000 lb, to buyer 3 (absentee) at 25000, cost 5000000
  sold pen 23, 40 head, 20000 lb, to buyer 3 (absentee) at 25000, cost 5000000
  opened round 4
  > round 4: ask 25000, pens 22
pass 4
  > next lot
# A price for a hundred pounds isn't bid for one head.
order 3 200 22:30000/cwt
  > next lot
open 2 25000 100 22:40
  opened round 5
  > round 5: ask 25000, pens 22
