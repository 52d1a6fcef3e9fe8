# Two absent buyers and a hand compete for the choice of three pens.
order 201 50 11:25000 12:25000 13:25000
  > next lot
order 202 100 12:24500 13:24500
  > next lot
open 1 24000 100 11:20 12:30 13:40
  opened round 1
  accepted buyer 202 (absentee) at 24500
  accepted buyer 201 (absentee) at 24600
  outbid buyer 202 (absentee) at 24500
  > round 1: ask 24700, pens 11 12 13
ringside 1 101 24700
  accepted buyer 101 (ringside) at 24700
  outbid buyer 201 (absentee) at 24600
  accepted buyer 201 (absentee) at 24800
  outbid buyer 101 (ringside) at 24700
  > round 1: ask 24900, pens 11 12 13
hammer 1 24800
  sold pen 11, 20 head, to buyer 201 (absentee) at 24800, cost 496000
  sold pen 12, 30 head, to buyer 201 (absentee) at 24800, cost 744000
  offered to runner-up 101 (ringside) at 24800
  > round 1: choice of runner-up 101 (ringside) at 24800, pens 13
allowance 201
  0 head left
choose 1 101
  opened round 2
  accepted buyer 202 (absentee) at 24000
  > round 2: ask 24100, pens 13
hammer 2 24000
  sold pen 13, 40 head, to buyer 202 (absentee) at 24000, cost 960000
  > next lot
allowance 202
  60 head left
allowance 101
  no order
withdraw 202
  > next lot
withdraw 202
  refused: that buyer has no order
  > next lot
