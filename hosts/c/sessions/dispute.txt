# The hammer falls for an absentee, but a hand had been missed.
order 201 50 11:24200 12:24200
  > next lot
open 1 24000 100 11:40 12:30
  opened round 1
  accepted buyer 201 (absentee) at 24000
  > round 1: ask 24100, pens 11 12
ringside 1 101 24100
  accepted buyer 101 (ringside) at 24100
  outbid buyer 201 (absentee) at 24000
  accepted buyer 201 (absentee) at 24200
  outbid buyer 101 (ringside) at 24100
  > round 1: ask 24300, pens 11 12
hammer 1 24200
  sold pen 11, 40 head, to buyer 201 (absentee) at 24200, cost 968000
  offered to runner-up 101 (ringside) at 24200
  > round 1: choice of runner-up 101 (ringside) at 24200, pens 12
allowance 201
  10 head left
reopen 1 24300 100
  withdrawn from runner-up 101 (ringside) at 24200
  reversed pen 11, 40 head, to buyer 201 (absentee) at 24200, cost 968000
  opened round 2
  > round 2: ask 24300, pens 12 11
allowance 201
  50 head left
ringside 2 101 24300
  accepted buyer 101 (ringside) at 24300
  > round 2: ask 24400, pens 12 11
hammer 2 24300
  offered to winner 101 (ringside) at 24300
  > round 2: choice of winner 101 (ringside) at 24300, pens 12 11
choose 2 101 11 12
  sold pen 11, 40 head, to buyer 101 (ringside) at 24300, cost 972000
  sold pen 12, 30 head, to buyer 101 (ringside) at 24300, cost 729000
  > next lot
reopen 1 24300 100
  refused: that round has no sale to reopen
  > next lot
purchases
  sold pen 11, 40 head, to buyer 101 (ringside) at 24300, cost 972000
  sold pen 12, 30 head, to buyer 101 (ringside) at 24300, cost 729000
