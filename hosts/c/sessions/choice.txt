# A hand beats an online bid by a moment, and the winner has the choice of three pens.
open 1 25000 100 11:20 12:30 13:40
  opened round 1
  > round 1: ask 25000, pens 11 12 13
ask 1 24000
  > round 1: ask 24000, pens 11 12 13
ringside 1 101 24000
  accepted buyer 101 (ringside) at 24000
  > round 1: ask 24100, pens 11 12 13
online 1 102 24000
  refused: the ask is 24100
  > round 1: ask 24100, pens 11 12 13
online 1 102 24100
  accepted buyer 102 (online) at 24100
  outbid buyer 101 (ringside) at 24000
  > round 1: ask 24200, pens 11 12 13
increment 1 50
  > round 1: ask 24150, pens 11 12 13
ringside 1 101 24150
  accepted buyer 101 (ringside) at 24150
  outbid buyer 102 (online) at 24100
  > round 1: ask 24200, pens 11 12 13
hammer 1 24100
  refused: the leading bid is 24150
  > round 1: ask 24200, pens 11 12 13
hammer 1 24150
  offered to winner 101 (ringside) at 24150
  > round 1: choice of winner 101 (ringside) at 24150, pens 11 12 13
choose 1 101 12
  sold pen 12, 30 head, to buyer 101 (ringside) at 24150, cost 724500
  offered to runner-up 102 (online) at 24150
  > round 1: choice of runner-up 102 (online) at 24150, pens 11 13
choose 1 102 13
  sold pen 13, 40 head, to buyer 102 (online) at 24150, cost 966000
  opened round 2
  > round 2: ask 24000, pens 11
# This bid was meant for the first choice.
online 1 103 24200
  refused: that round isn't in the ring
  > round 2: ask 24000, pens 11
online 2 103 24000
  accepted buyer 103 (online) at 24000
  > round 2: ask 24050, pens 11
pass 2
  canceled buyer 103 (online) at 24000
  > next lot
purchases
  sold pen 12, 30 head, to buyer 101 (ringside) at 24150, cost 724500
  sold pen 13, 40 head, to buyer 102 (online) at 24150, cost 966000
