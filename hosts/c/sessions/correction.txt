# A sold pen's weight is corrected while the next lot is selling.
limit 201 10000000
  > next lot
order 201 100 11:25000 12:30000
  > next lot
open 1 25000 100 11:40:20000
  opened round 1
  accepted buyer 201 (absentee) at 25000
  > round 1: ask 25100, pens 11
correct 11 20400
  refused: pen 11 isn't sold
  > round 1: ask 25100, pens 11
hammer 1 25000
  sold pen 11, 40 head, 20000 lb, to buyer 201 (absentee) at 25000, cost 5000000
  > next lot
open 2 26000 100 12:40:20000
  opened round 2
  > round 2: ask 26000, pens 12
correct 11 20400
  corrected pen 11, 40 head, 20400 lb, to buyer 201 (absentee) at 25000, cost 5100000, was 20000 lb, cost 5000000
  > round 2: ask 26000, pens 12
correct 11 20400
  > round 2: ask 26000, pens 12
correct 11 0
  refused: pen 11's weight is out of range
  > round 2: ask 26000, pens 12
correct 11 40001
  refused: that buyer needs a credit limit of 10000250
  > round 2: ask 26000, pens 12
# A lighter weight gives the absentee the credit for pen 12, and a heavier one calls that bid off.
correct 11 19200
  corrected pen 11, 40 head, 19200 lb, to buyer 201 (absentee) at 25000, cost 4800000, was 20400 lb, cost 5100000
  accepted buyer 201 (absentee) at 26000
  > round 2: ask 26100, pens 12
correct 11 19201
  corrected pen 11, 40 head, 19201 lb, to buyer 201 (absentee) at 25000, cost 4800250, was 19200 lb, cost 4800000
  canceled buyer 201 (absentee) at 26000
  opened round 3
  > round 3: ask 26000, pens 12
correct 11 19200
  corrected pen 11, 40 head, 19200 lb, to buyer 201 (absentee) at 25000, cost 4800000, was 19201 lb, cost 4800250
  accepted buyer 201 (absentee) at 26000
  > round 3: ask 26100, pens 12
hammer 3 26000
  sold pen 12, 40 head, 20000 lb, to buyer 201 (absentee) at 26000, cost 5200000
  > next lot
bill 201
  sold pen 11, 40 head, 19200 lb, to buyer 201 (absentee) at 25000, cost 4800000
  sold pen 12, 40 head, 20000 lb, to buyer 201 (absentee) at 26000, cost 5200000
  owes 10000000, limit 10000000, credit left 0
# A pen that's sold by the head has no weight to correct.
open 3 210000 100 13:3
  opened round 4
  > round 4: ask 210000, pens 13
ringside 4 7 210000
  accepted buyer 7 (ringside) at 210000
  > round 4: ask 210100, pens 13
hammer 4 210000
  sold pen 13, 3 head, to buyer 7 (ringside) at 210000, cost 630000
  > next lot
correct 13 2000
  refused: pen 13 was sold by the head
  > next lot
