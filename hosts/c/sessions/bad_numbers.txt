# No number stops the sale program. Each of these is refused.
open 1 200 5
  refused: no pens are listed
  > next lot
open 1 200 5 11:0
  refused: pen 11 has no cattle
  > next lot
open 1 200 5 11:20 11:30
  refused: pen 11 is listed twice
  > next lot
open 1 -200 5 11:20
  refused: a price or an increment is out of range
  > next lot
open 1 200 5 11:20
  opened round 1
  > round 1: ask 200, pens 11
online 1 101 9223372036854775807
  refused: a price or an increment is out of range
  > round 1: ask 200, pens 11
online 1 101 -9223372036854775808
  refused: a price or an increment is out of range
  > round 1: ask 200, pens 11
increment 1 0
  refused: a price or an increment is out of range
  > round 1: ask 200, pens 11
hammer 1 200
  refused: nobody has bid
  > round 1: ask 200, pens 11
choose 1 101
  refused: it isn't that buyer's turn to choose
  > round 1: ask 200, pens 11
limit 101 -1
  refused: a credit limit is out of range
  > round 1: ask 200, pens 11
online 1 101 4611686018427387903
  refused: that buyer has only 4611686018427387903 of credit left
  > round 1: ask 200, pens 11
pass 1
  > next lot
open 1 200 5 11:20:0
  refused: pen 11's weight is out of range
  > next lot
open 1 200 5 11:20:10000001
  refused: pen 11's weight is out of range
  > next lot
