#!/bin/sh
# Checks that `sale` reads just the lines that README.md describes, and that no others reach the
# clerk. It runs in the package's folder, once test/hosts.sh has built dist/sale.
set -eu
export LC_ALL=C

# Prints each command with up to seven numbers, joined by spaces and colons in every way. Then it
# prints good lines with each character in turn dropped, replaced or preceded by another,
# or by a unit. An @ stands for a zero byte.
draw_lines() {
  awk '
    function extend(line, count) {
      print line
      if (count == 7) return
      extend(line " " count + 1, count + 1)
      extend(line ":" count + 1, count + 1)
    }
    BEGIN { count = split(" ,\t,\r,:,-,+,#,.,x,0,@,/,/head,/cwt", odd, ",") }
    {
      extend($1, 0)
      for (at = 1; at <= length($0) + 1; at++) {
        before = substr($0, 1, at - 1)
        print before substr($0, at + 1)
        for (i = 1; i <= count; i++) {
          print before odd[i] substr($0, at + 1)
          print before odd[i] substr($0, at)
        }
      }
    }' <<END
order 201 50 11:250 12:250
order 202 50 11:240/head 12:900/cwt
withdraw 201
limit 102 20000
unlimit 101
open 1 200 5 11:20 12:30
ask 1 190
increment 1 10
ringside 1 101 200
online 1 102 210
hammer 1 210
choose 1 102 11 12
correct 11 9500
allowance 201
bill 102
purchases
reopen 1 200 5
pass 2
open 2 200 5 21:20:9000 22:30:12000
# comment
END
}

blank=$(printf '[ \t\r]')
digits='[-+]?[0-9]+'
number="$blank+$digits"
pair="$number:$digits"
triple="$pair:$digits"
readable="$blank*(|#[^@]*|purchases|(withdraw|unlimit|pass|allowance|bill)$number|(limit|ask|increment|hammer|correct)($number){2}"
readable="$readable|(ringside|online|reopen)($number){3}|choose($number){2,}"
readable="$readable|order($number){2}($pair(/head|/cwt)?)*|open($number){3}(($pair)*|($triple)*))$blank*"

draw_lines > dist/lines.txt
grep -nvxE "$readable" dist/lines.txt | sed "s/:.*//; s/^/sale: can't read line /" > dist/unreadable.txt
grep -xE "$readable" dist/lines.txt | dist/sale > dist/readable_answers.txt

status=0
tr @ '\000' < dist/lines.txt | dist/sale > dist/answers.txt 2> dist/errors.txt || status=$?
test "$status" = 1
diff -u dist/unreadable.txt dist/errors.txt
diff -u dist/readable_answers.txt dist/answers.txt
