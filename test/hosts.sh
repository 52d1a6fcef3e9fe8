#!/bin/sh
# Builds the library and its C caller, and tests them together. It runs in the package's folder.
set -eu

stet build --lib c bidclerk.stet -o dist/c
for program in sale full_day; do
  cc -O2 -Wall -Wextra -Werror -iquote dist/c "hosts/c/$program.c" dist/c/bidclerk_rt.c \
    dist/c/libbidclerk.a -pthread -o "dist/$program"
done

# In a session, the indented lines are the answers that are expected to the others.
for session in hosts/c/sessions/*.txt; do
  grep -v '^  ' "$session" | dist/sale --echo > dist/session.txt
  diff -u "$session" dist/session.txt
done

# A line that can't be read is reported, and never reaches the clerk.
for line in 'shout 1' 'pass' 'pass 1x' 'open 1 200 5 11' 'online 1 7 99999999999999999999' \
  'open 1 200 5 11 12' 'open 1 11:20 12:30' 'order 11:250 12:250' 'choose 1 7 11:20' \
  'open 1 200 5 11:20:9000 12:30' 'open 1 200 5 11:20:12:30' 'order 7 50 11:20:250' 'limit 7' \
  'online 1 7 20\0000' '\0hammer 1 200'; do
  status=0
  answer=$(printf '%b\n' "$line" | dist/sale 2>&1) || status=$?
  test "$status: $answer" = "1: sale: can't read line 1"
done
sh hosts/c/check_lines.sh

# A last line with no newline is taken as whole, and the status is 0.
printf 'open 1 25000 100 11:40:20000\nringside 1 7 25000\nhammer 1 25000\ncorrect 11 21' \
  | dist/sale > dist/session.txt
grep -qxF '  corrected pen 11, 40 head, 21 lb, to buyer 7 (ringside) at 25000, cost 5250, was 20000 lb, cost 5000000' \
  dist/session.txt

# A large regional sale: 2,000 pens, and 200 absentees who each name 50 of them or all of them.
dist/full_day 400 200 50
dist/full_day 400 200 2000
dist/full_day 400 200 2000 8000000  # By weight, with credit for about two pens each.
