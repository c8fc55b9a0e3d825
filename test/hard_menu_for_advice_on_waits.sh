#!/bin/sh
# Runs the built program, $PROGRAM, on an impossible dinner that's still hard once it's possible, and
# follows each suggestion to let a dish wait longer.
set -eu

cat > menu.txt <<END
dinner 19:30
bowls 3
start 15:00
recipe Dish 0
  Step 0: 60 min, bowl, no wait
  Step 1: 20 min, hob, wait 15 min
  Step 2: 10 min, hands, wait 5 min
  Step 3: 10 min, hob, wait 180 min
recipe Dish 1
  Step 0: 10 min, hands, bowl, wait any
  Step 1: 5 min, hands, no wait
  Step 2: 20 min, hob, wait 120 min
  Step 3: 10 min, oven 180, wait 60 min
  Step 4: 20 min, bowl, wait 15 min
  Step 5: 10 min, oven 220, wait any
recipe Dish 2
  Step 0: 10 min, hob, wait 10 min
  Step 1: 25 min, wait any
  Step 2: 15 min, hob, hands, wait 30 min
  Step 3: 10 min, hands, bowl, wait 60 min
  Step 4: 60 min, oven 180, wait 5 min
  Step 5: 10 min, bowl, wait any
  Step 6: 20 min, oven 220, wait 180 min
recipe Dish 3
  Step 0: 30 min, oven 220, wait 5 min
  Cool: 2 min, no wait
  Step 1: 25 min, oven 200, wait 60 min
recipe Dish 4
  Step 0: 30 min, bowl, wait 60 min
  Step 1: 45 min, hob, wait 30 min
  Step 2: 10 min, hands, bowl, wait 5 min
  Step 3: 30 min, oven 180, wait 60 min
  Step 4: 20 min, oven 200, wait 30 min
recipe Dish 5
  Step 0: 20 min, hands, bowl, wait 5 min
  Step 1: 45 min, hob, wait any
  Step 2: 5 min, hands, wait 15 min
  Step 3: 15 min, hands, no wait
  Step 4: 45 min, hob, wait 120 min
recipe Dish 6
  Step 0: 5 min, hob, hands, wait 60 min
  Step 1: 45 min, bowl, wait 10 min
  Step 2: 5 min, hands, wait 60 min
  Step 3: 10 min, hands, wait 10 min
  Step 4: 5 min, hands, bowl, wait any
  Step 5: 25 min, oven 200, wait 60 min
  Step 6: 10 min, hob, hands, wait 30 min
recipe Dish 7
  Step 0: 30 min, oven 180, wait 60 min
  Step 1: 10 min, hands, wait 120 min
  Step 2: 20 min, hands, wait 60 min
recipe Dish 8
  Step 0: 45 min, wait 30 min
  Step 1: 10 min, hands, bowl, wait 5 min
  Step 2: 10 min, hob, hands, no wait
  Step 3: 10 min, hands, bowl, wait 60 min
  Step 4: 10 min, wait 60 min
recipe Dish 9
  Step 0: 10 min, hands, wait 10 min
  Step 1: 10 min, hob, hands, wait 60 min
  Step 2: 5 min, hob, hands, wait any
recipe Dish 10
  Step 0: 20 min, oven 200, wait 60 min
  Step 1: 60 min, oven 200, wait 15 min
  Step 2: 45 min, bowl, wait any
  Step 3: 20 min, bowl, wait 15 min
  Step 4: 30 min, wait any
END
code=0
"$PROGRAM" menu.txt day 2> advice || code=$?
test "$code" = 1
grep -qF "Dish 3 can't be made" advice

sed -n 's/.*let \(.*\) wait \(.*\) after "\(.*\)"\.$/\1|\2|\3/p' advice |
  while IFS='|' read -r dish wait title; do
    sed -E "/^recipe $dish\$/,/$title:/ s/($title:.*), [^,]*wait[^,]*\$/\\1, wait $wait/" menu.txt > changed.txt
    "$PROGRAM" changed.txt day > out
  done
