#!/bin/sh
# Runs the built program, $PROGRAM, on a menu that takes the search to the end of its usual effort.
set -eu

# Without its `start`, this dinner gets a schedule that begins at 14:20, so it's owed one with it.
cat > tight.txt <<END
dinner 19:00
bowls 2
start 14:20
recipe Dish 0
  Step 0: 5 min, hands, bowl, wait 30 min
  Step 1: 20 min, hands, bowl, wait any
  Step 2: 25 min, bowl, wait any
  Step 3: 20 min, hands, bowl, wait any
  Step 4: 10 min, wait 5 min
  Step 5: 30 min, hob, wait 180 min
recipe Dish 1
  Step 0: 10 min, hands, wait 15 min
  Step 1: 10 min, hob, hands, wait any
  Step 2: 60 min, oven 200, wait 30 min
  Step 3: 10 min, wait 120 min
  Step 4: 25 min, bowl, wait 30 min
  Step 5: 15 min, hands, bowl, wait any
  Step 6: 60 min, hob, wait 180 min
recipe Dish 2
  Step 0: 15 min, hands, wait 10 min
  Step 1: 10 min, hands, bowl, wait any
  Step 2: 10 min, hands, bowl, wait 120 min
  Step 3: 5 min, hands, bowl, wait 120 min
  Step 4: 25 min, oven 220, wait 60 min
  Step 5: 10 min, hands, wait 60 min
  Step 6: 20 min, oven 220, wait any
recipe Dish 3
  Step 0: 5 min, hands, wait 15 min
  Step 1: 20 min, hands, wait 15 min
  Step 2: 10 min, bowl, wait any
  Step 3: 10 min, hands, bowl, wait 120 min
  Step 4: 25 min, oven 200, wait any
recipe Dish 4
  Step 0: 10 min, hands, bowl, wait 15 min
  Step 1: 25 min, oven 200, wait 120 min
recipe Dish 5
  Step 0: 5 min, hands, wait any
  Step 1: 10 min, hob, wait 120 min
  Step 2: 15 min, hands, bowl, wait 60 min
  Step 3: 60 min, bowl, wait any
  Step 4: 10 min, hands, bowl, wait 30 min
  Step 5: 15 min, hands, wait 60 min
  Step 6: 30 min, oven 160, wait 60 min
recipe Dish 6
  Step 0: 10 min, bowl, wait 60 min
  Step 1: 60 min, wait 60 min
  Step 2: 5 min, hands, wait 120 min
END
"$PROGRAM" tight.txt tight > out
grep -qF 'Begin at 14:20 ' out
