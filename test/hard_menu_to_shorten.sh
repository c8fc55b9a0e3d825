#!/bin/sh
# Runs the built program, $PROGRAM, on a menu whose day the search gives up on shortening.
set -eu

cat > menu.txt <<END
dinner 13:00
bowls 2
washing 5 min
preheating 15 min
asleep 22:00 to 07:00
recipe Loaf
  Knead: 15 min, hands, bowl, wait 5 min
  Rise: 105 min, bowl, wait 20 min
  Shape: 10 min, hands, no wait
  Prove: 40 min, wait 10 min
  Bake: 30 min, oven 190, no wait
  Cool: 20 min, wait 240 min
recipe Sponge
  Mix: 10 min, hands, bowl, wait 5 min
  Bake: 50 min, oven 220, no wait
  Cool: 40 min, wait any
  Ice: 15 min, hands, wait any
recipe Rolls
  Knead: 20 min, hands, bowl, wait 5 min
  Rise: 120 min, bowl, wait 20 min
  Shape: 10 min, hands, no wait
  Prove: 40 min, wait 10 min
  Bake: 25 min, oven 200, no wait
  Cool: 25 min, wait 240 min
recipe Tart
  Pastry: 20 min, hands, bowl, wait 10 min
  Rest: 30 min, wait 180 min
  Fill: 25 min, hands, wait 20 min
  Brown: 20 min, oven 220, stays in
  Bake: 20 min, oven 200, wait 65 min
recipe Buns
  Knead: 15 min, hands, bowl, wait 5 min
  Rise: 110 min, bowl, wait 20 min
  Shape: 15 min, hands, no wait
  Prove: 30 min, wait 10 min
  Bake: 20 min, oven 200, no wait
  Cool: 15 min, wait 240 min
recipe Pie
  Pastry: 20 min, hands, bowl, wait 10 min
  Rest: 30 min, wait 180 min
  Fill: 10 min, hands, bowl, wait 20 min
  Brown: 10 min, oven 220, stays in
  Bake: 40 min, oven 200, wait 105 min
recipe Parkin
  Mix: 10 min, hands, bowl, wait 5 min
  Bake: 40 min, oven 220, no wait
  Cool: 40 min, wait any
  Ice: 10 min, hands, wait any
recipe Cake
  Mix: 10 min, hands, bowl, wait 5 min
  Bake: 35 min, oven 200, no wait
  Cool: 40 min, wait any
  Ice: 10 min, hands, wait any
END
cat > summary <<'END'
Loaf, Sponge, Rolls, Tart, Buns, Pie, Parkin and Cake
Begin at 21:10 the day before for dinner at 13:00.
That's 15 h 50 min, and your hands are busy for 4 h 20 min of it.
A shorter day may be possible. Try a later `start`, or the recipes in another order.

THE DAY BEFORE
END
"$PROGRAM" menu.txt day > out
head -n 6 out | diff summary -
cmp out day/checklist.txt
test "$(grep -c 'shorter day' day/kitchen.svg)" = 0

# A later start does help.
echo 'start 07:00' | cat - menu.txt > later.txt
"$PROGRAM" later.txt day > out
grep -qF 'Begin at 07:05 for dinner' out
