#!/bin/sh
# Runs the built program, $PROGRAM, in an empty folder, on menus that are too large or too hard for
# the tests in src/.
set -eu

expect_exit() {
  expected=$1
  shift
  code=0
  "$PROGRAM" "$@" > out 2> err || code=$?
  if [ "$code" != "$expected" ]; then
    echo "$*: expected exit code $expected, but got $code: $(cat err)"
    exit 1
  fi
}

# A browser shows nothing at all of an SVG file that isn't well-formed XML.
expect_xml() {
  python3 -c 'import sys, xml.dom.minidom; xml.dom.minidom.parse(sys.argv[1])' "$1"
}

# A feast of 20 recipes and 100 steps, with two bowls and three temperatures.
printf 'dinner 19:00\nbowls 2\n' > feast.txt
for n in $(seq 20); do
  cat >> feast.txt <<END
recipe Bread & "butter" <$n>
  Knead: 10 min, hands, bowl, wait 5 min
  Rise: $((30 + n)) min, bowl, wait 20 min
  Shape: 5 min, hands, wait 10 min
  Bake: 25 min, oven $((180 + n % 3 * 20)), no wait
  Cool: 15 min, wait any
END
done
expect_exit 0 feast.txt feast
cmp out feast/checklist.txt
test "$(grep -cE '>: (Knead|Rise|Shape|Bake|Cool)$' out)" = 100
test "$(grep -c 'Wash bowl' out)" = 18
expect_xml feast/kitchen.svg

# The same feast has to be spread over two days if the cook sleeps and goes out.
printf 'asleep 22:00 to 07:00\nout 10:00 to 16:00\n' | cat - feast.txt > spread.txt
expect_exit 0 spread.txt spread
test "$(grep -cE '>: (Knead|Rise|Shape|Bake|Cool)$' out)" = 100
test "$(grep -c "You're away" out)" = 2
expect_xml spread/kitchen.svg

# It can also be over a whole year before dinner, which doesn't move.
printf 'spare 365 days\nasleep 22:00 to 07:00\n' | cat - feast.txt > spare.txt
expect_exit 0 spare.txt spare
test "$(grep -cE '>: (Knead|Rise|Shape|Bake|Cool)$' out)" = 100
test "$(grep -E '^[0-9]+ DAYS BEFORE$' out | tail -n 1)" = '365 DAYS BEFORE'
test "$(sed -n '/^ON THE DAY$/,$p' out | grep '^\[')" = '[ ] 19:00  Dinner is ready. Sit down and enjoy it.'
expect_xml spare/kitchen.svg

# The longest step has a night on each of its days.
printf 'dinner 18:00\nasleep 22:00 to 07:00\nrecipe Ham\nCure: 365 days, no wait\n' > year.txt
expect_exit 0 year.txt year
test "$(grep -c "You're away from 22:00 until 07:00" out)" = 365
expect_xml year/kitchen.svg

# Of 696 naps, the advice finds the 48 that are next to the longest gaps.
echo 'dinner 18:00' > naps.txt
for hour in $(seq -w 0 23); do
  for minute in $(seq 1 2 57); do
    printf 'asleep %s:%02d to %s:%02d\n' "$hour" "$minute" "$hour" $((minute + 1)) >> naps.txt
  done
done
printf 'recipe Toast\nButter: 5 min, hands, wait any\n' >> naps.txt
expect_exit 1 naps.txt naps
test "$(grep -c 'Remove the line' err)" = 48

# Every number at its largest.
cat > slow.txt <<END
dinner 0:00
bowls 9223372036854775807
washing 365 days
preheating 365 days
recipe Fruit cake
  Rise: 365 days, hands, bowl, oven 999, wait 365 days
  Bake: 365 days, hands, oven 1, wait 365 days
END
expect_exit 0 slow.txt slow
expect_xml slow/kitchen.svg

# Thirteen alike jobs have too many orders to try, so the search has to give up and say so.
printf 'dinner 19:00\nstart 18:00\n' > crowded.txt
for n in $(seq 13); do
  printf 'recipe Snack %s\nMake: 5 min, hands, wait any\n' "$n" >> crowded.txt
done
expect_exit 4 crowded.txt crowded
grep -qF 'there may be one. Start at 17:55.' err
test ! -e crowded
sed 's/start 18:00/start 17:55/' crowded.txt > earlier.txt
expect_exit 0 earlier.txt earlier

expect_exit 0 --help
grep -q usage out
