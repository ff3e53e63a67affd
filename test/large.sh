#!/bin/sh
# Runs each command on a network that's far larger than a village's.
set -eu

# Writes a square grid of taps, with pipes of mixed sizes and a tank at two of its corners.
grid() {
  awk -v side="$1" '
    function pipe(from, to, diameter) {
      count++
      print "pipe p" count, from, to, "length=" 20 + count * 37 % 280, "diameter=" diameter, "roughness=140"
    }
    BEGIN {
      print "friction factor=10.67 flow=1.852 diameter=4.87 roughness=1.852"
      print "pressure minimum=7"
      print "product Wide diameter=80 roughness=140 price=9"
      print "tank A level=150"
      print "tank B level=145"
      taps = side * side
      for (i = 0; i < taps; i++) print "tap n" i, "height=" 90 + i * 13 % 53, "demand=" 5 / taps
      pipe("A", "n0", 100)
      pipe("B", "n" taps - 1, 100)
      for (i = 1; i < taps; i++) {
        if (i % side) pipe("n" i - 1, "n" i, 20 + i * 7 % 60)
        if (i >= side) pipe("n" i - side, "n" i, 20 + i * 11 % 60)
      }
      print "scenario growth from=base"
      print "scale demand=1.5"
    }'
}

grid 100 > city.txt
"$PROGRAM" solve city.txt > out
grep -q '^Solved' out

# The tanks supply the 5 L/s that the taps draw.
awk '$1 == "A" || $1 == "B" { total += $3 } END { exit !(4.998 < total && total < 5.002) }' out

# There's a circuit for each square of the grid, and one between the tanks.
"$PROGRAM" loops city.txt > out
test "$(grep -c '^Loop\|^Path' out)" = $((99 * 99 + 1))

"$PROGRAM" compare city.txt > out
grep -q '^Solved  *yes  *yes$' out

grid 15 > town.txt
"$PROGRAM" suggest town.txt > out
grep -q 'would help' out
if grep 'could not be solved' out; then exit 1; fi

# Sixty pipes, five products and four scenarios are planned within a minute. The demand is so heavy
# that some taps stay short, so dearer plans have to be looked at as well as cheaper ones.
{
  grid 6 | grep -v '^product\|^pipe p1[37] '
  for size in 28:2.1 35:2.9 44:4.2 55:6.3 79:11.5; do
    echo "product PE${size%:*} diameter=${size%:*} roughness=140 price=${size#*:}"
  done
  printf 'scenario peak from=base\nscale demand=6\nscenario repair from=growth\nclose p2\n'
} > village.txt
test "$(grep -c '^pipe' village.txt)" = 60
timeout 60 "$PROGRAM" plan village.txt > out
grep -q '^Total' out

# Naming one scenario adds the time to plan for all four.
timeout 120 "$PROGRAM" plan village.txt -s peak > out
grep -q '^Total' out
