#!/bin/sh
# Tries the built program, $PROGRAM, in an empty folder.
set -e

"$PROGRAM" --help | grep -q usage

code=0
"$PROGRAM" missing.txt 2> err || code=$?
[ "$code" = 2 ]
grep -q 'no such file or folder' err

# Writes a class with $1 stations, half for legs and half for arms, and half as many clients. Two
# stations need the only barbell. Nobody has to rest, but only if the muscles alternate and the
# clients are staggered so that the bar is always in use and never wanted twice.
tight_class() {
  printf '[class]\nlaps: 2\nmuscles: legs, arms\n'
  printf '[equipment]\nplates: 2 x 10, 4 x 5\nbarbell: 1 x 20, takes plates\n'
  for n in $(seq $(($1 / 2))); do
    printf '[station Legs %s]\nworks: legs\n' "$n"
    if [ "$n" = 1 ]; then echo 'needs: barbell'; fi
  done
  for n in $(seq $(($1 / 2))); do
    printf '[station Arms %s]\nworks: arms\n' "$n"
    if [ "$n" = 2 ]; then echo 'needs: barbell'; fi
    printf '[client Client %s]\nLegs 1: %s\nArms 2: 30\n' "$n" $((40 + n % 3 * 10))
  done
}

# A full class gets everything that was asked for, and the same plan each time.
tight_class 16 > full.txt
"$PROGRAM" full.txt > plan
[ "$(grep -c '^CARD FOR' plan)" = 8 ]
if grep -A 20 '^NOTES' plan; then exit 1; fi
"$PROGRAM" - < full.txt | cmp - plan

# A finisher changes nothing else in it. Those who have just worked their legs get the stand-in.
with_finisher() { awk '{ print } /^laps:/ { print "finisher: Legs 2, Arms 1" }'; }
with_finisher < full.txt | "$PROGRAM" - > finished
[ "$(grep -c '^  Finish with' finished)" = 8 ]
[ "$(grep -c '^  Finish with Arms 1' finished)" = "$(grep -c 'work legs twice' finished)" ]
sed -e '1s/, then Legs 2$//' -e '/^NOTES/,/^$/d' -e '/^  Finish with/d' finished | cmp - plan

# A class that needs the search for less compromise gets all that it can, and the same each time.
saturday="$(dirname "$0")/../examples/saturday.txt"
"$PROGRAM" "$saturday" > plan
if grep 'in use' plan; then exit 1; fi
"$PROGRAM" "$saturday" | cmp - plan

# A class that's far larger than any real one is still planned.
tight_class 100 | with_finisher | "$PROGRAM" - > plan
[ "$(grep -c '^CARD FOR' plan)" = 50 ]
[ "$(grep -c '^  Finish with' plan)" = 50 ]

# So are the largest counts, loads and sleeves that a file may give.
"$PROGRAM" - > plan <<END
[class]
laps: 10000
muscles: legs, back
[equipment]
bumper plates: 10000 x 20, 10000 x 0.001
plates: 10000 x 20, 10000 x 1.001
small plates: 10000 x 0.5, 10000 x 0.007
bar: 1 x 20, takes plates, takes bumper plates, takes small plates, 10000 a side, none over 10000
[station Squat]
works: legs
needs: bar
[station Row]
works: back
needs: bar
[client Ann]
Squat: 10000
Row: 5000
END
grep -q '^CARD FOR Ann' plan
if grep '^NOTES' plan; then exit 1; fi

code=0
"$PROGRAM" full.txt > /dev/full 2> err || code=$?
[ "$code" = 3 ]
