# Reviews

## 2027-01-07, second review, at 1706628

Four bugs, worst first. Nothing that I tried broke a rule that must always hold, or crashed the
program. The code is as it was for the first review, below, so that one's bug is still open.

### Bug 1: one client rests for the whole class, while the others never do

```
[class]
laps: 3
muscles: legs, back, arms
[equipment]
bike: 1
rower: 1
rope: 1
[station Bike]
works: legs
needs: bike
[station Row]
works: back
needs: rower
[station Waves]
works: arms
needs: rope
[client Ann]
[client Ben]
[client Cleo]
[client Dev]
```

**The right answer** gives everyone something to do. Three rests a lap can't be avoided, but Ann and
Ben go around together, so they could take turns, with no more rests and no changes. No written rule
asks for that, but no trainer would hand a paying client a card with nothing on it.

**The program** gives Ben "Rest" in all three rounds, and then "Go around 3 times." Ann never rests.
The notes do list his rests. Add two more clients, and three of the six do nothing. Of 1,200 random
classes with little equipment, 25 had such a card, some with no more clients than stations.

### Bug 2: a shared bar is left light, though that saves no change

```
[class]
laps: 2
muscles: legs, back, chest, core
[equipment]
plates: 2 x 20, 2 x 15, 4 x 10, 4 x 5, 6 x 2.5, 2 x 1.25
barbell: 2 x 20, takes plates
[station Squat]
works: legs
needs: barbell
[station Row]
works: back
needs: barbell
[station Press]
works: chest
needs: barbell
[station Plank]
works: core
[client Ann]
Squat: 90
Row: 87.5
Press: 102.5
[client Ben]
Squat: 87.5
Row: 87.5
Press: 102.5
```

**The right answer** has at least 100 kg at Press. NOTES.md says "A load within the leeway is made
heavier wherever that adds nothing to the changes." The Press bar is never moved or changed, and a pair
of 2.5s never leaves the pile, so they could go on at set-up.

**The program** gives both clients "95 kg (set 102.5)", as 20 + 10 + 5 + 2.5 a side, with no note. So do
7 of the 48 orders of these stations and clients. Of 7,200 random classes, all with plain plates, 22
had a bar that's never changed, and that idle plates would make heavier for everyone who uses it. This
isn't README.md's rare case, where the heavier load would take more changes.

### Bug 3: three kinds of plates and barbell alternatives take up to minutes

This prints the class, given the numbers of stations, clients and alternatives:

```python
import sys
S, C, A = map(int, sys.argv[1:])
print("""[class]
laps: 3
muscles: m0, m1, m2, m3
[equipment]
plates: 2 x 25, 4 x 20, 2 x 15, 4 x 10, 4 x 5, 4 x 2.5, 4 x 1.25
bumper plates: 4 x 20, 4 x 15, 4 x 10, 4 x 5
micro plates: 2 x 1, 2 x 0.75, 2 x 0.5, 2 x 0.25
barbell: 8 x 20, 2 x 15, 1 x 10, takes plates, takes bumper plates, takes micro plates""")
for e in range(S + A):
    print(f"[{'station' if e < S else 'exercise'} E{e}]\nworks: m{e % 4}\nneeds: barbell")
for c in range(C):
    print(f"[client C{c}]")
    for e in range(S + A): print(f"E{e}: {40 + 2.5 * ((7 * c + 11 * e) % 32)}")
```

**The right answer** comes quickly. NOTES.md says that 8 stations and 8 clients take "a few seconds,
even with three kinds of plates".

**The program** takes 24 s for `8 8 8`, 32 s for `12 12 0` and 108 s for `12 12 12`, and prints nothing
meanwhile. A like class of 10 stations and 20 clients took 154 s.

### Bug 4: `2 XL bands` is read as two L bands

With `L band: 2` and `XL band: 2` in `[equipment]`, give a station `needs: 2 XL bands`.

**The right answer** is two XL bands, or to refuse the line for its missing `x`.

**The program** exits with 0, and the card says "2 x L band". Likewise `1 XS band` gives an S band.

### For the owner to decide

- **`#` for pounds begins a comment, with no warning.** `plates: 2 x 45#, 2 x 25#, 2 x 10#` owns only
  the 45s, and `barbell: 1 x 45#, takes plates` takes none. Worse, in a class with no `unit` line,
  `Squat: 95#` puts 95 kg on the bar. Should a `#` straight after a digit be refused?
- **Two like bars may just trade places.** In 6 of the 7,200 classes, a change swapped two bars that
  weighed the same and had the same plates at that moment. Only their numbers differed.

### What I tried

- 7,200 random classes with barbells, some also with handles, kettlebells, pounds or other leeways, and
  many with more clients than stations. I followed each printed plan for idle plates, pointless carries
  and who gets the rests.
- Classes built from a known answer. In 600 with up to 16 stations and a hidden order of muscles, the
  program always found one with no notes. In 1,500 where exact loads need no changes, it missed that
  twice. In 500 where loads within the leeway need none, it never gave a note, though it often made
  changes, which it may do to get nearer the set loads.
- Time, with one to three kinds of plates, pound plates given in kilos, and up to 24 alternatives.
- Counts of 0 and 10,000, plates of 0.001 and 10,000, decimal commas, odd numbers of plates, UTF-16,
  empty input and a full disk. Each was read as written, or refused with the right exit code.

## 2027-01-07, at 3316058

One bug. Nothing that I tried broke a rule that must always hold, or crashed the program.

### Bug: owning small plates can push a load below the leeway

```
[class]
muscles: legs, back
[equipment]
plates: 2 x 20, 2 x 15, 2 x 10, 2 x 5, 2 x 2.5, 2 x 1.25
micro plates: 2 x 0.5, 2 x 0.25
barbell: 2 x 20, takes plates, takes micro plates
[station Squat]
works: legs
needs: barbell
[station Row]
works: back
needs: barbell
[client Ann]
Squat: 80
Row: 80
[client Ben]
Squat: 80
Row: 80
```

**The right answer** has no notes. The bars can be 75 kg (15 + 10 + 2.5 a side) and 72.5 kg
(20 + 5 + 1.25 a side), with no changes, and both are within 10% of 80. The program prints just that
plan if the micro plates are left out of the file. NOTES.md allows a load below the leeway "only when
the equipment is short", and puts avoiding one before saving changes.

**The program** loads one bar to 79 kg and the other to 70 kg, and says:

```
Ann, round 2: Squat is light, at 70 kg (heavier weights are in use)
Ben, round 1: Squat is light, at 70 kg (heavier weights are in use)
```

README.md warns that the search may miss the best plan, and suggests another order of sections. But
this class has only two clients and two stations, and all 720 orders get a light load. It also happens
with the small plates on the plain `plates` line. Of 1,170 such classes that get no note without micro
plates, 11 got one with them. Of 1,616 random classes of two to four stations that have a plan with no
notes, 11 got a light load, and all 11 owned micro plates.

### For the owner to decide

I saw each of these, and each is as README.md or NOTES.md says.

- **Kilo plates in a class in pounds can overload a client, with no warning.** Take `unit: lb`,
  `kg plates: 2 x 20` and `barbell: 1 x 45, takes kg plates`. A client set 85 gets "85 lb", as "45 lb
  barbell with 20 kg on each side", which is really 133 lb. "kg" is taken for the name of a kind.
  Should such a name be refused, as a weight in the other unit is?
- **A client may rest rather than share a station.** With Squat (legs), Dip (arms) and Lunge (legs),
  no equipment, one lap and two clients, one of them rests. Neither would if both began at Squat.
- **A client may rest through a finisher that another order would allow.** With Dip (arms), Squat
  (legs) and `finisher: Burpees` (legs), a lone client ends on Squat and rests. The ticket forbids
  rearranging the circuit.
- **An exercise that's added as a finisher also becomes an alternative.** With `[exercise Burpees]`
  (legs), a client who avoids Squat gets Burpees at that station, if it has no `alternatives` line.
- **Plates can stay in the pile.** `discs:` or `plates (iron):` are taken for fixed weights, and a bar
  with no `takes plates` stays empty. A client set 50 then gets 20, and the note only says "no weight
  is nearer".

### What I tried

- 2,120 random classes of up to 8 stations and 9 clients, with kinds, sleeves and finishers. A separate
  checker followed each printed plan for stock, loads, muscles, changes, notes and finishers, and looked
  for anything better that the other clients' leftovers would make. All passed.
- 3,000 small classes against trying every plan, which found the bug. 1,000 classes that own enough to
  need no changes got none, and 400 lone clients each got the heaviest load that fits.
- Odd weights, names, equipment and `finisher` lines, CRLF, a link, a folder, a class inside another,
  the program's own output, and small.txt cut at every byte. Each was read as written, or refused.
- Time, with many barbell stations: up to 9 s for 8 stations and 8 clients, which stretches NOTES.md's
  "a few seconds", and up to 27 s for classes as large as 20 stations and 40 clients.
