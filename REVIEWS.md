# Reviews

## 2027-01-07, at 3316058

One bug. Nothing that I tried broke a rule that must always hold, or crashed the program.

### Bug: owning small plates can push a load below the leeway

```
[class]
muscles: legs, back
[equipment]
plates: 2 x 20, 2 x 15, 2 x 10, 2 x 5, 2 x 2.5, 2 x 1.25
micro plates: 2 x 0.5, 2 x 0.25
barbell: 2 x 20, takes plates, takes micro plates
[station Squat]
works: legs
needs: barbell
[station Row]
works: back
needs: barbell
[client Ann]
Squat: 80
Row: 80
[client Ben]
Squat: 80
Row: 80
```

**The right answer** has no notes. The bars can be 75 kg (15 + 10 + 2.5 a side) and 72.5 kg
(20 + 5 + 1.25 a side), with no changes, and both are within 10% of 80. The program prints just that
plan if the micro plates are left out of the file. NOTES.md allows a load below the leeway "only when
the equipment is short", and puts avoiding one before saving changes.

**The program** loads one bar to 79 kg and the other to 70 kg, and says:

```
Ann, round 2: Squat is light, at 70 kg (heavier weights are in use)
Ben, round 1: Squat is light, at 70 kg (heavier weights are in use)
```

README.md warns that the search may miss the best plan, and suggests another order of sections. But
this class has only two clients and two stations, and all 720 orders get a light load. It also happens
with the small plates on the plain `plates` line. Of 1,170 such classes that get no note without micro
plates, 11 got one with them. Of 1,616 random classes of two to four stations that have a plan with no
notes, 11 got a light load, and all 11 owned micro plates.

### For the owner to decide

I saw each of these, and each is as README.md or NOTES.md says.

- **Kilo plates in a class in pounds can overload a client, with no warning.** Take `unit: lb`,
  `kg plates: 2 x 20` and `barbell: 1 x 45, takes kg plates`. A client set 85 gets "85 lb", as "45 lb
  barbell with 20 kg on each side", which is really 133 lb. "kg" is taken for the name of a kind.
  Should such a name be refused, as a weight in the other unit is?
- **A client may rest rather than share a station.** With Squat (legs), Dip (arms) and Lunge (legs),
  no equipment, one lap and two clients, one of them rests. Neither would if both began at Squat.
- **A client may rest through a finisher that another order would allow.** With Dip (arms), Squat
  (legs) and `finisher: Burpees` (legs), a lone client ends on Squat and rests. The ticket forbids
  rearranging the circuit.
- **An exercise that's added as a finisher also becomes an alternative.** With `[exercise Burpees]`
  (legs), a client who avoids Squat gets Burpees at that station, if it has no `alternatives` line.
- **Plates can stay in the pile.** `discs:` or `plates (iron):` are taken for fixed weights, and a bar
  with no `takes plates` stays empty. A client set 50 then gets 20, and the note only says "no weight
  is nearer".

### What I tried

- 2,120 random classes of up to 8 stations and 9 clients, with kinds, sleeves and finishers. A separate
  checker followed each printed plan for stock, loads, muscles, changes, notes and finishers, and looked
  for anything better that the other clients' leftovers would make. All passed.
- 3,000 small classes against trying every plan, which found the bug. 1,000 classes that own enough to
  need no changes got none, and 400 lone clients each got the heaviest load that fits.
- Odd weights, names, equipment and `finisher` lines, CRLF, a link, a folder, a class inside another,
  the program's own output, and small.txt cut at every byte. Each was read as written, or refused.
- Time, with many barbell stations: up to 9 s for 8 stations and 8 clients, which stretches NOTES.md's
  "a few seconds", and up to 27 s for classes as large as 20 stations and 40 clients.
