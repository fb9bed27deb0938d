# circuit

This command plans a small circuit class for a trainer who has only a limited pile of weights. You list
your exercises, your equipment, and each client's loads and the movements that they have to avoid. It
orders the stations, picks alternatives and staggers the clients, so that they never need the same
weights at once, and plates rarely need changing.

## Planning a class

Describe the class in a text file. This one is [examples/small.txt](examples/small.txt):

```
[class Friday]
laps: 2
muscles: legs, shoulders, core
movements: overhead

[equipment]
plates: 2 x 10, 2 x 5
barbell: 1 x 20, takes plates
dumbbell: 2 x 6
mat: 1

[station Back squat]
works: legs
needs: barbell

[station Shoulder press]
works: shoulders
movements: overhead
needs: 2 x dumbbell
alternatives: Lateral raise

[station Plank]
works: core
needs: mat

[exercise Lateral raise]
works: shoulders
needs: 2 x dumbbell

[client Ann]
avoid: overhead
Back squat: 42.5
Lateral raise: 6

[client Ben]
Back squat: 50
Shoulder press: 6
```

Then build the program, and give it the file:

```
stet build
tmp/main examples/small.txt
```

It prints the stations, notes on anyone who gets less than you asked for, the set-up, the changes
between rounds and a card for each client:

```
Friday: 2 clients, 3 stations, 2 laps

STATIONS
  Station  Exercise        Works      Starts here
  1        Back squat      legs       Ann
  2        Shoulder press  shoulders  Ben
  3        Plank           core       -

NOTES
  Ann, round 2: Lateral raise in place of Shoulder press (avoids overhead)

SET-UP
  Station 1: 20 kg barbell with 10 on each side
  Station 2: 2 x 6 kg dumbbell
  Station 3: mat

CHANGES
  Before round 2: nothing
  Before round 3:
    Put 5 on each side of 20 kg barbell at station 1
  Before the next lap:
    Take 5 off each side of 20 kg barbell at station 1

CARD FOR Ann
  Round  Station  Exercise       Load              Equipment
  1      1        Back squat     40 kg (set 42.5)  20 kg barbell with 10 on each side
  2      2        Lateral raise  6 kg each         2 x 6 kg dumbbell
  3      3        Plank          -                 mat
  Go around 2 times.

CARD FOR Ben
  Round  Station  Exercise        Load       Equipment
  1      2        Shoulder press  6 kg each  2 x 6 kg dumbbell
  2      3        Plank           -          mat
  3      1        Back squat      50 kg      20 kg barbell with 10 + 5 on each side
  Go around 2 times.
```

These plates can't make Ann's 42.5 kg, so she gets 40, and her card shows the set load beside it. That
needs no note, because it's within the leeway, which is 10% unless you change it.

Give `-` in place of the file to read standard input. The exit code is 0 for a plan, 1 for a mistake in the class file,
2 for a wrong argument or a file that can't be read, and 3 if the plan couldn't be written.

## The class file

Start from a copy of [small.txt](examples/small.txt) or [tuesday.txt](examples/tuesday.txt). The
sections may come in any order, case doesn't matter, and `#` begins a comment. A line whose first `#`
comes straight after a digit is refused, so write `95 lb` for `95#`, and put a space before a comment.

| Section | Line | Meaning |
|-|-|-|
| `[class TITLE]` | `muscles: legs, core` | Every muscle group that you name below. |
| | `movements: overhead, jumping` | Every movement that you name below. |
| | `laps: 3` | How many times the clients go around. The default is 1. |
| | `unit: lb` | The unit of every weight. The default is kg. |
| | `leeway: 5%` | How much lighter a load may be just to save a change. The default is 10%. |
| | `finisher: Burpees, Push-up` | One last round for everyone: the exercise that you want, and then any stand-ins, best first. |
| `[equipment]` | `plates: 4 x 10, 2 x 2.5` | Plain plates. Counts are of single pieces, and not of pairs. |
| | `bumper plates: 2 x 20, 2 x 10` | Another kind, under any name that ends in "plate" or "plates". It's separate stock, and is refused unless a bar takes it or an exercise needs it. |
| | `barbell: 1 x 20, takes plates, takes bumper plates` | A bar or a dumbbell handle, what it weighs empty, and each kind that goes on it. `takes plates` is only the plain kind. |
| | `handle: 2 x 2, takes plates, 3 a side, none over 5` | A bar may also give the most plates that each side holds, and the heaviest that it takes. Both hold for every bar on the line. |
| | `kettlebell: 1 x 12, 2 x 16` | Anything with a fixed weight. |
| | `bench: 1` | Anything else, even a `vibration plate`. |
| `[station NAME]` | `works: legs, glutes` | Its muscle groups, the main one first. |
| | `movements: squat` | What it involves that a client might avoid. |
| | `needs: 2 x dumbbell, bench` | Equipment for one client. Without a count it's one piece. A name that ends in "s" but not "ss" must have a count, as in `2 x dumbbells` or `1 x rings`. `plate` is a plain plate held by hand, and `bumper plate` is one of that kind. |
| | `alternatives: Lunge, Wall sit` | Best first. Without this line, each `[exercise]` that works its main muscle. |
| `[exercise NAME]` | `works`, `movements`, `needs` | An exercise that's only used as an alternative or a finisher. |
| `[client NAME]` | `avoid: overhead, Plank` | Movements and exercises that they must not be given. |
| | `Back squat: 42.5` | Their load, with the bar. For a pair of weights, it's the load of each. |

A misspelled muscle, movement or exercise is refused, with its line. A client is only given a
weighted exercise if you've set their load for it, so set loads for the alternatives too.

Nothing is converted between units. So an `[equipment]` line that gives weights is refused if its name
has a word for the other unit: kg, kilo or kilogram, or lb or pound, with or without an "s". A word is
a whole run of letters, so `kettlebell (LBS)` has one and `compound bar` doesn't. A line with only a
count, such as `10 lb vest: 1`, may have any name.

## Sharing out rests

The plan has as few rests as the search can find, and then clients take turns at them. Nobody rests in
a round if they could work there were a client with at least two fewer rests a lap to rest in their
place, at any station. That comes before avoiding alternatives, light loads and changes. Every rest in
a card's table counts, even one for something that the client avoids, but the finisher doesn't.

## Ending with a finisher

With `finisher: Burpees, Push-up` in `[class]`, everyone does one more round where they stand, once,
straight after the final lap. Each name is a station or an `[exercise]`, and the line is refused if
any of them needs equipment, even a mat. The heading then ends with `then Burpees`, and each card
with a line such as `Finish with Burpees.` or `Finish with a rest.`

Each client gets the first on the line that they don't avoid, and that works none of the muscles of
their own last round. Anyone who doesn't get your first choice has a note:

```
Ann, finisher: Push-up in place of Burpees (avoids jumping)
Ben, finisher: Push-up in place of Burpees (it would work legs twice in a row)
```

The line changes nothing else, so the circuit isn't rearranged to suit it. List a stand-in that works
other muscles, or whoever ends on a leg station will rest. A new `[exercise]` can change the circuit,
since it's also an alternative at any station for its muscles that has no `alternatives` line.

## How bars are loaded

Plates sit heaviest first, and equal weights in the order of their `[equipment]` lines. The set-up,
cards and "Put" lines list them from the inside out, as in `20 bumper + 2.5`. "Take" lines list them
as they come off. So going from 20 + 10 + 2.5 to 20 + 5 + 2.5 is:

```
Take 2.5 + 10 off each side of 20 kg barbell at station 1
Put 5 + 2.5 on each side of 20 kg barbell at station 1
```

That counts as four pairs of plates to move. A load is rounded down to what fits the bar.

No load is below the leeway if that client and one other in the round could both be within it, at the
same exercises, from what the rest leave them. And if a bar is never changed, plates that never leave
the pile go on it at set-up, heaviest first, wherever they fit and take none of its users over their
load. A pair of handles gets them only if there are enough for both.

## Limits

- Other hints of a unit, such as `metric plates`, aren't noticed. Their weights are taken to be in the
  class's unit.
- `2 XL bands` is read as `2 x L bands`, so it gives L bands if you own those too. Write `2 x XL bands`.
- Most classes are planned in a few seconds, but a class of mostly barbells with three kinds of plates
  can take a minute, and a very large one longer. Nothing is printed meanwhile.
- Plates under a name that doesn't end in "plate" or "plates", such as `bumpers`, are taken for fixed
  weights, and stay off the bars. There's no warning, unless a bar `takes` them.
- A bar whose line has no `takes` stays empty, and the note only says "no weight is nearer".
- Two weights that differ by less than a 2,000th of a load may be taken for the same, so with odd
  plates a load can be some tens of grams under the heaviest that fits.
- A client's choices don't include every way to load a bar, so even in a small class a load can be
  lighter than it need be.
- To bring a light load within the leeway, the program tries at most 200,000 ways to split the plates
  between two bars. That's always enough for 10 pairs of plates, and in trials it only ran out with
  hundreds of plates of odd weights, and no leeway. It may also miss a way that needs three or more
  clients to change their plates at once.
- A client may rest where sharing a station would have let them work.
- Sharing out rests ignores the finisher, so a client who gains the last round may lose their first
  choice of finisher.

## How sure it is

### Proved, for any class
- No round uses more of any device, or of any kind and weight of plate, than you own. That counts both
  sides of every bar, plates left on idle bars and pieces waiting at a station.
- Each client's finisher is the first on the line that they don't avoid, and that shares no muscle
  with their last round. They rest only if there's none.

A bar's two sides are always equal, because a plan holds only one list of plates for both.

### Proved in part
These are proved of one step of the planning, and not of the later steps that adjust the plan. That
the finished plan still keeps them is checked on every run.
- The choices that are listed for a client have no movement or exercise that they avoid, and no more
  than their load, counting the bar.
- In those choices, no bar has a kind of plate that it doesn't take, one that's too heavy for it, or
  more than it holds.
- The step that picks from those choices never has a client work a muscle group in consecutive rounds.

The proofs don't cover reading the class file or printing the plan, and don't rule out a crash. Nor do
they say that the plan is a good one, since laps of nothing but rests would meet them.

### Checked on every run
If the finished plan ever broke one of these rules, the program would stop and print no plan.
- No round has more out than you own, and a bar's plates always fit it and sit in order.
- No client has an excluded movement or more than their load, or works a muscle group twice in a row,
  even across two laps or in the finisher.
- Each client visits every station, and has just what their exercise needs. Their finisher is on the
  line, and needs nothing.
- The changes can be made in the order given, with only what you own, and with plates only moving at
  the outside end. They leave the equipment as the next round needs it.

### Only tested
- Reading the class file is tested on examples, and so are saving changes and getting the same plan
  from the same file.
- For random classes, tests follow the printed set-up, changes and cards, and check the rules again
  from that text alone. They also work out each note and its reason, and check that a `finisher` line
  changes nothing else.
- On such printed plans, tests look for a rest that should have been shared out, a light load that two
  clients could have avoided, and a load that could be heavier with what never leaves the pile. A rare
  class does have the last of these, where the program would lay out the heavier load with more changes.
- Tests show that the checks above catch broken plans, that random classes pass them, and that the
  search counts just the pairs of plates that the changes list.
- That the plan is a good one is tested against trying every plan of tiny classes, and on classes that
  own just enough for one perfect plan.

### How often the search misses
The search is a heuristic, and may miss the best plan. Listing the sections in another order gives it
another try, which may give another plan.

Call a plan perfect if every load is within the leeway, and its only notes are for what clients avoid.
[slow/misses.stet](slow/misses.stet) tries every plan of classes that are based on
[saturday.txt](examples/saturday.txt), and counts the perfect ones that the search misses.

| Classes | Tried | Have a perfect plan | Missed |
|-|-|-|-|
| Saturday, with its sections shuffled | 200 | 200 | 0 |
| Its stations and equipment, with six to eight similar clients | 1,000 | 535 | 3, which is under 1% |
| Such classes with three kinds of plates and small handles | 200 | 120 | 0 |

Larger classes haven't been measured against every plan, and may be missed more often.

## Finding your way in the code

[src/class_file.stet](src/class_file.stet) reads a class, [src/planner.stet](src/planner.stet) plans
it, and [src/report.stet](src/report.stet) prints the plan. Begin with the planner. It runs the search,
then the repairs in src/repairs/, whose order it explains, and last the checks in src/plan.stet. Tests
sit beside their modules, and src/testing/ has the random classes and slow models that they share.
[NOTES.md](NOTES.md) has the rules that every change has to keep.
