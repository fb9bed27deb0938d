# circuit

Arranges the stations and starting positions of a small circuit class, so that clients never need
the same weights at once. From your exercises, equipment and clients, it orders the stations, picks
alternatives and staggers the clients so that plates rarely need changing.

    stet build
    tmp/main examples/small.txt

It prints the stations, notes on anyone who gets less than you asked for, the set-up, the changes
between rounds and a card for each client. This is part of [that plan](examples/small.plan.txt):

```
SET-UP
  Station 1: 20 kg barbell with 10 on each side
  Station 2: 2 x 6 kg dumbbell
  Station 3: mat

CHANGES
  Before round 2: nothing
  Before round 3:
    Put 5 on each side of 20 kg barbell at station 1
  Before the next lap:
    Take 5 off each side of 20 kg barbell at station 1

CARD FOR Ann
  Round  Station  Exercise       Load              Equipment
  1      1        Back squat     40 kg (set 42.5)  20 kg barbell with 10 on each side
  2      2        Lateral raise  6 kg each         2 x 6 kg dumbbell
  3      3        Plank          -                 mat
  Go around 2 times.
```

Give `-` to read standard input. The exit code is 0 for a plan, 1 for a mistake in the class file,
2 for a wrong argument or a file that can't be read, and 3 if the plan couldn't be written.

## The class file

Start from a copy of [small.txt](examples/small.txt) or [tuesday.txt](examples/tuesday.txt). The
sections may come in any order, case doesn't matter, and `#` begins a comment. A line whose first `#`
comes straight after a digit is refused, so write `95 lb` for `95#`, and put a space before a comment.

| Section | Line | Meaning |
|-|-|-|
| `[class TITLE]` | `muscles: legs, core` | Every muscle group that you name below. |
| | `movements: overhead, jumping` | Every movement that you name below. |
| | `laps: 3` | How many times the clients go around. The default is 1. |
| | `unit: lb` | The unit of every weight. The default is kg. |
| | `leeway: 5%` | How much lighter a load may be just to save a change. The default is 10%. |
| | `finisher: Burpees, Push-up` | One last round for everyone: the exercise that you want, and then any stand-ins, best first. |
| `[equipment]` | `plates: 4 x 10, 2 x 2.5` | Plain plates. Counts are of single pieces, and not of pairs. |
| | `bumper plates: 2 x 20, 2 x 10` | Another kind, under any name that ends in "plate" or "plates". It's separate stock, and is refused unless a bar takes it or an exercise needs it. |
| | `barbell: 1 x 20, takes plates, takes bumper plates` | A bar or a dumbbell handle, what it weighs empty, and each kind that goes on it. `takes plates` is only the plain kind. |
| | `handle: 2 x 2, takes plates, 3 a side, none over 5` | A bar may also give the most plates that each side holds, and the heaviest that it takes. Both hold for every bar on the line. |
| | `kettlebell: 1 x 12, 2 x 16` | Anything with a fixed weight. |
| | `bench: 1` | Anything else, even a `vibration plate`. |
| `[station NAME]` | `works: legs, glutes` | Its muscle groups, the main one first. |
| | `movements: squat` | What it involves that a client might avoid. |
| | `needs: 2 x dumbbell, bench` | Equipment for one client. Without a count it's one piece. A name that ends in "s" but not "ss" must have a count, as in `2 x dumbbells` or `1 x rings`. `plate` is a plain plate held by hand, and `bumper plate` is one of that kind. |
| | `alternatives: Lunge, Wall sit` | Best first. Without this line, each `[exercise]` that works its main muscle. |
| `[exercise NAME]` | `works`, `movements`, `needs` | An exercise that's only used as an alternative or a finisher. |
| `[client NAME]` | `avoid: overhead, Plank` | Movements and exercises that they must not be given. |
| | `Back squat: 42.5` | Their load, with the bar. For a pair of weights, it's the load of each. |

A misspelled muscle, movement or exercise is refused, with its line. A client is only given a
weighted exercise if you've set their load for it, so set loads for the alternatives too.

Nothing is converted between units. So an `[equipment]` line that gives weights is refused if its name
has a word for the other unit: kg, kilo or kilogram, or lb or pound, with or without an "s". A word is
a whole run of letters, so `kettlebell (LBS)` has one and `compound bar` doesn't. A line with only a
count, such as `10 lb vest: 1`, may have any name.

## Sharing out rests

The plan has as few rests as the search can find, and then clients take turns at them. Nobody rests in
a round if they could work there were a client with at least two fewer rests a lap to rest in their
place, at any station. That comes before avoiding alternatives, light loads and changes. Every rest in
a card's table counts, even one for something that the client avoids, but the finisher doesn't.

## Ending with a finisher

With `finisher: Burpees, Push-up` in `[class]`, everyone does one more round where they stand, once,
straight after the final lap. Each name is a station or an `[exercise]`, and the line is refused if
any of them needs equipment, even a mat. The heading then ends with `then Burpees`, and each card
with a line such as `Finish with Burpees.` or `Finish with a rest.`

Each client gets the first on the line that they don't avoid, and that works none of the muscles of
their own last round. Anyone who doesn't get your first choice has a note:

```
Ann, finisher: Push-up in place of Burpees (avoids jumping)
Ben, finisher: Push-up in place of Burpees (it would work legs twice in a row)
```

The line changes nothing else, so the circuit isn't rearranged to suit it. List a stand-in that works
other muscles, or whoever ends on a leg station will rest. A new `[exercise]` can change the circuit,
since it's also an alternative at any station for its muscles that has no `alternatives` line.

## How bars are loaded

Plates sit heaviest first, and equal weights in the order of their `[equipment]` lines. The set-up,
cards and "Put" lines list them from the inside out, as in `20 bumper + 2.5`. "Take" lines list them
as they come off. So going from 20 + 10 + 2.5 to 20 + 5 + 2.5 is:

```
Take 2.5 + 10 off each side of 20 kg barbell at station 1
Put 5 + 2.5 on each side of 20 kg barbell at station 1
```

That counts as four pairs of plates to move. A load is rounded down to what fits the bar.

No load is below the leeway if that client and one other in the round could both be within it, at the
same exercises, from what the rest leave them. And if a bar is never changed, plates that never leave
the pile go on it at set-up, heaviest first, wherever they fit and take none of its users over their
load. A pair of handles gets them only if there are enough for both.

## Limits

- Other hints of a unit, such as `metric plates`, aren't noticed. Their weights are taken to be in the
  class's unit.
- `2 XL bands` is read as `2 x L bands`, so it gives L bands if you own those too. Write `2 x XL bands`.
- Most classes are planned in a few seconds, but a class of mostly barbells with three kinds of plates
  can take a minute, and a very large one longer. Nothing is printed meanwhile.
- Plates under a name that doesn't end in "plate" or "plates", such as `bumpers`, are taken for fixed
  weights, and stay off the bars. There's no warning, unless a bar `takes` them.
- Two weights that differ by less than a 2,000th of a load may be taken for the same, so with odd
  plates a load can be some tens of grams under the heaviest that fits.
- To bring a light load within the leeway, the program tries at most 200,000 ways to split the plates
  between two bars. That's always enough for 10 pairs of plates, and in trials it only ran out with
  hundreds of plates of odd weights, and no leeway. It may also miss a way that needs three or more
  clients to change their plates at once.

## How sure it is

**Proved, for any class.**
- No round uses more of any device, or of any kind and weight of plate, than you own. That counts both
  sides of every bar, plates left on idle bars and pieces waiting at a station.
- Each client's finisher is the first on the line that they don't avoid, and that shares no muscle
  with their last round. They rest only if there's none.

A bar's two sides are always equal, because a plan holds only one list of plates for both.

**Proved in part.** These are proved of one step of the planning, and not of later ones such as adding
plates to a bar that's never changed. That the finished plan still keeps them is checked on every run.
- No client gets a movement or exercise that they avoid, or more than their load, counting the bar.
  This is proved of the choices that are listed for them at each station.
- No bar gets a kind of plate that it doesn't take, one that's too heavy for it, or more than it holds.
  This is proved of the same choices.
- No client works a muscle group in consecutive rounds. This is proved of the step that picks from
  those choices.

The proofs don't cover reading the class file or printing the plan, and don't rule out a crash. Nor do
they say that the plan is a good one: laps of nothing but rests would meet them. A client's choices
don't include every way to load a bar, so even in a small class a load can be lighter than it need be.

**Checked on every run.** If the finished plan ever broke one of these rules, the program would stop
and print no plan.
- No round has more of any plate or device out than you own.
- No bar has a plate that doesn't fit it, more plates than it holds, or plates out of order, even
  while it's idle or between two steps of a change.
- No client has an excluded movement, even as a finisher, or more than their load.
- No client works a muscle group in consecutive rounds, even from one lap to the next, or from the last
  round to the finisher.
- Each client visits every station, and has just what their exercise needs. Their finisher is on the
  line, and needs nothing.
- Each change between rounds can be made in the order given, with only what you own, and with plates
  only coming off and going on at the outside end. Together they leave the equipment as the next round
  needs it.

**Only tested.**
- Reading the class file, including kinds, `takes`, `a side`, `none over` and `finisher`, and that a
  plural with no count, a kind that nothing uses and a finisher that needs equipment are refused.
- The printed text. For 400 random classes, a test follows the printed set-up, changes and cards, and
  checks the rules again from those alone, and each "(set N)". Each is tried with plain plates, and again
  with up to three kinds and drawn sleeves, as are the classes for the notes and loads below.
- That the search's plans pass the checks other than the stock's, and that the checks are right.
- The notes. For 3,000 random classes, a test works out from the cards every rest, alternative and
  light load, and its reason. It also checks that nobody rests, or has a light load, when the
  equipment that the others leave would give them more, and that a load that's much too light is a
  last resort.
- That two clients' weights are pooled to avoid a light load. For 1,800 random classes, a third of them
  mostly barbells with micro plates, a test tries every split for each light load on the cards.
- That rests are shared out. For 1,500 random classes, a test tries on the printed cards each way for a
  client with two fewer to rest instead. In 400 more, sharing them out adds no rest.
- That a `finisher` line changes nothing else, that every card says how its client finishes, and that
  anyone who doesn't get the first choice has a note with the true reason. For 500 random classes, a
  test writes the finisher by hand on the plan that has none, and compares the whole text.
- That a load is only lightened to save changes. In 2,000 random classes, no load is lighter than one
  that could be made from what never leaves the pile. In a rare class one is, because the program
  would lay out the heavier load with more changes.
- That a bar that's never changed has the plates that it could. For 1,500 random classes, a test tries
  each plate that stays in the pile on each such bar of the printed plan.
- That the plan is a good one. On tiny classes, its rests match those found by trying every plan, and
  without weights so do its alternatives, among plans that share out their rests. Classes that own just
  enough for one perfect plan get no compromise with up to 6 stations, and no rest with 8. The Saturday
  class, and some drawn like it, get no needless compromise. Saving changes is only tested on examples,
  such as that Saturday moves fewer than 82 pairs of plates. It moves 52.
- That the pairs of plates which the search counts are just those that the changes list.
- That the same class file always gets the same plan.

**How often the search misses.** It's a heuristic, and may miss the best plan. Call a plan perfect if
every load is within the leeway, and its only notes are for what clients avoid.
[slow/misses.stet](slow/misses.stet) drew 1,000 classes with the stations and equipment of
[saturday.txt](examples/saturday.txt), and six to eight clients with similar loads. Trying every plan
shows that 535 of them have a perfect one. The search missed it in 3, under 1%. With three kinds of
plates and small handles, 120 of 200 have one, and it missed none. Saturday itself got a perfect plan
in all of 200 shuffles, and in 80 others it moved from 44 to 62 pairs of plates. A class like Saturday's
takes a few seconds, but see "Limits" for one of mostly barbells. Larger classes haven't been measured
against every plan, and may be missed more often.

In an earlier trial of 480 plans for 8 stations, 8 clients and little equipment, 7 had one rest more
than the fewest found for that class. The number of changes varied more, as from 24 to 33 lines for
one such class. Listing the sections in another order gives the search another try.
