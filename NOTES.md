# Notes

## Open questions about the spec
None.

## Rules that must always hold
1. No round uses more of any device, or of any kind and weight of plate, than I own, counting plates
   left on idle bars.
2. Every bar is loaded equally on both sides, in kind as well as weight.
3. No client is given a movement that they have to avoid, even as a finisher.
4. No client is given more than the load that I set for them.
5. No client works the same muscle group in two consecutive rounds. The rule is for each client, and
   the last round of one lap and the first of the next count as consecutive. So do the last round of
   the final lap and the finisher.
6. Every client visits every station once a lap, and finds there what their exercise needs.
7. If I follow the printed set-up and changes, the equipment is what the cards say it is.
8. A plural with no count is never taken for one piece. In a `needs` line, a name with no count that
   ends in "s" but not in "ss" is refused, in any capitals and however `[equipment]` spells it.
9. The same class file always gets the same plan.
10. No bar ever has a plate that doesn't fit it, or more plates than its sleeve holds, even while it's
    idle or being changed. A plate fits if the bar's line `takes` its kind, and it isn't above the
    line's `none over`.
11. Every change can be done as written: plates only come off and go on at the outside end.
12. Adding a `finisher` line leaves the stations, the set-up, the changes and every card's table just
    as they were.
13. In a class with a finisher, every card says how that client finishes, and anyone who doesn't get
    my first choice has a note.
14. An `[equipment]` line that gives weights is refused if its name has a word for the other unit.
15. A line whose first `#` comes straight after a digit is refused, in either unit.
16. Nobody rests in a round if they could work there were another client, with at least two fewer rests
    a lap, to rest in their place, with all other turns as they are. Every rest in a card's table
    counts, whatever its reason, and the finisher doesn't.
17. Sharing out rests never adds a rest to the cards' tables, or bends another rule.
18. No load is below the leeway when that client and one other in the round could both be within it, at
    the same exercises, from what the rest leave them. README.md gives the bounds on that.
19. If a bar is never changed, plates that never leave the pile go on it at set-up, wherever they fit
    and take none of its users over their load. A pair of handles still matches.

## Other rules that a user would notice
- A client who can be given neither a station's exercise nor an alternative rests for that round, and
  the plan says why. No rule is ever bent.
- A load may be lighter within the leeway to save a change of plates, and below it only when the
  equipment is short.
- Plates sit heaviest first from the inside out, and equal weights in the order of their `[equipment]`
  lines. "Take" lines list them outermost first, and everything else from the inside out.
- Every pair of plates that moves counts as a change, even one that only comes off to reach another.
- A load is rounded down to what fits the bar and can be made. The card shows the set load beside it.
- Avoiding rests comes first, then sharing them out, then avoiding alternatives and loads below the
  leeway, and then saving changes. A plan with less of those compromises is chosen however many more
  changes it has.
- An alternative is preferred to a load that's more than 30% short and outside the leeway, unless its
  own load is that short too. It isn't preferred to a nearer one. Any load, however light, is
  preferred to a rest.
- A load within the leeway is made heavier wherever that adds nothing to the changes.
- A bar that's only carried counts as never changed. Bars that a client holds together get plates from
  the pile all at once or not at all, so none does if one of them is changed.
- A load below the leeway is the heaviest that fits from what the other clients leave. If nothing
  heavier would ever fit, its note says "no weight is nearer".
- A plan with rests is still a plan, and exits with 0. Its notes say REST in capitals.
- Clients share a station only when they outnumber the stations. They're then spread evenly, and
  each has their own equipment.
- Every lap is the same, so the cards and changes cover one lap, and the way back to its first round.
- A spare bar may be loaded before the class to save changes. Equipment stays at its station until
  it's needed elsewhere.
- An `[equipment]` line that gives weights is a kind of plate if its name ends in "plate" or "plates",
  in any capitals. With only a count, it's a device. Each kind is separate stock.
- A named kind that no bar takes and no exercise needs is refused, and so is a `takes` that names no
  listed kind. `takes plates` is always allowed.
- Two kinds that would print alike on a bar, such as `micro plates` and `microplates`, are refused as
  listed twice.
- `a side` and `none over` may each come once on a line, and only on one with a `takes`.
- An exercise has at most one kind of weighted equipment, and a pair of weights always matches, down
  to the kinds of its plates.
- A class of one station can't have a second lap, since that would repeat its muscles.
- Each client gets the first exercise on the `finisher` line that they don't avoid, and that shares no
  muscle with what their own card has in the last round. After a rest, any muscle will do. With no
  such exercise they rest.
- A finisher's note gives the reason against the first name. If the client avoids it and has also just
  worked its muscle, the note says what they avoid.
- A `finisher` line is refused if any name on it needs equipment, even a mat, or isn't a station or an
  exercise. A name that's repeated is harmless, and a line with no names is the same as none.
- A line of the class file ends at any of Unicode's line breaks, such as a lone CR or U+2028.
- Weights have up to three decimal places and are at most 10,000. Counts and laps are at most 10,000.
- Listing a class file's sections in another order may give another plan.
- Most classes of 8 stations and 8 clients are planned in a few seconds, but a class of mostly barbells
  with three kinds of plates can take a minute.
