# Notes

## Open questions about the spec
None.

## Rules that must always hold
1. No round uses more of any device, or of any kind and weight of plate, than I own, counting plates
   left on idle bars.
2. Every bar is loaded equally on both sides, in kind as well as weight.
3. No bar ever has a plate that doesn't fit it, or more plates than its sleeve holds, even while it's
   idle or being changed. A plate fits if the bar's line `takes` its kind, and it isn't above the
   line's `none over`.
4. No client is given a movement that they have to avoid, even as a finisher.
5. No client is given more than the load that I set for them.
6. No client works the same muscle group in two consecutive rounds. The last round of one lap and the
   first of the next count as consecutive. So do the last round of the final lap and the finisher.
7. Every client visits every station once a lap, and finds there what their exercise needs.
8. I can follow the printed set-up and changes as written, with plates only coming off and going on at
   the outside end, and the equipment is then what the cards say it is.
9. Nobody rests in a round if they could work there were another client, with at least two fewer rests
   a lap, to rest in their place, with all other turns as they are. Every rest in a card's table
   counts, whatever its reason, and the finisher doesn't. Sharing out rests in this way never adds one
   to the cards' tables, or bends another rule.
10. No load is below the leeway when that client and one other in the round could both be within it, at
    the same exercises, from what the rest leave them. README.md gives the bounds on that.
11. If a bar is never changed, plates that never leave the pile go on it at set-up, wherever they fit
    and take none of its users over their load. A pair of handles still matches.
12. In a class with a finisher, every card says how that client finishes, and anyone who doesn't get
    my first choice has a note. The stations, the set-up, the changes and the cards' tables don't
    depend on the `finisher` line.
13. A plural with no count is never taken for one piece. In a `needs` line, a name with no count that
    ends in "s" but not in "ss" is refused, in any capitals and however `[equipment]` spells it.
14. An `[equipment]` line that gives weights is refused if its name has a word for the other unit.
15. A line whose first `#` comes straight after a digit is refused, in either unit.
16. The same class file always gets the same plan.

## Other rules that a user would notice

Rests, alternatives and loads:
- Avoiding rests comes first, then sharing them out, then avoiding alternatives and loads below the
  leeway, and then saving changes. A plan with less of those compromises is chosen however many more
  changes it has.
- A client rests if they can be given neither a station's exercise nor an alternative, at any load,
  however light. The plan still exits with 0, and its note says REST in capitals, and why.
- A load may be lighter within the leeway to save a change, and is made heavier wherever that adds
  nothing to the changes. It's below the leeway only when the equipment is short, and is then the
  heaviest that fits from what the other clients leave. If nothing heavier would ever fit, its note
  says "no weight is nearer".
- An alternative is preferred to a load that's more than 30% short and outside the leeway, unless its
  own load is that short too. It isn't preferred to a nearer one.

Stations and equipment:
- Clients share a station only when they outnumber the stations. They're then spread evenly, and
  each has their own equipment.
- Every lap is the same, so the cards and changes cover one lap, and the way back to its first round.
- A spare bar may be loaded before the class to save changes. Equipment stays at its station until
  it's needed elsewhere.
- A bar that's only carried counts as never changed. Bars that a client holds together get plates from
  the pile all at once or not at all, so none does if one of them is changed.
- An exercise has at most one kind of weighted equipment, and a pair of weights always matches, down
  to the kinds of its plates.

The finisher:
- It follows what a client's own card has in the last round, so after a rest, any muscle will do.
- Its note gives the reason against the first name. If the client avoids it and has also just worked
  its muscle, the note says what they avoid.
- A name that's repeated on the line is harmless, and a line with no names is the same as none.

The class file:
- A `takes` that names no listed kind is refused, except for `takes plates`.
- Two kinds that would print alike on a bar, such as `micro plates` and `microplates`, are refused as
  listed twice.
- `a side` and `none over` may each come once on a line, and only on one with a `takes`.
- A class of one station can't have a second lap, since that would repeat its muscles.
- A line ends at any of Unicode's line breaks, such as a lone CR or U+2028.
- Weights have up to three decimal places and are at most 10,000. Counts and laps are at most 10,000.
