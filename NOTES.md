# Notes

## Open questions about the spec
None.

## Rules that must always hold
1. No water appears or vanishes. What a season starts with and receives is what it gives to the
   fields, the turbine and the spillway, and what it leaves.
2. The turbine gets nothing until the fields have all of their water.
3. The odds are exact. Nothing is rounded until it's printed.
4. A table that breaks the shortage limit is never recommended, whatever level we start from.
5. If any table keeps the limit, the ranking begins with the one of those that earns the most or,
   without prices, that gives the turbine the most. That one is recommended, unless the table in use
   keeps the limit too, and the gain over it is no more than the margin. Then we stay with it.
6. If the long-run pattern depends on the starting level, the report says so.
7. A plan with a mistake in it is refused, and nothing is guessed in its place.
8. Every word of a plan outside a comment is either used or refused. None is dropped in silence.
9. A capacity above 5,000 is refused before any work begins, whatever the seasons and tables.
10. A table that leaves the village short more often than the limit allows, in any season and from
    any starting level, is never recommended, whatever it earns.
11. Needs and prices move no water. They change no level's chance, nor Fields short, Empty, Spill,
    Turbine or Spilled.
12. The gain is compared with the margin exactly, before any rounding.
13. `in use` and `margin` change no odds and nothing in the ranking. They add one line to the
    report's opening, and can change its last line.
14. The report shows exactly how many years it counted in each season.
15. Every slow start is reported, and no other, judged before any rounding.
16. Slow starts change no odds, no place in the ranking and no recommendation.

## Other rules
- A shortage is a season in which the water runs out before irrigation and the table's release have
  both been met, or the turbine gets less than the village's need. A season that's short in several
  ways counts once. The limit doesn't apply to ending empty, so a table that always ends empty can
  be recommended, if it never asks for more than there is.
- A need doesn't raise the release, so a table that asks for less leaves the village short even when
  the reservoir is full. A need of 0 is always met, even when the fields are short.
- The village's chance of being short is a long-run one, like the others. The first years after a
  low start aren't held to the limit, even if that start is slow.
- Income comes from the water that the turbine really gets, at each level and inflow, and not from
  the average. The units up to the need earn `price`, and the rest earn `surplus price` if the
  season has one. So with a need of 0, every unit earns the surplus price.
- The plan gives the shortage limit, and each season has to keep it by itself. So twelve seasons at
  10% keep a limit of 10%, even if 72% of years have a shortage.
- A table is better if it earns more in an average year or, without prices, if it puts more water
  through the turbine. The height of the water isn't counted.
- Irrigation water is delivered: each season's amount leaves the reservoir without passing through
  the turbine.
- A cycle is judged by its share of the years, so a table that's certain to be short in every tenth
  year keeps a limit of 10%. The table's section mentions the cycle, but the ranking doesn't.
- The limit is printed like any other chance, so without `--exact`, 0.125% is shown as "0.13%".
- A chance that's exactly at the limit keeps it. The comparison is exact, so a season can be marked
  "over the limit" although its rounded chance looks the same as the limit.
- The tables that keep the limit are ranked by turbine water, then by worst shortage, then by spill.
  Those that break it follow, by worst shortage, then by turbine water, then by spill. A full tie
  keeps the plan's order. Each table's odds are printed in the order of the ranking.
- With prices, even if they're all 0, yearly income takes the place of turbine water in both of
  those orders, and turbine water settles no tie.
- If a table has several patterns, each of its figures in the ranking is the worst of any pattern,
  so they may come from different ones. Every level from empty to full counts as a possible start.
- A table with slow starts and several patterns lists them once, under the warning about the
  patterns. Its note in the ranking is "depends on the starting level (worst shown), and slow to
  settle". The last line doesn't mention either.
- The gain and the margin are worked out from the ranking's figures, so each table with several
  patterns counts at its worst, whichever pattern the reservoir is in today.
- Only income or, without prices, turbine water counts as a gain. Fewer shortages or less spill
  never make a change worth it, so long as the table in use keeps the limit.
- If the table in use breaks the limit, the last line is still "Recommended: FIRST (in place of IN
  USE)". It doesn't give the reason, which the ranking shows as "broken".
- A change is always to the ranking's first table, even if another is also beyond the margin.
- Neither `in use` nor `margin` ends the season or table that it stands in. A `margin` with no
  `in use` is reported at its own line.
- A number in the limit or the margin can have at most 5,000 digits.
- A count of years is printed with no comma, even from 1000 up.
- Printed numbers are rounded to two places, with halves up. "0%" means impossible and "100%" means
  certain; what would only round to those is "<0.01%" or ">99.99%".
- Every season needs an `irrigation` line, even if it's 0. A limit needs its `%` or its `/`.
- If only some seasons have a `need`, or a `price`, the message gives the line of the first season
  that has none. A `surplus price` without both beside it is reported at its own line.
- A price has a digit on each side of its point, and no third place, so `.5`, `5.` and `4.800` are
  refused.
- No name may be wholly invisible. An invisible character between the two parts of ो or ौ doesn't
  keep them apart. A name is printed as it was typed on its `season` or `table` line.
- A name may be in any script. Numbers use the digits 0 to 9, with no commas.
- Spaces and tabs separate words, but a no-break space or a blank Braille cell doesn't, so a `#`
  beside one isn't a word by itself.
- Lines end in LF or CR LF. Any other line break in the middle of a line, such as a bare CR, is
  refused, even in a comment.
- A capacity of 0 is allowed, for a plant with no storage. The largest is 5,000, however many
  seasons there are.
- Any amount of water but the capacity can be at most 10^18, and the levels times the seasons at
  most 2^30. Both come from the machine, which would run out of memory well before the second.
- The warning about size doesn't count the tables or the years of inflows, so many of those bring
  none.
