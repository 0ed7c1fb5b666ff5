# Notes

## Open questions about the spec
None.

## Rules that must always hold
1. No water appears or vanishes. What a season starts with and receives is what it gives to the
   fields, the turbine and the spillway, and what it leaves.
2. The turbine gets nothing until the fields have all of their water.
3. Every figure is exact, and nothing is rounded until it's printed. So a chance is compared with
   the limit or with one half, and a gain with the margin, before any rounding.
4. A table that breaks the shortage limit, in any season and from any starting level, is never
   recommended, whatever it earns. Leaving the village short counts against that limit.
5. If any table keeps the limit, the ranking begins with the one of those that earns the most or,
   without prices, that gives the turbine the most. That one is recommended, unless the table in use
   keeps the limit too, and the gain over it is no more than the margin. Then we stay with it.
6. If the long-run pattern depends on the starting level, the report says so.
7. Every slow start is reported, and no other.
8. The report shows exactly how many years it counted in each season.
9. A plan with a mistake in it is refused. Nothing is guessed, and no word outside a comment is
   dropped in silence.
10. A capacity above 5,000 is refused before any work begins, whatever the seasons and tables.
11. Needs, prices, the table in use and slow starts each change only these things:
    - Of a season's figures, needs change Shortage, Village short and Income, and prices change
      Income. They move no water, so they change no level's chance.
    - `in use` and `margin` add one line to the report's opening, and can change its last line.
    - Slow starts add a line to their table's section, and a note to its row in the ranking.

## Other rules
### Shortages and the limit
- A season that's short in several ways counts once.
- Ending empty isn't a shortage, so a table that always ends empty can be recommended.
- A need of 0 is always met, even when the fields are short.
- A chance that's exactly at the limit keeps it. One that only rounds to it is "over the limit".
- A cycle is judged by its share of the years, so a table that's certain to be short in every tenth
  year keeps a limit of 10%. The ranking doesn't mention the cycle.

### The order of the ranking
- A table's *benefit* is its yearly income if the plan has prices, even if they're all 0, and
  otherwise its yearly turbine water. The height of the water isn't counted.
- The tables that keep the limit come first, by most benefit, then least worst shortage, then least
  spill. Those that break it follow, by least worst shortage, then most benefit, then least spill.
  A full tie keeps the plan's order.
- If a table has several patterns, each of its figures is the worst of any, so they may come from
  different ones. Every level from empty to full counts as a possible start.

### The report
- The tables' sections are in the order of the ranking.
- Numbers are rounded to two places, with halves up, and that includes the limit and the margin.
  "0%" means impossible and "100%" certain. What would only round to those is "<0.01%" or ">99.99%".
- A count of years has no comma, even from 1000 up.
- A name is printed as it was typed on its `season` or `table` line.
- A table with slow starts and several patterns lists those starts once, under the warning about the
  patterns. Its note in the ranking is "depends on the starting level (worst shown), and slow to
  settle".
- The last line mentions neither of those. Nor does it say so if the table in use is being left
  because it breaks the limit.

### Reading a plan
- Lines end in LF or CR LF. Any other line break in the middle of a line, such as a bare CR, is
  refused, even in a comment.
- Spaces and tabs separate words, but a no-break space or a blank Braille cell doesn't, so a `#`
  beside one isn't a word by itself.
- Neither `in use` nor `margin` ends the season or table that it stands in.
- Every season needs an `irrigation` line, even if it's 0.
- A name may be in any script. An invisible character between the two parts of ो or ौ doesn't keep
  them apart.
- Numbers use the digits 0 to 9, with no commas.
- A limit or a margin needs its `%` or its `/`, and each number in it can have at most 5,000 digits.
- A price has a digit on each side of its point, and no third place, so `.5`, `5.` and `4.800` are
  refused.
- If only some seasons have a `need`, or a `price`, the message gives the line of the first season
  that has none. A `surplus price` without both, or a `margin` without `in use`, is reported at its
  own line.

### Sizes
- A capacity of 0 is allowed, for a plant with no storage.
- Any amount of water but the capacity can be at most 10^18, and the levels times the seasons at
  most 2^30. Both come from the machine, which would run out of memory well before the second.
