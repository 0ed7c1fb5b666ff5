# Notes

## Open questions about the spec
1. **Is 5,000 low enough for a plan with many seasons?** Here any capacity up to that is worked on.
   At 5,000, four seasons of ten inflows take 800 MB, but twelve of thirty take over 2.5 GB, which
   may be too much for a small laptop. The alternative is a limit that counts the seasons too.

## Rules that must always hold
1. No water appears or vanishes. What a season starts with and receives is what it gives to the
   fields, the turbine and the spillway, and what it leaves.
2. The turbine gets nothing until the fields have all of their water.
3. The odds are exact. Nothing is rounded until it's printed.
4. A table that breaks the shortage limit is never recommended, whatever level we start from.
5. If any table keeps the limit, we're told the one of those that gives the turbine the most.
6. If the long-run pattern depends on the starting level, the report says so.
7. A plan with a mistake in it is refused, and nothing is guessed in its place.
8. Every word of a plan outside a comment is either used or refused. None is dropped in silence.
9. A capacity above 5,000 is refused before any work begins, whatever the seasons and tables.

## Other rules
- A shortage is a season in which the water runs out before irrigation and the table's release have
  both been met. The limit doesn't apply to ending empty, so a table that always ends empty can be
  recommended, if it never asks for more than there is.
- The plan gives the shortage limit, and each season has to keep it by itself. So twelve seasons at
  10% keep a limit of 10%, even if 72% of years have a shortage.
- A table is better if it puts more water through the turbine in an average year. The height of the
  water and the season's price of power aren't counted.
- Irrigation water is delivered: each season's amount leaves the reservoir without passing through
  the turbine.
- A cycle is judged by its share of the years, so a table that's certain to be short in every tenth
  year keeps a limit of 10%. The table's section mentions the cycle, but the ranking doesn't.
- The limit is printed like any other chance, so without `--exact`, 0.125% is shown as "0.13%".
- A chance that's exactly at the limit keeps it. The comparison is exact, so a season can be marked
  "over the limit" although its rounded chance looks the same as the limit.
- The tables that keep the limit are ranked by turbine water, then by worst shortage, then by spill.
  Those that break it follow, by worst shortage, then by turbine water, then by spill. A full tie
  keeps the plan's order. Each table's odds are printed in the order of the ranking.
- If a table has several patterns, each of its figures in the ranking is the worst of any pattern,
  so they may come from different ones. Every level from empty to full counts as a possible start.
- Printed numbers are rounded to two places, with halves up. "0%" means impossible and "100%" means
  certain; what would only round to those is "<0.01%" or ">99.99%".
- Every season needs an `irrigation` line, even if it's 0. A limit needs its `%` or its `/`.
- No two seasons, or two tables, may have names that differ only in case, in the kind or width of
  their spaces, or in invisible characters, and no name may be wholly invisible. Letters of two
  scripts count as different even if they look alike.
- A name may be in any script. Numbers use the digits 0 to 9, with no commas.
- Spaces and tabs separate words, but a no-break space doesn't, so a `#` beside one isn't a word by
  itself.
- Lines end in LF or CR LF. Any other line break in the middle of a line, such as a bare CR, is
  refused, even in a comment.
- A capacity of 0 is allowed, for a plant with no storage.
- Any amount but the capacity can be at most 10^18, and the levels times the seasons at most 2^30.
  Both come from the machine, which would run out of memory well before the second. Many seasons or
  tables bring no warning.
