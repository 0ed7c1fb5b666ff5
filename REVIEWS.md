# Reviews

## 2027-01-07, at 0ebfd73: no bug found

### What was tried
- 4,000 random plans, rounded and with `--exact`, against a separate calculation in exact fractions.
  Every row, pattern, level chance, ranking and last line agreed. They had cycles, several patterns,
  ties, needs, prices, limits that were met exactly, and margins at the gain or 10^-40 to either
  side.
- About 130 odd plans: malformed numbers, misplaced or repeated `in use` and `margin` lines, names
  that resemble keywords, Devanagari and other scripts, line endings, and a plan given twice.
- The example plans cut short at every byte, links, a slow writer, a slow reader, a full disk,
  closed streams, and the report piped back in.
- Large plans. With 12 seasons of 30 years, a table took 18 s at capacity 1,000 and 158 s at 2,000,
  on a shared machine, which is near what README.md says. At 5,000, a random walk and a table with
  thousands of patterns each took about two minutes, as the warning leads one to expect. 4,000 small
  tables took 3 s. A plan with scattered inflows wasn't run at 5,000.

### For the owner to decide
None of these is counted as a bug, since README.md or NOTES.md allows it or an owner could have
wanted it. But each could mislead a committee. They're worst first, and `;` stands for a new line.

1. **A table can be recommended for a long run that never comes.** NOTES.md says that "the first
   years after a low start" aren't judged, but those years can be billions.

       capacity 20; shortage limit 5%
       season Year; inflows 4 4 4 4 4 4 4 4 4 9; irrigation 0
       table Trap; levels 0-19 release 7; levels 20 release 4
       table Safe; levels 0-20 release 3

   Trap is recommended over Safe, with a shortage of 0%, and "From any level, years come to start at
   level 20". But from half full, it's short in 86 of the first 100 years on average, and takes about
   10 billion years to fill. Should the report warn when a pattern is that slow to reach?

2. **A lone `#` among the inflows drops the years after it.**

       capacity 0; shortage limit 10%
       season Year; inflows 2 2 # 0 0; irrigation 0
       table T; levels 0 release 2

   T is recommended, at 0%. With all four years it's short 50% of the time. README.md warns of this,
   but the report gives no sign. Should it say how many years each season has?

3. **A plan that's cut short can get a report on a table that nobody wrote.** One release stands for
   every season, so the first 616 bytes of examples/village.plan, which end in
   `levels 10-20  release 1`, are a valid plan. It exits with 0, gives Balanced 4.00 units a year
   and not 26.37, and recommends Cautious. Should a table that mixes rows of one release with rows
   of several bring a warning?

4. **A meeting can be called for a table that gives less than today's.** The table in use counts at
   its worst pattern, even one that the reservoir isn't in and can't reach.

       capacity 2; shortage limit 0%; in use Old; margin 3%
       season Year; inflows 10; irrigation 0
       table Old; levels 0-1 release 10; levels 2 release 5
       table New; levels 0-2 release 6

   It ends with "Recommended: New (in place of Old)". At level 0 or 1, Old gives 10 a year for good,
   and New gives 6. Old's row does say that it depends on the starting level. Should the last line?

5. **The last line doesn't say when the reason for a change is a broken limit.** Give Old the one row
   `levels 0-2 release 11` in that plan, and the last line is the same, though New gives 6 and Old
   10. This is the open question in NOTES.md.

6. **Two Nepali names that read the same can both be accepted.** `table छोटो` and `table छाेटाे` differ
   only in whether the vowel sign ो was typed as one character or as ा and े. If one keeps the limit
   and the other breaks it, a reader may not be able to tell which is recommended. A name that's
   just the blank Braille cell, U+2800, is accepted too, and looks empty. Unicode counts that as a
   symbol and not as an invisible character. Should the rule on names cover these?

A cycle that's certain to be short in every tenth year does keep a limit of 10%, with no mark in the
ranking. The owner has already settled that.
