# Reviews

## 2027-01-07, at 0ebfd73: no bug found

### What was tried
- 4,000 random plans, rounded and with `--exact`, against a separate calculation in exact fractions.
  Every row, pattern, level chance, ranking and last line agreed. They had cycles, several patterns,
  ties, needs, prices, limits that were met exactly, and margins at the gain or 10^-40 to either
  side.
- About 130 odd plans: malformed numbers, misplaced or repeated `in use` and `margin` lines, names
  that resemble keywords, Devanagari and other scripts, line endings, and a plan given twice.
- The example plans cut short at every byte, links, a slow writer, a slow reader, a full disk,
  closed streams, and the report piped back in.
- Large plans. With 12 seasons of 30 years, a table took 18 s at capacity 1,000 and 158 s at 2,000,
  on a shared machine, which is near what README.md says. At 5,000, a random walk and a table with
  thousands of patterns each took about two minutes, as the warning leads one to expect. 4,000 small
  tables took 3 s. A plan with scattered inflows wasn't run at 5,000.

### For the owner to decide
None of these is counted as a bug, since README.md or NOTES.md allows it or an owner could have
wanted it. But each could mislead a committee. They're worst first, and `;` stands for a new line.

1. **A table can be recommended for a long run that never comes.** NOTES.md says that "the first
   years after a low start" aren't judged, but those years can be billions.

       capacity 20; shortage limit 5%
       season Year; inflows 4 4 4 4 4 4 4 4 4 9; irrigation 0
       table Trap; levels 0-19 release 7; levels 20 release 4
       table Safe; levels 0-20 release 3

   Trap is recommended over Safe, with a shortage of 0%, and "From any level, years come to start at
   level 20". But from half full, it's short in 86 of the first 100 years on average, and takes about
   10 billion years to fill. Should the report warn when a pattern is that slow to reach?

2. **A lone `#` among the inflows drops the years after it.**

       capacity 0; shortage limit 10%
       season Year; inflows 2 2 # 0 0; irrigation 0
       table T; levels 0 release 2

   T is recommended, at 0%. With all four years it's short 50% of the time. README.md warns of this,
   but the report gives no sign. Should it say how many years each season has?

3. **A plan that's cut short can get a report on a table that nobody wrote.** One release stands for
   every season, so the first 616 bytes of examples/village.plan, which end in
   `levels 10-20  release 1`, are a valid plan. It exits with 0, gives Balanced 4.00 units a year
   and not 26.37, and recommends Cautious. Should a table that mixes rows of one release with rows
   of several bring a warning?

4. **A meeting can be called for a table that gives less than today's.** The table in use counts at
   its worst pattern, even one that the reservoir isn't in and can't reach.

       capacity 2; shortage limit 0%; in use Old; margin 3%
       season Year; inflows 10; irrigation 0
       table Old; levels 0-1 release 10; levels 2 release 5
       table New; levels 0-2 release 6

   It ends with "Recommended: New (in place of Old)". At level 0 or 1, Old gives 10 a year for good,
   and New gives 6. Old's row does say that it depends on the starting level. Should the last line?

5. **The last line doesn't say when the reason for a change is a broken limit.** Give Old the one row
   `levels 0-2 release 11` in that plan, and the last line is the same, though New gives 6 and Old
   10. This is the open question in NOTES.md.

6. **Two Nepali names that read the same can both be accepted.** `table छोटो` and `table छाेटाे` differ
   only in whether the vowel sign ो was typed as one character or as ा and े. If one keeps the limit
   and the other breaks it, a reader may not be able to tell which is recommended. A name that's
   just the blank Braille cell, U+2800, is accepted too, and looks empty. Unicode counts that as a
   symbol and not as an invisible character. Should the rule on names cover these?

A cycle that's certain to be short in every tenth year does keep a limit of 10%, with no mark in the
ranking. The owner has already settled that.

## 2027-01-07, at ef7ac1c: no bug found

This review looked where the one above didn't.

### What was tried
- 1,795 random plans, rounded and with `--exact`, against a separate calculation in exact fractions.
  They had up to 365 seasons, up to 500 years, records of unequal length, amounts near 10^18, rows
  out of order, and tables before the seasons. Each began its year at a random season. Every
  season's row, ranking and last line agreed.
- 83,000 copies of the example plans with words damaged at random. Each gave a report or a one-line
  refusal, and none panicked. The 23 given cases match too.
- Odd options and file names, UTF-16, Nepali names with joiners, a plan typed slowly at a terminal,
  non-blocking pipes, one core, a small stack, and limits on open files and file size.
- Scattered inflows at capacity 5,000, with 12 seasons of 30 years. One table took 29 minutes and
  2.8 GB on a shared machine, which fits README.md. `--exact --levels` took 5 s at capacity 500,
  10,000 small tables 7 s, and 1,991 patterns at capacity 2,000 took 14 s.

### One panic, on a plan that no real user would have
It isn't counted as a bug, since the plan had to be built from the solver's own constants. Take the
smallest prime factor of each of the 1,000 numbers from 2^50 - 27 upward, and let K be the product
of the distinct ones. The plan has `capacity 1`, `shortage limit 100%`, one table with
`levels 0-1 release 1`, and 2,828 seasons with `irrigation 0`. Counting from 0, season i has
`inflows 1 2` if bit i of K is set, and otherwise `inflows 1 0`.

The plan is valid, and a year starts full with a chance of K / (2^2828 - 1). The program prints no
report, and exits with 101 and "no leading principal minor is 0". That isn't one of the checks that
README.md gives for 101. With K = 2^50 - 27 and 51 seasons, it does give a report.

### For the owner to decide
These go on from the six above, and aren't counted as bugs for the same reasons.

7. **A space between thousands splits an inflow in two.**

       capacity 0; shortage limit 10%
       season Year; inflows 1 200 1 050 1 400; irrigation 0
       table Low; level 0 release 1
       table Right; level 0 release 1000

   It reads six years, and recommends Low, with Right short 100% of the time. With 1200, 1050 and
   1400, Right is never short. Should a number such as `050` be refused?

8. **Inflows that are repeated, or joined to the season's name, change the record with no warning.**
   In item 2's plan, put `inflows 2 2 2 2 2; inflows 0`, which is short one year in six. If the first
   line is pasted twice, that falls to 9.09%, and T is recommended. And
   `season Year inflows 0 0; inflows 2 2` is a season named "Year inflows 0 0" with two good years,
   so T is recommended at 0%. Printing each season's number of years would help with items 2, 7
   and 8.

9. **A table that never runs the turbine can be recommended.**

       capacity 10; shortage limit 10%
       season Year; inflows 0 4 4 4; irrigation 0
       table Shut; levels 0-10 release 0
       table Open; levels 0-10 release 4

   It ends with "Recommended: Shut", at a shortage of 0%, because a table that asks for nothing is
   never short. A `need` line prevents this. Should a plan without one bring a warning here?

10. **Daily seasons can take minutes with no warning, at a capacity that README.md advises.** With
    365 seasons of 30 years, one table took 52 s at capacity 200 and 8 minutes at 400, and printed
    nothing meanwhile. NOTES.md says that many seasons bring no warning. Should they?
