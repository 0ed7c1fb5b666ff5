# Notes

## Open questions about the spec
1. **What is a shortage?** Here it's a season in which the water runs out before irrigation and the
   table's release have both been met. The other readings, that irrigation alone went short or that
   the reservoir ended empty, are printed beside it, but the limit isn't applied to them. A table
   that keeps this limit also keeps it for irrigation alone.
2. **Is the shortage limit for a season or for a year?** Here every season has to keep it by
   itself. The spec doesn't say who sets the limit, so the plan has to give it.
3. **What makes one table better than another?** Here it's more water through the turbine in an
   average year. The height of the water and the season's price of power aren't counted.
4. **Is the water reserved for irrigation delivered or held back?** Here it's delivered: each
   season has an amount, which leaves the reservoir without passing through the turbine.

## Rules that must always hold
1. No water appears or vanishes. What a season starts with and receives is what it gives to the
   fields, the turbine and the spillway, and what it leaves.
2. The turbine gets nothing until the fields have all of their water.
3. The odds are exact. Nothing is rounded until it's printed.
4. A table that breaks the shortage limit is never recommended, whatever level we start from.
5. If any table keeps the limit, we're told the one of those that gives the turbine the most.
6. If the long-run pattern depends on the starting level, the report says so.
7. A plan with a mistake in it is refused, and nothing is guessed in its place.
