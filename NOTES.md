# Notes

## Open questions
SPEC.md is silent on these. Each has the answer that the program gives today.

1. **When is an intermediate currency "required"?** When currencies.csv says so. The program never picks a route from the rates that happen to be there, since a change of route between two dates would look like an exchange movement.
2. **Which rate does an opening figure on an average line use?** The average of the earlier period in which it arose, which the figure has to name. Earlier income is never translated again at a later average.
3. **Where does the difference go when lines use different rates?** To a translation reserve line, whose whole change is exchange movement. What rounding leaves over goes to a separate line. So the grand total opens and closes at zero, but its three middle columns only add up to zero together.
4. **How are amounts rounded?** To the nearest unit of the reporting currency, with halves away from zero, once for each line of each branch. Nothing is rounded in an intermediate currency.

## Rules that must always hold
1. On every line, heading and total, opening value plus activity, exchange movement and rounding equals closing value.
2. A statement that doesn't balance is refused, even if it's out by one unit.
3. A missing rate is never replaced by one from another period, or of another kind.
4. Rounding never shows up as an exchange movement, and an exchange movement never hides in rounding.
5. Nothing is lost or counted twice on the way up: a heading is the sum of its lines, and the group is the sum of its branches.
6. The translated statement still balances.
7. A refused run prints no report.

## Other rules
- One refused branch refuses the whole run. So does a listed branch with no figures: a dormant one sends a row of zero.
- A run lists all the bad rows of the first file that has any. Once the files are sound it lists every imbalance, and after that every missing rate.
- An amount with more decimal places than its currency has is refused, even if they're zeros. So are exponents, plus signs and thousands separators.
- Rows for the same branch and line add up. A row of zero needs its rates like any other.
- An opening figure's `when` has to end before the period. A movement's has to be within it, except that one on a historical line may be earlier, as depreciation of an old asset is.
- A movement on a closing or average line uses the whole period's average, even if its `when` names one month.
- A rate that's given twice is refused. The two directions of a pair may both be given, and aren't compared.
- A `via` may have a `via` of its own, and the reporting currency's is followed too. A direct quote doesn't cut the route short.
- A branch that keeps the reporting currency needs no rates.
- Codes, names and headings are matched exactly, apart from spaces around them. Column names may be in any case and order, and extra columns are ignored.
- A row with more or fewer cells than its header is refused, and so is a header that names a column twice.
- Lines appear in the order of lines.csv, with each heading where it's first mentioned. A line with no figures is left out.
- Totals add up rounded lines, so a heading's or the group's rounding may be more than one unit.
- In the CSV report, the group's rows have a blank branch, and the grand total has a blank heading. A code or name that a spreadsheet would run as a formula, or change as it would `0100`, `1.10` or `1-2`, gets a `'` before it.
- A CSV report that has any character outside ASCII begins with a byte-order mark, which Excel needs.
