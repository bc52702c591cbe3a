# Notes

## Open questions
SPEC.md is silent on these. Each has the answer that the program gives today.

1. **When is an intermediate currency "required"?** When currencies.csv says so. The program never picks a route from the rates that happen to be there, since a change of route between two dates would look like an exchange movement.
2. **Which rate does an opening figure on an average line use?** The average of the earlier period in which it arose, which the figure has to name. Earlier income is never translated again at a later average.
3. **Where does the difference go when lines use different rates?** To a translation reserve line, whose whole change is exchange movement. What rounding leaves over goes to a separate line. So the grand total opens and closes at zero, but its three middle columns only add up to zero together.
4. **How are amounts rounded?** To the nearest unit of the reporting currency, with halves away from zero, once for each line of each branch. Nothing is rounded in an intermediate currency.

## Rules that must always hold
1. On every line, heading and total, opening value plus activity, exchange movement and rounding equals closing value.
2. A statement that doesn't balance is refused, even if it's out by one unit.
3. A missing rate is never replaced by one from another period, or of another kind.
4. Rounding never shows up as an exchange movement, and an exchange movement never hides in rounding.
5. Nothing is lost or counted twice on the way up: a heading is the sum of its lines, and the group is the sum of its branches.
6. The translated statement still balances.
7. A refused run prints no report.
