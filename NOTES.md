# Notes

## Rules that must always hold
These hold at every scale.

1. On every line, heading and total, opening value plus activity, exchange movement and rounding equals closing value.
2. A statement that doesn't balance is refused, even if it's out by one unit, and the translated statement still balances.
3. A missing rate is never replaced by one from another period, or of another kind.
4. On a branch's line, rounding never shows up as an exchange movement, and an exchange movement never hides in rounding. A figure on the retained line keeps its rate for good, so that line has no exchange movement.
5. Nothing is lost or counted twice. No row of opening.csv or movements.csv is lost inside another row's cell, a total is the sum of its lines' printed amounts, and in the full report the group is the sum of its branches.
6. No report is made from a table in which the two directions of a rate contradict each other. Once the files are sound and balanced, a run is refused for these reasons, and no others:
   - A rate is missing.
   - A branch's historical line closes empty in its own currency, but not at zero in the reporting currency.
   - carried.csv has a row in the reporting currency, and a branch's line, other than the reserve or rounding line, doesn't open at its carried value, to the unit.
   - The `--next` period doesn't begin the day after this one ends, or `--year-end` finds no retained line.
7. A refused run prints no report and creates nothing. No existing file is ever changed, and a new folder that wasn't finished can't be translated.
8. The new folder, translated untouched into the same currency, is refused for nothing but a missing rate. With the old rates, every line of every branch opens where it closed, the reserve included. After `--year-end`, the average lines open at zero, the retained line gains exactly their unrounded value, and only the rounding line may otherwise differ.
9. `--scale` changes only the report, and no refusal or new folder. Each line of the group or of a branch, apart from the rounding line, opens and closes within half a thousand, or half a million, of the full report's amounts.

## Other rules

### Reading the files
- Codes, names and headings are matched exactly, apart from spaces around them. Column names may be in any case and order.
- A row with more or fewer cells than its header is refused, and so is a header that names a column twice.
- The line break that an extra column can't have is an LF or a CR, even at the cell's end or in a row that's otherwise blank. The bad row is numbered by the line where it begins. A code may still have one.
- An amount with more decimal places than its currency has is refused, even if they're zeros. So are exponents, plus signs and thousands separators.
- An input file that's a link to somewhere outside the folder can't be read, though the folder itself may be a link. A carried.csv that can't be read, or is a broken link, doesn't count as missing.
- In carried.csv, a blank cell, a bad amount or a second row for one branch, line and currency is a bad row, in any currency. A branch, line or currency that the other files don't list isn't one, and an amount in such a currency may have any number of places.

### Figures
- Rows for the same branch and line add up. A row of zero needs its rates like any other.
- A new branch may have only movements, and a dormant one sends a row of zero. The reserve and rounding lines take no figures.
- An opening figure's `when` has to end before the period, and a movement's has to be within it. But a movement on a historical line may be earlier, as depreciation of an old asset is. One on the retained line only has to end by the period's last day, so `average 2026` is accepted in 2026-Q4.
- On the retained line, `when` is `average` or `historical` in lower case, one space, and a date in any of the usual forms. That line may have value when it's empty in the branch's currency.
- A movement on a closing or average line uses the whole period's average, even if its `when` names one month.

### Rates
- Two ways of writing one period are the same date. Of two rows that contradict each other, the later is the bad one, even if no figure needs the rate. A rate that's given twice in the same direction is refused, even if the first row was itself refused as a contradiction.
- Only currencies.csv decides a route, so a direct quote doesn't cut it short. A change of route between two dates would look like an exchange movement. A `via` may have a `via` of its own, and the reporting currency's is followed too.
- Nothing is rounded in an intermediate currency. A branch that keeps the reporting currency needs no rates.

### Refusals
- One refused branch refuses the whole run, and so does a reporting currency that currencies.csv doesn't list.
- A run lists all the problems of the first kind that it meets. A new folder that already exists comes first. Then come each file's bad rows, with carried.csv last, and a file's vias or its reserve, rounding and retained lines are checked once it has none. After those come imbalances, missing rates, value left on a line, mismatches with carried.csv, and what's wrong with `--next` and `--year-end`.
- Value that's left is judged by the line's rounded closing value in each branch's own full report. One unit is refused, even if the line had no movements or another branch's remainder cancels it. Less than half a unit is accepted.
- Any row of carried.csv in the reporting currency has every line compared, even a row of zero or one for the reserve or rounding line. Mismatches are listed in the report's order, and then those that only carried.csv has, in its order.

### The reports
- Lines appear in the order of lines.csv, with each heading where it's first mentioned. A line with no figures is left out.
- A heading's or the group's rounding may be more than one unit. The grand total's activity isn't zero if the two sides of a movement use different rates, and the reserve's exchange movement offsets that.
- A scaled report has no decimal places, keeps the rows that now show only zeros, and never writes `-0`. Its workings stay in full. The text report's titles name the scale, as in `in thousands of EUR`, `Tokyo: JPY to EUR, in thousands` and `Paris: EUR, in thousands`, and the CSV report's currency column reads `EUR thousands`.
- In the CSV report, the group's rows have a blank branch, and the grand total has a blank heading. It begins with a byte-order mark, which Excel needs, if it has any character outside ASCII.
- In that report, a code or name that a spreadsheet would run as a formula, or change as it would `0100`, `1.10` or `1-2`, gets a `'` before it, which other programs have to strip. A spreadsheet may still take `MAR12` or the period `2026-12` for a date, and keeps only 15 digits of an amount. There's no xlsx report.

### The new folder
- Writing it needs none of the next period's rates. Its currencies.csv, rates.csv and lines.csv are exact copies, and its movements.csv has only the header.
- The files that aren't copies have only the standard columns, with no byte-order mark and no `'` before a code. So a spreadsheet that saves them may change `0100`.
- Its opening.csv has a row for each branch, line and rate. They go by branch, then by line as in the report, then by first day and last day, with an average before a historical rate. Dates take their shortest form. Rows of zero are left out, once `--year-end` has moved the average lines, but a branch that would have no row keeps its first.
- Its carried.csv has a row for each branch and line of that opening.csv, in that order, even if the value is zero. The values are in full and in this run's reporting currency alone, and none comes from an earlier carried.csv.
- The folder that is to hold it has to exist, or the run exits with 3. An empty folder or a broken link counts as a new folder that already exists.
- It's written before the report, and stays if the report then can't be. A run that's killed may leave a hidden folder beside it, `.partial-tree-of-NAME`, which the next try removes.
