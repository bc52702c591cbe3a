# Notes

## Rules that must always hold
1. On every line, heading and total, opening value plus activity, exchange movement and rounding equals closing value.
2. A statement that doesn't balance is refused, even if it's out by one unit.
3. A missing rate is never replaced by one from another period, or of another kind.
4. On a branch's line, rounding never shows up as an exchange movement, and an exchange movement never hides in rounding. Totals, and the group's lines in the full report, are sums of the printed amounts, because every column has to add up.
5. Nothing is lost or counted twice on the way up: a heading is the sum of its lines, and in the full report the group is the sum of its branches.
6. The translated statement still balances.
7. A refused run prints no report.
8. No report is made from a table in which the two directions of a rate contradict each other.
9. In any report, a branch's historical line that closes empty in its own currency closes at zero in the reporting currency.
10. Once the files are sound and balanced, a run is refused only for a missing rate, for value left on such a line, for an opening value that isn't the carried one, for a `--next` period that doesn't begin the day after this one ends, or for `--year-end` with no retained line. They aren't sound if they lack the reporting currency, or any figures for a listed branch.
11. A figure on the retained line keeps its rate for good, so that line has no exchange movement.
12. With the same reporting currency and old rates, every line of every branch opens in the new folder where it closed, the reserve included. After `--year-end`, the average lines open at zero, the retained line gains exactly their unrounded value, and only the rounding line may otherwise differ.
13. The new folder, translated untouched into the same currency, is refused for nothing but a missing rate.
14. No existing file is ever changed, and a refused run creates nothing. A new folder that wasn't finished can't be translated.
15. `--scale` changes only the report. The same packs are refused, with the same messages, and `--next` writes the same folder. The rules above hold in a scaled report too.
16. In a scaled report, each line of the group or of a branch, apart from the rounding line, opens and closes within half a thousand, or half a million, of the full report's amounts.
17. If carried.csv has a row in the reporting currency, no report is made in which a branch's line opens at other than its carried value, to the unit. The reserve and rounding lines aren't compared.
18. No row of opening.csv or movements.csv is lost inside another row's cell.

## Other rules
- One refused branch refuses the whole run. So does a listed branch with no figures: a dormant one sends a row of zero.
- A run lists all the bad rows of the first file that has any. A file's vias, or its reserve, rounding and retained lines, are checked once it has none. Once the files are sound it lists every imbalance, after that every missing rate, after that every emptied historical line that has value left, and after that every line that doesn't open at its carried value. carried.csv is the last file to be read. What's wrong with `--next` and `--year-end` is listed last, but a new folder that already exists is noticed before any file is read.
- Value that's left is judged by the line's rounded closing value in each branch's own report. One unit is refused, even if the line had no movements or another branch's remainder cancels it. Less than half a unit is accepted.
- In carried.csv, a blank cell, a bad amount or a second row for one branch, line and currency is a bad row, in any currency. A branch, line or currency that the other files don't list isn't one, and an amount in such a currency may have any number of places.
- A row of zero, or one for the reserve or rounding line, is enough to have every line compared, if it's in the reporting currency.
- Lines that don't open at their carried values are listed in the report's order, and then those that only carried.csv has, in its order.
- A carried.csv that can't be read, or is a broken link, exits with 2. It doesn't count as missing.
- An amount with more decimal places than its currency has is refused, even if they're zeros. So are exponents, plus signs and thousands separators.
- A branch may have movements and no opening figures, as a new one does.
- Rows for the same branch and line add up. A row of zero needs its rates like any other.
- An opening figure's `when` has to end before the period. A movement's has to be within it, except that one on a historical line may be earlier, as depreciation of an old asset is. One on the retained line only has to end by the period's last day, so `average 2026` is accepted in 2026-Q4.
- On the retained line, `when` is `average` or `historical` in lower case, one space, and a date in any of the usual forms.
- A movement on a closing or average line uses the whole period's average, even if its `when` names one month. So does earlier income that's moved off an average line, which can leave value on the emptied line. `--year-end` leaves none.
- A rate that's given twice in the same direction is refused, even if the first row is itself refused for contradicting the other direction.
- Where two directions contradict each other, the later row is the bad one, even if no figure needs the rate. Two ways of writing one period are the same date.
- A `via` may have a `via` of its own, and the reporting currency's is followed too. A direct quote doesn't cut the route short.
- Only currencies.csv decides a route, and never the rates that happen to be there, since a change of route between two dates would look like an exchange movement. Nothing is rounded in an intermediate currency.
- A branch that keeps the reporting currency needs no rates.
- Codes, names and headings are matched exactly, apart from spaces around them. Column names may be in any case and order, and extra columns are ignored.
- The line break that an extra column of opening.csv or movements.csv can't have is an LF or a CR, even at the cell's end or in a row that's otherwise blank. The bad row is numbered by the line where the row begins. A code may still have one.
- A row with more or fewer cells than its header is refused, and so is a header that names a column twice.
- An input file that's a link to somewhere outside the folder can't be read. The folder itself may be a link.
- Lines appear in the order of lines.csv, with each heading where it's first mentioned. A line with no figures is left out.
- A heading's or the group's rounding may be more than one unit.
- `--scale` rounds the opening value, activity, exchange movement and closing value of the group's and each branch's lines and reserve, from the full report's amounts and not from the exact ones. Each statement's rounding column, rounding line and totals are then worked out from its own.
- A scaled report has the full report's rows, even those that now show only zeros. Zero is never written `-0`.
- The text report's titles name the scale, as in `in thousands of EUR` and `Tokyo: JPY to EUR, in thousands`. For a branch that keeps the reporting currency, that's `Paris: EUR, in thousands`.
- In the CSV report, the group's rows have a blank branch, and the grand total has a blank heading. A code or name that a spreadsheet would run as a formula, or change as it would `0100`, `1.10` or `1-2`, gets a `'` before it, which other programs have to strip.
- There's no xlsx report. A spreadsheet may still take `MAR12` or the period `2026-12` for a date, and keeps only 15 digits of an amount.
- A CSV report that has any character outside ASCII begins with a byte-order mark, which Excel needs.
- The new opening.csv goes by branch, then by line as in the report, then by first day and last day. Where those are the same, an average comes before a historical rate. Dates take their shortest form.
- Its rows of zero are left out, once `--year-end` has moved the average lines. A branch that would have no row keeps its first.
- The new branches.csv, opening.csv, movements.csv and carried.csv have only the standard columns, with no byte-order mark and no `'` before a code. So a spreadsheet that saves them may change `0100`.
- The new carried.csv has a row for each branch and line of the new opening.csv, in that order, even if its value is zero. It's in this run's reporting currency alone, and takes nothing from an earlier carried.csv.
- The folder that is to hold the new one has to exist, or the run exits with 3. An empty folder or a broken link counts as a new folder that already exists.
- If the new folder was written but the report then couldn't be, the run exits with 3 and the folder stays.
