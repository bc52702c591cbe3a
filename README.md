# Foreign Statement Translator

Translates branch statements into one reporting currency, and explains every change as activity, exchange movement or rounding.

    stet release -o out/translate                    # builds it
    out/translate example --into EUR                 # a report to read
    out/translate example --into EUR --format csv    # the same amounts, for a spreadsheet

The report has the group's statement, and then each branch's, with the source figures and rates behind it. [test/example.txt](test/example.txt) is the example's in full. Its first table begins:

```
Line                        Rule              Opening     Activity   Exchange  Rounding        Closing
Assets
  1000 Cash                 closing        565,558.71    71,635.31  -1,436.41      0.00     635,757.61
  1200 Loans                closing      3,795,232.97   177,726.11   9,666.26      0.01   3,982,625.35
  1500 Premises             historical     200,513.31         0.00       0.00      0.00     200,513.31
Total Assets                             4,561,304.99   249,361.42   8,229.85      0.01   4,818,896.27
```

It exits with 1 if the input is refused, and then lists the problems and prints no report. It exits with 2 for a wrong command line or a file that can't be read, and with 3 if the report couldn't be written.

## Input
The folder holds six CSV files in UTF-8, as [example/](example) does.

| File | Columns | |
|-|-|-|
| currencies.csv | currency, decimals, via | `decimals` is 0, 2 or 3. A currency with a `via` is always exchanged through that one. |
| rates.csv | kind, when, from, to, rate | One `from` buys `rate` of `to`. A `closing` or `historical` rate is for a day, and an `average` for a period. If only the opposite direction is quoted, the program divides by that. |
| lines.csv | line, name, heading, rule | `heading` is a path, such as `Equity > Profit`. The rules are below. |
| branches.csv | branch, currency, period | Every branch reports the same period. |
| opening.csv, movements.csv | branch, line, amount, when | Amounts are written as `-1234.50`, with debits positive and credits negative. Each branch's amounts add up to zero in each file. |

A period is written as `2026`, `2026-Q4`, `2026-12`, `2026-12-31` or `2026-04-01..2027-03-31`.

| Rule | An opening figure uses | A movement uses | The line closes at |
|-|-|-|-|
| `closing` | the closing rate of the day before the period | the period's average | the closing rate of the period's last day |
| `average` | the average of the earlier period in its `when` | the period's average | the same rates |
| `historical` | the historical rate of the day in its `when` | the same | the same rates |

Otherwise `when` may be blank. One line must have the rule `reserve`, and one `rounding`. The program fills those in.

## Reading the report
- **Activity** is the period's movements, at the rates above.
- **Exchange** is the change in value that comes from rates, worked out in exact fractions before anything is rounded.
- **Rounding** is what's left once the other four amounts have each been rounded.
- **The reserve line** balances the effect of translating different lines at different rates, and **the rounding line** balances the effect of rounding them.

The grand total opens and closes at zero. Its activity isn't zero if the two sides of a movement use different rates, as new capital and the cash for it do. The reserve's exchange movement offsets that.

## What's proved
- For every line, heading and total, opening value plus activity, exchange movement and rounding equals closing value.
- A statement passes the balance check exactly when its opening figures and its movements each add up to zero, and no other can be translated.
- A figure that's accepted is assigned the rates that its rule names, and none is dated after the period.
- A rate lookup returns only quotes of the kind, date and currencies that were asked for, and fails exactly when one is missing.
- When a branch's line or reserve is rounded, its opening value, activity, exchange movement and closing value are each the nearest unit to the exact amount. Its rounding is at most one unit, and an exact exchange movement of zero stays zero.
- Figures that keep their rates have no exchange movement, and nor does a branch's rounding line.
- Each branch's translated lines, and the group's, add up to zero at opening and at closing.
- No report is written unless the translation succeeded.

## What's only tested
Reading the files, choosing routes, multiplying rates along a route, adding up a line's exact amount, the size of the reserve (and so that the rounding line, which takes the rest, is small), which amounts go into each group line and heading, and printing are only tested. The CSV report is compared with a plain model on generated statements, and with Python's fractions on a large group.

Amounts have no size limit. Everything is held in memory: 2.3 million figures from 200 branches took about 12 seconds and 1.3 GB.
