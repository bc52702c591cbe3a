# Foreign Statement Translator

Translates branch statements into one reporting currency, and explains every change as activity, exchange movement or rounding.

    stet release -o out/translate                    # builds it
    out/translate example --into EUR                 # a report to read
    out/translate example --into EUR --format csv    # the same amounts, for a spreadsheet

The report has the group's statement, and then each branch's, with the source figures and rates behind it. [test/example.txt](test/example.txt) is the example's in full. Its first table begins:

```
Line                        Rule              Opening     Activity   Exchange  Rounding        Closing
Assets
  1000 Cash                 closing        565,558.71    71,635.31  -1,436.41      0.00     635,757.61
  1200 Loans                closing      3,795,232.97   177,726.11   9,666.26      0.01   3,982,625.35
  1500 Premises             historical     200,513.31         0.00       0.00      0.00     200,513.31
Total Assets                             4,561,304.99   249,361.42   8,229.85      0.01   4,818,896.27
```

It exits with 1 if the input is refused, and then lists the problems and prints no report. It exits with 2 for a wrong command line or a file that can't be read, and with 3 if the report couldn't be written.

## Input
The folder holds six CSV files in UTF-8, as [example/](example) does.

| File | Columns | |
|-|-|-|
| currencies.csv | currency, decimals, via | `decimals` is 0, 2 or 3. A currency with a `via` is always exchanged through that one. |
| rates.csv | kind, when, from, to, rate | One `from` buys `rate` of `to`. A `closing` or `historical` rate is for a day, and an `average` for a period. If only the opposite direction is quoted, the program divides by that. If both are quoted for the same kind and date, the two rates multiplied together must be from 0.999 to 1.001. |
| lines.csv | line, name, heading, rule | `heading` is a path, such as `Equity > Profit`. The rules are below. |
| branches.csv | branch, currency, period | Every branch reports the same period. |
| opening.csv, movements.csv | branch, line, amount, when | Amounts are written as `-1234.50`, with debits positive and credits negative. Each branch's amounts add up to zero in each file. |

A period is written as `2026`, `2026-Q4`, `2026-12`, `2026-12-31` or `2026-04-01..2027-03-31`.

| Rule | An opening figure uses | A movement uses | The line closes at |
|-|-|-|-|
| `closing` | the closing rate of the day before the period | the period's average | the closing rate of the period's last day |
| `average` | the average of the earlier period in its `when` | the period's average | the same rates |
| `historical` | the historical rate of the day in its `when` | the same | the same rates |

Otherwise `when` may be blank. One line must have the rule `reserve`, and one `rounding`. The program fills those in.

A disposal on a historical line needs the day of the figure that it reverses, and not the day of the sale. The run is refused if a branch's figures on such a line add up to zero in its own currency, but the line wouldn't close at zero in the reporting currency.

## Mistakes that it can't catch
The program can't tell when:
- a rate that's given in one direction only is backwards
- a part disposal, or a new movement on a historical line, has the wrong day
- balanced rows are pasted in twice
- a file is cut short in a way that still reads

Each of those can give a report with wrong amounts, and no warning.

## Reading the report
- **Activity** is the period's movements, at the rates above.
- **Exchange** is the change in value that comes from rates, worked out in exact fractions before anything is rounded.
- **Rounding** is what's left once the other four amounts have each been rounded.
- **The reserve line** balances the effect of translating different lines at different rates, and **the rounding line** balances the effect of rounding them.

Each line of each branch is rounded by itself, and the group's lines and all totals add up those rounded amounts. So their activity and exchange movement can be off by up to half a unit for each branch line that they cover.

The grand total opens and closes at zero. Its activity isn't zero if the two sides of a movement use different rates, as new capital and the cash for it do. The reserve's exchange movement offsets that.

## What's proved
The proofs begin with the figures, rates and lines as they were read, and end with the rows of the report before they're printed.

**Refusals**
- The branches pass the balance check exactly when each has figures, and its opening figures and its movements each add up to zero. No statement that's out of balance can be translated.
- A figure's `when` is accepted exactly when it suits the figure's rule and the period. The figure is then assigned the rates that its rule names, and none is dated after the period.
- No table of rates holds two directions, of the same kind and date, whose product is outside 0.999 to 1.001. Once a rate has been read, it's kept out of the table exactly when it would break that rule.
- Translating balanced statements fails exactly when the table lacks a rate that a figure needs, of that kind and date, for some step of its route. Otherwise every branch is translated, once.
- The translated branches are refused exactly when one has a historical line whose figures add up to zero in its own currency, but whose closing value isn't zero. No report is made with such a line.
- Once the files have been read and the branches balance, only a missing rate or such a line refuses a run.
- No report is written unless the translation succeeded. Once the command line is accepted, the exit code is 0 only if the report was written.

**A branch's translation**
- Each figure is multiplied by the table's own quotes of that kind and date, along a route from the branch's currency to the reporting currency, allowing for their decimal places. A quote is inverted only if its own direction isn't given.
- Each line that has figures appears once. Its opening value, activity, exchange movement and closing value are each the exact sum over its figures, rounded to the nearest unit with halves away from zero. So figures that keep their rates have no exchange movement.
- The reserve is what those exact sums are out of balance by, rounded in the same way, and it has no activity.
- The rounding on each of those lines is at most one unit. The rounding line has no activity or exchange movement, and opens and closes with at most half a unit for each of the branch's other lines.
- If all of a branch's rates are equal, no line has an exchange movement, and the reserve is zero.

**Totals**
- For every line, heading and total, opening value plus activity, exchange movement and rounding equals closing value.
- The group has each of the branches' lines once, and in every column it's the sum of that line in the branches.
- Each line is laid out once, under its own headings. Every heading that has a line gets a total, which in every column is the sum of the lines under it at any depth. The grand total is the sum of them all.
- Each branch's translated lines, and the group's, add up to zero at opening and at closing.

These are sums of rounded amounts. Exchange and rounding are only proved to stay apart on a branch's own lines.

The claims to read first are on `Translation` and `translate` in [src/translation.stet](src/translation.stet), on `Rates` in [src/rates.stet](src/rates.stet), on `Group` in [src/pack.stet](src/pack.stet), and on `combine` and `rows` in [src/rollup.stet](src/rollup.stet). The lemmas are in src/proofs/. They don't show that a run ends, or that it can't panic or run out of memory.

## What's only tested
- **Reading the files:** that each row becomes the figure, rate, line or period that it spells, that any bad row, including a rate that contradicts another, is listed and refuses the run, and that all branches report the same period.
- **Routes:** that an amount goes through each `via`, and through no other currency.
- **Layout:** the order of lines and headings, the headings' title rows, and that no total is shown twice.
- **Printing:** both reports, the workings and the messages, that every line with value left is listed, and the code that hands the proved steps' results from one to the next.

Both reports are compared with a plain model on generated statements, in currencies with zero, two and three places. So is the refusal of emptied lines. Malformed rows, contradicting rates, routes, the order of lines and the layout of headings are tried on generated input too. The CSV report is also compared with Python's fractions on a large group.

Amounts have no size limit. Everything is held in memory: 2.3 million figures from 200 branches took about 12 seconds and 1.3 GB.
