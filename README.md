# Foreign Statement Translator

Translates branch statements into one reporting currency, and explains every change as activity, exchange movement or rounding.

    stet release -o out/translate                         # builds it
    out/translate example --into EUR                      # a report to read
    out/translate example --into EUR --format csv         # the same amounts, for a spreadsheet
    out/translate example --into EUR --scale thousands    # in whole thousands, or millions

The report has the group's statement, and then each branch's, with the source figures and rates behind it. [test/example.txt](test/example.txt) is the example's in full. Its first table begins:

```
Line                        Rule              Opening     Activity   Exchange  Rounding        Closing
Assets
  1000 Cash                 closing        565,558.71    71,635.31  -1,436.41      0.00     635,757.61
  1200 Loans                closing      3,795,232.97   177,726.11   9,666.26      0.01   3,982,625.35
  1500 Premises             historical     200,513.31         0.00       0.00      0.00     200,513.31
Total Assets                             4,561,304.99   249,361.42   8,229.85      0.01   4,818,896.27
```

It exits with 1 if the input is refused, and then lists the problems and prints no report. It exits with 2 for a wrong command line, a file that can't be read or a new folder that already exists, and with 3 if the new folder or the report couldn't be written.

## Input
The folder holds six CSV files in UTF-8, as [example/](example) does, and may hold a seventh, carried.csv.

| File | Columns | |
|-|-|-|
| currencies.csv | currency, decimals, via | `decimals` is 0, 2 or 3. A currency with a `via` is always exchanged through that one. |
| rates.csv | kind, when, from, to, rate | One `from` buys `rate` of `to`. A `closing` or `historical` rate is for a day, and an `average` for a period. If only the opposite direction is quoted, the program divides by that. If both are quoted for the same kind and date, the two rates multiplied together must be from 0.999 to 1.001. |
| lines.csv | line, name, heading, rule | `heading` is a path, such as `Equity > Profit`. The rules are below. |
| branches.csv | branch, currency, period | Every branch reports the same period. |
| opening.csv, movements.csv | branch, line, amount, when | Amounts are written as `-1234.50`, with debits positive and credits negative. Each branch's amounts add up to zero in each file. |
| carried.csv | branch, line, currency, value | Optional. What each line has to open at. `--next` writes it. |

Extra columns are ignored. But in opening.csv and movements.csv, a line break in one of their cells makes a bad row, even in the header, because two `"` that are meant as ditto marks would swallow the rows between them. So keep each note on one line.

A period is written as `2026`, `2026-Q4`, `2026-12`, `2026-12-31` or `2026-04-01..2027-03-31`.

| Rule | An opening figure uses | A movement uses | The line closes at |
|-|-|-|-|
| `closing` | the closing rate of the day before the period | the period's average | the closing rate of the period's last day |
| `average` | the average of the earlier period in its `when` | the period's average | the same rates |
| `historical` | the historical rate of the day in its `when` | the same | the same rates |
| `retained` | the rate that its `when` names | the same | the same rates |

Otherwise `when` may be blank. One line must have the rule `reserve`, and one `rounding`. The program fills those in.

At most one line may have the rule `retained`. A figure on it names its rate as the workings do: `average 2025` for a year's profit, or `historical 2026-11-16` for a dividend. An opening figure's date ends before the period, and a movement's can't end after it. The line has no exchange movement, and may still have value when it's empty in the branch's currency.

A disposal on a historical line needs the day of the figure that it reverses, and not the day of the sale. The run is refused if a branch's figures on such a line add up to zero in its own currency, but the line wouldn't close at zero in the reporting currency.

## From one period to the next
    out/translate example --into EUR --next 2027-Q1 --to 2027-q1

This writes the next period's input to the new folder 2027-q1, and then prints the usual report for the example. The next period has to begin the day after this one ends, but may have another length. None of its rates is needed yet.

| In the new folder | |
|-|-|
| currencies.csv, rates.csv, lines.csv | Exact copies. Add the new period's rates, and keep the old ones. |
| branches.csv | The same branches, with the new period. |
| opening.csv | Each branch's opening figures and movements, added up in its own currency, with a row for each line and rate that isn't zero. |
| movements.csv | Only the header. Add the new period's movements. |
| carried.csv | What each branch's lines in opening.csv open at with the old rates, in the reporting currency and in full. |

With the same reporting currency and old rates, every line of every branch opens where it closed. **The run is refused if a branch's line opens at other than its value in carried.csv,** as it may after a change to a rule, an old rate or opening.csv. A line or branch that's missing on either side counts as zero there, so a new branch with opening figures needs rows too. The reserve and rounding lines aren't compared. Only rows in the reporting currency count, and if there are none, nothing is compared. To restate on purpose, correct carried.csv or delete it.

The new folder appears whole or not at all, and nothing that exists is written over. A run that's killed may leave a hidden folder beside it, `.partial-tree-of-NAME`, which the next try removes.

To close the year, add `--year-end`, which needs a retained line in lines.csv:

    out/translate example --into EUR --next 2027 --to 2027 --year-end

**Every average line counts as profit or loss.** In the new folder, all their figures, including earlier quarters', are on the retained line, each at its own average. So the average lines open at zero, and the retained line gains exactly their unrounded value. Only the rounding line may otherwise differ. Don't move the profit with a movement, which would use this period's average and leave value behind.

## Mistakes that it can't catch
The program can't tell when:
- a rate that's given in one direction only is backwards
- a part disposal, or a new movement on a historical line, has the wrong day
- a figure on the retained line names the wrong rate
- `--year-end` is left out at the end of a year, or given in the middle of one
- balanced rows are pasted into movements.csv twice
- last period's movements are given as this one's, if no `when` gives them away
- a file is cut short in a way that still reads
- ditto marks swallow rows of a file other than opening.csv and movements.csv, and nothing misses those rows
- the folder is changed during a run, so that it's read half old and half new

**Openings go unchecked without carried.csv, or in another reporting currency.** Then it also can't tell when:
- a line's rule, a branch's currency or an old rate has changed since the last period, or the other direction of an old rate has been added
- opening.csv is last period's, or has balanced rows pasted in twice
- all of a branch's opening figures are missing, so that it looks like a new branch

Each of those can give a report with wrong amounts, and no warning.

A heading's name can't contain `>`. `Loans > 90 days overdue` is read as the heading `90 days overdue` inside `Loans`.

## Reading the report
- **Activity** is the period's movements, at the rates above.
- **Exchange** is the change in value that comes from rates, worked out in exact fractions before anything is rounded.
- **Rounding** is what's left once the other four amounts have each been rounded.
- **The reserve line** balances the effect of translating different lines at different rates, and **the rounding line** balances the effect of rounding them.

In the full report, each line of each branch is rounded by itself, and the group's lines and all totals add up those rounded amounts. So their activity and exchange movement can be off by up to half a unit for each branch line that they cover.

The grand total opens and closes at zero. Its activity isn't zero if the two sides of a movement use different rates, as new capital and the cash for it do. The reserve's exchange movement offsets that.

## Thousands and millions
With `--scale thousands` or `--scale millions`, the statements in either format show whole thousands or millions, with no decimal places. The titles say so, and the CSV report's currency column reads `EUR thousands` or `EUR millions`. The workings stay in full, and the refusals and the next period's folder don't change.

```
Line                        Rule        Opening  Activity  Exchange  Rounding  Closing
Assets
  1000 Cash                 closing         566        72        -1        -1      636
  1200 Loans                closing       3,795       178        10         0    3,983
  1500 Premises             historical      201         0         0         0      201
Total Assets                              4,562       250         9        -1    4,820
```

On the lines and reserve of the group and of each branch, the opening value, activity, exchange movement and closing value are the full report's, rounded to the nearest with halves away from zero. The rounding column and the rounding line take what that leaves, so every row adds up and every statement balances.

**The scaled group needn't be the sum of the scaled branches.** Above, the group's cash of 635,757.61 is 636, though Tokyo's is 381 and Kuwait's 254.

**Totals add up their statement's scaled lines,** so they can differ from the full report's by half a thousand, or half a million, for each line that they cover. Above, assets of 4,818,896.27 are 4,820.

**The rounding line, and any heading that it's under, can differ by more,** since that line takes up the rounding of the whole statement. In millions, ten assets of 400,000 each show as 0, and the rounding line as 4. Give it a blank heading in lines.csv to keep it out of the headings' totals.

## What's proved
Each rule below is proved of the step that does that job. Reading the files, handing each step's result to the next, and writing the report and the new folder are only tested. Nothing proves that a run ends, or that it can't panic or run out of memory.

A unit here is the reporting currency's smallest, such as a cent.

**Refusals**
- The branches pass the balance check exactly when each has figures, and its opening figures and its movements each add up to zero. No statement that's out of balance can be translated.
- On a closing, average or historical line, a figure's `when` is accepted exactly when it suits the figure's rule and the period. The figure is then assigned the rates that its rule names, and none is dated after the period.
- Once the rate that a retained figure names has been read, it's accepted exactly when its date suits the period. The figure then enters and closes at that rate.
- No table of rates holds two directions, of the same kind and date, whose product is outside 0.999 to 1.001. A rate is refused as a contradiction exactly when it would break that rule.
- Translating balanced statements fails exactly when the table lacks a rate that a figure needs, of that kind and date, for some step of its route. Otherwise every branch is translated, once.
- The translated branches are refused if one has value left on an emptied historical line: its figures add up to zero in the branch's currency, but its closing value isn't zero. No report is made with such a line.
- If no line has value left, they're refused exactly when something was carried in the reporting currency, and a branch's line opens in full at other than its carried value. What's missing on either side counts as zero, and the reserve and rounding lines aren't compared. Reading carried.csv, and picking out that currency's rows, is only tested.
- Once the files have been read and the branches balance, only a missing rate or one of those two refuses the translation. After that, the next period is refused exactly when it doesn't begin the day after this one ends, or `--year-end` finds no retained line.
- No report is written unless the translation succeeded. Once the command line is accepted, the exit code is 0 only if the report was written.
- Nothing on disk is created or changed until both the translation and the next period have been accepted. No report is written if the next period is refused, or its folder couldn't be saved.

**A branch's translation, in full**
- Each figure is multiplied by the table's own quotes of that kind and date, along a route from the branch's currency to the reporting currency, allowing for their decimal places. A quote is inverted only if its own direction isn't given.
- Each line that has figures appears once. Its opening value, activity, exchange movement and closing value are each the exact sum over its figures, rounded to the nearest unit with halves away from zero. So figures that keep their rates have no exchange movement.
- The reserve is what those exact sums are out of balance by, rounded in the same way, and it has no activity.
- The rounding on each of those lines is at most one unit. The rounding line has no activity or exchange movement. Its opening and closing values are at most half a unit for each of the branch's other lines.
- If all of a branch's rates are equal, no line has an exchange movement, and the reserve is zero.

**A branch's statement in thousands or millions**
- It has the full statement's lines, in the same order. Without `--scale`, the amounts are the full ones.
- On every line but the rounding line, the opening value, activity, exchange movement and closing value are each the full report's, rounded to the nearest with halves away from zero. So the line opens and closes within half a thousand, or half a million, of the full report's amounts. An exchange movement or a closing value that's zero in full stays zero.
- The rounding on each of those lines is at most 2 thousand, or 2 million.
- The rounding line has no activity or exchange movement. Each of the branch's other lines adds at most half a thousand, or half a million, plus half a unit, to its opening and closing values.

**The group's statement**
- At any scale, it has each of the branches' lines once.
- In full, each line is in every column the sum of that line in the branches.
- In thousands or millions, on every line but the rounding line, the opening value, activity, exchange movement and closing value are each that sum, rounded to the nearest with halves away from zero. So the line opens and closes within half a thousand, or half a million, of the full report's amounts, however many branches there are. The rounding line has no activity or exchange movement.

**Totals, in full or scaled**
- For every line, heading and total, opening value plus activity, exchange movement and rounding equals closing value.
- Each line is laid out once, under its own headings. Every heading that has a line gets a total, which in every column is the sum of the lines under it at any depth. The grand total is the sum of them all.
- Each branch's translated lines, and the group's, add up to zero at opening and at closing.

Exchange and rounding stay apart only on a branch's own lines. Totals and the group's lines add up rounded amounts, so their exchange movement includes the rounding of each one. How near they are to the exact amounts isn't proved.

**The next period**
- If the old rates are kept, each line is carried forward with exactly the unrounded value that it closed with. So is their total, which the reserve is worked out from.
- Carrying a line forward doesn't change its amount in the branch's own currency, or the branch's total. A branch that had figures still has at least one.
- Closing the year, which is done before the lines are carried forward, leaves no figure on an average line, and the retained line gains exactly those lines' unrounded value. The other lines' values, and the total, stay the same.

That the next report opens with the same printed amounts, and that the new carried.csv holds those amounts, is only tested.

The claims to read first are on `Translation` and `translate` in [src/translation.stet](src/translation.stet), on `Rates` in [src/rates.stet](src/rates.stet), on `Group` and `Group.new` in [src/pack.stet](src/pack.stet), on `Carried.mismatches` in [src/carried.stet](src/carried.stet), on `combine` and `rows` in [src/rollup.stet](src/rollup.stet), on `Presentation.new` in [src/presentation.stet](src/presentation.stet), and on `forward` and `close_year` in [src/carry.stet](src/carry.stet). The lemmas are in src/proofs/.

## What's only tested
- **Reading the files:** that each row becomes the figure, rate, line, period or carried value that it spells, that an accepted rate is stored, that any bad row, including a rate that contradicts another, is listed and refuses the run, that no row of figures is lost inside another's cell, that at most one line is retained, and that all branches report the same period.
- **Routes:** that an amount goes through each `via`, and through no other currency.
- **Layout:** the order of lines and headings, the headings' title rows, and that no total is shown twice.
- **The new folder:** its rows and their order, that they read back as they were and are refused only for a missing rate, that it replaces nothing, and that it's whole or missing after a kill, a power cut, a failing disk or another run at the same time.
- **`--scale`:** that it changes no refusal and no file of the new folder, and that a scaled line opens in the next period where it closed.
- **Printing:** both reports, the workings and the messages, and that every line with value left, or that doesn't open at its carried value, is listed.
- **Joining the steps:** that each proved step gets the result of the one before, and the currency, scale and `--year-end` that were asked for.

Both reports are compared with a plain model on generated statements, in currencies with zero, two and three places, in full and at each scale. So are the refusal of emptied lines, and the next period's files, with and without `--year-end`. Edits to a new folder, malformed rows, contradicting rates, routes, the order of lines and the layout of headings are tried on generated input too. The CSV report is also compared with Python's fractions on a large group, in full and in thousands.

Amounts have no size limit. Everything is held in memory: 2.3 million figures from 200 branches took about 12 seconds and 1.3 GB, and starting the next period adds about a second.
