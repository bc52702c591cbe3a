# Foreign Statement Translator

This command is for a bank's reporting team, whose branches keep their books in different currencies. It translates each branch's statement into one reporting currency, adds them up into the group's, and explains every change as activity, exchange movement or rounding.

## Translating a period
Build the program, and run it on a folder of input files. The folder [example/](example) has a quarter's figures from Tokyo and Kuwait.

    stet release -o out/translate
    out/translate example --into EUR

The report has the group's statement, and then each branch's, with the figures and rates behind it. [test/example.txt](test/example.txt) has all of it. Its first table begins like this:

```
Line                        Rule              Opening     Activity   Exchange  Rounding        Closing
Assets
  1000 Cash                 closing        565,558.71    71,635.31  -1,436.41      0.00     635,757.61
  1200 Loans                closing      3,795,232.97   177,726.11   9,666.26      0.01   3,982,625.35
  1500 Premises             historical     200,513.31         0.00       0.00      0.00     200,513.31
Total Assets                             4,561,304.99   249,361.42   8,229.85      0.01   4,818,896.27
```

- **Activity** is the period's movements, translated.
- **Exchange** is the change in value that comes from rates. It's worked out before anything is rounded.
- **Rounding** is what's left once the other four amounts have each been rounded.

Two lines keep each statement in balance. **The reserve line** takes the effect of translating different lines at different rates, and **the rounding line** takes the effect of rounding them.

You can also have the statements as CSV for a spreadsheet, or in whole `thousands` or `millions`:

    out/translate example --into EUR --format csv
    out/translate example --into EUR --scale thousands

If the program refuses the input, it lists the problems in place of a report, and exits with 1. It exits with 2 for a wrong command line, a file that can't be read or a new folder that already exists, and with 3 if it can't write its output.

## The input
The folder holds these CSV files, in UTF-8. Only carried.csv may be left out.

| File | Columns | Notes |
|-|-|-|
| currencies.csv | currency, decimals, via | `decimals` is 0, 2 or 3. A currency with a `via` is always exchanged through that one. |
| rates.csv | kind, when, from, to, rate | One `from` buys `rate` of `to`. A `closing` or `historical` rate is for a day, and an `average` is for a period. If only the opposite direction is given, the program divides by that. If both are, their product must be from 0.999 to 1.001. |
| lines.csv | line, name, heading, rule | `heading` is a path, such as `Equity > Profit`. One line must have the rule `reserve`, and one `rounding`. The others have the rules below. |
| branches.csv | branch, currency, period | Every branch reports the same period. |
| opening.csv, movements.csv | branch, line, amount, when | An amount is written as `-1234.50`, with debits positive and credits negative. Each branch's amounts must add up to zero in each file. |
| carried.csv | branch, line, currency, value | It says what each line has to open at. The last period's run writes it. |

A period is written as `2026`, `2026-Q4`, `2026-12`, `2026-12-31` or `2026-04-01..2027-03-31`.

| Rule | An opening figure uses | A movement uses | The line closes at |
|-|-|-|-|
| `closing` | the closing rate of the day before the period | the period's average | the closing rate of the period's last day |
| `average` | the average of the earlier period in its `when` | the period's average | the same rates |
| `historical` | the historical rate of the day in its `when` | the same | the same rates |
| `retained` | the rate that its `when` names | the same | the same rates |

Where this table doesn't use `when`, it may be blank. At most one line may be `retained`, and its figures name their rates as in `average 2025` for a year's profit, or `historical 2026-11-16` for a dividend. A disposal on a historical line needs the day of the figure that it reverses, and not the day of the sale.

Extra columns are ignored. In opening.csv and movements.csv, their cells can't have a line break, even in the header, because two `"` that are meant as ditto marks would swallow the rows between them.

## Starting the next period
This prints the usual report, and also writes the next period's input to the new folder 2027-q1:

    out/translate example --into EUR --next 2027-Q1 --to 2027-q1

The next period has to begin the day after this one ends, but it may have another length. The new folder has the same currencies, rates, lines and branches, and its opening figures are this period's closing ones. Before you translate it, add the new period's movements and rates, and keep the old rates.

Its carried.csv records what each branch's lines should open at. If one opens at another value, as it may after a change to a rule, an old rate or opening.csv, the run is refused. So a new branch with opening figures needs rows there too. To restate on purpose, correct carried.csv or delete it.

If the year ends with this period, add `--year-end`, which needs a retained line:

    out/translate example --into EUR --next 2027 --to 2027 --year-end

That counts every average line as profit or loss. In the new folder, all their figures are on the retained line, each at its own average rate.

## Limits
**The program can't catch these mistakes.** Each can give a report with wrong amounts, and no warning.
- A rate that's given in one direction only is backwards.
- A figure on a historical line has the wrong day, and the line isn't left empty. A part disposal is one such case.
- A figure on the retained line names the wrong rate.
- `--year-end` is left out at the end of a year, or given in the middle of one.
- Earlier profit is moved off an average line by a movement, which uses this period's average and leaves value behind.
- Balanced rows are pasted into movements.csv twice.
- Last period's movements are given as this one's, and no `when` gives them away.
- A file is cut short in a way that still reads.
- Ditto marks swallow rows that nothing misses, in a file other than opening.csv and movements.csv. Those files accept a line break in an extra column.
- The folder is changed during a run, so that it's read half old and half new.

**It misses these too, if carried.csv is missing or has no row in the reporting currency.**
- A line's rule, a branch's currency or an old rate has changed, or the other direction of an old rate has been added.
- The opening.csv is last period's, or has balanced rows pasted in twice.
- All of a branch's opening figures are missing, so that it looks like a new branch.

**A heading's name can't contain `>`.** `Loans > 90 days overdue` is read as one heading inside another.

**Totals add up rounded lines.** So exchange and rounding stay apart only on a branch's own lines. The activity and exchange movement of a total, or of a line of the group, can be off by half of the currency's smallest unit for each branch line that it covers. With `--scale`, a total can differ from the full report's by half a thousand, or half a million, for each of its lines. The scaled group needn't be the sum of the scaled branches either.

**A scaled rounding line can be large,** and so move the total of any heading that it's under by more than that. In millions, ten assets of 400,000 each show as 0, and the rounding line as 4. Give it a blank heading in lines.csv to keep it out of the headings' totals.

Amounts have no size limit, but everything is held in memory. A run with 2.3 million figures from 200 branches took about 8 seconds and 1.3 GB.

## What's proved
A test tries some inputs, but a proof covers all of them. The arithmetic is proved: a statement has to balance, each figure gets just the rates that its rule names, each of a branch's lines is rounded once, and every row and total adds up. Nothing is lost on the way up to the group, or on the way into the next period.

Each rule below is proved of the step that does that job. Reading the files, passing one step's result to the next and writing the output are only tested. Nothing proves that a run ends, or that it can't crash. Here a cent stands for the reporting currency's smallest unit, and rounding is to the nearest, with halves away from zero.

**Refusals.** Each of these is refused exactly when it occurs, unless an earlier one has refused the run:
1. A rate contradicts its other direction.
2. A figure's `when` doesn't suit its rule and the period.
3. A branch has no figures, or its opening figures or its movements don't balance.
4. A figure needs a rate that the table lacks, of just that kind and date, for some step of its route.
5. A branch's historical line closes empty in its own currency, but not at zero in the reporting currency.
6. Values were carried in the reporting currency, and a branch's line doesn't open at its own. What's missing on either side counts as zero, and the reserve and rounding lines aren't compared.
7. The next period doesn't begin the day after this one ends, or `--year-end` finds no retained line.

Once the files are read and the branches balance, nothing else refuses a run. A refused run writes no report and changes no file. No report follows a new folder that couldn't be saved, and a translation exits with 0 only if its report was written.

**A branch's statement**
- Each figure is multiplied by the table's own quotes for the rates that its rule names, and none is dated after the period.
- Every branch is translated once, and each line that has figures appears once. Its opening value, activity, exchange movement and closing value are each the exact sum over its figures, rounded. So figures that keep their rates have no exchange movement.
- The reserve is what those exact sums are out of balance by, rounded, and it has no activity. If all of a branch's rates are equal, it's zero, and no line has an exchange movement.
- The rounding on each of those lines is at most a cent. The rounding line opens and closes with at most half a cent for each other line, and has no activity or exchange movement.

**The group and the totals**
- On every row, opening value plus activity, exchange movement and rounding equals closing value. Every statement adds up to zero at opening and at closing.
- The group has each of the branches' lines once. In full, each is the sum of that line in the branches, in every column.
- Each line is laid out once, under its own headings. Each of those has a total, which is the sum of the lines under it in every column, and the grand total is the sum of all the lines.

**Thousands and millions**
- A scaled statement has the full one's lines. On all but the rounding line, the opening value, activity, exchange movement and closing value are the full report's, rounded. The rounding line still has no activity or exchange movement.
- In a branch's statement, the rounding on each of the other lines is at most 2. Each adds at most half a thousand, or half a million, plus half a cent, to the rounding line's opening and closing values.

**The next period**
- Each line is carried forward with the same amount in the branch's currency and, at the old rates, exactly the unrounded value that it closed with. So is their total, and a branch isn't left without figures.
- Closing the year empties the average lines, and the retained line gains exactly their unrounded value. The other lines and the total keep theirs.

A programmer can start with the claims in [src/translation.stet](src/translation.stet), [src/pack.stet](src/pack.stet), [src/rollup.stet](src/rollup.stet), [src/presentation.stet](src/presentation.stet) and [src/carry.stet](src/carry.stet).

## What's only tested
- The tests check that each row is read as it's spelled, that no row of figures is lost inside another's cell, and that every bad row is listed and refuses the run. That includes picking out the reporting currency's rows from carried.csv.
- They check that an amount goes through each `via`, and through no other currency.
- They check the wording and order of both reports and of the messages, and that `--scale` changes only the report.
- They check the new folder's files, and that its report opens with the amounts that this one closed with. They also check that it replaces nothing, and is whole or missing after a kill, a power cut, a failing disk or another run at the same time.

Both reports and the new folder are compared with a plain model on generated statements. The CSV report is also compared with Python's fractions on a large group. The tests of the whole command are in [src/command/](src/command), and these two commands run the proofs and all the tests:

    stet prove
    stet test --scripts

[NOTES.md](NOTES.md) has the rules that must always hold, and the finer ones.
