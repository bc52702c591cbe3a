# Reviews

## 2027-01-07, of commit 5739428
**No bug was found in the program.** One limit that README.md gave was wrong, and is corrected there. It's the first item for the owner, below.

### What was tried
- **Amounts.** 500 random groups were compared with a separate model in Python's fractions, over up to four periods each, joined by `--next`, with and without `--year-end`. They had all three kinds of currency, chains of vias, inverted rates, ties, 31-digit amounts, leap days, and codes with quotes, commas and line breaks. Every amount agreed in both formats, in full and at both scales. So did the refusals for value left on a line, and `--scale` never changed the new folder.
- **Files.** Byte-order marks, CR and CRLF, UTF-16, blank and repeated columns, stray quotes, a file that's empty, cut short or given twice, odd numbers and dates, formulas in names, and links.
- **The command.** Bad and repeated options, a full or closed output, and a new folder that exists, is a broken link, or is inside the input. Three runs racing for one folder always left one whole folder. A run killed while saving left none or a whole one, and a retry cleared its hidden folder.
- **Size.** 20,000 historical dates on one line at 15-place rates, 100,000 lines, 20,000 branches, 500,000 missing rates and 100,000 bad rows each took under 2 seconds. 300,000 figures over 5,000 dates took 5.

### For the owner to decide
Each of these exits with 0 and gives no warning. Unless it says otherwise, the input is example/ with `--into EUR`, where the group's cash closes at 635,757.61.

1. **With `--scale`, the rounding line can be large, and takes its heading's total with it.** One EUR branch has ten asset lines of 400,000 and capital of -4,000,000, with the capital, reserve and rounding lines under Equity. In millions the rounding line is 4, and Total Equity is 0, not -4. README.md allowed that total half a million for each of its three lines. The program does follow NOTES.md, so this belongs with the open question there. Even the example's rounding line closes at 2 million, against assets of 4. Is that fit to publish?
2. **A branch whose opening figures are all missing passes for a new one.** Delete Kuwait's rows from opening.csv, and cash closes at 356,652.42. Should a new branch have to send an opening row of zero, as a dormant one does?
3. **Ditto marks in an extra column swallow rows.** Two lone `"` are valid CSV for one cell that spans the lines between them. With the movements.csv below, the last two rows are lost, and the rest still balances: cash has activity of 30,246.20, not 72,590.89. It takes a file written by hand, since a spreadsheet would escape the marks. Should a cell with a line break be refused?

   ```
   branch,line,amount,when,note
   Tokyo,1000,5000000,,interest
   Tokyo,4000,-5000000,,"
   Tokyo,1000,7000000,,interest
   Tokyo,4000,-7000000,,"
   ```
4. **The gaps that README.md and NOTES.md already name** are as they say:
   - Swap EUR and JPY in the closing rate of 2026-12-31, and cash closes at 10,778,978,620.10. Should a rate that's so far from the pair's other rates be refused?
   - Give the rows of movements.csv twice, and cash closes at 705,359.64. Cut that file before Kuwait's rows, and it's 660,595.59. Cut the last rate from 1.0652 to 1.0, and it's 652,335.83.
   - Sell all but 1 JPY of Tokyo's premises, dated 2026-11-16, and 49,956.26 EUR stays on the line. Selling them all on that day is accepted too, if something else is bought on the line.
   - Empty line 4000 with movements to a retained line, and -581.09 stays on it.
   - A dividend of 1,000,000 JPY that names `historical 2019-04-01` is taken at that rate.
   - Profit from 2024 is accepted on an average line in 2026-Q4, so a forgotten `--year-end` goes unnoticed.

## 2027-01-07, of commit 8af7521
**No bug was found in the program.** This review looked where the one above didn't, and its matters for the owner are still open.

### What was tried
- **Damaged files.** 24,000 copies of the example had characters added, changed or removed: quotes, lone CRs, NULs, invisible spaces, byte-order marks, signs and wide digits, in codes too. Each was compared with a separate reader and model in Python. None panicked, and the branches' amounts agreed wherever both accepted it. The program was stricter about stray quotes and CRs, and took `02` or `+3` as decimals. Each new folder read back, and lacked nothing but rates.
- **Text.** 35 codes and names that look like numbers, dates or formulas, or aren't in Latin letters. The row numbers in messages are right after blank lines, cells of several lines and an unclosed quote.
- **Paths and output.** Options before the folder, folder names with wildcards, line breaks or invalid UTF-8, `..` after a link, links within the folder, a named pipe as a file, a slow reader, and the CSV report given back as input. A link or a file at `.partial-tree-of-NAME` stops the save, and a link inside that folder isn't followed. After 60 kills while saving, each hidden folder was either unreadable or whole.
- **Size.** A million rows with an unclosed quote at the top, or with a stray one in each, took under 2 seconds, as did 16,384 columns. 100,000 lines, each five headings deep, took 3. 200 branches with 3,650 dates each, through two inverted 15-place rates, took 12 with `--next`.
- **Edits between periods, and during a run,** which gave the first four matters below.

### For the owner to decide
Each of these exits with 0 and gives no warning, and none is in README.md's list of mistakes that it can't catch. In 1 to 3, the input is the folder that example/ gives with `--into EUR --next 2027-Q1`, with all the new quarter's rates equal to those of 2026-12-31. Left alone, its cash opens and closes at 635,757.61.

1. **Last period's figures pass for this one's.** Only branches.csv names the period. Copy in the example's movements.csv, and cash closes at 705,359.64, with the old quarter counted twice. Copy in its opening.csv, and cash opens at 566,155.58. Should the figures name their period?
2. **Changing a line's rule, or a branch's currency, changes the opening value, and no column explains it.** Make Premises `closing`, and it opens at 148,729.85, having closed at 200,513.31. The reserve's opening value takes the 51,783.46. Change Tokyo's currency to EUR, as when a country joins the euro, and its yen are read as euros: cash opens at 64,378,988.21. Should the new folder record what each line closed at, so that a different opening is noticed?
3. **Adding the other direction of an old rate does so too, though every old row is kept.** Add `closing,2026-12-31,JPY,EUR,0.00595`, which is within the allowed 0.1% of 1/168.09, and it's now the one that's used. Total Assets opens at 4,819,207.85, having closed at 4,818,896.27, and shows an exchange movement of -311.58 although the rate hasn't moved. A new source of rates could do this. README.md says only to keep the old rates. Should it also say to add none for old dates?
4. **A folder that's replaced during a run can be read half old and half new.** The example was swapped, over and over, with a copy that has no movements and closes at 170 JPY. Their cash closes at 635,757.61 and 562,930.48, but 69 of 1,000 runs gave 631,471.45 or 566,155.58, from one's rates and the other's movements. It takes a swap just as the six files are read. Is that worth a check?
5. **A heading can't contain `>`.** In the example, `Assets > Loans > 90 days overdue` becomes a heading `90 days overdue` inside `Loans`, though a bank may mean "over 90 days". The amounts are right, and the report shows the split. Should there be a way to write the sign?
