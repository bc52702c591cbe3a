# Reviews

## 2027-01-07, of commit 5739428
**No bug was found in the program.** One limit that README.md gave was wrong, and is corrected there. It's the first item for the owner, below.

### What was tried
- **Amounts.** 500 random groups were compared with a separate model in Python's fractions, over up to four periods each, joined by `--next`, with and without `--year-end`. They had all three kinds of currency, chains of vias, inverted rates, ties, 31-digit amounts, leap days, and codes with quotes, commas and line breaks. Every amount agreed in both formats, in full and at both scales. So did the refusals for value left on a line, and `--scale` never changed the new folder.
- **Files.** Byte-order marks, CR and CRLF, UTF-16, blank and repeated columns, stray quotes, a file that's empty, cut short or given twice, odd numbers and dates, formulas in names, and links.
- **The command.** Bad and repeated options, a full or closed output, and a new folder that exists, is a broken link, or is inside the input. Three runs racing for one folder always left one whole folder. A run killed while saving left none or a whole one, and a retry cleared its hidden folder.
- **Size.** 20,000 historical dates on one line at 15-place rates, 100,000 lines, 20,000 branches, 500,000 missing rates and 100,000 bad rows each took under 2 seconds. 300,000 figures over 5,000 dates took 5.

### For the owner to decide
Each of these exits with 0 and gives no warning. Unless it says otherwise, the input is example/ with `--into EUR`, where the group's cash closes at 635,757.61.

1. **With `--scale`, the rounding line can be large, and takes its heading's total with it.** One EUR branch has ten asset lines of 400,000 and capital of -4,000,000, with the capital, reserve and rounding lines under Equity. In millions the rounding line is 4, and Total Equity is 0, not -4. README.md allowed that total half a million for each of its three lines. The program does follow NOTES.md, so this belongs with the open question there. Even the example's rounding line closes at 2 million, against assets of 4. Is that fit to publish?
2. **A branch whose opening figures are all missing passes for a new one.** Delete Kuwait's rows from opening.csv, and cash closes at 356,652.42. Should a new branch have to send an opening row of zero, as a dormant one does?
3. **Ditto marks in an extra column swallow rows.** Two lone `"` are valid CSV for one cell that spans the lines between them. With the movements.csv below, the last two rows are lost, and the rest still balances: cash has activity of 30,246.20, not 72,590.89. It takes a file written by hand, since a spreadsheet would escape the marks. Should a cell with a line break be refused?

   ```
   branch,line,amount,when,note
   Tokyo,1000,5000000,,interest
   Tokyo,4000,-5000000,,"
   Tokyo,1000,7000000,,interest
   Tokyo,4000,-7000000,,"
   ```
4. **The gaps that README.md and NOTES.md already name** are as they say:
   - Swap EUR and JPY in the closing rate of 2026-12-31, and cash closes at 10,778,978,620.10. Should a rate that's so far from the pair's other rates be refused?
   - Give the rows of movements.csv twice, and cash closes at 705,359.64. Cut that file before Kuwait's rows, and it's 660,595.59. Cut the last rate from 1.0652 to 1.0, and it's 652,335.83.
   - Sell all but 1 JPY of Tokyo's premises, dated 2026-11-16, and 49,956.26 EUR stays on the line. Selling them all on that day is accepted too, if something else is bought on the line.
   - Empty line 4000 with movements to a retained line, and -581.09 stays on it.
   - A dividend of 1,000,000 JPY that names `historical 2019-04-01` is taken at that rate.
   - Profit from 2024 is accepted on an average line in 2026-Q4, so a forgotten `--year-end` goes unnoticed.
