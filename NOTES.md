# Notes

## Rules that must always hold
1. A table that demands a single match never picks between two rows that apply. It fails, and
   names them all.
2. A missing or blank value never counts as zero or false, in a test or in a formula. If I get an
   outcome while an input is missing, I'd get the same one whatever its value was.
3. A value exactly on a boundary falls on the side that the row's range states.
4. The rows shown as deciding are the ones that the table's policy picks, and the outcome is what
   those rows give.
5. The near misses are exactly the rows that fail one test and pass all the others.
6. A table's tests and formulas see the outcomes of the tables that feed them, wherever those are in
   the file. If one of those fails, nothing is made up in its place.
7. No case runs on rules where a cell has a lower and an upper comparison that between them pass
   every value.
8. Nothing is rounded, except where and how a formula says. A formula's result is exactly what the
   arithmetic gives, or else its table fails.
9. No case crashes the run.
10. A total is exact, and is the same amount in any order of the cases. One that fails shows no sum
    of the other cases.
11. Asking for a total changes no case's report.
12. Broken CSV ends the run there, with exit code 2 and no total. Short of that, every line between
    the heading and the last row is run as one case or reported as part of an unreadable row, except
    an empty line in a file of several columns.

## Other rules that a user would notice
### Reports
- Tables are reported in the order that they ran. A failed table doesn't stop the others.
- Rows are numbered from 1 within their table, not counting the heading.
- Near misses are listed in the table's order, including those below a first match.
- Two rows that apply clash in a single-match table even if they give the same outputs.
- If no row applies, a sum is 0 and a list is empty.
- In a table that combines its rows, every row that applies is shown as deciding, even for a minimum
  or a maximum. A list keeps the rows' order, and any repeats.
- A number prints with the places that it was written with, and a sum with the most of any term. Of
  equal numbers, such as 0.3 and 0.300, a minimum or a maximum is the first row's.
- A formula is shown with one space after its `=`, and the rest as written.
- A control character or a direction mark in a text, such as a tab, prints as U+FFFD.

### The rules file
- The rules are checked before any case runs, and the first mistake found is reported with its line.
  Mistakes include an empty range, a range without brackets, a number with commas, a test of a
  `text` output for a value that its table never gives, and a sum whose plain numbers could pass 18
  whole digits, whatever its formulas give. A `one of` output may be tested for any of its choices.
- Two comparisons leave no value out if they overlap or meet, or stop at neighbors, such as a day
  and the next.
- A name, or a text without quotes, has the letters, marks and digits of any script, and `_ - . /`.
- Digits that are too many for a number, over 18 on a side of the point, are a name, in a
  declaration as in a formula.
- A formula's 1,000 characters are Unicode code points. They include its `=`, but not the spaces
  around the cell.
- In a formula, only a number can have a minus sign, so `-x` is written `0 - x`. A tab counts as a
  space. `min`, `max`, `round`, `ceiling` and `floor` are names unless a `(` comes next.
- A formula's comma between two digits, 0 to 9, is refused even where one is part of a name, as in
  `max(zone1,2)`.
- A line break is LF, CR, VT, FF, U+0085, U+2028 or U+2029, in the rules as in a CSV cell. A line of
  the rules ends with LF or CR LF, and any other break inside one is refused, even in a comment or
  in quotes.

### Cases and totals
- The rules, a file of cases and a case's arguments are refused unless they're UTF-8.
- A name or a CSV column that isn't an input is refused, so that a misspelling isn't taken for a
  missing value. An input or an option that's given twice is refused.
- Spaces around a case's values and column names are dropped.
- A CSV file needs no column for an optional input, which is then blank in every case.
- A line of spaces in a CSV file is a row with one empty cell. So it's a case in a file of one
  column, and ends the run in any other.
- A row of empty cells, or one with a line break in a cell, is unreadable and not broken CSV,
  whatever its length.
- A run that gets to the end of its file prints a count of the cases on standard error.
- A total that lacks a case's amount says so, even if the other amounts add up to too many digits.
- The name after `--total` is checked after the rules, and before the file of cases is opened.
