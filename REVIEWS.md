# Reviews
The owner has settled all eleven questions below. What 1, 7, 9 and 11 describe is now refused, and
README.md gives the advice for 8 and 10. The rest stay as the program answers them.

## 2027-01-07, of 15bf9d6
No bug found.

### For the owner to decide
Each of these follows README.md or NOTES.md, but can give an answer that the user didn't mean, with
exit code 0. The likeliest to hurt come first.

1. **A total leaves out the empty cells of a one-column file.** Take an optional `coupon`, where
   `FREE` pays 0 and anything else pays 5. The lines `coupon`, `FREE`, two empty ones and `X` give
   `Total: fee = 5`. With `""` on the empty lines it's 15. If the input isn't optional, such a file
   gets a total where a file of two columns gets `Total: FAILED`. Only the count of cases shows it.
   Should an empty line between the rows of such a file be a case, or be refused?
2. **A forgotten column for an optional input changes a total.** With examples/shipping.rules, the
   case `2,home,15,no,FREESHIP` gives `Total: fee = 0.00`, and 4.50 if the file has no `coupon`
   column. Each report says `coupon is blank`, but the total doesn't. Should the column be required?
3. **A blank fails `not`.** With the rows `not a` and `-`, an optional input that's left empty goes
   on to the `-`. So a charge for `not FREESHIP` misses everyone without a coupon. Is that wanted?
4. **Texts that look the same can differ.** `Zürich` with a separate accent, or `FREE` followed by
   a zero-width space, misses its row and gets the catch-all. The near miss then reads
   `c = Zürich, and the test is Zürich`. Should they match, or the difference be shown?
5. **A file of cases that's cut inside its last cell is accepted.** A last weight of `25.5` that's
   cut to `2` gave a total of 4.50 in place of 39.75. CSV needs no final line break, so its absence
   is the only sign. Is it worth a warning? A row that loses a comma is refused.
6. **A space gets a number past the comma rule.** `= max(1, 000, x)` is 2 when x is 2,
   `= max(4 ,50, x)` is 50, and the test `1, 000` misses 1000. Should a term or an alternative with
   leading zeros, such as `000`, be refused?
7. **A formula can't reach an input whose name is a number.** After `input 2027: number`,
   `= 2027 * 2` is 4054, even if that input is missing. Should such a name be refused?

### What was tried
All of it was on the built program.
- **Formulas and totals:** about 3,000 random formulas on 32,000 cases, against exact fractions in
  Python. Every result, failure, total and exit code agreed. Totals at the 18-digit edge, halves,
  negative zero and odd spacing were tried by hand.
- **Rules:** boundaries, tests that look like text, quotes, comments, a heading that lost its
  `table` line, circles, the same rules twice, rules cut short, and an input or output named `case`.
- **Cases:** repeated columns, headings and rows, byte order marks, lone CRs, stray quotes, short
  rows and control characters. Also links, pipes, a file emptied during a run, the report piped
  back in, and a full or closed output.
- **Damage:** 20,000 damaged copies of the sample's rules or cases. None crashed, and a total's line
  was printed just when the exit code wasn't 2.
- **Size:** 200,000 parcels with a total, 40,000 choices or texts that feed 40,000 rows, 100,000
  rows in conflict, a circle of 100,000 tables, 4,000 inputs and 50,000 outputs. None took over 4 s.

## 2027-01-07, of c062e78
No bug found. This review looked where the one above didn't, and its seven questions still stand.

### For the owner to decide
These also follow README.md or NOTES.md, and exit with 0. Unless it says otherwise, each has
`input zone: text`, and a first-match table where `home` pays 4 and `-` pays 9.

8. **A text input takes a stand-in for a missing value as a real one.** `NULL`, `N/A` and `-`, as
   exports write them, each pay 9, where an empty cell fails with `needs zone`. `Home` misses its
   row too, and in a table of only sums gives `fee = 0, as no row applies`. An input that's declared
   `one of` refuses what isn't a choice. Should README.md advise that wherever the values are known?
9. **A line that isn't a case can add to a total.** Two files joined by `cat`, as `case,zone`,
   `a,home`, `case,zone`, `b,home`, give `Total: fee = 17` in place of 8. That takes a file of only
   text columns. And if `zone` is optional, each line of bare commas that a spreadsheet leaves at
   the end adds 9. Should a repeated heading, or a row with every cell empty, be refused?
10. **A word that's meant as a catch-all is taken as text.** In a table of sums with the rows
    `home` for 4 and `any` for 2, `zone=home` gives 4 in place of 6. So do `else` and `_`. Only the
    near miss shows it. Should these need quotes, as `Blank` and `--` do?
11. **Two stray quotes can merge cases.** With `"` as a ditto mark, the rows `box,home`, `",home`,
    `lamp,home` and `",home` are two cases, and give `Total: fee = 8` in place of 16. That's valid
    CSV, though no test can name a text with a line break. Should a cell with one be refused?

### What was tried
All of it was on the built program.
- **Reading the rules:** 4,000 random files of four linked tables, on 48,000 cases, against a new
  model in Python. They had keywords as names, texts such as `x||y`, `a #b` and `5" pipe`, odd
  spacing, comments, shuffled declarations and both line endings. Every report, line number and
  exit code agreed. About 90 more tests were written by hand, many in other notations.
- **Dates and booleans:** leap days, the years 0000 and 9999, days that don't exist, and other forms.
- **The command line:** options before the rules, `--`, `--cases=FILE`, shortened and empty options,
  folders, odd file names, `/dev/stdin`, closed streams and a total's name in another script.
- **Exported CSV:** quoted headings, cells of several lines, semicolons, tabs, `sep=`, UTF-16 and
  Ctrl-Z. Errors stay in order with the reports when both go to one file.
- **Two sizes at once:** 20,000 cases with 1,200 rows, 300 columns, a cell of 10,000 texts or a very
  long formula. Also 1,000 tables that test 40,000 choices, 3,000 tables with up to 100 feeders
  each, 2,000,000 cases and a 48 MB cell. None took over 3 s.
- **Long tables on many cases:** each case is tried on every row. 20,000 cases took 32 s on 27,000
  rows of three tests. On 1,000 rows of one test they took 4 s but printed 1.2 GB, since every other
  row is a near miss.
