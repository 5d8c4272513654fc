# Reviews

## 2027-01-07, of 15bf9d6
No bug found.

### For the owner to decide
Each of these follows README.md or NOTES.md, but can give an answer that the user didn't mean, with
exit code 0. The likeliest to hurt come first.

1. **A total leaves out the empty cells of a one-column file.** Take an optional `coupon`, where
   `FREE` pays 0 and anything else pays 5. The lines `coupon`, `FREE`, two empty ones and `X` give
   `Total: fee = 5`. With `""` on the empty lines it's 15. If the input isn't optional, such a file
   gets a total where a file of two columns gets `Total: FAILED`. Only the count of cases shows it.
   Should an empty line between the rows of such a file be a case, or be refused?
2. **A forgotten column for an optional input changes a total.** With examples/shipping.rules, the
   case `2,home,15,no,FREESHIP` gives `Total: fee = 0.00`, and 4.50 if the file has no `coupon`
   column. Each report says `coupon is blank`, but the total doesn't. Should the column be required?
3. **A blank fails `not`.** With the rows `not a` and `-`, an optional input that's left empty goes
   on to the `-`. So a charge for `not FREESHIP` misses everyone without a coupon. Is that wanted?
4. **Texts that look the same can differ.** `Zürich` with a separate accent, or `FREE` followed by
   a zero-width space, misses its row and gets the catch-all. The near miss then reads
   `c = Zürich, and the test is Zürich`. Should they match, or the difference be shown?
5. **A file of cases that's cut inside its last cell is accepted.** A last weight of `25.5` that's
   cut to `2` gave a total of 4.50 in place of 39.75. CSV needs no final line break, so its absence
   is the only sign. Is it worth a warning? A row that loses a comma is refused.
6. **A space gets a number past the comma rule.** `= max(1, 000, x)` is 2 when x is 2,
   `= max(4 ,50, x)` is 50, and the test `1, 000` misses 1000. Should a term or an alternative with
   leading zeros, such as `000`, be refused?
7. **A formula can't reach an input whose name is a number.** After `input 2027: number`,
   `= 2027 * 2` is 4054, even if that input is missing. Should such a name be refused?

### What was tried
All of it was on the built program.
- **Formulas and totals:** about 3,000 random formulas on 32,000 cases, against exact fractions in
  Python. Every result, failure, total and exit code agreed. Totals at the 18-digit edge, halves,
  negative zero and odd spacing were tried by hand.
- **Rules:** boundaries, tests that look like text, quotes, comments, a heading that lost its
  `table` line, circles, the same rules twice, rules cut short, and an input or output named `case`.
- **Cases:** repeated columns, headings and rows, byte order marks, lone CRs, stray quotes, short
  rows and control characters. Also links, pipes, a file emptied during a run, the report piped
  back in, and a full or closed output.
- **Damage:** 20,000 damaged copies of the sample's rules or cases. None crashed, and a total's line
  was printed just when the exit code wasn't 2.
- **Size:** 200,000 parcels with a total, 40,000 choices or texts that feed 40,000 rows, 100,000
  rows in conflict, a circle of 100,000 tables, 4,000 inputs and 50,000 outputs. None took over 4 s.
