# Notes

## Open questions
SPEC.md leaves these open. Each has the answer that the program gives today.

- **May a table go on to a catch-all row when an earlier row tests a missing input?** No. That
  would give the same outcome as zero or false, so the table stops and says what it needs. If a
  blank is a real answer, as for a coupon, the author declares the input `optional`.
- **What does "combine them all" mean?** Each output column says so: a sum, a minimum, a maximum or
  a list.
- **Is it a failure when no row applies?** Yes, except that a sum of no rows is 0 and a list of
  them is empty.
- **Do two rows that give the same outputs still clash in a single-match table?** Yes.

## Rules that must always hold
1. A table that demands a single match never picks between two rows that apply. It fails, and
   names them all.
2. A missing input never counts as zero or false. If I get an outcome without it, I'd get the same
   outcome whatever its value was.
3. A value exactly on a boundary falls on the side that the row's range states. Nothing is rounded.
4. The rows shown as deciding are the ones that the table's policy picks, and the outcome is what
   those rows give.
5. The near misses are exactly the rows that fail one test and pass all the others.
6. A table sees the outcomes of the tables that feed it, wherever they are in the file. If one of
   those fails, nothing is made up in its place.
