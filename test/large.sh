#!/bin/sh
# Runs large files through the built program, $PROGRAM: many cases, a long table, a long chain, a
# wide cell, the largest formulas, a long total and many lines that aren't cases.
set -eu

expect_equal() {
  [ "$2" = "$3" ] || { echo "$1: expected '$3', but got '$2'"; exit 1; }
}

# Writes a table of bands, [0..1), [1..2) and so on.
bands() {
  awk -v count="$1" 'BEGIN {
    print "input n: number\ntable bands: single\n| n || band: number |"
    for (i = 0; i < count; i++) printf "| [%d..%d) || %d |\n", i, i + 1, i
  }'
}

# 100,000 cases, each exactly on a boundary.
bands 10 > few.rules
awk 'BEGIN { print "n"; for (i = 0; i < 100000; i++) print i % 10 }' > cases.csv
"$PROGRAM" few.rules --cases cases.csv > out 2> err
expect_equal "the tally" "$(cat err)" "100000 decided, 0 failed, 0 unreadable"
expect_equal "cases in band 7" "$(grep -c '(single): band = 7$' out)" 10000

# 100,000 rows.
bands 100000 > many.rules
"$PROGRAM" many.rules n=99999 > out
expect_equal "the last band" "$(sed -n 2p out)" "  bands (single): band = 99999"
expect_equal "near misses" "$(grep -c 'near miss' out)" 99999

# 100,000 tables, each fed by the one below it.
awk 'BEGIN {
  for (i = 100000; i > 0; i--)
    printf "table t%d: first\n| v%d || v%d: number |\n| %d || %d |\n", i, i - 1, i, i - 1, i
  print "input v0: number"
}' > chain.rules
"$PROGRAM" chain.rules v0=0 > out
expect_equal "the chain's end" "$(tail -n 2 out | head -n 1)" "  t100000 (first): v100000 = 100000"

# 100,000 comparisons in one cell, and then a last one that may leave no value out.
wide() {
  awk -v last="$1" 'BEGIN {
    printf "input n: number\ntable wide: first\n| n || fee: number |\n| "
    for (i = 1; i <= 50000; i++) printf "< -%d, > %d, ", i, i
    print last " || 4 |\n| - || 9 |"
  }'
}

wide "< 1" > wide.rules
"$PROGRAM" wide.rules n=1 > out
expect_equal "the value left out" "$(sed -n 2p out)" "  wide (first): fee = 9"

wide "<= 1" > wide.rules
code=0
"$PROGRAM" wide.rules n=1 > out 2> err || code=$?
expect_equal "the refusal" "$code $(cut -d, -f1 err)" '2 decide: wide.rules:4: a comma means "or"'

# 100,000 tables, each with a formula that names the one below it.
awk 'BEGIN {
  for (i = 100000; i > 0; i--)
    printf "table t%d: first\n|| v%d: number |\n|| = v%d + 0.01 |\n", i, i, i - 1
  print "input v0: number"
}' > chain.rules
"$PROGRAM" chain.rules v0=0 > out
expect_equal "the last formula" "$(tail -n 2 out | head -n 1)" "  t100000 (first): v100000 = 1000.00"

# A sum of 100,001 formulas, which goes far past 18 digits and comes back.
largest=999999999999999999.999999999999999999
awk 'BEGIN {
  print "input x: number\ntable swing: all\n|| y: sum of number |"
  for (i = 0; i <= 100000; i++) print (i <= 50000 ? "|| = x |" : "|| = 0 - x |")
}' > swing.rules
"$PROGRAM" swing.rules x=$largest > out
expect_equal "the final sum" "$(sed -n 2p out)" "  swing (all): y = $largest"

# Formulas of 1,000 characters: the deepest, and the one with the most digits.
awk 'BEGIN {
  deep = long = "x"
  for (i = 0; i < 499; i++) { deep = "(" deep ")"; long = long "*x" }
  print "input x: number\ntable deep: first\n|| y: number |\n|| =" deep " |"
  print "table long: first\n|| z: number |\n|| =" long " |"
}' > longest.rules
awk -v x=$largest 'BEGIN { print "x\n-1"; for (i = 0; i < 200; i++) print x "" }' > cases.csv
code=0
"$PROGRAM" longest.rules --cases cases.csv > out 2> err || code=$?
expect_equal "the tally" "$code $(cat err)" "1 1 decided, 200 failed, 0 unreadable"
expect_equal "the deepest" "$(grep -c "deep (first): y = $largest" out)" 200
expect_equal "the longest" "$(grep -c "FAILED, z has too many digits" out)" 200

# A total of 100,001 cases, which goes far past 18 digits and comes back.
printf 'input x: number\ntable same: first\n|| y: number |\n|| = x |\n' > same.rules
awk -v x=$largest 'BEGIN {
  print "x"
  for (i = 0; i <= 100000; i++) print (i <= 50000 ? "" : "-") x
}' > cases.csv
"$PROGRAM" same.rules --cases cases.csv > plain 2> err
"$PROGRAM" same.rules --cases cases.csv --total y > out 2> err
expect_equal "the total" "$(tail -n 1 out)" "Total: y = $largest"
expect_equal "the reports above it" "$(sed '$d' out | cksum)" "$(cksum < plain)"

# 100,000 empty lines and as many headings, two stray quotes 100,000 lines apart, and one case.
awk 'BEGIN {
  print "x"
  for (i = 0; i < 100000; i++) print "\nx"
  for (i = 0; i <= 100000; i++) print (i % 100000 ? 1 : "\"")
  print 7
  for (i = 0; i < 100000; i++) print ""
}' > cases.csv
code=0
"$PROGRAM" same.rules --cases cases.csv --total y > out 2> err || code=$?
expect_equal "the tally" "$code $(tail -n 1 err)" "2 1 decided, 0 failed, 200001 unreadable"
expect_equal "the stray quote" "$(grep 'stray quote' err | cut -d: -f3)" 200002
expect_equal "the case, and no total" "$(grep '^[A-Z]' out)" "Case (line 300003): x = 7"
