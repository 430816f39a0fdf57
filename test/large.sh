#!/bin/sh
# Runs expand, compare, compact and columns on input far larger than an analyst's, with no limit on
# their time. large_fits.sh has fits, and large_redundant.sh has columns --drop-redundant.
set -eu
. "$(dirname "$0")/helpers.sh"

# Each of the 2^15 subsets of the variables is a term.
"$PROGRAM" expand "y ~ $(variables x 15 '*')" > out
grep -q 'y is explained by 32,768 terms' out
"$PROGRAM" compare "$(variables x 14 '*')" "($(variables x 14 +))^9223372036854775807" > out

# This is nearly the longest argument that Linux allows. Its terms are 1, a, and two for each x.
"$PROGRAM" expand "y ~ a*($(variables x 18000 +))" > out
grep -q 'y is explained by 36,002 terms' out

# A power that's written out in full, with one pair missing, is found again.
written_out=$("$PROGRAM" expand "y ~ ($(variables x 100 +))^2 - x7:x3" | sed -n 1p)
"$PROGRAM" compact "$written_out" > out
grep -q '^y ~ (x1 + x10 + [x0-9 +]*)^2 - x3:x7$' out

# The deepest nesting that's allowed fits on the stack.
nested=a
for _ in $(seq 500); do nested="($nested + b)^2*c:d"; done
expect_equal "$("$PROGRAM" compact "$nested")" '~ c:d*a*b'

# There are 100,000 rows, and two columns for each of 50 regions. The aid is 0.5, 1.5 and so on,
# which adds up to 100,000^2 / 2.
awk 'BEGIN {
  print "aid,region"
  for (row = 0; row < 100000; row++) print row ".5,r" row % 50
}' > table.csv
"$PROGRAM" columns 'aid*region' table.csv > out
expect_equal "$(awk -F, 'NF == 100 { rows++ } END { print rows }' out)" 100001
expect_equal "$(awk -F, 'NR > 1 { sum += $2 } END { printf "%.0f", sum }' out)" 5000000000

# A doubtful level in the last of those rows is refused, and nothing is printed.
for row in '1,NA' '$5,r0'; do
  code=0
  { cat table.csv; echo "$row"; } | "$PROGRAM" columns 'aid*region' - > out 2> err || code=$?
  expect_equal "$code $(cat out)" '2 '
  grep -q 'line 100002: ' err
done
