#!/bin/sh
# Runs each command of the built program, $PROGRAM, on input far larger than an analyst's.
set -eu

# Prints x1 to xN, joined by an operator.
variables() { seq -f 'x%g' "$1" | paste -s -d "$2" -; }

expect_equal() {
  [ "$1" = "$2" ] || { echo "expected '$2', but got '$1'"; exit 1; }
}

"$PROGRAM" expand "y ~ $(variables 15 '*')" > out
grep -q 'y is explained by 32,768 terms' out
"$PROGRAM" compare "$(variables 14 '*')" "($(variables 14 +))^9223372036854775807" > out

# Nearly the longest argument that Linux allows.
"$PROGRAM" expand "y ~ a*($(variables 18000 +))" > out
grep -q 'y is explained by 36,002 terms' out

# A power that's written out in full, with one pair missing, is found again.
written_out=$("$PROGRAM" expand "y ~ ($(variables 100 +))^2 - x7:x3" | sed -n 1p)
"$PROGRAM" compact "$written_out" > out
grep -q '^y ~ (x1 + x10 + [x0-9 +]*)^2 - x3:x7$' out

# The deepest nesting that's allowed fits on the stack.
nested=a
for _ in $(seq 500); do nested="($nested + b)^2*c:d"; done
expect_equal "$("$PROGRAM" compact "$nested")" '~ c:d*a*b'

# 100,000 rows, and 100 columns.
awk 'BEGIN {
  print "aid,region"
  for (row = 0; row < 100000; row++) print row ".5,r" row % 50
}' > table.csv
"$PROGRAM" columns 'aid*region' table.csv > out
expect_equal "$(awk -F, 'NF == 100 { rows++ } END { print rows }' out)" 100001
expect_equal "$(awk -F, 'NR > 1 { sum += $2 } END { printf "%.0f", sum }' out)" 5000000000

# A doubtful level in the last of those rows is refused, and nothing is printed.
for row in '1,NA' '$5,r0'; do
  code=0
  { cat table.csv; echo "$row"; } | "$PROGRAM" columns 'aid*region' - > out 2> err || code=$?
  expect_equal "$code $(cat out)" '2 '
  grep -q 'line 100002: ' err
done

# 50 districts lie within 8 regions, so 7 of the 57 columns are redundant.
awk 'BEGIN {
  print "region,district"
  for (row = 0; row < 100000; row++) print "r" row % 50 % 8 ",d" row % 50
}' > table.csv
"$PROGRAM" columns 'region + district' table.csv --drop-redundant > out 2> err
expect_equal "$(cat err)" "formula: left out: $(seq -s ', ' -f 'region[r%g]' 7)"
"$PROGRAM" columns 'region + district' table.csv | cut -d, -f1-50 | cmp - out

# One more row, at the very end, makes one of them count.
echo r7,d0 >> table.csv
"$PROGRAM" columns 'region + district' table.csv --drop-redundant > out 2> err
expect_equal "$(cat err)" "formula: left out: $(seq -s ', ' -f 'region[r%g]' 6)"
"$PROGRAM" columns 'region + district' table.csv | cut -d, -f1-50,57 | cmp - out
