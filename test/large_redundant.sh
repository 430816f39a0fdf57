#!/bin/sh
# Runs columns --drop-redundant, in the built program $PROGRAM, on wide models of ordinary tables.
# Each may take ten seconds of processor time, which a busy machine doesn't use up sooner.
set -eu

# Takes a formula for table.csv, and how many of its columns should remain.
expect_kept() {
  (ulimit -t 10; exec "$PROGRAM" columns "$1" table.csv --drop-redundant) > out 2> err \
    || { echo "$table: failed with $?: $(cut -c-200 err)"; exit 1; }
  kept=$(awk -F, '{ print NF; exit }' out)
  [ "$kept" = "$2" ] || { echo "$table: expected $2 columns, but got $kept"; exit 1; }
}

# Takes a seed, the rows, each category's levels, and how many times to draw each, keeping the least.
categories() {
  table="categories $*"
  awk -v seed="$1" -v rows="$2" -v counts="$3" -v draws="$4" '
  function below(n) { seed = seed * 48271 % 2147483647; return seed % n }
  BEGIN {
    split(counts, levels)
    print "region,sex,age,edu,job"
    for (row = 0; row < rows; row++) for (at = 1; at <= 5; at++) {
      least = levels[at]
      for (draw = 0; draw < draws; draw++) if ((level = below(levels[at])) < least) least = level
      printf "%s%d%s", substr("rsaej", at, 1), least, at < 5 ? "," : "\n"
    }
  }' > table.csv
}

# Takes a seed, and a statement that may change the cents x[1] to x[30] in each of 2,000 rows.
amounts() {
  table="amounts $*"
  awk -v seed="$1" 'BEGIN {
    for (at = 1; at <= 30; at++) printf "x%d%s", at, at < 30 ? "," : "\n"
    for (row = 0; row < 2000; row++) {
      for (at = 1; at <= 30; at++) x[at] = (seed = seed * 48271 % 2147483647) % 1000000
      '"$2"'
      for (at = 1; at <= 30; at++) printf "%.2f%s", x[at] / 100, at < 30 ? "," : "\n"
    }
  }' > table.csv
}

crossed='region*sex*age*edu*job'
pairs="y ~ ($(seq -s + -f x%g 25))^2"

categories 1 3000 '8 2 6 5 7' 1
expect_kept "$crossed" 1982

amounts 1 ''
expect_kept "$pairs" 326
"$PROGRAM" columns "$pairs" table.csv | cmp - out

# Fully crossed categories keep a column for each combination that occurs, however those are spread.
for shape in '3000 8,2,6,5,7 2' '1500 8,2,6,5,7 1' '1200 8,2,6,5,7 1' '3000 5,5,5,5,5 1' \
    '3000 10,3,4,4,9 1' '3000 2,2,3,20,14 1'; do
  set -- $shape
  categories "$1" "$1" "$(echo "$2" | tr , ' ')" "$3"
  expect_kept "$crossed" "$(sed 1d table.csv | sort -u | wc -l)"
done

# A total is redundant, and so are its products with the 22 amounts that aren't its parts.
amounts 2 'x[25] = x[1] + x[2]'
expect_kept "$pairs" 303
amounts 3 'x[25] = x[1] + x[2] + (row == 1999)'
expect_kept "$pairs" 304

# One amount is another in a second currency, another is never paid, and the third seldom is.
amounts 4 'x[9] = 123457 * x[3]'
expect_kept "$pairs" 302
amounts 5 'x[7] = 0'
expect_kept "$pairs" 301
amounts 6 'if (row % 200) x[7] = 0'
expect_kept "$pairs" 311

# Three amounts were paid just as planned, except to 15 households. To the 254 columns of the other
# 22, they add three squares and a column for each of those households.
amounts 10 'if (row >= 15) for (at = 1; at <= 3; at++) x[22 + at] = x[at]'
expect_kept "$pairs" 272

# These are answers of yes or no.
amounts 7 'for (at = 1; at <= 25; at++) x[at] = x[at] % 2 * 100'
expect_kept "$pairs" 326

# In 20,000 rows, 10 households of the baseline's region can't tell 20 amounts apart.
table='a small baseline'
awk 'BEGIN {
  seed = 1
  for (row = -1; row < 20000; row++) {
    for (at = 1; at <= 20; at++) {
      seed = seed * 48271 % 2147483647
      printf "%s,", row < 0 ? "x" at : seed % 1000000 / 100
    }
    print row < 0 ? "region" : row < 10 ? "r0" : "r" (1 + row % 2)
  }
}' > table.csv
expect_kept "region*($(seq -s + -f x%g 20))" 52

# Amounts that belong to a district, and their pairs, keep a column for each district.
for districts in 49 200 300; do
  shared="if (row < $districts) of[row, at] = x[at]; else x[at] = of[row % $districts, at]"
  amounts 8 "for (at = 1; at <= 25; at++) $shared"
  expect_kept "$pairs" "$districts"
  amounts 9 "for (at = 2; at <= 25; at++) $shared"
  expect_kept "$pairs" "$((districts + 25))"
done
