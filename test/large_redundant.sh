#!/bin/sh
# Runs columns --drop-redundant on wide models of ordinary tables, and then on a long table. Each
# wide model has ten seconds, and helpers.sh says which build that's meant for.
set -eu
. "$(dirname "$0")/helpers.sh"

# Takes a formula for table.csv, and how many of its columns should remain.
expect_kept() {
  within_ten_seconds columns "$1" table.csv --drop-redundant > out 2> err \
    || { echo "$table: failed with $?: $(cut -c-200 err)"; exit 1; }
  kept=$(awk -F, '{ print NF; exit }' out)
  [ "$kept" = "$2" ] || { echo "$table: expected $2 columns, but got $kept"; exit 1; }
}

# Takes a seed, the rows, each category's levels, and how many draws to take the least of.
categories() {
  table="categories $*"
  awk -v seed="$1" -v rows="$2" -v counts="$3" -v draws="$4" '
  function below(n) { seed = seed * 48271 % 2147483647; return seed % n }
  BEGIN {
    split(counts, levels)
    print "region,sex,age,edu,job"
    for (row = 0; row < rows; row++) for (at = 1; at <= 5; at++) {
      least = levels[at]
      for (draw = 0; draw < draws; draw++) if ((level = below(levels[at])) < least) least = level
      printf "%s%d%s", substr("rsaej", at, 1), least, at < 5 ? "," : "\n"
    }
  }' > table.csv
}

# Takes a seed, and a statement that may change the cents x[1] to x[30] in each of 2,000 rows.
amounts() {
  table="amounts $*"
  awk -v seed="$1" 'BEGIN {
    for (at = 1; at <= 30; at++) printf "x%d%s", at, at < 30 ? "," : "\n"
    for (row = 0; row < 2000; row++) {
      for (at = 1; at <= 30; at++) x[at] = (seed = seed * 48271 % 2147483647) % 1000000
      '"$2"'
      for (at = 1; at <= 30; at++) printf "%.2f%s", x[at] / 100, at < 30 ? "," : "\n"
    }
  }' > table.csv
}

# Prints how many different rows table.csv has.
combinations() { sed 1d table.csv | sort -u | wc -l; }

crossed='region*sex*age*edu*job'

# This has the intercept, 25 amounts and their 300 pairs, which make 326 columns. Each amount is in
# 25 of those.
pairs="y ~ ($(variables x 25 +))^2"

# Fully crossed categories keep a column for each combination that occurs. Here that's 1,982 of
# the 8 * 2 * 6 * 5 * 7 = 3,360.
categories 1 3000 '8 2 6 5 7' 1
expect_equal "$(combinations)" 1982
expect_kept "$crossed" 1982

# That holds however the combinations are spread.
for shape in '3000 8,2,6,5,7 2' '1500 8,2,6,5,7 1' '1200 8,2,6,5,7 1' '3000 5,5,5,5,5 1' \
    '3000 10,3,4,4,9 1' '3000 2,2,3,20,14 1'; do
  set -- $shape
  categories "$1" "$1" "$(echo "$2" | tr , ' ')" "$3"
  expect_kept "$crossed" "$(combinations)"
done

# Unrelated amounts keep every column.
amounts 1 ''
expect_kept "$pairs" 326
"$PROGRAM" columns "$pairs" table.csv | cmp - out

# A total is redundant, and so are its products with the 22 amounts that aren't its parts.
amounts 2 'x[25] = x[1] + x[2]'
expect_kept "$pairs" $((326 - 1 - 22))

# A total that's off in one row counts, as a column for that row. Those 22 products are off only
# in the same row, so they're still redundant.
amounts 3 'x[25] = x[1] + x[2] + (row == 1999)'
expect_kept "$pairs" $((326 - 22))

# One amount is another in a second currency. It's redundant, and so are its products with the 23
# others. The product of the two is a square, which is new.
amounts 4 'x[9] = 123457 * x[3]'
expect_kept "$pairs" $((326 - 1 - 23))

# An amount that's never paid loses its 25 columns. If it's paid in 10 rows, it keeps 10 of them.
amounts 5 'x[7] = 0'
expect_kept "$pairs" $((326 - 25))
amounts 6 'if (row % 200) x[7] = 0'
expect_kept "$pairs" $((326 - 25 + 10))

# Three amounts were paid just as planned, except to 15 households. The other 22 have the
# intercept and 231 pairs. The three add three squares, and a column for each of those households.
amounts 10 'if (row >= 15) for (at = 1; at <= 3; at++) x[22 + at] = x[at]'
expect_kept "$pairs" $((1 + 22 + 231 + 3 + 15))

# Unrelated answers of yes or no keep every column too.
amounts 7 'for (at = 1; at <= 25; at++) x[at] = x[at] % 2 * 100'
expect_kept "$pairs" 326

# Two regions each keep an intercept and 20 slopes. The baseline's region has only 10 households
# among the 20,000, so it keeps 10 columns.
table='a small baseline'
awk 'BEGIN {
  seed = 1
  for (row = -1; row < 20000; row++) {
    for (at = 1; at <= 20; at++) {
      seed = seed * 48271 % 2147483647
      printf "%s,", row < 0 ? "x" at : seed % 1000000 / 100
    }
    print row < 0 ? "region" : row < 10 ? "r0" : "r" (1 + row % 2)
  }
}' > table.csv
expect_kept "region*($(variables x 20 +))" $((21 + 21 + 10))

# Amounts that belong to a district, and their pairs, keep a column for each district. If x1 is
# each household's own, its 25 columns stay too.
for districts in 49 200 300; do
  shared="if (row < $districts) of[row, at] = x[at]; else x[at] = of[row % $districts, at]"
  amounts 8 "for (at = 1; at <= 25; at++) $shared"
  expect_kept "$pairs" "$districts"
  amounts 9 "for (at = 2; at <= 25; at++) $shared"
  expect_kept "$pairs" "$((districts + 25))"
done

# 50 districts lie within 8 regions, so 7 of the 1 + 49 + 7 = 57 columns are redundant. This table
# has no limit on its time.
awk 'BEGIN {
  print "region,district"
  for (row = 0; row < 100000; row++) print "r" row % 50 % 8 ",d" row % 50
}' > table.csv
"$PROGRAM" columns 'region + district' table.csv --drop-redundant > out 2> err
expect_equal "$(cat err)" "formula: left out: $(seq -s ', ' -f 'region[r%g]' 7)"
"$PROGRAM" columns 'region + district' table.csv | cut -d, -f1-50 | cmp - out

# One more row, at the very end, makes one of them count.
echo r7,d0 >> table.csv
"$PROGRAM" columns 'region + district' table.csv --drop-redundant > out 2> err
expect_equal "$(cat err)" "formula: left out: $(seq -s ', ' -f 'region[r%g]' 6)"
"$PROGRAM" columns 'region + district' table.csv | cut -d, -f1-50,57 | cmp - out
