#!/bin/sh
# Runs fits on surveys of 20,000 rows with about 50 columns in each model, and on one wide model.
# Each run has ten seconds, and helpers.sh says which build that's meant for.
set -eu
. "$(dirname "$0")/helpers.sh"

# Takes two formulas, the exit code, and lines of the report without their padding.
expect_fits() {
  code=0
  within_ten_seconds fits "$1" "$2" table.csv > out 2> err || code=$?
  [ "$code $(cat err)" = "$3 " ] || { echo "expected $3, but got $code: $(cat out err)"; exit 1; }
  shift 3
  for line in "$@"; do
    sed 's/^ *//; s/   */ /' out | grep -qxF "$line" || { echo "no '$line' in $(cat out)"; exit 1; }
  done
}

# The x and z are unrelated amounts, and each t is the running total of the x.
awk 'function amount() { seed = seed * 48271 % 2147483647; return seed % 1000000 }
function cents(n) { return sprintf("%d.%02d", int(n / 100), n % 100) }
BEGIN {
  seed = 1
  printf "region"
  for (at = 1; at <= 49; at++) printf ",x%d,z%d,t%d", at, at, at
  for (row = 0; row < 20000; row++) {
    printf "\nr%d", row / 800
    total = 0
    for (at = 1; at <= 49; at++) {
      x = amount()
      total += x
      printf ",%s,%s,%s", cents(x), cents(amount()), cents(total)
    }
  }
}' > table.csv

xs=$(variables x 49 +)
zs=$(variables z 49 +)
ts=$(variables t 49 +)

# The models share only the intercept, so their rank is 1 + 49 + 49.
expect_fits "$xs" "$zs" 1 'rows 20,000' 'rank of both 99'

# Each of the 25 regions has an intercept and a slope.
expect_fits 'region*x1' 'region + x1:region' 0 'rank of the second 50 of 50'

# Each model has the intercept, and 6 + 15 + 20 + 15 = 56 columns of its own.
expect_fits '(x1+x2+x3+x4+x5+x6)^4' '(z1+z2+z3+z4+z5+z6)^4' 1 'rank of both 113'

# The running totals and the amounts reproduce each other.
expect_fits "$ts" "$xs" 0 'rank of the first 50 of 50' 'rank of both 50'

# The very last cell is changed in its thirtieth decimal place, so t49 adds one to that rank.
echo 0000000000000000000000000001 >> table.csv
expect_fits "$xs" "$ts" 1 \
  'rank of both 51' 'only the first fits x49' 'only the second fits t49'

# A wide model's counts have commas.
{ echo id; seq 1001 | sed 's/^/h/'; echo h1; } > table.csv
expect_fits id 1 1 'rank of the first 1,001 of 1,001' 'rank of both 1,001'
