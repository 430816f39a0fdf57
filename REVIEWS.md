# Reviews

These describe the program as it was on each date. All of their questions have been settled, and
`--drop-redundant` is now quick on both of its inputs below. `fits` is as slow as it was.

## 2027-01-08, of b5792c0

I found one bug, which is slowness, and no wrong term, cell or verdict.

**Tried,** on a release build:
- 4,000 random formulas through `expand`, `compact` and `compare`, and 4,000 random tables through
  `columns`, `--drop-redundant` and `fits`. All agreed with a separate model in exact fractions.
- Odd quotes, line endings, names and numbers, and the edges of the 400 places and 500 parentheses.
- A table cut short, given twice, or reached by a link; the output piped back in; and a full disk.
- Surveys of 20,000 rows with up to 500 villages, and compacting models of up to 45,000 terms.

### Bug: `--drop-redundant` takes minutes on a few hundred ordinary columns

The input is 2,000 rows of amounts such as `5678.13`, and a model of 25 variables and their pairs:

    awk 'BEGIN { s = 1; for (r = 0; r <= 2000; r++) for (i = 1; i <= 30; i++) {
      s = s * 48271 % 2147483647
      printf "%s%s", r ? s % 1000000 / 100 : "x" i, i < 30 ? "," : "\n" } }' > wide.csv
    out/formula columns "y ~ ($(seq -s + -f x%g 25))^2" wide.csv --drop-redundant

**The right answer** is all 326 columns, within seconds. Without the option they take 0.3 seconds,
and a short Python script showed exactly, in 2 seconds, that none is redundant. README.md says of
the option that 10,000 columns take 12 seconds, and warns only of memory and of long numbers.

**The program** printed the right columns, after nearly three minutes of silence:

| Variables | Columns | Seconds |
|-|-|-|
| 15 | 121 | 2 |
| 20 | 211 | 24 |
| 25 | 326 | 174 |
| 30 | 466 | stopped at 570, with nothing printed |

The pairs of 40 yes-or-no questions (821 columns, 2,000 rows) took 119 seconds. `fits` took 330 to
compare the 25 variables alone with the model above, though README.md does say that wider models
cost it much more.

### For the owner to decide

Each of these exits with 0, and only the first gets a warning.
1. **Should `--drop-redundant` leave out a redundant baseline?** This is NOTES.md's open question,
   and it reaches the ticket's own kind of survey. With districts within regions, both
   `region + region:district` and `0 + region + district` keep redundant columns, so the fit still
   has no unique answer. `0 + a:b`, with a category `a` and `b` all zeros, prints one column of zeros
   where the ticket would say `no columns`.
2. **Should a repeated header be refused?** `cat examples/survey.csv examples/survey.csv`, piped to
   `columns 'income ~ region' -`, gives 13 rows for 12 households, and a column `region[region]`.
   `fits` counts that row in its ranks. It's caught only if the model has a numeric variable.
3. **Should more texts count as amounts?** A column that's all written like `KES 1200`, `$-5`,
   `(1200)` or `1,2E+03` becomes a category, with a level for each value. So does one of amounts with
   an invisible direction mark, such as `١٢٪` followed by U+061C. NOTES.md's definition allows this,
   but it's the harm that refusing `1,200` was meant to stop.
4. **Should more texts count as missing?** Among words, `<NA>`, `#NULL!`, `#DIV/0!`, `..` and `-` are
   levels. They sort before letters, so one becomes the baseline, and then no heading shows it.

Two gaps that the owner has already settled are as NOTES.md says: a row whose response is missing is
printed, and `North` and `north` are separate levels. So is `north` followed by a zero-width space,
whose heading looks just like the other's.

## 2027-01-08, a second review, of f97713a

The code is the same as above, so that review's bug and questions still stand. I found two more slow
cases, and no wrong term, cell, verdict or warning.

**Tried,** on a release build:
- The overlap warnings against the rank of the printed columns, on 5,000 random models and tables.
  With the same inputs, `--explain` against `columns`, and `fits` with other baselines and row orders.
- 144,000 Unicode characters in names, through `expand` and `compact` and back through `compare`.
- Misspelled, repeated and oddly placed options, and formulas that start with `-`.
- Slow and nonblocking pipes, closed streams, a full standard error, and output added to the input.
- The time for panels, crossed categories, amounts that belong to a district, and `compact` on chains,
  random pairs and deep nesting. Only the two cases below were slow at a size that a survey could have.
  Far beyond that, `(x1*…*x13)^2` took 80 seconds in `compare`.

### Bug: `--drop-redundant` takes minutes on five crossed categories

This may be the bug above again, but it needs no amounts, and it's the ticket's own use: leaving out
the columns of combinations that no household has. A fix should be timed on both inputs.

    awk 'function r(n) { s = s * 48271 % 2147483647; return s % n }
      BEGIN { s = 1; print "region,sex,age,edu,job"
        for (i = 0; i < 3000; i++) print "r" r(8) ",s" r(2) ",a" r(6) ",e" r(5) ",j" r(7) }' > cells.csv
    out/formula columns 'region*sex*age*edu*job' cells.csv --drop-redundant

**The right answer** is 1,982 of the 3,360 columns, within seconds. Without the option they take 0.4
seconds, and a short Python script found exactly which ones stay in under 2. README.md gives 12
seconds for 10,000 columns.

**The program** printed the right columns and the right list, after 226 seconds of silence.
`region*age*edu*job`, with 1,680 columns, took 20.

### Minor bug: `fits` misses its ten seconds when amounts belong to a district

The input is 20,000 households in 49 districts. Each has its own `aid`, and its district's other
amounts, such as `5678.13`. Each model has 50 columns.

    awk 'function r() { s = s * 48271 % 2147483647; return s % 1000000 / 100 }
      BEGIN { s = 1; printf "aid"; for (i = 1; i <= 11; i++) printf ",x%d,z%d", i, i
        for (d = 0; d < 49; d++) for (i = 0; i < 22; i++) of[d] = of[d] "," r()
        for (h = 0; h < 20000; h++) printf "\n%s%s", r(), of[h % 49] }' > districts.csv
    m='aid + x1*x2*x3*x4*x5 + x6*x7*x8*x9 + x10 + x11'
    out/formula fits "$m" "$(echo "$m" | tr x z)" districts.csv

**The right answer** is that they fit the same values, in under ten seconds, which is what the ticket
for `fits` (e9ad614) asks at this size. README.md says 1 to 5.

**The program** gave that verdict in 12.2 seconds, in each of three runs with nothing else running.
On a like table, `aid` and 48 such amounts in each model, with no products, took 7.

### For the owner to decide

These follow the four above. Each exits with 0, and gets no warning.

5. **Should `columns` and `fits` warn of `aid^2`?** `income ~ aid + aid^2` gets no column for the
   square, and `fits` says that it fits the same values as `income ~ aid`. That's what `^` means
   here, but only `expand` has a note to say so, and for `aid:aid` it has none.
6. **Should removing a variable that's nowhere else be refused?** On examples/survey.csv,
   `income ~ (aid + region)^2 - Region` keeps region's columns, though neither the table nor the rest
   of the formula has a `Region`. NOTES.md allows removing an absent term, but a typo then gives a
   model that wasn't meant. Only `expand` shows that nothing was removed.

Question 3 also covers `1’200` with a curly apostrophe, and the full-width `12％` and `１，２００`.
They become levels, although `1'200`, `12%` and `1,200` are refused.
