# Reviews

## 2027-01-08, of b5792c0

I found one bug, which is slowness, and no wrong term, cell or verdict.

**Tried,** on a release build:
- 4,000 random formulas through `expand`, `compact` and `compare`, and 4,000 random tables through
  `columns`, `--drop-redundant` and `fits`. All agreed with a separate model in exact fractions.
- Odd quotes, line endings, names and numbers, and the edges of the 400 places and 500 parentheses.
- A table cut short, given twice, or reached by a link; the output piped back in; and a full disk.
- Surveys of 20,000 rows with up to 500 villages, and compacting models of up to 45,000 terms.

### Bug: `--drop-redundant` takes minutes on a few hundred ordinary columns

The input is 2,000 rows of amounts such as `5678.13`, and a model of 25 variables and their pairs:

    awk 'BEGIN { s = 1; for (r = 0; r <= 2000; r++) for (i = 1; i <= 30; i++) {
      s = s * 48271 % 2147483647
      printf "%s%s", r ? s % 1000000 / 100 : "x" i, i < 30 ? "," : "\n" } }' > wide.csv
    out/formula columns "y ~ ($(seq -s + -f x%g 25))^2" wide.csv --drop-redundant

**The right answer** is all 326 columns, within seconds. Without the option they take 0.3 seconds,
and a short Python script showed exactly, in 2 seconds, that none is redundant. README.md says of
the option that 10,000 columns take 12 seconds, and warns only of memory and of long numbers.

**The program** printed the right columns, after nearly three minutes of silence:

| Variables | Columns | Seconds |
|-|-|-|
| 15 | 121 | 2 |
| 20 | 211 | 24 |
| 25 | 326 | 174 |
| 30 | 466 | stopped at 570, with nothing printed |

The pairs of 40 yes-or-no questions (821 columns, 2,000 rows) took 119 seconds. `fits` took 330 to
compare the 25 variables alone with the model above, though README.md does say that wider models
cost it much more.

### For the owner to decide

Each of these exits with 0, and only the first gets a warning.
1. **Should `--drop-redundant` leave out a redundant baseline?** This is NOTES.md's open question,
   and it reaches the ticket's own kind of survey. With districts within regions, both
   `region + region:district` and `0 + region + district` keep redundant columns, so the fit still
   has no unique answer. `0 + a:b`, with a category `a` and `b` all zeros, prints one column of zeros
   where the ticket would say `no columns`.
2. **Should a repeated header be refused?** `cat examples/survey.csv examples/survey.csv`, piped to
   `columns 'income ~ region' -`, gives 13 rows for 12 households, and a column `region[region]`.
   `fits` counts that row in its ranks. It's caught only if the model has a numeric variable.
3. **Should more texts count as amounts?** A column that's all written like `KES 1200`, `$-5`,
   `(1200)` or `1,2E+03` becomes a category, with a level for each value. So does one of amounts with
   an invisible direction mark, such as `١٢٪` followed by U+061C. NOTES.md's definition allows this,
   but it's the harm that refusing `1,200` was meant to stop.
4. **Should more texts count as missing?** Among words, `<NA>`, `#NULL!`, `#DIV/0!`, `..` and `-` are
   levels. They sort before letters, so one becomes the baseline, and then no heading shows it.

Two gaps that the owner has already settled are as NOTES.md says: a row whose response is missing is
printed, and `North` and `north` are separate levels. So is `north` followed by a zero-width space,
whose heading looks just like the other's.
