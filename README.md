# Model Formula Expander

`formula` is a command for analysts who describe survey models with formulas. It expands a formula
into its terms, and builds the numeric columns that a fit would use, so that you can see whether two
differently written models are the same.

## Getting started

Build it in this folder with `stet release -o out/formula`. Then `expand` lists a formula's terms,
and shows what each addition and removal did.

    $ out/formula expand 'income ~ (aid + region)^2 - region'
    income ~ 1 + aid + aid:region

    income is explained by 3 terms:
      1           the intercept, a constant for every row
      aid         aid alone
      aid:region  aid and region combined: the effect of one depends on the other

    From left to right:
      + 1 (implied)       adds 1
      + (aid + region)^2  adds aid, region, aid:region
      - region            removes region

`columns` reads a CSV table with a header, or standard input if you give `-`. It prints a row of
numbers for each of the table's rows, without the response.

    $ out/formula columns 'income ~ (aid + region)^2 - region' examples/survey.csv
    (Intercept),aid,aid:region[north],aid:region[south]
    1,10,10,0
    1,0,0,0
    1,2.5,0,0
    1,7.25,0,7.25
    1,4,4,0
    1,12,0,0

## Formulas

| Write | For |
|-|-|
| `y ~ …` | the response, which may be left out |
| `a + b`, `… - a` | adding and removing terms, from left to right |
| `a:b` | a and b combined |
| `a*b` | `a + b + a:b` |
| `(a + b + c)^2` | every combination of up to 2 of those terms |
| `0` or `- 1`, and `1` | removing the intercept, which is there at the start, and putting it back |
| `` `net income` `` | a name that isn't just letters, digits, `_` and `.`, or starts with a digit or `.` |

`^` binds tightest, then `:`, then `*`, then `+` and `-`. There are no functions such as `log(x)`.

The program points out two likely slips. One is a *stray* name, which a formula removes but never
adds, like `c` in `a*b - a:c`. The other is a lost square, since `aid^2` and `aid:aid` are both just
`aid`. Give a square a column of its own.

## Tables

A column of numbers is numeric. A column of words is a category, with a zero-or-one indicator for
each level. Its first level in sorted order is its *baseline*, whose indicator is omitted only when
the simpler term that covers it is present.

The program doesn't guess. In the model's variables, it refuses an empty cell, a mark for a missing
value such as `NA`, an amount such as `1,200` or `12%`, and a mix of numbers and words. It also
refuses a row that repeats the header, as joining two files leaves one. The message gives the line.

| Option | What it does |
|-|-|
| `--category wave` | It makes a column a category, even if it has numbers or amounts. |
| `--baseline region=south` | It chooses a category's baseline. |
| `--not-missing country=NA` | It says that a mark is a real level, as `NA` is for Namibia. |
| `--explain` | It shows every level, and where each column comes from, in place of the numbers. |
| `--drop-redundant` | It leaves out the redundant columns, and lists them on standard error. |

A column is *redundant* if it's all zeros, or exactly a weighted sum of those before it. A
baseline's column stays even then, with a warning, and a fit has no unique answer with it in. Adding
the term that covers it avoids that, so write `region*sex` for `region + region:sex`.

## Comparing and shortening models

`compare` says whether two formulas have the same response and the same terms.

    $ out/formula compare 'income ~ aid*region' 'income ~ region:aid + aid'
    The models are different:
      only in the first   region
      only in the second  nothing
      in both             1, aid, aid:region

`compact` writes a short formula for the same model, though not always the shortest possible.

    $ out/formula compact 'y ~ a + b + c + a:b + c:a + b:c'
    y ~ (a + b + c)^2

`fits` says whether two models fit the same values on a table. It takes `--category`,
`--baseline` and `--not-missing`.

    $ out/formula fits 'income ~ aid + wave' 'income ~ aid*wave' examples/survey.csv --category wave
    On this table, the first is nested in the second:
      rows                     6
      rank of the first        3 of 3
      rank of the second       4 of 4
      rank of both             4
      redundant in the first   nothing
      redundant in the second  nothing
      only the first fits      nothing
      only the second fits     aid:wave

A model *reproduces* a column if some weighted sum of its own columns equals it exactly in every
row. It's *nested* in another that reproduces all of its columns, and the two fit the same values if
each is nested in the other. A rank of `3 of 4` means that three of four columns aren't redundant.

The exit code is 0 for success, 1 if `compare` or `fits` finds that the models differ, 2 for a
mistake in the input, and 3 if the output couldn't be written. A closed pipe, as with `| head`, ends
it quietly with 141.

## What's proved and what's only tested

The proofs cover every input, in the runs that finish. They don't rule out a crash, or running out
of memory. They rely on tests for reading the command line, for trimming each cell and composing its
accents, and for passing each finished row to the CSV writer.

These things are **proved:**
- **Terms.** Once a formula is parsed, `:`, `*` and `^` give just the terms that the table above
  says. The last addition or removal that mentions a term decides whether it's there. A term
  appears once, whatever the order of its variables.
- **`compare`.** Its verdict's exit code is 0 exactly when the responses and the terms are the same.
- **Tables.** An accepted table has no row that repeats the header. The model's variables have no
  empty cell, and no mark for a missing value unless an option gives that very text for that very
  column. A column that an option names is a category, with any chosen baseline first. Any other is
  all numbers, and numeric, or else all words and no amounts. Recognizing an amount is only tested.
- **`columns`.** Without `--explain` or `--drop-redundant`, it prints the headings, one row for each
  of the table's, and nothing else. Each term has one column for each way to choose its categories'
  levels. A baseline is omitted exactly when the same term without that category is in the model.
  Each cell is the exact product of its row's numbers and indicators.
- **`--drop-redundant`.** It prints the same rows, and leaves out exactly the redundant columns that
  have no baseline. The printed columns reproduce all of those. It finds them modulo primes, and
  checks each exactly on every run. That it gets to an answer, and how soon, is only tested.
- **`fits`.** Its verdict's exit code is 0 exactly when each model reproduces every column of the
  other. It finds exactly which columns are redundant or reproduced, and the right `rank of both`.
  Turning those findings into the report, with each model's own rank, is only tested.

A compact formula is **checked on every run.** It's read back before it's printed, and has to be the
same model. If your own formula is shorter once it's tidied, that's printed instead.

These things are **only tested,** by examples and against separate plain models:
- Formulas are parsed and written back correctly, including precedence and the meaning of `0`.
- The check of a compact formula passes, and tidying doesn't lengthen the original.
- Stray names and lost squares are found, and are refused or warned of.
- A refused table gives exit code 2 and no output, and nothing is refused that should be accepted.
- The default baseline is the first level, and omitting baselines loses nothing that a fit needs.
- Each heading names the right variables and levels, and terms and columns come in the right order.
- `fits` gives the same verdict and ranks for any baselines and any order of the rows.
- The reports, the warnings, the error messages and the list of what's left out are right.

The claims take their meanings from src/meaning.stet for formulas, src/table_meaning.stet and the
CSV library for tables, src/numeral.stet for numbers and src/linear.stet for weighted sums. To check
it all, run `stet prove --thorough` and then `stet test --thorough --scripts`.

## Limits and times

Parentheses nest at most 500 deep. `fits` and `--drop-redundant` refuse a number with a nonzero
digit more than 400 places before or after the point. Both limits are only tested.

A model's size has no limit. Each `*` can double the number of terms, and all of them are held in
memory: half a million take about 5 seconds and 1 GB to expand, and several times as long to
compact. 21 variables joined by `*` take about 30 seconds and 4.5 GB, and each one more doubles
that, until memory runs out. A power of many terms is slow too: `(x1*…*x13)^2` takes 40 seconds.

`--drop-redundant` takes about this much time and memory:

| Model and table | Rows | Columns | Seconds | MB |
|-|-|-|-|-|
| five crossed categories | 3,000 | 3,360 | 1 | 30 |
| 25 amounts and their pairs | 2,000 | 326 | 0.5 | 60 |
| the same | 20,000 | 326 | 4 | 530 |
| 60 amounts and their pairs | 2,000 | 1,831 | 5 | 470 |
| 49 amounts | 20,000 | 50 | 1 | 220 |
| one category | 10,000 | 10,000 | 4 | 390 |

Two shapes are slow with that option:
- A wider model's time can grow with the cube of its columns. On 3,000 rows, five crossed
  categories with 6,300 columns take about 6 seconds, as do 12 crossed ones with two levels each.
- Some columns are redundant only by very long weights, as with the pairs of amounts that copy each
  other in all but a few dozen rows. Among 25 amounts on 2,000 rows, 3 copies that differ in 50 rows
  take 3 seconds, 6 that differ in 100 take 7, and 12 that differ in 100 take 10 to 15. Totals,
  zeros and amounts that belong to a district aren't slow.

In `fits`, 20,000 rows of unrelated amounts such as `1234.56`, with 50 columns in each model, take 1
to 5 seconds and up to 500 MB. These shapes are slow, even where `--drop-redundant` is quick:
- Amounts that belong to a district, and their products, take 7 to 12 seconds at that same size.
- On 2,000 rows, 15 amounts and their pairs (121 columns) take 4 seconds, and 25 (326 columns) take
  5 to 8 minutes.
- Five crossed categories, with 3,360 columns on 3,000 rows, take 8 minutes and 1 GB.
- A category with 2,000 levels in both models takes about 10 seconds and 1.5 GB, and twice the
  levels need four times the memory.
- With 800 digits in every cell, 10 columns in each model take a second, and 20 take 15.

## Where to read more

NOTES.md has the finer rules. The code starts at src/main.stet, and src/elimination.stet says how
`fits` and `--drop-redundant` each find their answers. A module's tests lie beside it, those of
whole commands are in src/command_tests/, and the scripts in test/ run the built program.
